#!/bin/sh
# Runs the benchmark's loads at full size, as real vector code, with and without AVX-512. Their
# digests come from the code before it was tuned (b2234c6, given today's cosine), so this also
# notices a change that's made to the chain and the sequential calculation alike.

set -e
folder=$(mktemp -d)
trap 'rm -rf "$folder"' EXIT

cat > "$folder/expected" <<END
100000000 of 8: 991080 refused, 76e0b9a68461d7d9
30000000 of 24: 327056 refused, b800786737ce114a
1000000 of 200: 8922 refused, 46a6d4f067fbe35b
2000000 of 24: 21803 refused, 6e9dc34effb0b045
END

for option in "" --no-avx512; do
  stet build bench/viaduct.stet $option -o "$folder/viaduct"
  "$folder/viaduct" > "$folder/found"
  diff "$folder/expected" "$folder/found"
done
