#!/bin/sh
# Does what a new user would, with nothing cached: makes a project, adds this package as README.md
# says, and releases a program. It does that for README.md's first example, for the demo, and for a
# program that makes every call. That takes about five minutes, so run it by hand, from anywhere.

set -eu
package=$(cd "$(dirname "$0")/.." && pwd)
folder=$(mktemp -d)
trap 'rm -rf "$folder"' EXIT

# Prints README.md's nth block of code or output.
readme_block() {
  awk -v n="$1" '/^```/ { fences++; next } fences == 2 * n - 1' "$package/README.md"
}

# The package's own programs import it by a shorter name.
as_user() {
  sed 's|^import conveyor|import works/conveyor|' "$package/$1"
}

# Releases the program on standard input, and leaves what it prints in $folder/NAME.out.
release() (
  echo "== $1"
  cat > "$folder/$1.stet"
  export STET_CACHE="$folder/$1.cache"
  stet new "$folder/$1" tool empty > /dev/null
  cd "$folder/$1"
  stet add "$package" works/conveyor
  echo "  may use tasks" >> package.stet
  cp "$folder/$1.stet" src/main.stet
  stet release -o out/program
  out/program > "$folder/$1.out"
)

readme_block 1 | release example
readme_block 2 | diff - "$folder/example.out"

as_user demo/main.stet | release demo
grep -q "^Day 250: 0.08 mm is unexplained$" "$folder/demo.out"

as_user test/every_call.stet | release every_call

echo "A new user can add the package, and release all three programs."
