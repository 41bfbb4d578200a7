#!/bin/sh
# Builds and runs each example in README.md. It has to print the `text` block that follows it, and
# log the `log` block, or nothing if it has none. Adding the package takes a minute, so the examples
# import it by its name here. slow/new_user.sh runs the first with a user's import too.

set -eu
mkdir -p tmp
folder=$(mktemp -d tmp/readme_XXXXXX)
trap 'rm -rf "$folder"' EXIT

sed 's|^import works/conveyor|import conveyor|' README.md | awk -v folder="$folder" '
  /^```stet$/ { count++ }
  /^```/      { kind = substr($0, 4); next }
  kind != ""  { print > (folder "/example_" count "." kind) }
'

for source in "$folder"/*.stet; do
  example=${source%.stet}
  stet build "$source" --dev -o "$example"
  "$example" > "$example.printed" 2> "$example.logged"
  touch "$example.log"
  diff "$example.text" "$example.printed"
  diff "$example.log" "$example.logged"
done
