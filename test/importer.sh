#!/bin/sh
# Adds the package to a new program, which is each of the README's examples in turn. That has to
# prove and run, with none of the package's own proofs left for it to do, as a `proved require` would
# leave them.
set -e
package=$PWD
app=$(mktemp -d)
trap 'rm -rf "$app"' EXIT
cd "$app"

stet new . tool empty > /dev/null
stet add "$package" local/dsm > /dev/null

# Takes an example's number, what it should print, and any edit to make to it first.
check_example() {
  awk -v wanted="$1" '/^```/ { inside = /stet/ && ++seen == wanted; next } inside' \
    "$package/README.md" | sed "$3" > src/main.stet
  stet prove > proved.txt 2>&1 || { cat proved.txt; exit 1; }
  if grep claim proved.txt; then exit 1; fi
  printed=$(stet run src/main.stet | paste -s -d ' ')
  [ "$printed" = "$2" ] || { echo "example $1 printed $printed, and not $2"; exit 1; }
}

# What a reader would change to find the least value in place of the greatest.
to_minimum='s/max/min/g; s/-F64.infinity/F64.infinity/'

check_example 1 "1 4 6 4 1 0 0 0"
check_example 2 "40 25.5"
check_example 2 "40 7.5" "$to_minimum"
check_example 3 "30 30 30 12"
check_example 3 "5 5 5 5" "$to_minimum"
check_example 4 "524288 1536"
