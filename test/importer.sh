#!/bin/sh
# Adds the package to a new program, which is each of the README's examples in turn. That has to
# prove and run, with none of the package's own proofs left for it to do, as a `proved require` would
# leave them.
set -e
package=$PWD
app=$(mktemp -d)
trap 'rm -rf "$app"' EXIT
cd "$app"

stet new . tool empty > /dev/null
stet add "$package" local/dsm > /dev/null

# Takes an example's number, and what it should print.
check_example() {
  awk -v wanted="$1" '/^```/ { inside = /stet/ && ++seen == wanted; next } inside' \
    "$package/README.md" > src/main.stet
  stet prove > proved.txt 2>&1 || { cat proved.txt; exit 1; }
  if grep claim proved.txt; then exit 1; fi
  test "$(stet run src/main.stet)" = "$2"
}

check_example 1 "0.5 1.5 2.5 3.5"
check_example 2 "40 25.5"
check_example 3 "524288 1536"
