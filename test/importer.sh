#!/bin/sh
# Adds the package to a new program, which is the README's example. That has to prove and run, with
# none of the package's own proofs left for it to do, as a `proved require` would leave them.
set -e
package=$PWD
app=$(mktemp -d)
trap 'rm -rf "$app"' EXIT
cd "$app"

stet new . tool empty > /dev/null
stet add "$package" local/dsm > /dev/null
sed -n '/^```stet$/,/^```$/p' "$package/README.md" | grep -v '^```' > src/main.stet
stet prove > proved.txt 2>&1 || { cat proved.txt; exit 1; }
if grep claim proved.txt; then exit 1; fi
test "$(stet run src/main.stet)" = "0.5 1.5 2.5 3.5"
