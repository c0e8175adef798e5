#!/bin/sh
# The proofs take it that work can only change its node by calling the node's methods. These are the
# other ways that it might try, and the compiler has to refuse each.
mkdir -p tmp
trap 'rm -f tmp/misuse.stet' EXIT

# Takes the code of the expected error, and a statement that may use the clusters a and b.
expect_refused() {
  cat > tmp/misuse.stet <<END
import dsm { Cluster }

fn main() {
  var a = Cluster.new(2, 128), b = Cluster.new(2, 256)
  $2
}
END
  report=$(stet check tmp/misuse.stet 2>&1)
  case $report in
    *"error: $1:"*) ;;
    *) printf 'expected %s for: %s\n%s\n' "$1" "$2" "$report"; exit 1 ;;
  esac
}

expect_refused borrow-escapes 'a.run_on(0, (edit x) => b.run_on(1, (edit y) => swap(edit x, edit y)))'
expect_refused move-borrowed 'a.run_on(0, (edit x) => b.run_on(1, (edit y) => { x = y }))'
expect_refused private-field 'a.run_on(0, (edit x) => { x.id = 1 })'
expect_refused private-field 'a.run_on(0, (edit x) => x.memory.drafts.clear())'
expect_refused edit-overlap 'a.run_on(0, (edit _x) => { _ = a.arrive(1) })'
