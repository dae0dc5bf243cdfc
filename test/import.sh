#!/bin/sh
# Adds the package to a new project, as a user would, and proves and runs the README's examples
# there. `stet add` has none of proofs/found/ and only searches briefly, so it can refuse a package
# that passes its own `stet prove`.
set -eu

package=$PWD
work=$(mktemp -d)
trap 'rm -rf "$work"' EXIT

stet new "$work/sensor" tool empty
cd "$work/sensor"
rm -f src/*.tests
stet add "$package" orchard/sunwise

# Takes the number of an example, and what it has to print.
check_example() {
  awk -v wanted="$1" '/^```/ { inside = /stet/ && ++seen == wanted; next } inside' \
    "$package/README.md" > src/main.stet
  stet prove
  stet run src/main.stet > "$work/printed"
  printf '%s\n' "$2" | diff - "$work/printed"
}

check_example 1 'starts at 28
give job 7 600 mJ
give job 7 300 mJ'
check_example 2 '[finished(7), finished(2), missed(energy), missed(time)]'
check_example 3 '[missed(energy), finished(4)]'
