#!/bin/sh
# Releases separate programs that add this package, as a user's would.
set -eu

package=$PWD
work=$(mktemp -d)
trap 'rm -rf "$work"' EXIT
cd "$work"
stet new . tool empty
stet add "$package" local/ratings

# Prints the README's nth block of code.
example() {
  awk -v n="$1" '/^```/ { inside = /stet/ && ++seen == n; next } inside' "$package/README.md"
}

# The first example, with the lines under "Families" at the end of its main.
{ example 1 | sed '$d'; example 2 | sed 's/^/  /'; echo '}'; } > src/main.stet
stet release -o out/caller
sed -n 's/^    \([A-Za-z]\)/\1/p' "$package/README.md" > shown
test "$(wc -l < shown)" -eq 5
out/caller | diff shown -
