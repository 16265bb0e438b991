#!/bin/sh
# Releases the program on standard input as a user would, from a project of its own that has added
# this package, and then runs it. Only what the program prints goes to standard output.
set -e
package=$(cd "$(dirname "$0")/.." && pwd)
work=$(mktemp -d)
trap 'rm -r "$work"' EXIT

cd "$work"
cat > main.stet
stet new sorter tool empty >&2
cd sorter
stet add "$package" orchard/applegrade >&2
rm -rf src/main.tests test
mv ../main.stet src/main.stet
stet release >&2
out/main
