#!/bin/sh
# Usage: as_user.sh EXPECTED < PROGRAM
#
# Releases a program as a user would, from a project of its own that has added this package. It then
# runs the program, and fails unless that prints just what's expected.
set -e
package=$(cd "$(dirname "$0")/.." && pwd)
work=$(mktemp -d)
trap 'rm -r "$work"' EXIT

cd "$work"
printf '%s\n' "${1:?Say what the program should print.}" > expected
cat > main.stet
stet new sorter tool empty
cd sorter
stet add "$package" orchard/applegrade
rm -rf src/main.tests test
mv ../main.stet src/main.stet
stet release
out/main > ../printed
diff ../expected ../printed
