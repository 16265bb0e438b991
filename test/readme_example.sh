#!/bin/sh
# Releases README.md's example as a user would, from a project of its own. That release has to prove
# any `proved require` on one of the package's `pub` functions, and all that it rests on, which is
# slow and may fail there. So those functions are `internal`.
set -e
package=$(pwd)
work=$(mktemp -d)
trap 'rm -r "$work"' EXIT

block() { sed -n "/^\`\`\`$1\$/,/^\`\`\`\$/p" "$package/README.md" | sed '1d;$d'; }

cd "$work"
stet new sorter tool empty
cd sorter
stet add "$package" orchard/applegrade
rm -rf src/main.tests test
block stet > src/main.stet
stet release
out/main > printed
block text | diff - printed
