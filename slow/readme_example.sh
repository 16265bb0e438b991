#!/bin/sh
# Releases README.md's example as a user would, from a project of its own. That release has to prove
# any `proved require` on one of the package's `pub` functions, and all that it rests on, which is
# slow and may fail there. So those functions are `internal`.
set -e
cd "$(dirname "$0")/.."

block() { sed -n "/^\`\`\`$1\$/,/^\`\`\`\$/p" README.md | sed '1d;$d'; }

# A careful sorter has to prove the example's index.
for first_line in "" "must only panic explicitly"; do
  printed=$({ echo "$first_line"; block stet; } | testing/as_user.sh)
  echo "$printed"
  test "$printed" = "$(block text)"
done
