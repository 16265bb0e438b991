#!/bin/sh
# Releases README.md's examples as a user would, each from a project of its own. That release has to
# prove any `proved require` on one of the package's `pub` functions, and all that it rests on, which
# is slow and may fail there. So those functions are `internal`.
set -e
cd "$(dirname "$0")/.."

# A careful sorter has to prove the examples' indexes.
for example in 1 2 3; do
  for first_line in "" "must only panic explicitly"; do
    { echo "$first_line"; testing/readme_block.sh stet $example; } \
      | testing/as_user.sh "$(testing/readme_block.sh text $example)"
  done
done
