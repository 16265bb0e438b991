#!/bin/sh
# Releases each of README.md's examples as a user would, and checks that it prints what's shown.
set -e
cd "$(dirname "$0")/.."
examples=$(mktemp -d)
trap 'rm -r "$examples"' EXIT

testing/readme_examples.sh "$examples"
for example in "$examples"/*.stet; do
  shown=$(cat "${example%.stet}.txt")
  testing/as_user.sh "$shown" < "$example"

  # A careful sorter has to prove the example's indexes.
  { echo "must only panic explicitly"; cat "$example"; } | testing/as_user.sh "$shown"
done
