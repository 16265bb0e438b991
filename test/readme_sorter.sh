#!/bin/sh
# People copy README.md's sorter for lost readings, so it's tested like the package's own code.
set -e
mkdir -p tmp
work=$(mktemp -d tmp/sorter.XXXXXX)
trap 'rm -r "$work"' EXIT

testing/readme_block.sh stet 3 | sed 's|^import orchard/|import |' > "$work/sorter.stet"
cat > "$work/sorter.tests" <<'STET'
import system { FakeStdout }

// Returns the lines that the sorter prints for its own apples.
fn printed() -> List<Text> {
  var stdout = FakeStdout.new()
  with Console = edit stdout { expect main() == 0 }
  stdout.out.utf8_lossy().lines().map(line => "{line}")
}

test "an apple that reads the same again is packed as the worst grade that it could be" {
  expect printed().has("[601, 5]: pack as juice")
  expect printed().has("[180, 2001]: pack as cull")
}

test "an apple is packed by its second readings, if it needed them" {
  expect printed().has("[180, -1]: pack as fancy")
  expect printed().filter(line => line.starts_with("[600, 5]")) == ["[600, 5]: pack as fancy"]
}
STET
stet test "$work/sorter.tests"
