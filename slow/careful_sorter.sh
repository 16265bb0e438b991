#!/bin/sh
# Releases some everyday sorters under `must only panic explicitly`, and checks what they print.
set -e
cd "$(dirname "$0")/.."

# Takes what the sorter should print, and reads the rest of its main from standard input.
check() {
  printed=$({
    cat <<'STET'
must only panic explicitly

import orchard/applegrade { Model }

fn main() {
  model = Model.load("apple-model 1\nmeasurements weight blemish\ngrades cull fancy\n"
    + "tree\nif weight <= 120\nvote cull\nelse\nvote fancy\nend")
STET
    cat
    echo "}"
  } | testing/as_user.sh)
  echo "$printed"
  test "$(echo $printed)" = "$1"
}

for step in "filter(one => not one.is_settled())" "sorted_by(one => one.worst)"; do
  check "retake weight lost weight lost blemish" <<STET
  assessments = model.assess_batch([[180.0, 5.0], [applegrade.missing, applegrade.missing]])
  for assessment in assessments.$step {
    for at in assessment.retake { Console.print("retake {model.measurements[at]}") }
    for at in assessment.lost { Console.print("lost {model.measurements[at]}") }
  }
STET
done

for call in grade_batch assess_batch; do
  check 3 <<STET
  apples: List<List<F32>> = [[180.0, 5.0], [90.0, 5.0, 7.0]]
  _ = model.$call(apples) catch bad {
    Console.print("{apples[bad.index].size}")
    return
  }
STET
done

check 1 <<'STET'
  leaves = model.leaves([180.0, 5.0])
  for at in 0..model.tree_count { Console.print("{leaves[at]}") }
STET
