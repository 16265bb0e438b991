#!/bin/sh
# A user who has to prove every index can look up a verdict's grade. The prover only uses the
# package's short claims for that.
set -e

"$(dirname "$0")/../testing/as_user.sh" <<'STET'
must only panic explicitly

import orchard/applegrade { Model }

fn main() {
  model = Model.load("apple-model 1\nmeasurements weight\ngrades cull fancy\ntree\nvote fancy\nend")
  verdict = model.grade([180.0])
  Console.print("{model.grades[verdict.grade]} wins with {verdict.votes[verdict.grade]}")
  for grade, name in model.grades { Console.print("{name} has {verdict.votes[grade]}") }

  // A batch's verdicts come through parallel.map, which the short claims don't survive.
  for graded in model.grade_batch([[180.0]]) {
    Console.print(model.grades.get(graded.grade) else panic("a verdict has one of the grades"))
  }
}
STET
