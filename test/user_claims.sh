#!/bin/sh
# A user's claim that rests on the package's has them proved again, in the user's project. The
# prover takes less for granted there, so a proof that passes here can still fail for them.
set -e

testing/as_user.sh <<'STET'
import orchard/applegrade { Model }

fn bins(model: Model, apples: [List<F32>]) -> List<Size> {
  claim if succeeds {
    result.size == apples.size and every bin in result { bin < model.grades.size }
  }

  model.grade_batch(apples).map(verdict => verdict.grade)
}

fn main() {
  model = Model.load("apple-model 1\nmeasurements weight\ngrades cull fancy\ntree\nvote fancy\nend")
  Console.print("{bins(model, [[180.0]])}")
}
STET
