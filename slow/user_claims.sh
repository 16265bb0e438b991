#!/bin/sh
# A user's claim that rests on the package's has them proved again, in the user's project. The
# prover takes less for granted there, so a proof that passes here can still fail for them. This
# user relies on every call.
set -e
cd "$(dirname "$0")/.."

testing/as_user.sh "[0, 1] [0, 1]
[0] [1]
[0, 1] [0, 1]" <<'STET'
import orchard/applegrade { Assessment, Model, Verdict }

fn load(text: Str) -> Model {
  claim never panics except ["deep recursion"]
  claim terminates
  claim if succeeds { not result.grades.has("#") }
  claim if succeeds {
    every name in result.grades { not name.char_list().has('\u{a0}') }
  }

  Model.load(text)
}

fn grade(model: Model, apple: [F32]) -> Verdict {
  claim never panics
  claim terminates
  claim fails == (apple.size != model.measurements.size)
  claim if succeeds { model.is_tally(result.votes, apple) and result.follows_its_votes() }
  claim if succeeds { result.votes.sum() == model.tree_count }
  claim if succeeds {
    every worse in 0..result.grade { result.votes[worse] < result.votes[result.grade] }
  }

  claim if fails count { count.needed == model.measurements.size and count.given == apple.size }

  model.grade(apple)
}

fn grade_batch(model: Model, apples: [List<F32>]) -> List<Verdict> {
  claim never panics
  claim terminates
  claim fails == apples.any(apple => apple.size != model.measurements.size)
  claim if succeeds {
    result.size == apples.size and every at, apple in apples { result[at] == model.grade(apple) }
  }

  claim if fails bad {
    apples[bad.index].size == bad.count.given
      and bad.count.given != bad.count.needed
      and every apple in apples[..bad.index] { apple.size == model.measurements.size }
  }

  model.grade_batch(apples)
}

fn leaves(model: Model, apple: [F32]) -> List<Int> {
  claim never panics
  claim terminates
  claim fails == (apple.size != model.measurements.size)
  claim if succeeds { result.size == model.tree_count }

  model.leaves(apple)
}

fn assess(model: Model, apple: [F32]) -> Assessment {
  claim never panics
  claim terminates
  claim fails == (apple.size != model.measurements.size)
  claim if succeeds { model.is_assessment(result, apple) }

  model.assess(apple)
}

fn assess_batch(model: Model, apples: [List<F32>]) -> List<Assessment> {
  claim never panics
  claim terminates
  claim fails == apples.any(apple => apple.size != model.measurements.size)
  claim if succeeds {
    result.size == apples.size and every at, apple in apples { result[at] == model.assess(apple) }
  }

  model.assess_batch(apples)
}

fn bins(model: Model, apples: [List<F32>]) -> List<Size> {
  claim if succeeds {
    result.size == apples.size and every bin in result { bin < model.grades.size }
  }

  model.grade_batch(apples).map(verdict => verdict.grade)
}

fn main() {
  model = load("apple-model 1\nmeasurements weight\ngrades cull fancy\ntree\nvote fancy\nend")
  Console.print("{grade(model, [180.0]).votes} {grade_batch(model, [[180.0]])[0].votes}")
  Console.print("{leaves(model, [180.0])} {bins(model, [[180.0]])}")
  Console.print("{assess(model, [F32.nan()]).sure} {assess_batch(model, [[180.0]])[0].sure}")
}
STET
