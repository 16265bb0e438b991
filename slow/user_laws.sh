#!/bin/sh
# A user's proof can call the package's laws, which are its `pub proof fn`s. Their release then
# proves each law again, and there its lists may be of any size, even one that no program could hold.
set -e
cd "$(dirname "$0")/.."

laws=$(sed -n 's/^pub proof fn \([a-z_]*\).*/\1/p' laws.stet)
for law in ${laws:?laws.stet has no laws.}; do
  grep -q "proof applegrade.$law(model, apple" slow/user_laws.sh \
    || { echo "No function here calls $law on any apple." >&2; exit 1; }
done

testing/as_user.sh "$(yes true | head -8)" <<'STET'
import orchard/applegrade { Model, missing }

fn is_bracketed(model: Model, reading: F32) -> Bool {
  claim if succeeds { result }

  proof applegrade.real_grade_is_in_the_running(model, [missing, 5.0], [reading, 5.0])
  assessment = model.assess([missing, 5.0])
  assessment.worst <= model.grade([reading, 5.0]).grade <= assessment.best
}

fn is_settled_by(model: Model, apple: [F32], retaken: [F32]) -> Bool {
  claim if succeeds and model.is_retake(retaken, apple, model.assess(apple).retake) { result }

  proof applegrade.retaking_settles(model, apple, retaken)
  _ = model.assess(apple)
  model.assess(retaken).is_settled()
}

fn is_settled_unless_lost(model: Model) -> Bool {
  claim if succeeds { result }

  assessment = model.assess([180.0, 5.0])
  if not assessment.lost.is_empty() { return true }
  proof applegrade.nothing_lost_is_settled(model, [180.0, 5.0])
  assessment.is_settled()
}

// These are about any apple, and use all that each law says.

fn is_bracketed_with(model: Model, apple: [F32], guesses: [F32]) -> Bool {
  require guesses.size == apple.size
  claim if succeeds { result }

  assessment = model.assess(apple)
  real = List.filled_by(apple.size, at => {
    if assessment.lost.has(at) { guesses[at] } else { apple[at] }
  })

  proof applegrade.real_grade_is_in_the_running(model, apple, real)
  assessment.worst <= model.grade(real).grade <= assessment.best
}

fn is_graded_unless_lost(model: Model, apple: [F32]) -> Bool {
  claim if succeeds { result }

  assessment = model.assess(apple)
  if not assessment.lost.is_empty() { return true }
  proof applegrade.nothing_lost_is_settled(model, apple)
  verdict = model.grade(apple)
  assessment.worst == assessment.best == verdict.grade
    and assessment.sure == assessment.possible == verdict.votes
}

fn is_graded_as_filled(model: Model, apple: [F32]) -> Bool {
  require apple.size == model.measurements.size
  claim if succeeds { result }

  real = List.filled_by(apple.size, at => {
    if apple[at].is_nan() { model.stand_ins[at] else apple[at] } else { apple[at] }
  })

  proof applegrade.stand_ins_count_as_readings(model, apple, real)
  model.grade(apple) == model.grade(real) and model.leaves(apple) == model.leaves(real)
}

// The trees are private, so this law says little that a user could claim. It still has to release.
fn has_every_leaf(model: Model, apple: [F32]) -> Bool {
  require apple.size == model.measurements.size and apple.all(value => not value.is_nan())
  claim if succeeds { result }

  proof applegrade.only_gaps_are_filled(model, apple)
  model.leaves(apple).size == model.tree_count
}

fn votes_follow_leaves(model: Model, apple: [F32], other: [F32]) -> Bool {
  claim if succeeds { result }

  proof applegrade.votes_come_from_leaves(model, apple)
  proof applegrade.votes_come_from_leaves(model, other)
  model.leaves(apple) != model.leaves(other) or model.grade(apple).votes == model.grade(other).votes
}

// A user's own law can pass its lists on.
pub proof fn retaking_leaves_one_grade(model: Model, apple: [F32], retaken: [F32]) {
  claim if model.assess(apple) returns first and model.assess(retaken) returns second {
    if model.is_retake(retaken, apple, first.retake) { second.worst == second.best }
  }

  applegrade.retaking_settles(model, apple, retaken)
}

fn main() {
  model = Model.load("apple-model 1\nmeasurements weight blemish\ngrades cull fancy\n"
    + "tree\nif weight <= 120\nvote cull\nelse\nvote fancy\nend")
  Console.print("{is_bracketed(model, 180.0)}")
  Console.print("{is_settled_by(model, [missing, 5.0], [180.0, 5.0])}")
  Console.print("{is_settled_unless_lost(model)}")
  Console.print("{is_bracketed_with(model, [missing, 5.0], [90.0, 0.0])}")
  Console.print("{is_graded_unless_lost(model, [180.0, 5.0])}")
  Console.print("{is_graded_as_filled(model, [missing, 5.0])}")
  Console.print("{has_every_leaf(model, [180.0, 5.0])}")
  Console.print("{votes_follow_leaves(model, [180.0, 5.0], [190.0, 7.0])}")
}
STET
