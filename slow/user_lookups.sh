#!/bin/sh
# Under `must only panic explicitly`, a user can look up each position in a verdict, an assessment
# or a refusal, alone or from a batch, however they've rearranged it.
#
# Some of these lookups need the package's long claims. A release won't use any of those for a guard
# if one `proved require` on the way calls ordinary code (see AGENTS.md), so one program has all the
# lookups, and makes every call. A few are also released alone, as the whole of a small sorter.
set -e
cd "$(dirname "$0")/.."

# Takes a program's other functions, the rest of its main, and what it should print.
release() {
  testing/as_user.sh "$3" <<STET
must only panic explicitly

import orchard/applegrade { Model }
$1
fn main() {
  model = Model.load("apple-model 1\nmeasurements weight blemish\ngrades cull fancy\n"
    + "trust weight 40 600\nassume blemish 2\n"
    + "tree\nif weight <= 120\nvote cull\nelse\nvote fancy\nend")
$2
}
STET
}

# Takes a lookup's name and any input, and reads its code from standard input. Each lookup gets a
# function of its own, so that one's indexes can't prove another's.
lookup() {
  input=$2
  code=$(cat)
  prints=$(printf '%s\n' "$code" | sed -n 's|^  // Prints: ||p')
  functions="$functions
fn $1(model: Model, ${input% = *}) {
$code
}
"
  calls="$calls  $1(model, ${input#* = })
"
  all_print="${all_print:+$all_print
}$prints"
}

release_that_alone() {
  release "" "  $input
$code" "$prints"
}

functions="" calls="" all_print=""
apple="apple: [F32] = [180.0, 5.0]"
with_losses="apple: [F32] = [applegrade.missing, applegrade.missing]"
batch="apples: [List<F32>] = [[180.0, 5.0], [0.0, applegrade.missing]]"
bad_batch="apples: [List<F32>] = [[180.0, 5.0], [90.0, 5.0, 7.0]]"

lookup ranges <<'STET'
  for at, name in model.measurements {
    if model.ranges[at] is some(range) { Console.print("{name} {range.low} {range.high}") }
  }
  // Prints: weight 40 600
STET

lookup stand_ins <<'STET'
  for at, name in model.measurements {
    if model.stand_ins[at] is some(number) { Console.print("{name} {number}") }
  }
  // Prints: blemish 2
STET

lookup leaves "$apple" <<'STET'
  selected = model.leaves(apple)
  for tree in 0..model.tree_count { Console.print("tree {tree} selects leaf {selected[tree]}") }
  // Prints: tree 0 selects leaf 1
STET
release_that_alone

lookup graded_alone "$apple" <<'STET'
  verdict = model.grade(apple)
  Console.print("{model.grades[verdict.grade]} wins with {verdict.votes[verdict.grade]}")
  for grade, name in model.grades { Console.print("{name} has {verdict.votes[grade]}") }
  // Prints: fancy wins with 1
  // Prints: cull has 0
  // Prints: fancy has 1
STET

lookup graded_in_a_loop "$batch" <<'STET'
  for verdict in model.grade_batch(apples) {
    Console.print("{model.grades[verdict.grade]} wins with {verdict.votes[verdict.grade]}")
    for grade, name in model.grades { Console.print("{name} has {verdict.votes[grade]}") }
  }
  // Prints: fancy wins with 1
  // Prints: cull has 0
  // Prints: fancy has 1
  // Prints: cull wins with 1
  // Prints: cull has 1
  // Prints: fancy has 0
STET

lookup graded_by_position "$batch" <<'STET'
  verdicts = model.grade_batch(apples)
  for at, apple in apples {
    verdict = verdicts[at]
    Console.print("{apple} is {model.grades[verdict.grade]} with {verdict.votes[verdict.grade]}")
  }
  // Prints: [180, 5] is fancy with 1
  // Prints: [0, NaN] is cull with 1
STET

lookup graded_in_a_closure "$batch" <<'STET'
  labels = model.grade_batch(apples)
    .map(verdict => "{model.grades[verdict.grade]} with {verdict.votes[verdict.grade]}")
  Console.print(labels.join(", "))
  // Prints: fancy with 1, cull with 1
STET

lookup graded_and_rearranged "$batch" <<'STET'
  for verdict in model.grade_batch(apples).filter(one => one.grade > 0).sorted_by(one => one.grade) {
    Console.print("{model.grades[verdict.grade]} wins with {verdict.votes[verdict.grade]}")
  }
  // Prints: fancy wins with 1
STET

lookup assessed_alone "$with_losses" <<'STET'
  assessment = model.assess(apple)
  Console.print("{model.grades[assessment.worst]} to {model.grades[assessment.best]}")
  for grade, name in model.grades {
    Console.print("{name} has {assessment.sure[grade]} to {assessment.possible[grade]}")
  }

  for at in assessment.lost { Console.print("lost {model.measurements[at]}") }
  for at in assessment.retake { Console.print("retake {model.measurements[at]}") }
  // Prints: cull to fancy
  // Prints: cull has 0 to 1
  // Prints: fancy has 0 to 1
  // Prints: lost weight
  // Prints: lost blemish
  // Prints: retake weight
STET

lookup assessed_in_a_loop "$batch" <<'STET'
  for assessment in model.assess_batch(apples) {
    Console.print("{model.grades[assessment.worst]} to {model.grades[assessment.best]}")
    Console.print("{assessment.sure[assessment.worst]} {assessment.possible[assessment.best]}")
    for at in assessment.lost { Console.print("lost {model.measurements[at]}") }
    for at in assessment.retake { Console.print("retake {model.measurements[at]}") }
  }
  // Prints: fancy to fancy
  // Prints: 1 1
  // Prints: cull to fancy
  // Prints: 0 1
  // Prints: lost weight
  // Prints: lost blemish
  // Prints: retake weight
STET

lookup assessed_by_position "$batch" <<'STET'
  assessments = model.assess_batch(apples)
  for at, apple in apples {
    assessment = assessments[at]
    Console.print("{apple} is {model.grades[assessment.worst]} to {model.grades[assessment.best]}")
  }
  // Prints: [180, 5] is fancy to fancy
  // Prints: [0, NaN] is cull to fancy
STET

lookup assessed_in_a_closure "$batch" <<'STET'
  labels = model.assess_batch(apples)
    .map(assessment => "{model.grades[assessment.worst]} to {model.grades[assessment.best]}")
  Console.print(labels.join(", "))
  // Prints: fancy to fancy, cull to fancy
STET

lookup assessed_and_filtered "$batch" <<'STET'
  assessments = model.assess_batch(apples)
  for assessment in assessments.filter(one => not one.is_settled()) {
    for at in assessment.lost { Console.print("lost {model.measurements[at]}") }
    for at in assessment.retake { Console.print("retake {model.measurements[at]}") }
  }
  // Prints: lost weight
  // Prints: lost blemish
  // Prints: retake weight
STET
release_that_alone

lookup assessed_and_sorted "$batch" <<'STET'
  assessments = model.assess_batch(apples)
  for assessment in assessments.sorted_by(one => one.worst) {
    for at in assessment.lost { Console.print("lost {model.measurements[at]}") }
    for at in assessment.retake { Console.print("retake {model.measurements[at]}") }
  }
  // Prints: lost weight
  // Prints: lost blemish
  // Prints: retake weight
STET
release_that_alone

lookup assessed_and_rearranged "$batch" <<'STET'
  unsettled = model.assess_batch(apples).filter(one => not one.is_settled())
  for assessment in unsettled.sorted_by(one => one.retake.size).reversed() {
    Console.print("{model.grades[assessment.worst]} to {model.grades[assessment.best]}")
    for at in assessment.lost { Console.print("lost {model.measurements[at]}") }
    for at in assessment.retake { Console.print("retake {model.measurements[at]}") }
  }
  // Prints: cull to fancy
  // Prints: lost weight
  // Prints: lost blemish
  // Prints: retake weight
STET

lookup assessed_and_rearranged_in_place "$batch" <<'STET'
  var assessments = model.assess_batch(apples)
  assessments.retain(one => not one.lost.is_empty())
  assessments.sort_by(one => one.worst)
  for assessment in assessments {
    Console.print("{model.grades[assessment.worst]} to {model.grades[assessment.best]}")
    for at in assessment.lost { Console.print("lost {model.measurements[at]}") }
    for at in assessment.retake { Console.print("retake {model.measurements[at]}") }
  }
  // Prints: cull to fancy
  // Prints: lost weight
  // Prints: lost blemish
  // Prints: retake weight
STET

lookup retakes_in_a_closure "$batch" <<'STET'
  for assessment in model.assess_batch(apples).filter(one => not one.is_settled()) {
    Console.print(assessment.retake.map(at => model.measurements[at]).join(", "))
  }
  // Prints: weight
STET

for call in grade_batch assess_batch; do
  lookup refused_by_$call "$bad_batch" <<STET
  _ = model.$call(apples) catch bad {
    Console.print("{apples[bad.index]} was refused")
    return
  }
  // Prints: [90, 5, 7] was refused
STET
  release_that_alone
done

release "$functions" "$calls" "$all_print"
