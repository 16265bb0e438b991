#!/bin/sh
# A user who has to prove every index can look up the names in a verdict or an assessment, alone or
# from a batch, however they've rearranged it. Each way of getting one has its own function, so that
# one's indexes can't prove another's.
#
# Some of these need the package's long claims. A release won't use any of those for a guard if one
# `proved require` on the way calls ordinary code (see AGENTS.md), so this program makes every call.
set -e

"$(dirname "$0")/../testing/as_user.sh" <<'STET'
must only panic explicitly

import orchard/applegrade { Model }

fn alone(model: Model, apple: [F32]) {
  verdict = model.grade(apple)
  Console.print("{model.grades[verdict.grade]} wins with {verdict.votes[verdict.grade]}")
  for grade, name in model.grades { Console.print("{name} has {verdict.votes[grade]}") }
}

fn in_a_loop(model: Model, apples: [List<F32>]) {
  for verdict in model.grade_batch(apples) {
    Console.print("{model.grades[verdict.grade]} wins with {verdict.votes[verdict.grade]}")
    for grade, name in model.grades { Console.print("{name} has {verdict.votes[grade]}") }
  }
}

fn by_position(model: Model, apples: [List<F32>]) {
  verdicts = model.grade_batch(apples)
  for at, apple in apples {
    verdict = verdicts[at]
    Console.print("{apple} is {model.grades[verdict.grade]} with {verdict.votes[verdict.grade]}")
  }
}

fn in_a_closure(model: Model, apples: [List<F32>]) {
  labels = model.grade_batch(apples)
    .map(verdict => "{model.grades[verdict.grade]} with {verdict.votes[verdict.grade]}")
  Console.print(labels.join(", "))
}

fn assessed_alone(model: Model, apple: [F32]) {
  assessment = model.assess(apple)
  Console.print("{model.grades[assessment.worst]} to {model.grades[assessment.best]}")
  for grade, name in model.grades {
    Console.print("{name} has {assessment.sure[grade]} to {assessment.possible[grade]}")
  }

  for at in assessment.lost { Console.print("lost {model.measurements[at]}") }
  for at in assessment.retake { Console.print("retake {model.measurements[at]}") }
}

fn assessed_in_a_loop(model: Model, apples: [List<F32>]) {
  for assessment in model.assess_batch(apples) {
    Console.print("{model.grades[assessment.worst]} to {model.grades[assessment.best]}")
    Console.print("{assessment.sure[assessment.worst]} {assessment.possible[assessment.best]}")
    for at in assessment.lost { Console.print("lost {model.measurements[at]}") }
    for at in assessment.retake { Console.print("retake {model.measurements[at]}") }
  }
}

fn assessed_by_position(model: Model, apples: [List<F32>]) {
  assessments = model.assess_batch(apples)
  for at, apple in apples {
    assessment = assessments[at]
    Console.print("{apple} is {model.grades[assessment.worst]} to {model.grades[assessment.best]}")
  }
}

fn assessed_in_a_closure(model: Model, apples: [List<F32>]) {
  labels = model.assess_batch(apples)
    .map(assessment => "{model.grades[assessment.worst]} to {model.grades[assessment.best]}")
  Console.print(labels.join(", "))
}

fn ranges(model: Model) {
  for at, name in model.measurements {
    if model.ranges[at] is some(range) { Console.print("{name} {range.low} {range.high}") }
  }
}

fn stand_ins(model: Model) {
  for at, name in model.measurements {
    if model.stand_ins[at] is some(number) { Console.print("{name} {number}") }
  }
}

fn sorted_verdicts(model: Model, apples: [List<F32>]) {
  for verdict in model.grade_batch(apples).filter(one => one.grade > 0).sorted_by(one => one.grade) {
    Console.print("{model.grades[verdict.grade]} wins with {verdict.votes[verdict.grade]}")
  }
}

fn filtered_and_sorted(model: Model, apples: [List<F32>]) {
  unsettled = model.assess_batch(apples).filter(one => not one.is_settled())
  for assessment in unsettled.sorted_by(one => one.retake.size).reversed() {
    Console.print("{model.grades[assessment.worst]} to {model.grades[assessment.best]}")
    for at in assessment.lost { Console.print("lost {model.measurements[at]}") }
    for at in assessment.retake { Console.print("retake {model.measurements[at]}") }
  }
}

fn rearranged_in_place(model: Model, apples: [List<F32>]) {
  var assessments = model.assess_batch(apples)
  assessments.retain(one => not one.lost.is_empty())
  assessments.sort_by(one => one.worst)
  for assessment in assessments {
    Console.print("{model.grades[assessment.worst]} to {model.grades[assessment.best]}")
    for at in assessment.lost { Console.print("lost {model.measurements[at]}") }
    for at in assessment.retake { Console.print("retake {model.measurements[at]}") }
  }
}

fn filtered_in_a_closure(model: Model, apples: [List<F32>]) {
  for assessment in model.assess_batch(apples).filter(one => not one.is_settled()) {
    Console.print(assessment.retake.map(at => model.measurements[at]).join(", "))
  }
}

fn refused_by_grading(model: Model, apples: [List<F32>]) {
  _ = model.grade_batch(apples) catch bad {
    Console.print("{apples[bad.index]} was refused")
    return
  }
}

fn refused_by_assessing(model: Model, apples: [List<F32>]) {
  _ = model.assess_batch(apples) catch bad {
    Console.print("{apples[bad.index]} was refused")
    return
  }
}

fn leaves(model: Model, apple: [F32]) {
  selected = model.leaves(apple)
  for tree in 0..model.tree_count { Console.print("tree {tree} selects leaf {selected[tree]}") }
}

fn main() {
  model = Model.load("apple-model 1\nmeasurements weight\ngrades cull fancy\ntree\nvote fancy\nend")
  apples: List<List<F32>> = [[180.0], [90.0]]
  alone(model, [180.0])
  in_a_loop(model, apples)
  by_position(model, apples)
  in_a_closure(model, apples)
  assessed_alone(model, [F32.nan()])
  assessed_in_a_loop(model, apples)
  assessed_by_position(model, apples)
  assessed_in_a_closure(model, apples)
  ranges(model)
  stand_ins(model)
  sorted_verdicts(model, apples)
  filtered_and_sorted(model, apples)
  rearranged_in_place(model, apples)
  filtered_in_a_closure(model, apples)
  refused_by_grading(model, apples)
  refused_by_assessing(model, apples)
  leaves(model, [180.0])
}
STET
