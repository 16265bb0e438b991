// The rules that take more than one call to state. A user's proof can call each `pub` one.
part of applegrade

// `grade` counts the votes of the very leaves that `leaves` returns, though they share no code.
pub proof fn votes_come_from_leaves(model: Model, apple: [F32]) {
  claim if model.fits(apple)
      and model.grade(apple) returns verdict
      and model.leaves(apple) returns leaves {
    every grade, count in verdict.votes {
      count == range_list(0, leaves.size)
        .count(at => walk.leaf_grades(model.trees[at])[leaves[at]] == grade)
    }
  }

  if model.fits(apple) and model.leaves(apple) returns leaves {
    walk.votes_are_their_leaves(model.trees, model.filled(apple), leaves)
  }
}

// An apple whose missing readings have stand-ins gets the same grade, tally and leaves as one that
// really read those numbers.
pub proof fn stand_ins_count_as_readings(model: Model, apple: [F32], real: [F32]) {
  require real.size == apple.size == model.measurements.size
  require every at, value in apple {
    identical(real[at], if value.is_nan() { model.stand_ins[at] else value } else { value })
  }

  claim model.grade(apple) == model.grade(real) and model.leaves(apple) == model.leaves(real)

  prove identical(model.filled(apple), model.filled(real))
}

// Any other apple is walked just as it is. So a reading that's there is never replaced, and a model
// with no stand-ins goes by its branches alone.
pub proof fn only_gaps_are_filled(model: Model, apple: [F32]) {
  require apple.size == model.measurements.size
  require every at, value in apple { not value.is_nan() or model.stand_ins[at] is none }
  claim model.leaves(apple) == model.trees.map(tree => walk.leaf(tree, apple))
  claim every grade, count in model.grade(apple).votes {
    count == walk.votes_for(model.trees, apple, grade)
  }

  prove identical(model.filled(apple), apple)
}

// Whatever a split's threshold, `missing` goes left just if the split says `or missing`.
claim every question: trees.Question {
  if question.measurement == 0 {
    walk.goes_left(question, [missing]) == question.missing_goes_left
  }
}

// Whatever the lost readings really were, grading the apple with them gives a grade from its worst
// to its best.
pub proof fn real_grade_is_in_the_running(model: Model, apple: [F32], real: [F32]) {
  require real.size == apple.size
  require every at, value in apple {
    reach.is_lost(model.ranges, apple, at) or identical(real[at], value)
  }

  claim if model.fits(apple)
      and model.assess(apple) returns assessment
      and model.grade(real) returns verdict {
    assessment.worst <= verdict.grade <= assessment.best
  }

  if not model.fits(apple) { return }

  // Stand-ins only replace missing readings, which are lost.
  prove reach.agrees(model.filled(real), reach.trusted(model.ranges, apple))

  tally_is_between(model, apple, model.filled(real))
  if model.assess(apple) returns assessment and model.grade(real) returns verdict {
    prove assessments.is_running(assessment.sure, assessment.possible, verdict.grade)
  }
}

// Trusted readings for just the measurements to retake always settle the apple.
pub proof fn retaking_settles(model: Model, apple: [F32], retaken: [F32]) {
  claim if model.fits(apple)
      and model.fits(retaken)
      and model.assess(apple) returns first
      and model.assess(retaken) returns second {
    if model.is_retake(retaken, apple, first.retake) { second.is_settled() }
  }

  if not model.fits(apple) { return }
  if model.assess(apple) returns first and model.is_retake(retaken, apple, first.retake) {
    second_is_settled(model, apple, first, retaken, model.assessment(retaken))
  }
}

// An apple with nothing lost is settled at the grade that grading gives, and its sure and possible
// votes are both its tally.
pub proof fn nothing_lost_is_settled(model: Model, apple: [F32]) {
  require every at in 0..apple.size { not reach.is_lost(model.ranges, apple, at) }
  claim if model.fits(apple)
      and model.assess(apple) returns assessment
      and model.grade(apple) returns verdict {
    assessment.worst == assessment.best == verdict.grade
      and assessment.sure == verdict.votes
      and assessment.possible == verdict.votes
  }

  if model.fits(apple) and model.grade(apple) returns verdict {
    tally_is_sure(model, apple)
    own_grade_is_running(model, apple, verdict.votes, verdict.grade)
  }
}

// Any other apple is refused. A law tests this before it passes one to a call, since in a user's
// release a law's lists may be too long to pass to code.
spec fn Model.fits(self, apple: [F32]) -> Bool { apple.size == @measurements.size }
