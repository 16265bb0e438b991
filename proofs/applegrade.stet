// Why grading follows the stand-ins, why an assessment brackets the real grade, and why retaking
// settles it.
part of applegrade

proof fn stand_ins_are_built_in(model: Model, apple: [F32]) {
  spec filled = model.filled(apple)

  require apple.size == model.measurements.size

  claim model.routed_trees().map(tree => walk.leaf(tree, apple))
    == model.trees.map(tree => walk.leaf(tree, filled))
  claim every grade in 0..model.grades.size {
    walk.votes_for(model.routed_trees(), apple, grade) == walk.votes_for(model.trees, filled, grade)
  }

  prove every tree in model.trees {
    walk.leaf(gaps.routed(tree, model.stand_ins), apple) == walk.leaf(tree, filled)
      and walk.vote(gaps.routed(tree, model.stand_ins), apple) == walk.vote(tree, filled)
  } by {
    gaps.routing_fills_gaps(tree, model.stand_ins, apple)
  }
}

// Each grade's real count is from its sure votes to its possible ones.
proof fn tally_is_between(model: Model, apple: [F32], real: [F32]) {
  spec readings = reach.trusted(model.ranges, apple)

  require reach.agrees(real, readings)

  claim every grade in 0..model.grades.size {
    0
      <= model.sure_votes(apple)[grade]
      <= walk.votes_for(model.trees, real, grade)
      <= model.possible_votes(apple)[grade]
  }

  prove every tree in model.trees { reach.can_reach(tree, readings, walk.vote(tree, real)) } by {
    reach.walk_is_reached(tree, readings, real)
  }
}

// So the grade that grading gives is in the running.
proof fn own_grade_is_running(model: Model, apple: [F32], votes: [Int], grade: Int) {
  require apple.size == model.measurements.size and model.is_tally(votes, apple)
  require is_winner(votes, grade)
  claim assessments.is_running(model.sure_votes(apple), model.possible_votes(apple), grade)

  tally_is_between(model, apple, model.filled(apple))
  walk.votes_add_up(votes, model.trees, model.filled(apple))
}

// This works out that grade by itself. A user's release may not be able to show that the code for
// grading returns, and then learns nothing from a lemma that calls it.
proof fn running_is_never_empty(model: Model, apple: [F32]) {
  spec sure = model.sure_votes(apple)
  spec possible = model.possible_votes(apple)

  require apple.size == model.measurements.size

  claim every grade, count in sure { 0 <= count <= possible[grade] }
  claim any grade in 0..possible.size { assessments.is_running(sure, possible, grade) }

  filled = model.filled(apple)
  votes = range_list(0, model.grades.size).map(grade => walk.votes_for(model.trees, filled, grade))
  own_grade_is_running(model, apple, votes, winner_of(votes))

  // The sure votes are at most the possible ones, since that tally lies between them.
  tally_is_between(model, apple, filled)
}

spec fn winner_of(votes: [Int]) -> Int {
  require votes.size > 0
  claim is_winner(votes, result)
  decreases votes.size

  last = votes.size - 1
  if last == 0 { return 0 }
  earlier = winner_of(votes[..last])
  if votes[last] > votes[earlier] { last } else { earlier }
}

proof fn tally_is_sure(model: Model, apple: [F32]) {
  require every at in 0..apple.size { not reach.is_lost(model.ranges, apple, at) }
  claim model.is_tally(model.sure_votes(apple), apple)
    and model.possible_votes(apple) == model.sure_votes(apple)

  prove identical(reach.trusted(model.ranges, apple), apple)
  prove identical(model.filled(apple), apple)
  prove every tree in model.trees {
    every grade: Size {
      reach.can_reach(tree, apple, grade) == (grade == walk.vote(tree, apple))
    }
  } by {
    reach.only_the_walk_is_open(tree, apple)
  }
}

proof fn second_is_settled(
  model: Model,
  apple: [F32],
  first: Assessment,
  retaken: [F32],
  second: Assessment,
) {
  require apple.size == retaken.size == model.measurements.size
  require model.is_assessment(first, apple), model.is_assessment(second, retaken)
  require model.is_retake(retaken, apple, first.retake)
  claim second.worst == second.best

  if first.worst == first.best {
    prove identical(retaken, apple)
    return
  }

  (readings, more) = (reach.trusted(model.ranges, apple), reach.trusted(model.ranges, retaken))
  prove reach.agrees(more, readings)
  prove every at, value in more {
    if value.is_nan() { reach.trees_in_doubt(model.trees, readings, at) == 0 }
  }

  prove every tree in model.trees { not reach.is_mixed(tree, more) } by {
    reach.retaking_unmixes(tree, readings, more)
  }

  prove second.sure == second.possible
}
