// The plain walk down a tree's branches, which says what the vector code has to find. Only claims
// use it.
part proofs/walk

import ./trees { Question, Tree, leaf_count }

// A model only asks about measurements that its apples have, so the 0 never decides a walk.
pub spec fn reading(apple: [F32], measurement: Int) -> F32 { apple.get(measurement) else 0.0 }

// Only a NaN differs from itself. `is_nan` is code, which a `proved require` mustn't call.
pub spec fn is_missing(value: F32) -> Bool { value != value }

// The apple as though the sensors had given the stand-ins for its missing readings.
pub spec fn filled(stand_ins: [F32?], apple: [F32]) -> List<F32> {
  claim result.size == apple.size

  range_list(0, apple.size).map(at => {
    value = reading(apple, at)
    if is_missing(value) and stand_ins.get(at) is some(some(stand_in)) { stand_in } else { value }
  })
}

pub spec fn goes_left(question: Question, apple: [F32]) -> Bool {
  value = reading(apple, question.measurement)
  if is_missing(value) { question.missing_goes_left } else { value <= question.threshold }
}

// The leaf that a walk reaches, counted from the left.
pub spec fn leaf(tree: Tree, apple: [F32]) -> Int {
  claim 0 <= result < leaf_count(tree)

  match tree {
    :vote(_) => 0
    :split(question, left, right) => if goes_left(question, apple) {
      leaf(left, apple)
    } else {
      leaf_count(left) + leaf(right, apple)
    }
  }
}

// The grade that a walk's leaf votes for.
pub spec fn vote(tree: Tree, apple: [F32]) -> Size {
  match tree {
    :vote(grade) => grade
    :split(question, left, right) => if goes_left(question, apple) {
      vote(left, apple)
    } else {
      vote(right, apple)
    }
  }
}

// How many of the trees vote for this grade.
pub spec fn votes_for(forest: [Tree], apple: [F32], grade: Int) -> Int {
  forest.count(tree => vote(tree, apple) == grade)
}

// What each of a tree's leaves votes for, from the left.
pub spec fn leaf_grades(tree: Tree) -> List<Size> {
  claim result.size == leaf_count(tree)

  match tree {
    :vote(grade) => [grade]
    :split(_, left, right) => leaf_grades(left) + leaf_grades(right)
  }
}
