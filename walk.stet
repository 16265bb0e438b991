// The plain walk down a tree's branches, which says what the vector code has to find. Only claims
// use it.
import ./trees { Question, Tree, is_sound }

// A model only asks about measurements that its apples have, so the 0 never decides a walk.
pub spec fn reading(apple: [F32], measurement: Int) -> F32 { apple.get(measurement) else 0.0 }

// The apple as though the sensors had given the stand-ins for its missing readings.
pub spec fn filled(stand_ins: [F32?], apple: [F32]) -> List<F32> {
  claim result.size == apple.size

  range_list(0, apple.size).map(at => {
    value = reading(apple, at)
    if value.is_nan() and stand_ins.get(at) is some(some(stand_in)) { stand_in } else { value }
  })
}

// Only a NaN differs from itself. `is_nan` is code, which a `proved require` mustn't call.
pub spec fn is_missing(value: F32) -> Bool { value != value }

pub spec fn goes_left(question: Question, apple: [F32]) -> Bool {
  value = reading(apple, question.measurement)
  if is_missing(value) { question.missing_goes_left } else { value <= question.threshold }
}

pub spec fn leaf_count(tree: Tree) -> Int {
  claim result > 0

  match tree {
    :vote(_) => 1
    :split(_, left, right) => leaf_count(left) + leaf_count(right)
  }
}

// The leaf that a walk reaches, counted from the left.
pub spec fn leaf(tree: Tree, apple: [F32]) -> Int {
  claim 0 <= result < leaf_count(tree)

  match tree {
    :vote(_) => 0
    :split(question, left, right) => if goes_left(question, apple) {
      leaf(left, apple)
    } else {
      leaf_count(left) + leaf(right, apple)
    }
  }
}

pub proof fn depth_limits_leaves(tree: Tree, levels: Int, measurements: Int, grades: Int) {
  require is_sound(tree, levels, measurements, grades)
  claim levels >= 0 and leaf_count(tree) <= 1 << levels
}

// The most splits on any path.
pub spec fn depth(tree: Tree) -> Int {
  claim result >= 0

  :split(_, left, right) = tree else return 0
  1 + max(depth(left), depth(right))
}

pub proof fn sound_tree_is_shallow(tree: Tree, levels: Int, measurements: Int, grades: Int) {
  require is_sound(tree, levels, measurements, grades)
  claim depth(tree) <= levels
}

// The grade that a walk's leaf votes for.
pub spec fn vote(tree: Tree, apple: [F32]) -> Size {
  match tree {
    :vote(grade) => grade
    :split(question, left, right) => if goes_left(question, apple) {
      vote(left, apple)
    } else {
      vote(right, apple)
    }
  }
}

// How many of the trees vote for this grade.
pub spec fn votes_for(forest: [Tree], apple: [F32], grade: Int) -> Int {
  forest.count(tree => vote(tree, apple) == grade)
}

// What each of a tree's leaves votes for, from the left.
pub spec fn leaf_grades(tree: Tree) -> List<Size> {
  claim result.size == leaf_count(tree)

  match tree {
    :vote(grade) => [grade]
    :split(_, left, right) => leaf_grades(left) + leaf_grades(right)
  }
}

pub proof fn vote_is_its_leafs(tree: Tree, apple: [F32]) {
  claim vote(tree, apple) == leaf_grades(tree)[leaf(tree, apple)]
}

proof fn vote_is_a_grade(tree: Tree, apple: [F32], levels: Int, measurements: Int, grades: Int) {
  require is_sound(tree, levels, measurements, grades)
  claim vote(tree, apple) < grades
}

// A tally of sound trees has one vote from each.
pub proof fn votes_add_up(votes: [Int], forest: [Tree], apple: [F32], measurements: Int) {
  require every tree in forest { is_sound(tree, trees.max_depth, measurements, votes.size) }
  require every grade, count in votes { count == votes_for(forest, apple, grade) }
  claim votes.sum() == forest.size

  prove every tree in forest { vote(tree, apple) < votes.size } by {
    vote_is_a_grade(tree, apple, trees.max_depth, measurements, votes.size)
  }

  first_grades_add_up(votes, forest, apple)
}

proof fn first_grades_add_up(votes: [Int], forest: [Tree], apple: [F32]) {
  require every grade, count in votes { count == votes_for(forest, apple, grade) }
  claim votes.sum() == forest.count(tree => vote(tree, apple) < votes.size)
  decreases votes.size

  if votes.size > 0 { first_grades_add_up(votes[..votes.size - 1], forest, apple) }
}

// How many measurements an apple needs, for every split to find its own.
pub spec fn measurements_needed(tree: Tree) -> Int {
  :split(question, left, right) = tree else return 0
  max(question.measurement + 1, max(measurements_needed(left), measurements_needed(right)))
}

// How many grades a tally needs, for every leaf to find its own.
pub spec fn grades_needed(tree: Tree) -> Int {
  match tree {
    :vote(grade) => grade + 1
    :split(_, left, right) => max(grades_needed(left), grades_needed(right))
  }
}

// One of the trees asks about this measurement, or a later one.
pub spec fn need_measurement(forest: [Tree], measurement: Int) -> Bool {
  any tree in forest { measurement < measurements_needed(tree) }
}

pub proof fn sound_tree_has_enough(tree: Tree, levels: Int, measurements: Int, grades: Int) {
  require is_sound(tree, levels, measurements, grades), measurements >= 0
  claim measurements_needed(tree) <= measurements and grades_needed(tree) <= grades
}
