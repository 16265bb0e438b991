// What a tree can reach when readings are lost, which says what the overlays have to find. Only
// claims use it.
import ./trees { Question, Range, Tree }
import ./walk

pub spec fn is_lost(ranges: [Range?], apple: [F32], measurement: Int) -> Bool {
  value = walk.reading(apple, measurement)
  value.is_nan()
    or (ranges.get(measurement) is some(some(range)) and not (range.low <= value <= range.high))
}

// The apple with a NaN for each lost reading. The functions below take these as `readings`.
pub spec fn trusted(ranges: [Range?], apple: [F32]) -> List<F32> {
  claim result.size == apple.size

  range_list(0, apple.size)
    .map(at => if is_lost(ranges, apple, at) { F32.nan() } else { walk.reading(apple, at) })
}

pub spec fn opens_left(question: Question, readings: [F32]) -> Bool {
  walk.reading(readings, question.measurement).is_nan() or walk.goes_left(question, readings)
}

pub spec fn opens_right(question: Question, readings: [F32]) -> Bool {
  walk.reading(readings, question.measurement).is_nan() or not walk.goes_left(question, readings)
}

pub spec fn can_reach(tree: Tree, readings: [F32], grade: Int) -> Bool {
  match tree {
    :vote(own) => own == grade
    :split(question, left, right) => (opens_left(question, readings)
        and can_reach(left, readings, grade))
      or (opens_right(question, readings) and can_reach(right, readings, grade))
  }
}

// The tree can reach more than one grade.
pub spec fn is_mixed(tree: Tree, readings: [F32]) -> Bool {
  any one: Size {
    any other: Size {
      one != other and can_reach(tree, readings, one) and can_reach(tree, readings, other)
    }
  }
}

// The tree can reach a split on this measurement, from which more than one grade can be reached.
pub spec fn doubts(tree: Tree, readings: [F32], measurement: Int) -> Bool {
  :split(question, left, right) = tree else return false
  (question.measurement == measurement and is_mixed(tree, readings))
    or (opens_left(question, readings) and doubts(left, readings, measurement))
    or (opens_right(question, readings) and doubts(right, readings, measurement))
}

pub spec fn sure_votes(forest: [Tree], readings: [F32], grade: Int) -> Int {
  forest.count(tree => can_reach(tree, readings, grade) and not is_mixed(tree, readings))
}

pub spec fn possible_votes(forest: [Tree], readings: [F32], grade: Int) -> Int {
  forest.count(tree => can_reach(tree, readings, grade))
}

pub spec fn trees_in_doubt(forest: [Tree], readings: [F32], measurement: Int) -> Int {
  forest.count(tree => doubts(tree, readings, measurement))
}

// The apple has each of the readings that isn't lost.
pub spec fn agrees(apple: [F32], readings: [F32]) -> Bool {
  apple.size == readings.size
    and every at, value in readings { value.is_nan() or identical(apple[at], value) }
}

// Whatever the lost readings were, a walk ends at a grade that the tree can reach.
pub proof fn walk_is_reached(tree: Tree, readings: [F32], apple: [F32]) {
  require agrees(apple, readings)
  claim can_reach(tree, readings, walk.vote(tree, apple))
}

pub proof fn only_the_walk_is_open(tree: Tree, readings: [F32]) {
  require every value in readings { not value.is_nan() }
  claim every grade: Size {
    can_reach(tree, readings, grade) == (grade == walk.vote(tree, readings))
  }
}

proof fn more_readings_reach_less(tree: Tree, readings: [F32], more: [F32]) {
  require agrees(more, readings)
  claim every grade: Size {
    if can_reach(tree, more, grade) { can_reach(tree, readings, grade) }
  }
}

// A tree has one grade left, once it has each lost reading that left it in doubt.
pub proof fn retaking_unmixes(tree: Tree, readings: [F32], more: [F32]) {
  require agrees(more, readings)
  require every at, value in more { not (value.is_nan() and doubts(tree, readings, at)) }
  claim not is_mixed(tree, more)

  more_readings_reach_less(tree, readings, more)
  if tree is :split(question, left, right) {
    if opens_left(question, readings) { retaking_unmixes(left, readings, more) }
    if opens_right(question, readings) { retaking_unmixes(right, readings, more) }
  }
}
