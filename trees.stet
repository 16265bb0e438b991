// A model's trees as its file gives them, before they're laid out for vector instructions.

// A tree this deep has at most 32 leaves, so its mask of leaves is as wide as an F32 threshold, and
// the two can share a vector lane.
pub const max_depth = 5

// Measurements and grades are numbered by their places in these lists. Grades go from worst to
// best. `ranges` and `stand_ins` have a place for each measurement.
pub data Forest {
  measurements: List<Text>,
  grades: List<Text>,
  ranges: List<Range?>,
  stand_ins: List<F32?>,
  trees: List<Tree>,
}

// The readings of a measurement that are trusted, which include both bounds.
pub data Range { low: F32, high: F32 } where low.is_finite() and high.is_finite() and low <= high

// A split holds its left branch and then its right one.
pub type Tree = vote(Size) | split(Question, Tree, Tree)

// An apple goes left if this measurement is at most the threshold, and right if it's above.
pub data Question { measurement: Size, threshold: F32, missing_goes_left: Bool }
  where threshold.is_finite()

// The trees fit a model that has this many measurements and grades.
pub spec fn are_sound(forest: [Tree], measurements: Int, grades: Int) -> Bool {
  every tree in forest { is_sound(tree, max_depth, measurements, grades) }
}

// No path has more than `levels` splits, and the tree names only measurements and grades that
// exist.
pub spec fn is_sound(tree: Tree, levels: Int, measurements: Int, grades: Int) -> Bool {
  depth(tree) <= levels
    and measurements_needed(tree) <= measurements
    and grades_needed(tree) <= grades
}

// The most splits on any path.
pub spec fn depth(tree: Tree) -> Int {
  claim result >= 0

  :split(_, left, right) = tree else return 0
  1 + max(depth(left), depth(right))
}

pub spec fn leaf_count(tree: Tree) -> Int {
  claim result > 0

  match tree {
    :vote(_) => 1
    :split(_, left, right) => leaf_count(left) + leaf_count(right)
  }
}

// This isn't a claim on `depth`, where the shift would slow every proof that has a model in it.
pub proof fn depth_limits_leaves(tree: Tree, levels: Int) {
  require depth(tree) <= levels
  claim leaf_count(tree) <= 1 << levels

  if tree is :split(_, left, right) {
    depth_limits_leaves(left, levels - 1)
    depth_limits_leaves(right, levels - 1)
  }
}

// How many measurements an apple needs, for every split to find its own.
pub spec fn measurements_needed(tree: Tree) -> Int {
  :split(question, left, right) = tree else return 0
  max(question.measurement + 1, max(measurements_needed(left), measurements_needed(right)))
}

// How many grades a tally needs, for every leaf to find its own.
pub spec fn grades_needed(tree: Tree) -> Int {
  match tree {
    :vote(grade) => grade + 1
    :split(_, left, right) => max(grades_needed(left), grades_needed(right))
  }
}

// One of the trees asks about this measurement, or a later one.
pub spec fn need_measurement(forest: [Tree], measurement: Int) -> Bool {
  any tree in forest { measurement < measurements_needed(tree) }
}
