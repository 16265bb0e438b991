// A model's trees as its file gives them, before they're laid out for vector instructions.

// A tree this deep has at most 32 leaves, so its mask of leaves is as wide as an F32 threshold, and
// the two can share a vector lane.
pub const max_depth = 5

// Measurements and grades are numbered by their places in these lists. Grades go from worst to
// best. `ranges` and `stand_ins` have a place for each measurement.
pub data Forest {
  measurements: List<Text>,
  grades: List<Text>,
  ranges: List<Range?>,
  stand_ins: List<F32?>,
  trees: List<Tree>,
}

// The readings of a measurement that are trusted, which include both bounds.
pub data Range { low: F32, high: F32 } where low.is_finite() and high.is_finite() and low <= high

// A split holds its left branch and then its right one.
pub type Tree = vote(Size) | split(Question, Tree, Tree)

// An apple goes left if this measurement is at most the threshold, and right if it's above.
pub data Question { measurement: Size, threshold: F32, missing_goes_left: Bool }
  where threshold.is_finite()

// Says that no path has more than `levels` splits, that every threshold is finite, and that the
// tree names only measurements and grades that exist.
pub spec fn is_sound(tree: Tree, levels: Int, measurements: Int, grades: Int) -> Bool {
  claim if result { levels >= 0 }

  match tree {
    :vote(grade) => levels >= 0 and grade < grades
    :split(question, left, right) => question.measurement < measurements
      and question.threshold.is_finite()
      and is_sound(left, levels - 1, measurements, grades)
      and is_sound(right, levels - 1, measurements, grades)
  }
}
