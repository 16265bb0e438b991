// Grades apples from their measurements, by the votes of hundreds of small decision trees.
//
// An apple is a list of measurements, in the order of `Model.measurements`.

pub module

import ./blocks { Block }
import ./reader
import ./trees

// The most splits that a tree may have on a path from its root to a leaf.
pub const max_depth = trees.max_depth

// Stands for a measurement that wasn't taken. Any NaN means the same.
pub const missing: F32 = F32.nan()

pub type ModelError = reader.ModelError
pub type Problem = reader.Problem

// An apple doesn't have one number for each of the model's measurements.
pub data WrongCount { needed: Size, given: Size }

WrongCount is Shown {
  fn text(self) -> Text {
    "the apple has {@given.with_noun("measurement")}, and the model needs {@needed}"
  }
}

pub type Model {
  pub readonly measurements: List<Text>,
  pub readonly grades: List<Text>,  // These go from worst to best.
  pub readonly tree_count: Size,
  blocks: List<Block>,
}

// Reads and checks a model's text, whose format is in README.md.
pub fn Model.load(text: Str) -> Model fails ModelError {
  forest = reader.read_forest(text)
  Model {
    measurements: forest.measurements,
    grades: forest.grades,
    tree_count: forest.trees.size,
    blocks: forest.trees.chunks(blocks.lanes).map(chunk => Block.new(chunk)),
  }
}

// Returns the leaf that each tree selects. A tree's leaves are counted from 0, in the order of its
// `vote` lines.
pub fn Model.leaves(self, apple: [F32]) -> List<Int> fails WrongCount {
  claim fails == (apple.size != @measurements.size)

  @check_count(apple)
  blocks.leaves(@blocks, apple)
}

fn Model.check_count(self, apple: [F32]) fails WrongCount {
  if apple.size != @measurements.size {
    fail WrongCount { needed: @measurements.size, given: apple.size }
  }
}
