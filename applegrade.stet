// Grades apples from their measurements, by the votes of hundreds of small decision trees.
//
// An apple is a list of measurements, in the order of `Model.measurements`. This file has the calls
// and what they claim. Their helpers are in answers.stet, the claims' terms are in terms.stet and
// lookups.stet, and the rules that relate one call to another are in laws.stet.

pub module

part answers, laws, lookups, terms, proofs/applegrade

must only panic explicitly

import parallel
import ./assessments
import ./blocks { Block }
import ./format
import ./gaps
import ./overlays { Overlay }
import ./reach
import ./reader
import ./sections { Section }
import ./trees { Forest, Tree }
import ./votes { winner }
import ./walk

pub type Model {
  pub readonly measurements: List<Text>,
  pub readonly grades: List<Text>,     // These go from worst to best.
  pub readonly ranges: List<Range?>,   // Each measurement's trusted range, if it has one.
  pub readonly stand_ins: List<F32?>,  // What each one counts as when it's missing, if anything.
  pub readonly tree_count: Size,
  trees: ProofOnly<List<Tree>>,  // The trees as they were read, which only claims need.
  sections: List<Section>,
  blocks: List<Block>,
  overlays: List<Overlay>,
} where grades.size > 0 and tree_count > 0 and ranges.size == stand_ins.size == measurements.size
  claim @measurements.size > 0 and @trees.size == @tree_count
  claim trees.are_sound(@trees, @measurements.size, @grades.size)
  claim gaps.are_finite(@stand_ins)
  claim identical(@blocks.flat_map(block => block.trees), @routed_trees())
  claim identical(sections.trees_of(@sections), @routed_trees())
  claim identical(overlays.trees_of(@overlays), @trees)

// Reads and checks a model's text, whose format is in README.md.
pub fn Model.load(text: Str) -> Model fails ModelError {
  claim never panics except ["deep recursion"]
  claim terminates

  // Every good model loads, and one that loads is the whole text, as it's written.
  claim every written: Forest {
    if format.is_model(text, written) { succeeds }
  }

  claim if succeeds {
    format.is_model(text, Forest {
      measurements: result.measurements,
      grades: result.grades,
      ranges: result.ranges,
      stand_ins: result.stand_ins,
      trees: result.trees,
    })
  }

  // A list of names never runs on into a comment.
  claim if succeeds {
    not result.measurements.has("#") and not result.grades.has("#")
  }

  // No name passes for two words, or for the start of a comment.
  claim if succeeds {
    every name in result.measurements + result.grades { not format.has_hidden_space(name) }
  }

  // A model is refused just when the reader refuses it, and otherwise has all that was read.
  claim if reader.read_forest(text) fails error { fails refusal and refusal == error }
  claim if reader.read_forest(text) returns written {
    succeeds
      and result.measurements == written.measurements
      and result.grades == written.grades
      and identical(result.ranges, written.ranges)
      and identical(result.stand_ins, written.stand_ins)
      and identical(result.trees, written.trees)
  }

  var forest = reader.read_forest(text)

  // A stand-in is only a guess, so assessments use the trees as they're written.
  spec as_written = forest.trees
  for_assessing = overlays.lay_out(forest.trees)
  for edit tree in forest.trees { gaps.route(edit tree, forest.stand_ins) }

  Model {
    measurements: forest.measurements,
    grades: forest.grades,
    ranges: forest.ranges,
    stand_ins: forest.stand_ins,
    tree_count: forest.trees.size,
    trees: proof_only(as_written),
    sections: sections.lay_out(forest.trees, forest.grades.size),
    blocks: blocks.lay_out(forest.trees),
    overlays: for_assessing,
  }
}

// Returns the grade that the most trees vote for, or the worst of those that are tied.
pub fn Model.grade(self, apple: [F32]) -> Verdict fails WrongCount {
  claim never panics
  claim terminates
  claim fails == (apple.size != @measurements.size)
  claim if fails count {
    count.needed == @measurements.size and count.given == apple.size
  }

  claim if succeeds {
    @is_tally(result.votes, apple) and result.follows_its_votes()
  }

  claim if succeeds { @can_look_up_verdicts([result]) }

  // No vote is lost or made up, and no apple is given a grade that no tree chose.
  claim if succeeds {
    result.votes.sum() == @tree_count and every count in result.votes { count >= 0 }
  }

  claim if succeeds {
    any tree in @trees { walk.vote(tree, @filled(apple)) == result.grade }
  }

  @check_count(apple)
  verdict = @verdict(apple)
  proof walk.votes_add_up(verdict.votes, @trees, @filled(apple))
  verdict
}

// Returns each apple's verdict, in order. They're the ones that `grade` gives, but come faster,
// since idle cores share the work. If an apple has the wrong number of measurements, this fails
// with the first such, and grades none.
pub fn Model.grade_batch(self, apples: [List<F32>]) -> List<Verdict> fails BadApple {
  claim never panics
  claim terminates
  claim fails == apples.any(apple => apple.size != @measurements.size)
  claim if succeeds { result.size == apples.size }

  // A refusal names the first apple that would be refused alone, and gives the same reason.
  claim if fails bad {
    bad.index < apples.size
      and (every apple in apples[..bad.index] { apple.size == @measurements.size })
      and bad.count.given == apples[bad.index].size
      and bad.count.needed == @measurements.size
      and bad.count.given != bad.count.needed
  }

  claim if fails bad { @grade(apples[bad.index]) fails count and count == bad.count }

  // An apple gets the verdict that it would get alone.
  claim if succeeds {
    every at, apple in apples { result[at] == @grade(apple) }
  }

  claim if succeeds {
    every at, verdict in result {
      @is_tally(verdict.votes, apples[at]) and verdict.follows_its_votes()
    }
  }

  claim if succeeds { @can_look_up_verdicts(result) }

  @check_counts(apples)
  if @is_small(apples) { return apples.map(apple => @verdict(apple)) }
  verdicts = parallel.map(apples, apple => @verdict(apple))
  if not @can_look_up_verdicts(verdicts) { never }
  verdicts
}

// Returns the leaf that each tree selects. A tree's leaves are counted from 0, in the order of its
// `vote` lines.
pub fn Model.leaves(self, apple: [F32]) -> List<Int> fails WrongCount {
  claim never panics
  claim terminates
  claim fails == (apple.size != @measurements.size)
  claim if fails count {
    count.needed == @measurements.size and count.given == apple.size
  }

  // Each tree selects the leaf that a plain walk reaches, with the stand-ins.
  claim if succeeds {
    result == @trees.map(tree => walk.leaf(tree, @filled(apple)))
  }

  @check_count(apple)
  proof stand_ins_are_built_in(self, apple)
  blocks.leaves(@blocks, apple)
}

// Says which grades the apple's lost readings leave in the running, and what to measure again. A
// reading is lost if it's missing, or outside its trusted range.
pub fn Model.assess(self, apple: [F32]) -> Assessment fails WrongCount {
  claim never panics
  claim terminates
  claim fails == (apple.size != @measurements.size)
  claim if fails count {
    count.needed == @measurements.size and count.given == apple.size
  }

  claim if succeeds { @is_assessment(result, apple) }
  claim if succeeds { @can_look_up_assessments([result]) }

  @check_count(apple)
  @assessment(apple)
}

// Returns each apple's assessment, in order. Like `grade_batch`, it shares the work among idle
// cores, and fails with the first apple that has the wrong number of measurements.
pub fn Model.assess_batch(self, apples: [List<F32>]) -> List<Assessment> fails BadApple {
  claim never panics
  claim terminates
  claim fails == apples.any(apple => apple.size != @measurements.size)
  claim if succeeds { result.size == apples.size }

  // It's refused just as `grade_batch` is.
  claim if fails bad { @grade_batch(apples) fails other and other == bad }

  // An apple gets the assessment that it would get alone.
  claim if succeeds {
    every at, apple in apples { result[at] == @assess(apple) }
  }

  claim if succeeds {
    every at, assessment in result { @is_assessment(assessment, apples[at]) }
  }

  claim if succeeds { @can_look_up_assessments(result) }

  @check_counts(apples)
  if @is_small(apples) { return apples.map(apple => @assessment(apple)) }
  assessed = parallel.map(apples, apple => @assessment(apple))
  if not @can_look_up_assessments(assessed) { never }
  assessed
}

// `grade` is a position in `Model.grades`, and `votes` has a count for each of those.
pub data Verdict { grade: Size, votes: List<Int> }

pub type ModelError = reader.ModelError
pub type Problem = reader.Problem
pub type Assessment = assessments.Assessment
pub type Range = trees.Range

// An apple doesn't have one number for each of the model's measurements.
pub data WrongCount { needed: Size, given: Size }

WrongCount is Shown {
  fn text(self) -> Text {
    "the apple has {@given.with_noun("measurement")}, and the model needs {@needed}"
  }
}

// `index` is the apple's position in its batch, from 0.
pub data BadApple { index: Size, count: WrongCount }

BadApple is Shown {
  fn text(self) -> Text { "at index {@index} of the batch, {@count}" }
}

// Stands for a measurement that wasn't taken. Any NaN means the same.
pub const missing: F32 = F32.nan()

// The most splits that a tree may have on a path from its root to a leaf.
pub const max_depth = trees.max_depth
