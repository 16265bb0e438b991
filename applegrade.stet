// Grades apples from their measurements, by the votes of hundreds of small decision trees.
//
// An apple is a list of measurements, in the order of `Model.measurements`.

pub module

part proofs/applegrade

must only panic explicitly

import parallel
import ./assessments
import ./blocks { Block }
import ./format
import ./gaps
import ./overlays { Overlay }
import ./reach
import ./reader
import ./sections { Section }
import ./trees { Forest, Tree }
import ./votes { winner }
import ./walk

// The most splits that a tree may have on a path from its root to a leaf.
pub const max_depth = trees.max_depth

// Stands for a measurement that wasn't taken. Any NaN means the same.
pub const missing: F32 = F32.nan()

// Whatever a split's threshold, `missing` goes left just if the split says `or missing`.
claim every question: trees.Question {
  if question.measurement == 0 {
    walk.goes_left(question, [missing]) == question.missing_goes_left
  }
}

// A batch with fewer votes than this to count is done before other cores could help.
const votes_worth_sharing = 30_000

pub type ModelError = reader.ModelError
pub type Problem = reader.Problem
pub type Assessment = assessments.Assessment
pub type Range = trees.Range

// An apple doesn't have one number for each of the model's measurements.
pub data WrongCount { needed: Size, given: Size }

WrongCount is Shown {
  fn text(self) -> Text {
    "the apple has {@given.with_noun("measurement")}, and the model needs {@needed}"
  }
}

// `index` is the apple's position in its batch, from 0.
pub data BadApple { index: Size, count: WrongCount }

BadApple is Shown {
  fn text(self) -> Text { "at index {@index} of the batch, {@count}" }
}

// `grade` is a position in `Model.grades`, and `votes` has a count for each of those.
pub data Verdict { grade: Size, votes: List<Int> }

pub type Model {
  pub readonly measurements: List<Text>,
  pub readonly grades: List<Text>,     // These go from worst to best.
  pub readonly ranges: List<Range?>,   // Each measurement's trusted range, if it has one.
  pub readonly stand_ins: List<F32?>,  // What each one counts as when it's missing, if anything.
  pub readonly tree_count: Size,
  trees: ProofOnly<List<Tree>>,  // The trees as they were read, which only claims need.
  sections: List<Section>,
  blocks: List<Block>,
  overlays: List<Overlay>,
} where grades.size > 0 and tree_count > 0 and ranges.size == stand_ins.size == measurements.size
  claim @measurements.size > 0 and @trees.size == @tree_count
  claim trees.are_sound(@trees, @measurements.size, @grades.size)
  claim gaps.are_finite(@stand_ins)
  claim identical(@blocks.flat_map(block => block.trees), @routed_trees())
  claim identical(sections.trees_of(@sections), @routed_trees())
  claim identical(overlays.trees_of(@overlays), @trees)

spec fn Model.routed_trees(self) -> List<Tree> { @trees.map(tree => gaps.routed(tree, @stand_ins)) }

// Reads and checks a model's text, whose format is in README.md.
pub fn Model.load(text: Str) -> Model fails ModelError {
  claim never panics except ["deep recursion"]
  claim terminates

  // Every good model loads, and one that loads is the whole text, as it's written.
  claim every written: Forest {
    if format.is_model(text, written) { succeeds }
  }

  claim if succeeds {
    format.is_model(text, Forest {
      measurements: result.measurements,
      grades: result.grades,
      ranges: result.ranges,
      stand_ins: result.stand_ins,
      trees: result.trees,
    })
  }

  // A list of names never runs on into a comment.
  claim if succeeds {
    not result.measurements.has("#") and not result.grades.has("#")
  }

  // No name passes for two words, or for the start of a comment.
  claim if succeeds {
    every name in result.measurements + result.grades { not format.has_hidden_space(name) }
  }

  // A model is refused just when the reader refuses it, and otherwise has all that was read.
  claim if reader.read_forest(text) fails error { fails refusal and refusal == error }
  claim if reader.read_forest(text) returns written {
    succeeds
      and result.measurements == written.measurements
      and result.grades == written.grades
      and identical(result.ranges, written.ranges)
      and identical(result.stand_ins, written.stand_ins)
      and identical(result.trees, written.trees)
  }

  var forest = reader.read_forest(text)

  // A stand-in is only a guess, so assessments use the trees as they're written.
  spec as_written = forest.trees
  for_assessing = overlays.lay_out(forest.trees)
  for edit tree in forest.trees { gaps.route(edit tree, forest.stand_ins) }

  Model {
    measurements: forest.measurements,
    grades: forest.grades,
    ranges: forest.ranges,
    stand_ins: forest.stand_ins,
    tree_count: forest.trees.size,
    trees: proof_only(as_written),
    sections: sections.lay_out(forest.trees, forest.grades.size),
    blocks: blocks.lay_out(forest.trees),
    overlays: for_assessing,
  }
}

// Returns the grade that the most trees vote for, or the worst of those that are tied.
pub fn Model.grade(self, apple: [F32]) -> Verdict fails WrongCount {
  claim never panics
  claim terminates
  claim fails == (apple.size != @measurements.size)
  claim if fails count {
    count.needed == @measurements.size and count.given == apple.size
  }

  claim if succeeds {
    @is_tally(result.votes, apple) and result.follows_its_votes()
  }

  // This follows from the claim above, but is short enough to prove a user's indexes.
  claim if succeeds { result.grade < result.votes.size == @grades.size }

  // No vote is lost or made up, and no apple is given a grade that no tree chose.
  claim if succeeds {
    result.votes.sum() == @tree_count and every count in result.votes { count >= 0 }
  }

  claim if succeeds {
    any tree in @trees { walk.vote(tree, @filled(apple)) == result.grade }
  }

  @check_count(apple)
  verdict = @verdict(apple)
  proof walk.votes_add_up(verdict.votes, @trees, @filled(apple))
  verdict
}

// Returns each apple's verdict, in order. They're the ones that `grade` gives, but come faster,
// since idle cores share the work. If an apple has the wrong number of measurements, this fails
// with the first such, and grades none.
pub fn Model.grade_batch(self, apples: [List<F32>]) -> List<Verdict> fails BadApple {
  claim never panics
  claim terminates
  claim fails == apples.any(apple => apple.size != @measurements.size)
  claim if succeeds { result.size == apples.size }

  // A refusal names the first apple that would be refused alone, and gives the same reason.
  claim if fails bad {
    bad.index < apples.size
      and (every apple in apples[..bad.index] { apple.size == @measurements.size })
      and @grade(apples[bad.index]) fails count
      and count == bad.count
  }

  // An apple gets the verdict that it would get alone.
  claim if succeeds {
    every at, apple in apples { result[at] == @grade(apple) }
  }

  claim if succeeds {
    every at, verdict in result {
      @is_tally(verdict.votes, apples[at]) and verdict.follows_its_votes()
    }
  }

  // This follows from the claim above, but is short enough to prove a user's indexes.
  claim if succeeds {
    result.all(verdict => verdict.grade < verdict.votes.size == @grades.size)
  }

  @check_counts(apples)
  if @is_small(apples) { return apples.map(apple => @verdict(apple)) }
  verdicts = parallel.map(apples, apple => @verdict(apple))

  // This is proved never to fail. But without it, the short claim above is too hard for a user's
  // release to prove through `parallel.map`, and their indexes would need the long ones.
  if not verdicts.all(verdict => verdict.grade < verdict.votes.size == @grades.size) { never }
  verdicts
}

// Returns the leaf that each tree selects. A tree's leaves are counted from 0, in the order of its
// `vote` lines.
pub fn Model.leaves(self, apple: [F32]) -> List<Int> fails WrongCount {
  claim never panics
  claim terminates
  claim fails == (apple.size != @measurements.size)
  claim if fails count {
    count.needed == @measurements.size and count.given == apple.size
  }

  // Each tree selects the leaf that a plain walk reaches, with the stand-ins.
  claim if succeeds {
    result == @trees.map(tree => walk.leaf(tree, @filled(apple)))
  }

  @check_count(apple)
  proof stand_ins_are_built_in(self, apple)
  blocks.leaves(@blocks, apple)
}

// Says which grades the apple's lost readings leave in the running, and what to measure again. A
// reading is lost if it's missing, or outside its trusted range.
pub fn Model.assess(self, apple: [F32]) -> Assessment fails WrongCount {
  claim never panics
  claim terminates
  claim fails == (apple.size != @measurements.size)
  claim if fails count {
    count.needed == @measurements.size and count.given == apple.size
  }

  claim if succeeds { @is_assessment(result, apple) }

  // These follow from the claim above, but are short enough to prove a user's indexes.
  claim if succeeds { @has_grades_of(result) }
  claim if succeeds { result.lost.all(at => at < @measurements.size) }
  claim if succeeds { result.retake.all(at => at < @measurements.size) }

  @check_count(apple)
  @assessment(apple)
}

// Returns each apple's assessment, in order. Like `grade_batch`, it shares the work among idle
// cores, and fails with the first apple that has the wrong number of measurements.
pub fn Model.assess_batch(self, apples: [List<F32>]) -> List<Assessment> fails BadApple {
  claim never panics
  claim terminates
  claim fails == apples.any(apple => apple.size != @measurements.size)
  claim if succeeds { result.size == apples.size }

  // It's refused just as `grade_batch` is.
  claim if fails bad { @grade_batch(apples) fails other and other == bad }

  // An apple gets the assessment that it would get alone.
  claim if succeeds {
    every at, apple in apples { result[at] == @assess(apple) }
  }

  claim if succeeds {
    every at, assessment in result { @is_assessment(assessment, apples[at]) }
  }

  // These follow from the claim above, but are short enough to prove a user's indexes.
  claim if succeeds { result.all(one => @has_grades_of(one)) }

  claim if succeeds {
    result.all(one => one.lost.all(at => at < @measurements.size))
  }

  claim if succeeds {
    result.all(one => one.retake.all(at => at < @measurements.size))
  }

  @check_counts(apples)
  if @is_small(apples) { return apples.map(apple => @assessment(apple)) }
  assessed = parallel.map(apples, apple => @assessment(apple))

  // As in `grade_batch`, these never fail, but they keep the proofs of a user's indexes short.
  if not assessed.all(one => @has_grades_of(one)) { never }
  if not assessed.all(one => one.lost.all(at => at < @measurements.size)) { never }
  if not assessed.all(one => one.retake.all(at => at < @measurements.size)) { never }
  assessed
}

fn Model.has_grades_of(self, assessment: Assessment) -> Bool {
  assessment.worst <= assessment.best < @grades.size
    and assessment.sure.size == assessment.possible.size == @grades.size
}

fn Model.is_small(self, apples: [List<F32>]) -> Bool {
  apples.size < votes_worth_sharing / @tree_count
}

fn Model.check_counts(self, apples: [List<F32>]) fails BadApple {
  for index, apple in apples {
    @check_count(apple) catch count { fail BadApple { index, count } }
  }
}

fn Model.check_count(self, apple: [F32]) fails WrongCount {
  if apple.size != @measurements.size {
    fail WrongCount { needed: @measurements.size, given: apple.size }
  }
}

fn Model.verdict(self, apple: [F32]) -> Verdict {
  // A user's release couldn't meet a `proved require` inside `grade_batch`'s closures.
  require apple.size == @measurements.size
  claim result.grade < result.votes.size == @grades.size
  claim @is_tally(result.votes, apple) and result.follows_its_votes()

  proof stand_ins_are_built_in(self, apple)
  votes = sections.tally(@sections, @grades.size, apple)
  Verdict { grade: winner(votes), votes }
}

fn Model.assessment(self, apple: [F32]) -> Assessment {
  spec trusted = reach.trusted(@ranges, apple)

  require apple.size == @measurements.size
  claim @has_grades_of(result)
  claim result.lost.all(at => at < @measurements.size)
  claim result.retake.all(at => at < @measurements.size)
  claim @is_assessment(result, apple)

  proof own_grade_is_running(self, apple)

  // Grading is ten times as fast as the overlays, and gives the same answer if nothing is lost.
  lost = assessments.find_lost(@ranges, apple)
  if lost.is_empty() {
    Verdict { grade, votes } = @verdict(apple)
    proof tally_is_sure(self, apple)
    return Assessment { lost, sure: votes, possible: votes, worst: grade, best: grade, retake: [] }
  }

  var readings = copy apple
  for done, measurement in lost {
    invariant readings.size == apple.size and every at, value in readings {
      identical(value, if lost[..done].has(at) { missing } else { apple[at] })
    }

    readings[measurement] = missing
  }

  prove identical(readings, trusted)
  counts = overlays.count(@overlays, @grades.size, readings)
  prove counts.sure == @sure_votes(apple)
    and counts.possible == @possible_votes(apple)
    and counts.doubts == @doubts(apple)
  assessment = assessments.from_counts(lost, counts)

  // This is proved never to fail. But without it, a user's lookups of the measurements to retake
  // would need the long claims.
  if not assessment.retake.all(at => at < @measurements.size) { never }
  assessment
}

// Each part of the assessment is what README.md says, in terms of what the trees can reach.
pub spec fn Model.is_assessment(self, assessment: Assessment, apple: [F32]) -> Bool {
  assessments.are_lost(assessment.lost, @ranges, apple)
    and assessment.sure == @sure_votes(apple)
    and assessment.possible == @possible_votes(apple)
    and assessment.follows_from(@doubts(apple))
}

spec fn Model.sure_votes(self, apple: [F32]) -> List<Int> {
  range_list(0, @grades.size)
    .map(grade => reach.sure_votes(@trees, reach.trusted(@ranges, apple), grade))
}

spec fn Model.possible_votes(self, apple: [F32]) -> List<Int> {
  range_list(0, @grades.size)
    .map(grade => reach.possible_votes(@trees, reach.trusted(@ranges, apple), grade))
}

spec fn Model.doubts(self, apple: [F32]) -> List<Int> {
  range_list(0, apple.size)
    .map(at => reach.trees_in_doubt(@trees, reach.trusted(@ranges, apple), at))
}

// Any other apple is refused. A law tests this before it assesses one, since in a user's release a
// law's lists may be too long to pass to code.
spec fn Model.fits(self, apple: [F32]) -> Bool { apple.size == @measurements.size }

// Whatever the lost readings really were, grading the apple with them gives a grade from its worst
// to its best.
pub proof fn real_grade_is_in_the_running(model: Model, apple: [F32], real: [F32]) {
  require real.size == apple.size
  require every at, value in apple {
    reach.is_lost(model.ranges, apple, at) or identical(real[at], value)
  }

  claim if model.fits(apple)
      and model.assess(apple) returns assessment
      and model.grade(real) returns verdict {
    assessment.worst <= verdict.grade <= assessment.best
  }

  if not model.fits(apple) { return }

  // Stand-ins only replace missing readings, which are lost.
  prove reach.agrees(model.filled(real), reach.trusted(model.ranges, apple))

  tally_is_between(model, apple, model.filled(real))
  if model.assess(apple) returns assessment and model.grade(real) returns verdict {
    prove assessments.is_running(assessment.sure, assessment.possible, verdict.grade)
  }
}

// Trusted readings for just the measurements to retake always settle the apple.
pub proof fn retaking_settles(model: Model, apple: [F32], retaken: [F32]) {
  claim if model.fits(apple)
      and model.fits(retaken)
      and model.assess(apple) returns first
      and model.assess(retaken) returns second {
    if model.is_retake(retaken, apple, first.retake) { second.is_settled() }
  }

  if not model.fits(apple) { return }
  if model.assess(apple) returns first and model.is_retake(retaken, apple, first.retake) {
    second_is_settled(model, apple, first, retaken, model.assessment(retaken))
  }
}

// `retaken` has trusted readings for these measurements, and the apple's own for the rest.
pub spec fn Model.is_retake(self, retaken: [F32], apple: [F32], measurements: [Size]) -> Bool {
  retaken.size == apple.size and every at, value in retaken {
    if measurements.has(at) {
      not reach.is_lost(@ranges, retaken, at)
    } else {
      identical(value, apple[at])
    }
  }
}

// An apple with nothing lost is settled at the grade that grading gives, and its sure and possible
// votes are both its tally.
pub proof fn nothing_lost_is_settled(model: Model, apple: [F32]) {
  require every at in 0..apple.size { not reach.is_lost(model.ranges, apple, at) }
  claim if model.fits(apple)
      and model.assess(apple) returns assessment
      and model.grade(apple) returns verdict {
    assessment.worst == assessment.best == verdict.grade
      and assessment.sure == verdict.votes
      and assessment.possible == verdict.votes
  }

  if model.fits(apple) {
    tally_is_sure(model, apple)
    own_grade_is_running(model, apple)
  }
}

// Each grade has the votes of just the trees whose plain walk, with the stand-ins, reaches it.
pub spec fn Model.is_tally(self, votes: [Int], apple: [F32]) -> Bool {
  votes.size == @grades.size
    and every grade, count in votes { count == walk.votes_for(@trees, @filled(apple), grade) }
}

spec fn Model.filled(self, apple: [F32]) -> List<F32> { walk.filled(@stand_ins, apple) }

// An apple whose missing readings have stand-ins gets the same grade, tally and leaves as one that
// really read those numbers.
pub proof fn stand_ins_count_as_readings(model: Model, apple: [F32], real: [F32]) {
  require real.size == apple.size == model.measurements.size
  require every at, value in apple {
    identical(real[at], if value.is_nan() { model.stand_ins[at] else value } else { value })
  }

  claim model.grade(apple) == model.grade(real) and model.leaves(apple) == model.leaves(real)

  prove identical(model.filled(apple), model.filled(real))
}

// Any other apple is walked just as it is. So a reading that's there is never replaced, and a model
// with no stand-ins goes by its branches alone.
pub proof fn only_gaps_are_filled(model: Model, apple: [F32]) {
  require apple.size == model.measurements.size
  require every at, value in apple { not value.is_nan() or model.stand_ins[at] is none }
  claim model.leaves(apple) == model.trees.map(tree => walk.leaf(tree, apple))
  claim every grade, count in model.grade(apple).votes {
    count == walk.votes_for(model.trees, apple, grade)
  }

  prove identical(model.filled(apple), apple)
}

// `grade` counts the votes of the very leaves that `leaves` returns, though they share no code.
pub proof fn votes_come_from_leaves(model: Model, apple: [F32]) {
  claim if model.grade(apple) returns verdict and model.leaves(apple) returns leaves {
    every grade, count in verdict.votes {
      count == range_list(0, leaves.size)
        .count(at => walk.leaf_grades(model.trees[at])[leaves[at]] == grade)
    }
  }

  filled = model.filled(apple)
  prove every tree in model.trees {
    walk.vote(tree, filled) == walk.leaf_grades(tree)[walk.leaf(tree, filled)]
  } by {
    walk.vote_is_its_leafs(tree, filled)
  }
}

// No grade has more votes than the one that's given, and every worse grade has fewer.
pub spec fn Verdict.follows_its_votes(self) -> Bool {
  @grade < @votes.size
    and (every count in @votes { count <= @votes[@grade] })
    and (every worse in 0..@grade { @votes[worse] < @votes[@grade] })
}
