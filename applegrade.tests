import random
import ./testing/plain
import ./testing/samples { Shape }

pub const small = """
  apple-model 1
  measurements weight blemish
  grades cull juice fancy
  tree
    if weight <= 120.1 or missing
      vote juice
    else
      vote fancy
  tree
    if blemish <= 0
      vote fancy
    else
      if blemish <= 40
        vote juice
      else
        vote cull
  tree
    vote juice
  end
  """

// Returns the message for a model that's refused, or else "accepted". Each problem has its own
// wording, so a message says which one it was.
pub fn refusal(text: Str) -> Text {
  _ = Model.load(text) catch e { return "{e}" }
  "accepted"
}

// Returns all that's read from a model's text, which a Model keeps private.
pub fn as_read(text: Str) -> Forest fails ModelError { reader.read_forest(text) }

pub type Question = trees.Question

// Line 5 is its split, and lines 6 and 8 are its votes.
pub const one_split = """
  apple-model 1
  measurements weight blemish
  grades cull fancy
  tree
  if weight <= 120
  vote cull
  else
  vote fancy
  end
  """

// The first three lines of a model.
pub const header = "apple-model 1\nmeasurements weight color\ngrades cull fancy\n"

// This has comments, blank lines and indentation, for tests to damage.
pub const annotated = """
  # Two trees.
  apple-model 1
  measurements weight color
  grades cull fancy

  tree
    if weight <= 120.5 or missing
      vote cull
    else
      # Color is the share of the skin that's red.
      if color <= 4e-1
        vote cull
      else
        vote fancy
  tree
    vote fancy
  end
  """

// The tree starts on line 5.
pub fn with_tree(body: Str) -> Text { "{header}tree\n{body}\nend\n" }

// The first of these lines is line 4.
pub fn with_settings(lines: Str) -> Text { "{header}{lines}\ntree\nvote cull\nend\n" }

pub fn above(value: F32) -> F32 { value.nextafter(F32.infinity()) }

// This has up to four blocks of trees, from stubs to full ones, and four pages of measurements.
pub fn any_shape(edit rng: random.Rng) -> Shape {
  Shape {
    trees: 1 + rng.below(50),
    measurements: 1 + rng.below(26),
    grades: 1 + rng.below(6),
    fork_chance: [0.5, 0.8, 1.0][rng.below(3)],
    tenths: [0, 0, 40, 5000][rng.below(4)],
  }
}

// Leaf n of this tree is for a weight above n - 1, up to n, and votes for grade n.
pub fn ruler(first: Int, end: Int) -> Text {
  if end - first == 1 { return "vote g{first}\n" }
  middle = (first + end) / 2
  "if weight <= {middle - 1}\n{ruler(first, middle)}else\n{ruler(middle, end)}"
}

pub fn load_rulers(forest: Str) -> Model fails ModelError {
  grades = List.filled_by(32, leaf => "g{leaf}").join(" ")
  Model.load("apple-model 1\nmeasurements weight\ngrades {grades}\n{forest}end")
}

test "an apple with the wrong number of measurements is refused" {
  model = Model.load(small)
  expect model.grade([]) fails WrongCount { needed: 2, given: 0 }
  expect model.grade([150.0, 0.0, 0.0]) fails WrongCount { needed: 2, given: 3 }
  expect model.leaves([150.0]) fails WrongCount { needed: 2, given: 1 }
  expect model.leaves([150.0, 0.0, 0.0]) fails WrongCount { needed: 2, given: 3 }
}

test "an apple gets the same verdict alone as anywhere in any batch" (seed: u64) {
  var rng = random.new(seed)
  shape = any_shape(edit rng)
  model = Model.load(samples.forest(edit rng, shape).model_text())
  apples = samples.apples(edit rng, shape, 10)
  verdicts = apples.map(apple => model.grade(apple))
  for end in 0..=apples.size {
    start = rng.below(end + 1)
    expect model.grade_batch(apples[..end]) == verdicts[..end]
    expect model.grade_batch(apples[start..end]) == verdicts[start..end]
  }
}

test "a batch that's large enough to share among cores gets the same verdicts, in order" {
  var rng = random.new(1)
  shape = Shape { trees: 300, measurements: 3, grades: 5, fork_chance: 0.5 }
  model = Model.load(samples.forest(edit rng, shape).model_text())
  apples = samples.apples(edit rng, shape, votes_worth_sharing / shape.trees + each(-1, 0, 1))
  expect model.grade_batch(apples) == apples.map(apple => model.grade(apple))
}

test "one apple's missing measurement doesn't touch its neighbors" {
  at = each(0..9)
  var apples = List<List<F32>>.filled(9, [180.0, 0.0])
  apples[at] = [missing, missing]
  grades = Model.load(small).grade_batch(apples).map(verdict => verdict.grade)
  expect grades == List.filled_by(9, i => if i == at { 1 } else { 2 })
}

test "a batch is refused at its first apple with the wrong number of measurements" {
  apples: List<List<F32>> = [[180.0, 0.0], [180.0], [180.0, 0.0, 0.0]]
  expect Model.load(small).grade_batch(apples) fails BadApple {
    index: 1,
    count: WrongCount { needed: 2, given: 1 },
  }
}

test "a bad apple's error gives its position and both counts" {
  bad = BadApple { index: 1, count: WrongCount { needed: 2, given: 1 } }
  expect "{bad}" == "at index 1 of the batch, the apple has 1 measurement, and the model needs 2"
}

pub const trusting = """
  apple-model 1
  measurements weight blemish brix
  grades cull juice fancy
  trust weight 40 600
  trust blemish 0 2000
  tree
    if weight <= 120
      vote juice
    else
      vote fancy
  tree
    if blemish <= 5 or missing
      vote fancy
    else
      if blemish <= 90
        vote juice
      else
        vote cull
  tree
    if blemish <= 90 or missing
      if brix <= 11
        vote juice
      else
        vote fancy
    else
      vote cull
  end
  """

test "grading and leaves ignore the ranges" {
  model = Model.load(trusting)
  apples: List<List<F32>> = [[180.0, missing, 13.0], [180.0, -1.0, 13.0], [180.0, 2000.5, 13.0]]
  expect model.grade_batch(apples).map(verdict => verdict.grade) == [2, 2, 0]
  expect apples.map(apple => model.leaves(apple)) == [[1, 0, 1], [1, 0, 1], [1, 2, 2]]
}

// The grades of `small`, `trusting` and `assuming`.
pub const cull = 0
pub const juice = 1
pub const fancy = 2

const weight = 0
const blemish = 1
const brix = 2

// The arguments are in the order of an assessment's fields.
pub fn assessed(
  lost: [Size],
  sure: [Int],
  possible: [Int],
  worst: Size,
  best: Size,
  retake: [Size] = [],
) -> Assessment {
  Assessment { lost, sure, possible, worst, best, retake }
}

test "an apple with nothing lost is settled, even right on a bound" {
  model = Model.load(trusting)
  expect model.assess([180.0, 5.0, 13.0]) == assessed([], [0, 0, 3], [0, 0, 3], fancy, fancy)
  expect model.assess([40.0, 2000.0, F32.infinity()])
    == assessed([], [2, 1, 0], [2, 1, 0], cull, cull)
}

test "a reading that's missing or outside its range opens both branches" {
  reading = each(missing, -1.0, 2000.5, -above(0.0), above(2000.0), F32.infinity())
  assessment = Model.load(trusting).assess([180.0, reading, 13.0])
  expect assessment == assessed([blemish], [0, 0, 1], [2, 1, 3], cull, fancy, [blemish])
  expect not assessment.is_settled()
}

test "without a range, only a missing reading is lost" {
  expect Model.load(trusting.replace("trust blemish 0 2000", "")).assess([180.0, -1.0, 13.0])
    == assessed([], [0, 0, 3], [0, 0, 3], fancy, fancy)
}

test "an apple can be settled in spite of a loss" {
  model = Model.load(trusting)
  expect model.assess([0.0, 2.0, 13.0]) == assessed([weight], [0, 0, 2], [0, 1, 3], fancy, fancy)
  expect model.assess([0.0, 2.0, 13.0]).is_settled()
  expect model.assess([missing, 200.0, missing])
    == assessed([weight, brix], [2, 0, 0], [2, 1, 1], cull, cull)
}

test "an apple that isn't settled retakes first what leaves the most trees in doubt" {
  model = Model.load(trusting)
  expect model.assess([missing, missing, missing])
    == assessed([weight, blemish, brix], [0, 0, 0], [2, 3, 3], cull, fancy, [blemish, weight, brix])
  expect model.assess([missing, 30.0, missing])
    == assessed([weight, brix], [0, 1, 0], [0, 3, 2], juice, fancy, [weight, brix])
  expect model.assess([100.0, missing, 10.0])
    == assessed([blemish], [0, 1, 0], [2, 3, 1], cull, juice, [blemish])
}

fn load_trees(forest: Str) -> Model {
  Model.load("{trusting.lines()[..3].join("\n")}\n{forest}\nend")
}

test "a grade that could only tie is in the running just if it's the worse one" {
  by_weight = "tree\nif weight <= 120\nvote juice\nelse\nvote fancy"
  expect load_trees("tree\nvote juice\n{by_weight}").assess([missing, 0.0, 0.0])
    == assessed([weight], [0, 1, 0], [0, 2, 1], juice, juice)
  expect load_trees("tree\nvote fancy\n{by_weight}").assess([missing, 0.0, 0.0])
    == assessed([weight], [0, 0, 1], [0, 1, 2], juice, fancy, [weight])
}

test "a grade that no tree reaches isn't in the running, and a split with one grade leaves no doubt" {
  model = load_trees(
    "tree\nif weight <= 120\nvote juice\nelse\nif brix <= 11\nvote fancy\nelse\nvote fancy"
  )
  expect model.assess([missing, missing, missing])
    == assessed([weight, blemish, brix], [0, 0, 0], [0, 1, 1], juice, fancy, [weight])
}

test "both branches are open, whatever the range or an earlier split says" {
  model = load_trees(
    "trust weight 40 600\ntree\nif weight <= 9\nif weight <= 10\nvote fancy\nelse\nvote cull\nelse\nvote fancy"
  )
  expect model.assess([700.0, 0.0, 0.0])
    == assessed([weight], [0, 0, 0], [1, 0, 1], cull, fancy, [weight])
}

test "a tree can reach 32 grades, in every lane and on both sides of an overlay's end" {
  count = each(1, 15, 16, 17, 33)
  expect load_rulers("tree\n{ruler(0, 32)}".repeat(count)).assess([missing])
    == assessed([0], List.filled(32, 0), List.filled(32, count), 0, 31, [0])
}

test "an apple with the wrong number of measurements isn't assessed" {
  model = Model.load(trusting)
  expect model.assess([]) fails WrongCount { needed: 3, given: 0 }
  expect model.assess([missing, 0.0, 0.0, 0.0]) fails WrongCount { needed: 3, given: 4 }
}

// Half of these have so few trees that ties are common.
pub fn close_shape(edit rng: random.Rng) -> Shape {
  shape = any_shape(edit rng)
  if rng.chance(0.5) { Shape { ..shape, trees: 1 + rng.below(5) } } else { shape }
}

test "an assessment is the one that a plain search gives" (seed: u64) {
  var rng = random.new(seed)
  shape = close_shape(edit rng)
  forest = samples.trusting_forest(edit rng, shape)
  model = Model.load(forest.model_text())
  for apple in samples.apples_with_losses(edit rng, shape, 6) {
    plain.Outlook { lost, sure, possible, worst, best, retake } = forest.outlook(apple)
    expect model.assess(apple) == Assessment { lost, sure, possible, worst, best, retake }
  }
}

test "any real readings give a grade from worst to best, and retaking settles it" (seed: u64) {
  var rng = random.new(seed)
  shape = close_shape(edit rng)
  model = Model.load(samples.trusting_forest(edit rng, shape).model_text())
  for apple in samples.apples_with_losses(edit rng, shape, 3) {
    assessment = model.assess(apple)
    for other in samples.apples(edit rng, shape, 3) {
      var real = copy apple, retaken = copy apple
      for at in assessment.lost { real[at] = other[at] }
      expect assessment.worst <= model.grade(real).grade <= assessment.best

      for at in assessment.retake { retaken[at] = trusted(other[at], model.ranges[at]) }
      expect model.assess(retaken).is_settled()
    }
  }
}

// Returns the trusted reading that's nearest to this one.
fn trusted(reading: F32, range: Range?) -> F32 {
  number = if reading.is_nan() { 0.0 } else { reading }
  if range is some(Range { low, high }) { number.clamp(low, high) } else { number }
}

test "an apple with nothing lost is settled at its verdict, which the ranges never change" (
  seed: u64,
) {
  var rng = random.new(seed)
  shape = close_shape(edit rng)
  forest = samples.trusting_forest(edit rng, shape)
  model = Model.load(forest.model_text())
  for sample in samples.apples(edit rng, shape, 6) {
    apple = List.filled_by(sample.size, at => trusted(sample[at], model.ranges[at]))
    Verdict { grade, votes } = model.grade(apple)
    expect model.assess(apple) == assessed([], votes, votes, grade, grade)
    expect model.grade(sample).votes == forest.votes(sample)
    expect model.leaves(sample) == forest.leaves(sample)
  }
}

test "a batch gets the assessments that its apples get alone, in order" {
  model = Model.load(trusting)
  apples: List<List<F32>> = [
    [180.0, 5.0, 13.0],
    [40.0, 2000.0, F32.infinity()],
    [180.0, missing, 13.0],
    [180.0, -1.0, 13.0],
    [180.0, 2000.5, 13.0],
    [0.0, 2.0, 13.0],
    [missing, 200.0, missing],
    [missing, missing, missing],
    [missing, 30.0, missing],
    [100.0, missing, 10.0],
  ]

  for end in 0..=apples.size {
    for start in 0..=end {
      batch = apples[start..end]
      expect model.assess_batch(batch) == batch.map(apple => model.assess(apple))
    }
  }
}

test "a batch that's large enough to share among cores gets the same assessments, in order" {
  var rng = random.new(1)
  shape = Shape { trees: 300, measurements: 6, grades: 5, fork_chance: 0.5 }
  model = Model.load(samples.trusting_forest(edit rng, shape).model_text())
  apples = samples.apples(edit rng, shape, votes_worth_sharing / shape.trees + each(-1, 0, 1))
  expect model.assess_batch(apples) == apples.map(apple => model.assess(apple))
}

test "a batch isn't assessed if an apple has the wrong number of measurements" {
  expect Model.load(trusting).assess_batch([[180.0, 5.0, 13.0], [180.0, 5.0], []]) fails BadApple {
    index: 1,
    count: WrongCount { needed: 3, given: 2 },
  }
}

pub const assuming = """
  apple-model 1
  measurements weight russet brix
  grades cull juice fancy
  assume russet 2
  trust weight 40 600
  assume weight 170
  tree
    if weight <= 120 or missing
      vote juice
    else
      vote fancy
  tree
    if russet <= 10
      vote fancy
    else
      if russet <= 25
        vote juice
      else
        vote cull
  tree
    if russet <= 25
      if brix <= 11
        vote juice
      else
        vote fancy
    else
      vote cull
  end
  """

test "a batch uses the stand-ins, as its apples do alone" {
  model = Model.load(assuming)
  apples: List<List<F32>> = [
    [180.0, missing, 13.0],
    [missing, 20.0, 13.0],
    [0.0, 30.0, 13.0],
    [180.0, F32.infinity(), 13.0],
    [missing, missing, missing],
  ]

  verdicts = model.grade_batch(apples)
  expect verdicts.map(verdict => verdict.grade) == [fancy, fancy, cull, cull, fancy]
  expect verdicts == apples.map(apple => model.grade(apple))
}
