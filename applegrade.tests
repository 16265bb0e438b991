// The models and helpers that the tests in tests/ share. Each file there tests one rule, through
// the package's public calls. The helpers are here because a few of them need its private names.
import random
import ./testing/samples { Shape }

// Models.

// Line 5 is its split, and lines 6 and 8 are its votes.
pub const one_split = """
  apple-model 1
  measurements weight blemish
  grades cull fancy
  tree
  if weight <= 120
  vote cull
  else
  vote fancy
  end
  """

// This has three trees, and no ranges or stand-ins.
pub const small = """
  apple-model 1
  measurements weight blemish
  grades cull juice fancy
  tree
    if weight <= 120.1 or missing
      vote juice
    else
      vote fancy
  tree
    if blemish <= 0
      vote fancy
    else
      if blemish <= 40
        vote juice
      else
        vote cull
  tree
    vote juice
  end
  """

// Its lines 4 and 5 give ranges, and brix has none.
pub const trusting = """
  apple-model 1
  measurements weight blemish brix
  grades cull juice fancy
  trust weight 40 600
  trust blemish 0 2000
  tree
    if weight <= 120
      vote juice
    else
      vote fancy
  tree
    if blemish <= 5 or missing
      vote fancy
    else
      if blemish <= 90
        vote juice
      else
        vote cull
  tree
    if blemish <= 90 or missing
      if brix <= 11
        vote juice
      else
        vote fancy
    else
      vote cull
  end
  """

// Its lines 4 and 6 give stand-ins, and brix has none.
pub const assuming = """
  apple-model 1
  measurements weight russet brix
  grades cull juice fancy
  assume russet 2
  trust weight 40 600
  assume weight 170
  tree
    if weight <= 120 or missing
      vote juice
    else
      vote fancy
  tree
    if russet <= 10
      vote fancy
    else
      if russet <= 25
        vote juice
      else
        vote cull
  tree
    if russet <= 25
      if brix <= 11
        vote juice
      else
        vote fancy
    else
      vote cull
  end
  """

// The grades of `small`, `trusting` and `assuming`.
pub const cull = 0
pub const juice = 1
pub const fancy = 2

// This has comments, blank lines and indentation, for tests to damage.
pub const annotated = """
  # Two trees.
  apple-model 1
  measurements weight color
  grades cull fancy

  tree
    if weight <= 120.5 or missing
      vote cull
    else
      # Color is the share of the skin that's red.
      if color <= 4e-1
        vote cull
      else
        vote fancy
  tree
    vote fancy
  end
  """

// The first three lines of a model.
pub const header = "apple-model 1\nmeasurements weight color\ngrades cull fancy\n"

// The tree starts on line 5.
pub fn with_tree(body: Str) -> Text { "{header}tree\n{body}\nend\n" }

// The first of these lines is line 4.
pub fn with_settings(lines: Str) -> Text { "{header}{lines}\ntree\nvote cull\nend\n" }

// Leaf n of this tree is for a weight above n - 1, up to n, and votes for grade n.
pub fn ruler(first: Int, end: Int) -> Text {
  if end - first == 1 { return "vote g{first}\n" }
  middle = (first + end) / 2
  "if weight <= {middle - 1}\n{ruler(first, middle)}else\n{ruler(middle, end)}"
}

pub fn load_rulers(forest: Str) -> Model fails ModelError {
  grades = List.filled_by(32, leaf => "g{leaf}").join(" ")
  Model.load("apple-model 1\nmeasurements weight\ngrades {grades}\n{forest}end")
}

// This has up to four blocks of trees, from stubs to full ones, and four pages of measurements.
pub fn any_shape(edit rng: random.Rng) -> Shape {
  Shape {
    trees: 1 + rng.below(50),
    measurements: 1 + rng.below(26),
    grades: 1 + rng.below(6),
    fork_chance: [0.5, 0.8, 1.0][rng.below(3)],
    tenths: [0, 0, 40, 5000][rng.below(4)],
  }
}

// Half of these have so few trees that ties are common.
pub fn close_shape(edit rng: random.Rng) -> Shape {
  shape = any_shape(edit rng)
  if rng.chance(0.5) { Shape { ..shape, trees: 1 + rng.below(5) } } else { shape }
}

// Answers.

// Returns the message for a model that's refused, or else "accepted". Each problem has its own
// wording, so a message says which one it was.
pub fn refusal(text: Str) -> Text {
  _ = Model.load(text) catch e { return "{e}" }
  "accepted"
}

// Returns all that's read from a model's text, which a Model keeps private.
pub fn as_read(text: Str) -> Forest fails ModelError { reader.read_forest(text) }

pub type Question = trees.Question

// The arguments are in the order of an assessment's fields.
pub fn assessed(
  lost: [Size],
  sure: [Int],
  possible: [Int],
  worst: Size,
  best: Size,
  retake: [Size] = [],
) -> Assessment {
  Assessment { lost, sure, possible, worst, best, retake }
}

// Apples.

pub fn above(value: F32) -> F32 { value.nextafter(F32.infinity()) }

pub fn smallest_shared_batch(shape: Shape) -> Int { votes_worth_sharing / shape.trees }
