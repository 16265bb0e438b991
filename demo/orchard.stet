// Makes up apples and a model for them. A real sorter would get its apples from cameras and scales,
// and its model from a training program.
import applegrade
import random { Rng }

const measurements: List<Text> = ["weight_g", "red_percent", "blemish_mm2", "sugar_brix"]
const grades: List<Text> = ["cull", "juice", "fancy", "extra_fancy"]

// An apple that a person has graded.
data Example { apple: List<F32>, grade: Size }

// Readings are whole numbers, so many land right on a threshold. One in a hundred is lost.
pub fn measured_apple(edit rng: Rng) -> List<F32> {
  true_apple(edit rng).map(value => if rng.chance(0.01) { applegrade.missing } else { value })
}

fn true_apple(edit rng: Rng) -> List<F32> {
  weight = 170.0 + 30.0 * rng.normal()
  red = 20.0 + 80.0 * rng.float().sqrt()
  blemish = 150.0 * rng.float().powi(6)
  sugar = 13.0 + 1.5 * rng.normal()
  [weight, red, blemish, sugar].map(value => F32(value.round()))
}

fn inspectors_grade(apple: [F32]) -> Size {
  [weight, red, blemish, sugar] = apple else panic("an apple has four measurements")
  if blemish > 90.0 or weight < 110.0 { return 0 }
  if blemish > 25.0 or red < 45.0 or sugar < 11.0 { return 1 }
  if blemish > 5.0 or red < 66.0 or weight < 150.0 { 2 } else { 3 }
}

// Returns a model's text. Each tree learns from its own few examples.
pub fn model_text(edit rng: Rng, tree_count: Size) -> Text {
  var text = "apple-model 1\nmeasurements {measurements.join(" ")}\ngrades {grades.join(" ")}\n"
  for _ in 0..tree_count {
    examples = List.filled_by(200, _ => {
      apple = true_apple(edit rng)
      Example { grade: inspectors_grade(apple), apple }
    })

    text.add("tree\n{grow(edit rng, examples, applegrade.max_depth)}")
  }

  text + "end\n"
}

type Levels = Int where 0 <= it <= applegrade.max_depth

// Tries a few splits at random, and keeps the one that leaves the fewest mixed grades.
fn grow(edit rng: Rng, examples: [Example], levels: Levels) -> Text {
  decreases levels

  counts = count_grades(examples)
  vote = "vote {grades[counts.find_max_by(count => count) else panic("there are grades")]}\n"
  if levels == 0 or counts.has(examples.size) { return vote }

  splits = List.filled_by(8, _ => any_split(edit rng, examples))
  best = splits
      .filter(split => split.right.size > 0)
      .min_by(split => { mixing(split.left) + mixing(split.right) })
    else return vote

  // An apple without this measurement goes the way that most examples did.
  ending = if best.left.size >= best.right.size { " or missing" } else { "" }
  left = grow(edit rng, best.left, levels - 1)
  right = grow(edit rng, best.right, levels - 1)
  "if {measurements[best.measurement]} <= {best.threshold}{ending}\n{left}else\n{right}"
}

data Split { measurement: Size, threshold: F32, left: List<Example>, right: List<Example> }

fn any_split(edit rng: Rng, examples: [Example]) -> Split {
  measurement = rng.below(measurements.size)
  threshold = examples[rng.below(examples.size)].apple[measurement]
  Split {
    measurement,
    threshold,
    left: examples.filter(example => example.apple[measurement] <= threshold),
    right: examples.filter(example => example.apple[measurement] > threshold),
  }
}

fn count_grades(examples: [Example]) -> List<Int> {
  List.filled_by(grades.size, grade => examples.count(example => example.grade == grade))
}

// The Gini impurity, weighted by the number of examples.
fn mixing(examples: [Example]) -> F64 {
  F64(count_grades(examples).sum(count => count * (examples.size - count))) / F64(examples.size)
}
