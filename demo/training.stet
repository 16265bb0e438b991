// Trains a model on made-up examples, for the demo and the benchmarks. A real sorter would get its
// model from a training program.
import applegrade
import random { Rng }

// An apple that a person has graded.
pub data Example { apple: List<F32>, grade: Size }

// What a model's text says before its trees. `ranges` has a measurement's name and its two bounds.
pub data Names { measurements: List<Text>, grades: List<Text>, ranges: List<(Text, F32, F32)> = [] }

// Returns a model's text. Each tree learns from its own few examples.
pub fn model_text(
  edit rng: Rng,
  names: Names,
  tree_count: Size,
  example: fn(edit Rng) -> Example,
) -> Text {
  var text = "apple-model 1\nmeasurements {names.measurements.join(" ")}\n"
  text.add("grades {names.grades.join(" ")}\n")
  for (name, low, high) in names.ranges { text.add("trust {name} {low} {high}\n") }
  for _ in 0..tree_count {
    examples = List.filled_by(200, _ => example(edit rng))
    text.add("tree\n{grow(edit rng, names, examples, applegrade.max_depth)}")
  }

  text + "end\n"
}

type Levels = Int where 0 <= it <= applegrade.max_depth

// Tries a few splits at random, and keeps the one that leaves the fewest mixed grades.
fn grow(edit rng: Rng, names: Names, examples: [Example], levels: Levels) -> Text {
  decreases levels

  counts = count_grades(names, examples)
  favorite = counts.find_max_by(count => count) else panic("there are grades")
  vote = "vote {names.grades[favorite]}\n"
  if levels == 0 or counts.has(examples.size) { return vote }

  splits = List.filled_by(8, _ => any_split(edit rng, names, examples))
  best = splits
      .filter(split => split.right.size > 0)
      .min_by(split => { mixing(names, split.left) + mixing(names, split.right) })
    else return vote

  // An apple without this measurement goes the way that most examples did.
  ending = if best.left.size >= best.right.size { " or missing" } else { "" }
  left = grow(edit rng, names, best.left, levels - 1)
  right = grow(edit rng, names, best.right, levels - 1)
  "if {names.measurements[best.measurement]} <= {best.threshold}{ending}\n{left}else\n{right}"
}

data Split { measurement: Size, threshold: F32, left: List<Example>, right: List<Example> }

fn any_split(edit rng: Rng, names: Names, examples: [Example]) -> Split {
  measurement = rng.below(names.measurements.size)
  threshold = examples[rng.below(examples.size)].apple[measurement]
  Split {
    measurement,
    threshold,
    left: examples.filter(example => example.apple[measurement] <= threshold),
    right: examples.filter(example => example.apple[measurement] > threshold),
  }
}

fn count_grades(names: Names, examples: [Example]) -> List<Int> {
  List.filled_by(names.grades.size, grade => examples.count(example => example.grade == grade))
}

// The Gini impurity, weighted by the number of examples.
fn mixing(names: Names, examples: [Example]) -> F64 {
  counts = count_grades(names, examples)
  F64(counts.sum(count => count * (examples.size - count))) / F64(examples.size)
}
