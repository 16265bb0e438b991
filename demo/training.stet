// Trains a model on made-up examples, for the demo and the benchmarks. A real sorter would get its
// model from a training program.
import applegrade
import random { Rng }

// An apple that a person has graded.
pub data Example { apple: List<F32>, grade: Size }

// What a model's text says before its trees. Each range and stand-in has its measurement's name.
pub data Header {
  measurements: List<Text>,
  grades: List<Text>,
  ranges: List<(Text, F32, F32)> = [],
  stand_ins: List<(Text, F32)> = [],
}

// Returns the text of a whole model, which has these trees.
pub fn Header.model_text(self, trees: Str) -> Text {
  var text = "apple-model 1\nmeasurements {@measurements.join(" ")}\ngrades {@grades.join(" ")}\n"
  for (name, low, high) in @ranges { text.add("trust {name} {low} {high}\n") }
  for (name, number) in @stand_ins { text.add("assume {name} {number}\n") }
  "{text}{trees}end\n"
}

// Returns the text of this many trees. Each learns from its own few examples.
pub fn train(
  edit rng: Rng,
  header: Header,
  tree_count: Size,
  example: fn(edit Rng) -> Example,
) -> Text {
  var text = ""
  for _ in 0..tree_count {
    examples = List.filled_by(200, _ => example(edit rng))
    text.add("tree\n{grow(edit rng, header, examples, applegrade.max_depth)}")
  }

  text
}

type Levels = Int where 0 <= it <= applegrade.max_depth

// Tries a few splits at random, and keeps the one that leaves the fewest mixed grades.
fn grow(edit rng: Rng, header: Header, examples: [Example], levels: Levels) -> Text {
  decreases levels

  counts = count_grades(header, examples)
  favorite = counts.find_max_by(count => count) else panic("there are grades")
  vote = "vote {header.grades[favorite]}\n"
  if levels == 0 or counts.has(examples.size) { return vote }

  splits = List.filled_by(8, _ => any_split(edit rng, header, examples))
  best = splits
      .filter(split => split.right.size > 0)
      .min_by(split => { mixing(header, split.left) + mixing(header, split.right) })
    else return vote

  // An apple without this measurement goes the way that most examples did.
  ending = if best.left.size >= best.right.size { " or missing" } else { "" }
  left = grow(edit rng, header, best.left, levels - 1)
  right = grow(edit rng, header, best.right, levels - 1)
  "if {header.measurements[best.measurement]} <= {best.threshold}{ending}\n{left}else\n{right}"
}

data Split { measurement: Size, threshold: F32, left: List<Example>, right: List<Example> }

fn any_split(edit rng: Rng, header: Header, examples: [Example]) -> Split {
  measurement = rng.below(header.measurements.size)
  threshold = examples[rng.below(examples.size)].apple[measurement]
  Split {
    measurement,
    threshold,
    left: examples.filter(example => example.apple[measurement] <= threshold),
    right: examples.filter(example => example.apple[measurement] > threshold),
  }
}

fn count_grades(header: Header, examples: [Example]) -> List<Int> {
  List.filled_by(header.grades.size, grade => examples.count(example => example.grade == grade))
}

// The Gini impurity, weighted by the number of examples.
fn mixing(header: Header, examples: [Example]) -> F64 {
  counts = count_grades(header, examples)
  F64(counts.sum(count => count * (examples.size - count))) / F64(examples.size)
}
