// The plain version that the package is tested against. It shares no code with the package, and
// only meets it through a model's text.

pub data Forest { measurement_count: Size, grade_count: Size, trees: List<Tree> }
pub type Tree = leaf(Leaf) | fork(Rule, Tree, Tree)

// A tree's leaves are numbered from the left.
pub data Leaf { number: Int, grade: Size }
pub data Rule { measurement: Size, threshold: F32, or_missing: Bool }

pub fn Tree.walk(self, apple: [F32]) -> Leaf {
  match self {
    :leaf(leaf) => leaf
    :fork(rule, left, right) => {
      value = apple[rule.measurement]
      goes_left = if value.is_nan() { rule.or_missing } else { value <= rule.threshold }
      if goes_left { left.walk(apple) } else { right.walk(apple) }
    }
  }
}

pub fn Forest.leaves(self, apple: [F32]) -> List<Int> {
  @trees.map(tree => tree.walk(apple).number)
}

pub fn Forest.votes(self, apple: [F32]) -> List<Int> {
  var votes = List.filled(@grade_count, 0)
  for tree in @trees { votes[tree.walk(apple).grade] += 1 }
  votes
}

// The grades go from worst to best, so the first with the most votes is the worst of a tie.
pub fn grade_for(votes: [Int]) -> Size {
  most = votes.max() else panic("a model has a grade")
  votes.find(most) else panic("the largest count is one of the counts")
}

pub fn Forest.model_text(self) -> Text {
  measurements = List.filled_by(@measurement_count, i => "m{i}").join(" ")
  grades = List.filled_by(@grade_count, i => "g{i}").join(" ")
  trees = @trees.map(tree => "tree\n{tree.lines()}").join("")
  "apple-model 1\nmeasurements {measurements}\ngrades {grades}\n{trees}end\n"
}

fn Tree.lines(self) -> Text {
  match self {
    :leaf(leaf) => "vote g{leaf.grade}\n"
    :fork(rule, left, right) => {
      ending = if rule.or_missing { " or missing" } else { "" }
      "if m{rule.measurement} <= {rule.threshold}{ending}\n{left.lines()}else\n{right.lines()}"
    }
  }
}
