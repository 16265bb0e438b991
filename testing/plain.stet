// The plain version that the package is tested against. It shares no code with the package, and
// only meets it through a model's text.

pub data Forest {
  measurement_count: Size,
  grade_count: Size,
  trees: List<Tree>,
  trusts: List<Trust> = [],
  stand_ins: List<StandIn> = [],
}

pub data Trust { measurement: Size, low: F32, high: F32 }
pub data StandIn { measurement: Size, number: F32 }
pub type Tree = leaf(Leaf) | fork(Rule, Tree, Tree)

// A tree's leaves are numbered from the left.
pub data Leaf { number: Int, grade: Size }
pub data Rule { measurement: Size, threshold: F32, or_missing: Bool }

pub fn Tree.walk(self, apple: [F32]) -> Leaf {
  match self {
    :leaf(leaf) => leaf
    :fork(rule, left, right) => {
      value = apple[rule.measurement]
      goes_left = if value.is_nan() { rule.or_missing } else { value <= rule.threshold }
      if goes_left { left.walk(apple) } else { right.walk(apple) }
    }
  }
}

// The apple as though the sensors had given the stand-ins for its missing readings.
pub fn Forest.fill(self, apple: [F32]) -> List<F32> {
  var filled = copy apple
  for StandIn { measurement, number } in @stand_ins {
    if apple[measurement].is_nan() { filled[measurement] = number }
  }

  filled
}

pub fn Forest.leaves(self, apple: [F32]) -> List<Int> {
  filled = @fill(apple)
  @trees.map(tree => tree.walk(filled).number)
}

pub fn Forest.votes(self, apple: [F32]) -> List<Int> {
  filled = @fill(apple)
  var votes = List.filled(@grade_count, 0)
  for tree in @trees { votes[tree.walk(filled).grade] += 1 }
  votes
}

// The grades go from worst to best, so the first with the most votes is the worst of a tie.
pub fn grade_for(votes: [Int]) -> Size {
  most = votes.max() else panic("a model has a grade")
  votes.find(most) else panic("the largest count is one of the counts")
}

pub fn Forest.lost(self, apple: [F32]) -> List<Size> {
  var is_lost = apple.map(value => value.is_nan())
  for Trust { measurement, low, high } in @trusts {
    is_lost[measurement] = not (low <= apple[measurement] <= high)
  }

  positions(@measurement_count).filter(at => is_lost[at])
}

fn positions(count: Size) -> List<Size> { List.filled_by(count, at => Size(at)) }

// The grades that a tree can reach, and the lost measurements that leave it in doubt.
data Reach { grades: Set<Size>, doubts: Set<Size> }

fn Tree.reach(self, apple: [F32], lost: Set<Size>) -> Reach {
  match self {
    :leaf(leaf) => Reach { grades: Set.of([leaf.grade]), doubts: Set() }
    :fork(rule, left, right) => {
      if not lost.has(rule.measurement) {
        goes_left = apple[rule.measurement] <= rule.threshold
        return if goes_left { left.reach(apple, lost) } else { right.reach(apple, lost) }
      }

      var both = left.reach(apple, lost)
      other = right.reach(apple, lost)
      both.grades.add_all(other.grades)
      both.doubts.add_all(other.doubts)
      if both.grades.size > 1 { both.doubts.add(rule.measurement) }
      both
    }
  }
}

// Counts trees: for each grade, and in `doubts` for each measurement.
pub data Search { sure: List<Int>, possible: List<Int>, doubts: List<Int> }

pub fn Forest.search(self, apple: [F32]) -> Search {
  lost = Set.of(@lost(apple))
  var sure = List.filled(@grade_count, 0), possible = List.filled(@grade_count, 0)
  var doubts = List.filled(@measurement_count, 0)
  for tree in @trees {
    reach = tree.reach(apple, lost)
    for grade in reach.grades {
      possible[grade] += 1
      if reach.grades.size == 1 { sure[grade] += 1 }
    }

    for measurement in reach.doubts { doubts[measurement] += 1 }
  }

  Search { sure, possible, doubts }
}

pub data Outlook {
  lost: List<Size>,
  sure: List<Int>,
  possible: List<Int>,
  worst: Size,
  best: Size,
  retake: List<Size>,
}

pub fn Forest.outlook(self, apple: [F32]) -> Outlook {
  Search { sure, possible, doubts } = @search(apple)
  running = positions(@grade_count).filter(grade => {
    possible[grade] > 0
      and sure[..grade].all(worse => possible[grade] > worse)
      and sure[grade + 1..].all(better => possible[grade] >= better)
  })

  in_doubt = positions(@measurement_count).filter(at => running.size > 1 and doubts[at] > 0)
  Outlook {
    lost: @lost(apple),
    sure,
    possible,
    worst: running[0],
    best: running[running.size - 1],
    retake: in_doubt.sorted_by(at => (-doubts[at], at)),
  }
}

pub fn Forest.model_text(self) -> Text {
  measurements = List.filled_by(@measurement_count, i => "m{i}").join(" ")
  grades = List.filled_by(@grade_count, i => "g{i}").join(" ")
  trusts = @trusts.map(trust => "trust m{trust.measurement} {trust.low} {trust.high}\n").join("")
  stand_ins = @stand_ins.map(one => "assume m{one.measurement} {one.number}\n").join("")
  trees = @trees.map(tree => "tree\n{tree.lines()}").join("")
  "apple-model 1\nmeasurements {measurements}\ngrades {grades}\n{trusts}{stand_ins}{trees}end\n"
}

fn Tree.lines(self) -> Text {
  match self {
    :leaf(leaf) => "vote g{leaf.grade}\n"
    :fork(rule, left, right) => {
      ending = if rule.or_missing { " or missing" } else { "" }
      "if m{rule.measurement} <= {rule.threshold}{ending}\n{left.lines()}else\n{right.lines()}"
    }
  }
}
