import ./applegrade { header, refusal, annotated, with_settings, with_tree }

test "a model is read as it's written" {
  weight = Question { measurement: 0, threshold: 120.5, missing_goes_left: true }
  color = Question { measurement: 1, threshold: 0.4, missing_goes_left: false }
  expect read_forest(annotated) == Forest {
    measurements: ["weight", "color"],
    grades: ["cull", "fancy"],
    ranges: [none, none],
    stand_ins: [none, none],
    trees: [:split(weight, :vote(0), :split(color, :vote(0), :vote(1))), :vote(1)],
  }
}

test "a model that's cut off anywhere is refused" {
  for size in 0..annotated.size { expect refusal(annotated[..size]) != "accepted" }
}

test "a model that has lost or repeated a line is refused" {
  lines = annotated.lines().filter(line => not line.is_blank() and not line.contains("#"))
  for at in 0..lines.size {
    before = lines[..at].join("\n")
    after = lines[at + 1..].join("\n")
    expect refusal("{before}\n{after}") != "accepted"
    expect refusal("{before}\n{lines[at]}\n{lines[at]}\n{after}") != "accepted"
  }
}

test "a damaged line is reported by its number, which counts blank lines and comments" {
  ending = each("\n", "\r\n")
  for at in 0..annotated.lines().size {
    var lines = annotated.lines()
    lines[at] = "bruised"
    expect refusal(lines.join(ending)).starts_with("line {at + 1}: expected `")
  }
}

test "a tree may be five splits deep on either side, and no deeper" {
  left = "if weight <= 1\n"
  right = "if weight <= 1\nvote cull\nelse\n"
  expect refusal(with_tree(left.repeat(5) + "vote cull" + "\nelse\nvote cull".repeat(5)))
    == "accepted"
  expect refusal(with_tree(right.repeat(5) + "vote cull")) == "accepted"
  expect refusal(with_tree(left.repeat(10_000))) == "line 10: a tree may be at most 5 splits deep"
  expect refusal(with_tree(right.repeat(6) + "vote cull"))
    == "line 20: a tree may be at most 5 splits deep"
}

test "a threshold has to be a finite number" {
  number = each("nan", "inf", "-inf", "1e39", "1,5", "heavy")
  expect refusal(with_tree("if weight <= {number}\nvote cull\nelse\nvote fancy"))
    == "line 5: `{number}` isn't a number that fits a 32-bit float"
}

test "a split has only two forms" {
  line = each("if weight < 1", "if weight <=", "if weight <= 1 or", "if weight <= 1 or absent")
  expect refusal(with_tree(line))
    == "line 5: expected `vote GRADE` or `if MEASUREMENT <= NUMBER [or missing]`"
}

test "ranges may come in any order, among comments and blank lines" {
  lines = each(
    "trust weight 40 6e2\ntrust color -1 0.1",
    "# Sensors.\ntrust color -1 0.1 # trust color 0 0\n\n\ttrust weight 40 600\n# trust size 0 1",
  )

  expect read_forest(with_settings(lines)).ranges
    == [Range { low: 40.0, high: 600.0 }, Range { low: -1.0, high: 0.1 }]
}

test "a range's bounds are compared once they're rounded" {
  expect read_forest(with_settings("trust color 16777217 16777216")).ranges
    == [none, Range { low: 16_777_216.0, high: 16_777_216.0 }]
  expect read_forest(with_settings("trust color 1e-60 -0")).ranges
    == [none, Range { low: 0.0, high: 0.0 }]
  expect refusal(with_settings("trust color 16777218 16777216"))
    == "line 4: the trusted range of `color` starts above where it ends"
}

test "a bound has to be a finite number" {
  number = each("nan", "inf", "-inf", "1e39", "-1e39", "1,5", "heavy")
  expect refusal(with_settings(each("trust color {number} 1", "trust color 0 {number}")))
    == "line 4: `{number}` isn't a number that fits a 32-bit float"
}

test "a `trust` line has only one form" {
  line = each("trust", "trust color", "trust color 0", "trust color 0 1 2", "trust color 0 1 #cm")
  expect refusal(with_settings(line)) == "line 4: expected `trust MEASUREMENT LOW HIGH`"
}

test "a `trust` or `assume` line is refused anywhere but between the grades and the first tree" {
  line = each("trust color 0 1", "assume color 1")
  for at in 0..=annotated.lines().size {
    var lines = annotated.lines()
    lines.insert(at, line)
    answer = refusal(lines.join("\n"))
    expect if at is 4 | 5 { answer == "accepted" } else { answer.starts_with("line {at + 1}: ") }
  }
}

test "a model with ranges or stand-ins that's cut off anywhere is refused" {
  second = each("trust color 0 1", "assume color 0.5")
  text = with_settings("trust weight 40 600\n{second}").trim()
  for size in 0..text.size { expect refusal(text[..size]) != "accepted" }
}

test "stand-ins and ranges may be mixed in any order, and a measurement may have both" {
  var lines: List<Text> = ["trust weight 40 600", "assume weight 170", "trust color 0 1"]
  if each(false, true) { lines.reverse() }
  lines.insert(each(0..=3), "# assume color 0\n\n\tassume color -2 # assume color 1")
  forest = read_forest(with_settings(lines.join("\n")))
  expect forest.ranges == [Range { low: 40.0, high: 600.0 }, Range { low: 0.0, high: 1.0 }]
  expect forest.stand_ins == [170.0, -2.0]
}

test "a stand-in is rounded like a threshold" {
  expect read_forest(with_settings("assume color 16777217")).stand_ins == [none, 16_777_216.0]
  expect read_forest(with_settings("assume weight 1e-60\nassume color -3.4028235e38")).stand_ins
    == [0.0, F32.min_value()]
}

test "a stand-in has to be a finite number" {
  number = each("nan", "inf", "-inf", "1e39", "-1e39", "1,5", "missing")
  expect refusal(with_settings("assume color {number}"))
    == "line 4: `{number}` isn't a number that fits a 32-bit float"
}

test "an `assume` line has only one form" {
  line = each("assume", "assume color", "assume color 0 1", "assume color 0 #cm")
  expect refusal(with_settings(line)) == "line 4: expected `assume MEASUREMENT NUMBER`"
}

test "an `assume` line with several faults is reported for the first" {
  expect refusal(with_settings("assume size nan"))
    == "line 4: `size` isn't one of the model's measurements"
  expect refusal(with_settings("assume color 1\ntrust color 0 1\nassume color nan"))
    == "line 6: `color` already has a stand-in"
}

test refusal {
  ""                                      => "line 1: the model stops before its `end`"
  "apple-model 2"                         => "line 1: expected `apple-model 1`"
  "apple-model 1\nmeasurements"           => "line 2: expected `measurements` and at least one name"
  "apple-model 1\nmeasurements a\ngrades" => "line 3: expected `grades` and at least one name"
  "apple-model 1\nmeasurements a b a"     => "line 2: `a` is listed twice"
  "{header}end"                           => "line 4: expected `tree`"
  "{header}tree\nvote cull\n"             => "line 5: the model stops before its `end`"
  with_tree("vote juice")                 => "line 5: `juice` isn't one of the model's grades"
  with_tree("if size <= 1")               => "line 5: `size` isn't one of the model's measurements"
  with_tree("if color <= 1\nvote cull\nvote fancy") => "line 7: expected `else`"
  with_tree("vote cull\nvote fancy")      => "line 6: expected `tree` or `end`"
  with_tree("vote cull") + "\ntree"       => "line 8: there's more text after `end`"
  "{header}trust color 0 1\n# Cut.\n"     => "line 5: the model stops before its `end`"
  "{header}trust color 0 1\nend"          => "line 5: expected `tree`"
  "{header}assume color 1\nend"           => "line 5: expected `tree`"
  with_settings("trust size 0 1")         => "line 4: `size` isn't one of the model's measurements"
  with_settings("trust color 0 1\ntrust color 0 1") => "line 5: `color` already has a trusted range"
}
