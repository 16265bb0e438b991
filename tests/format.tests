// A model is read as it's written, or else refused at the line that's wrong.
import applegrade {
  Model, ModelError, Problem, Question, annotated, as_read, header, refusal, small, with_settings,
  with_tree,
}

test "a model says what it needs and what it gives" {
  model = Model.load(small)
  expect model.measurements == ["weight", "blemish"]
  expect model.grades == ["cull", "juice", "fancy"]
  expect model.tree_count == 3
}

test "a model is read as it's written" {
  forest = as_read(annotated)
  expect forest.measurements == ["weight", "color"] and forest.grades == ["cull", "fancy"]
  expect forest.ranges == [none, none] and forest.stand_ins == [none, none]

  weight = Question { measurement: 0, threshold: 120.5, missing_goes_left: true }
  color = Question { measurement: 1, threshold: 0.4, missing_goes_left: false }
  expect forest.trees == [:split(weight, :vote(0), :split(color, :vote(0), :vote(1))), :vote(1)]
}

test "a bad model is refused with its line" {
  expect refusal(small.replace("vote cull", "vote pie"))
    == "line 16: `pie` isn't one of the model's grades"
}

test "a model that's cut off anywhere is refused" {
  for size in 0..annotated.size { expect refusal(annotated[..size]) != "accepted" }
}

test "a model that has lost or repeated a line is refused" {
  lines = annotated.lines().filter(line => not line.is_blank() and not line.contains("#"))
  for at in 0..lines.size {
    before = lines[..at].join("\n")
    after = lines[at + 1..].join("\n")
    expect refusal("{before}\n{after}") != "accepted"
    expect refusal("{before}\n{lines[at]}\n{lines[at]}\n{after}") != "accepted"
  }
}

test "a damaged line is reported by its number, which counts blank lines and comments" {
  ending = each("\n", "\r\n")
  for at in 0..annotated.lines().size {
    var lines = annotated.lines()
    lines[at] = "bruised"
    expect refusal(lines.join(ending)).starts_with("line {at + 1}: expected `")
  }
}

test "a tree may be five splits deep on either side, and no deeper" {
  left = "if weight <= 1\n"
  right = "if weight <= 1\nvote cull\nelse\n"
  expect refusal(with_tree(left.repeat(5) + "vote cull" + "\nelse\nvote cull".repeat(5)))
    == "accepted"
  expect refusal(with_tree(right.repeat(5) + "vote cull")) == "accepted"
  expect refusal(with_tree(left.repeat(10_000))) == "line 10: a tree may be at most 5 splits deep"
  expect refusal(with_tree(right.repeat(6) + "vote cull"))
    == "line 20: a tree may be at most 5 splits deep"
}

test "a split has only two forms" {
  line = each("if weight < 1", "if weight <=", "if weight <= 1 or", "if weight <= 1 or absent")
  expect refusal(with_tree(line))
    == "line 5: expected `vote GRADE` or `if MEASUREMENT <= NUMBER [or missing]`"
}

test refusal {
  ""                                      => "line 1: the model stops before its `end`"
  "apple-model 2"                         => "line 1: expected `apple-model 1`"
  "apple-model 1\nmeasurements"           => "line 2: expected `measurements` and at least one name"
  "apple-model 1\nmeasurements a\ngrades" => "line 3: expected `grades` and at least one name"
  "apple-model 1\nmeasurements a b a"     => "line 2: `a` is listed twice"
  "{header}end"                           => "line 4: expected `tree`"
  "{header}tree\nvote cull\n"             => "line 5: the model stops before its `end`"
  with_tree("vote juice")                 => "line 5: `juice` isn't one of the model's grades"
  with_tree("if size <= 1")               => "line 5: `size` isn't one of the model's measurements"
  with_tree("if color <= 1\nvote cull\nvote fancy") => "line 7: expected `else`"
  with_tree("vote cull\nvote fancy")      => "line 6: expected `tree` or `end`"
  with_tree("vote cull") + "\ntree"       => "line 8: there's more text after `end`"
  "{header}trust color 0 1\n# Cut.\n"     => "line 5: the model stops before its `end`"
  "{header}trust color 0 1\nend"          => "line 5: expected `tree`"
  "{header}assume color 1\nend"           => "line 5: expected `tree`"
  with_settings("trust size 0 1")         => "line 4: `size` isn't one of the model's measurements"
  with_settings("trust color 0 1\ntrust color 0 1") => "line 5: `color` already has a trusted range"
}

test "each problem has its own wording" {
  (problem, wording) = each(
    (Problem.expected("`else`"), "expected `else`"),
    (Problem.cut_short, "the model stops before its `end`"),
    (Problem.repeated_name("a"), "`a` is listed twice"),
    (Problem.unknown_measurement("a"), "`a` isn't one of the model's measurements"),
    (Problem.unknown_grade("a"), "`a` isn't one of the model's grades"),
    (Problem.bad_threshold("a"), "`a` isn't a number that fits a 32-bit float"),
    (Problem.too_deep, "a tree may be at most 5 splits deep"),
    (Problem.text_after_end, "there's more text after `end`"),
    (Problem.repeated_range("a"), "`a` already has a trusted range"),
    (Problem.backward_range("a"), "the trusted range of `a` starts above where it ends"),
    (Problem.repeated_stand_in("a"), "`a` already has a stand-in"),
    (Problem.hidden_space("a", '\u{a0}'), "the name `a` has a hidden space in it, U+00A0"),
  )

  error = ModelError { line: 7, problem }
  expect "{error}" == "line 7: {wording}"
}
