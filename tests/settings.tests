// `trust` and `assume` lines give a measurement its range and its stand-in. What those then do is
// tested in assessments.tests and stand_ins.tests.
import applegrade {
  Model, Range, annotated, as_read, assuming, one_split, refusal, trusting, with_settings,
}

test "a program can read a model's ranges" {
  grams = Range { low: 40.0, high: 600.0 }
  expect Model.load(trusting).ranges == [grams, Range { low: 0.0, high: 2000.0 }, none]
  one_size = trusting.replace("trust blemish 0 2000", "trust blemish 7 7 # one size")
  expect Model.load(one_size).ranges == [grams, Range { low: 7.0, high: 7.0 }, none]
}

test "ranges may come in any order, among comments and blank lines" {
  lines = each(
    "trust weight 40 6e2\ntrust color -1 0.1",
    "# Sensors.\ntrust color -1 0.1 # trust color 0 0\n\n\ttrust weight 40 600\n# trust size 0 1",
  )

  expect as_read(with_settings(lines)).ranges
    == [Range { low: 40.0, high: 600.0 }, Range { low: -1.0, high: 0.1 }]
}

test "a `trust` line has only one form" {
  line = each("trust", "trust color", "trust color 0", "trust color 0 1 2", "trust color 0 1 #cm")
  expect refusal(with_settings(line)) == "line 4: expected `trust MEASUREMENT LOW HIGH`"
}

test "a bad `trust` line is refused with its line" {
  (line, problem) = each(
    ("trust color 0 1", "`color` isn't one of the model's measurements"),
    ("trust weight 50 500", "`weight` already has a trusted range"),
    ("trust blemish 9 8", "the trusted range of `blemish` starts above where it ends"),
    ("trust blemish 0 1e39", "`1e39` isn't a number that fits a 32-bit float"),
    ("trust blemish 0 # 2000", "expected `trust MEASUREMENT LOW HIGH`"),
  )

  expect refusal(trusting.replace("trust blemish 0 2000", line)) == "line 5: {problem}"
}

test "a `trust` line with several faults is reported for the first" {
  (lines, message) = each(
    ("trust color x y", "line 4: `color` isn't one of the model's measurements"),
    ("trust weight x y", "line 4: `x` isn't a number that fits a 32-bit float"),
    ("trust weight 40 600\ntrust weight x y", "line 5: `weight` already has a trusted range"),
  )

  expect refusal(one_split.replace("tree", "{lines}\ntree")) == message
}

test "a `trust` line after the first tree is refused" {
  text = trusting.replace("vote fancy\ntree", "vote fancy\ntrust brix 5 25\ntree")
  expect refusal(text) == "line 11: expected `tree` or `end`"
}

test "a program can read a model's stand-ins" {
  text = each(assuming, assuming.replace("assume weight 170", "assume weight 1.7e2 # the median"))
  expect Model.load(text).stand_ins == [170.0, 2.0, none]
}

test "an `assume` line has only one form" {
  line = each("assume", "assume color", "assume color 0 1", "assume color 0 #cm")
  expect refusal(with_settings(line)) == "line 4: expected `assume MEASUREMENT NUMBER`"
}

test "a bad `assume` line is refused with its line" {
  (line, problem) = each(
    ("assume color 1", "`color` isn't one of the model's measurements"),
    ("assume russet 2", "`russet` already has a stand-in"),
    ("assume weight 1e39", "`1e39` isn't a number that fits a 32-bit float"),
    ("assume weight missing", "`missing` isn't a number that fits a 32-bit float"),
    ("assume weight 170 180", "expected `assume MEASUREMENT NUMBER`"),
    ("assume weight # 170", "expected `assume MEASUREMENT NUMBER`"),
  )

  expect refusal(assuming.replace("assume weight 170", line)) == "line 6: {problem}"
}

test "an `assume` line with several faults is reported for the first" {
  expect refusal(with_settings("assume size nan"))
    == "line 4: `size` isn't one of the model's measurements"
  expect refusal(with_settings("assume color 1\ntrust color 0 1\nassume color nan"))
    == "line 6: `color` already has a stand-in"
}

test "an `assume` line after the first tree is refused" {
  text = assuming.replace("vote fancy\ntree", "vote fancy\nassume brix 13\ntree")
  expect refusal(text) == "line 12: expected `tree` or `end`"
}

test "stand-ins and ranges may be mixed in any order, and a measurement may have both" {
  var lines: List<Text> = ["trust weight 40 600", "assume weight 170", "trust color 0 1"]
  if each(false, true) { lines.reverse() }
  lines.insert(each(0..=3), "# assume color 0\n\n\tassume color -2 # assume color 1")
  forest = as_read(with_settings(lines.join("\n")))
  expect forest.ranges == [Range { low: 40.0, high: 600.0 }, Range { low: 0.0, high: 1.0 }]
  expect forest.stand_ins == [170.0, -2.0]
}

test "a `trust` or `assume` line is refused anywhere but between the grades and the first tree" {
  line = each("trust color 0 1", "assume color 1")
  for at in 0..=annotated.lines().size {
    var lines = annotated.lines()
    lines.insert(at, line)
    answer = refusal(lines.join("\n"))
    expect if at is 4 | 5 { answer == "accepted" } else { answer.starts_with("line {at + 1}: ") }
  }
}

test "a model with ranges or stand-ins that's cut off anywhere is refused" {
  second = each("trust color 0 1", "assume color 0.5")
  text = with_settings("trust weight 40 600\n{second}").trim()
  for size in 0..text.size { expect refusal(text[..size]) != "accepted" }
}
