import ./applegrade { refusal }

const header = "apple-model 1\nmeasurements weight color\ngrades cull fancy\n"

const sample = """
  # Two trees.
  apple-model 1
  measurements weight color
  grades cull fancy

  tree
    if weight <= 120.5 or missing
      vote cull
    else
      # Color is the share of the skin that's red.
      if color <= 4e-1
        vote cull
      else
        vote fancy
  tree
    vote fancy
  end
  """

// The tree starts on line 5.
fn with_tree(body: Str) -> Text { "{header}tree\n{body}\nend\n" }

test "a model is read as it's written" {
  weight = Question { measurement: 0, threshold: 120.5, missing_goes_left: true }
  color = Question { measurement: 1, threshold: 0.4, missing_goes_left: false }
  expect read_forest(sample) == Forest {
    measurements: ["weight", "color"],
    grades: ["cull", "fancy"],
    ranges: [none, none],
    stand_ins: [none, none],
    trees: [:split(weight, :vote(0), :split(color, :vote(0), :vote(1))), :vote(1)],
  }
}

test "line endings, tabs and a byte order mark make no difference" {
  text = "\u{feff}" + sample.replace("\n", "\r\n").replace(" ", "\t") + "\r\n\r\n# The end."
  expect read_forest(text) == read_forest(sample)
}

test "a comment that ends with a lone CR doesn't hide the trees after it" {
  expect refusal(with_tree("vote fancy\n# Two more.\rtree\rvote cull\rtree\rvote cull"))
    == "line 6: expected a line that ends with LF or CR LF"
}

test "no kind of line break, on any run of lines, turns a model into another one" {
  ending = each("\r", "\u{b}", "\u{c}", "\u{85}", "\u{2028}", "\u{2029}")
  lines = sample.replace("tree\n", "# A tree.\ntree\n").replace("\n\n", "\n").lines()
  for first in 0..lines.size {
    for end in first + 2..=lines.size {
      before = lines[..first].map(line => "{line}\n").join("")
      text = "{before}{lines[first..end].join(ending)}\n{lines[end..].join("\n")}"
      expect refusal(text) == "line {first + 1}: expected a line that ends with LF or CR LF"
    }
  }
}

test "a spare CR or form feed beside a line ending hides nothing, and is allowed" {
  ending = each("\r\r\n", "\n\r", "\n\u{c}\n")
  expect read_forest(sample.replace("\n", ending) + "\r") == read_forest(sample)
}

test "a model that's cut off anywhere is refused" {
  for size in 0..sample.size { expect refusal(sample[..size]) != "accepted" }
}

test "a model that has lost or repeated a line is refused" {
  lines = sample.lines().filter(line => not line.is_blank() and not line.contains("#"))
  for at in 0..lines.size {
    before = lines[..at].join("\n")
    after = lines[at + 1..].join("\n")
    expect refusal("{before}\n{after}") != "accepted"
    expect refusal("{before}\n{lines[at]}\n{lines[at]}\n{after}") != "accepted"
  }
}

test "a damaged line is reported by its number, which counts blank lines and comments" {
  ending = each("\n", "\r\n")
  for at in 0..sample.lines().size {
    var lines = sample.lines()
    lines[at] = "bruised"
    expect refusal(lines.join(ending)).starts_with("line {at + 1}: expected `")
  }
}

// A note is made of words that would mean something outside one.
const note_words: [Str; 9] = ["#", "#1", "or", "missing", "end", "tree", "cull", "weight", "größe"]

type NoteWord = Int where 0 <= it < note_words.size
data Note { line: u8, has_tabs: Bool, words: List<NoteWord> }
type Damage = intact | lost_line(u8) | lost_last_word(u8) | extra_word(u8) | cut_off(u8)

fn damaged_sample(damage: Damage) -> Text {
  var lines: List<Text> = sample.lines().map(line => "{line}")
  count = lines.size
  match damage {
    :intact => {}
    :lost_line(at) => _ = lines.remove(at % count)
    :lost_last_word(at) => lines[at % count] = sample.lines()[at % count].cut_last(' ').0
    :extra_word(at) => lines[at % count].add(" #grams")
    :cut_off(size) => return sample.first_bytes(size)
  }

  lines.join("\n")
}

test "notes at the ends of lines never change a model, or how it's refused" (
  damage: Damage,
  notes: List<Note>,
) {
  var bare = damaged_sample(damage)
  var lines: List<Text> = bare.split('\n').map(line => "{line}")
  for note in notes {
    gap = if note.has_tabs { "\t" } else { " " }
    edit line = lines[note.line % lines.size]
    line.add("{gap}#")
    for word in note.words { line.add("{gap}{note_words[word]}") }
  }

  // A note after the last line ending starts a new line, which counts as a blank one does.
  noted = lines.join("\n")
  if bare.ends_with("\n") and not noted.ends_with("\n") { bare.add("\n") }

  expect refusal(noted) == refusal(bare)
  if refusal(bare) == "accepted" { expect read_forest(noted) == read_forest(bare) }
}

test "a model that's cut short is reported at its last line, even if that's only a comment" {
  expect refusal("{header}tree # note\n") == "line 4: the model stops before its `end`"
  expect refusal("{header}tree\n #") == "line 5: the model stops before its `end`"
}

test "a # in a longer word is part of that word, unless it starts a line" {
  word = each("#grams", "##", "no#", "no#1")
  text = with_tree("#{word} is ignored\nvote {word}")
  forest = read_forest(text.replace("color", "color {word}").replace("cull", "cull {word}"))
  expect forest == Forest {
    measurements: ["weight", "color", word],
    grades: ["cull", word, "fancy"],
    ranges: [none, none, none],
    stand_ins: [none, none, none],
    trees: [:vote(1)],
  }

  expect refusal(with_tree("vote cull {word}"))
    == "line 5: expected `vote GRADE` or `if MEASUREMENT <= NUMBER [or missing]`"
}

test "a name is refused for a hidden space, and not for a character beside one" {
  first = each(0x80, 0x1600, 0x2000, 0x2f80, 0xfe80, 0x1_fe80)
  var refused = List<Int>()
  for code in first - 1..first + 0x100 {
    c = Char.of(u32(code)) else panic("these are all characters")
    answer = refusal(with_tree("vote cull").replace("fancy", "a{c}b"))
    if answer.contains("hidden space") { refused.push(code) }
    expect answer == "accepted" or refused.has(code) or code is 0x85 | 0x2028 | 0x2029
  }

  expect refused == match first {
    0x80 => [0xa0]
    0x1600 => [0x1680]
    0x2000 => List.filled_by(12, at => 0x2000 + at) + [0x202f, 0x205f, 0x2060]
    0x2f80 => [0x3000]
    0xfe80 => [0xfeff]
    else => []
  }
}

test "a list of names is reported for its first fault, wherever a hidden space is in the name" {
  name = each("\u{3000}", "\u{3000}b", "b\u{3000}", "é\u{3000}b\u{a0}")
  expect refusal("apple-model 1\n\nmeasurements a {name} a")
    == "line 3: the name `{name}` has a hidden space in it, U+3000"
  expect refusal("apple-model 1\n\nmeasurements a a {name}") == "line 3: `a` is listed twice"
}

test "a hidden space outside a list of names is part of a word, like any other character" {
  expect refusal("apple-model 1\nmeasurements\u{a0}a b")
    == "line 2: expected `measurements` and at least one name"
  expect refusal(with_tree("vote cull\u{a0}"))
    == "line 5: `cull\u{a0}` isn't one of the model's grades"
  expect refusal(with_tree("vote cull #\u{a0}note"))
    == "line 5: expected `vote GRADE` or `if MEASUREMENT <= NUMBER [or missing]`"
}

test "a tree may be five splits deep on either side, and no deeper" {
  left = "if weight <= 1\n"
  right = "if weight <= 1\nvote cull\nelse\n"
  expect refusal(with_tree(left.repeat(5) + "vote cull" + "\nelse\nvote cull".repeat(5)))
    == "accepted"
  expect refusal(with_tree(right.repeat(5) + "vote cull")) == "accepted"
  expect refusal(with_tree(left.repeat(10_000))) == "line 10: a tree may be at most 5 splits deep"
  expect refusal(with_tree(right.repeat(6) + "vote cull"))
    == "line 20: a tree may be at most 5 splits deep"
}

test "a threshold has to be a finite number" {
  number = each("nan", "inf", "-inf", "1e39", "1,5", "heavy")
  expect refusal(with_tree("if weight <= {number}\nvote cull\nelse\nvote fancy"))
    == "line 5: `{number}` isn't a number that fits a 32-bit float"
}

test "a split has only two forms" {
  line = each("if weight < 1", "if weight <=", "if weight <= 1 or", "if weight <= 1 or absent")
  expect refusal(with_tree(line))
    == "line 5: expected `vote GRADE` or `if MEASUREMENT <= NUMBER [or missing]`"
}

// The first of these lines is line 4.
fn with_settings(lines: Str) -> Text { "{header}{lines}\ntree\nvote cull\nend\n" }

test "ranges may come in any order, among comments and blank lines" {
  lines = each(
    "trust weight 40 6e2\ntrust color -1 0.1",
    "# Sensors.\ntrust color -1 0.1 # trust color 0 0\n\n\ttrust weight 40 600\n# trust size 0 1",
  )

  expect read_forest(with_settings(lines)).ranges
    == [Range { low: 40.0, high: 600.0 }, Range { low: -1.0, high: 0.1 }]
}

test "a range's bounds are compared once they're rounded" {
  expect read_forest(with_settings("trust color 16777217 16777216")).ranges
    == [none, Range { low: 16_777_216.0, high: 16_777_216.0 }]
  expect read_forest(with_settings("trust color 1e-60 -0")).ranges
    == [none, Range { low: 0.0, high: 0.0 }]
  expect refusal(with_settings("trust color 16777218 16777216"))
    == "line 4: the trusted range of `color` starts above where it ends"
}

test "a bound has to be a finite number" {
  number = each("nan", "inf", "-inf", "1e39", "-1e39", "1,5", "heavy")
  expect refusal(with_settings(each("trust color {number} 1", "trust color 0 {number}")))
    == "line 4: `{number}` isn't a number that fits a 32-bit float"
}

test "a `trust` line has only one form" {
  line = each("trust", "trust color", "trust color 0", "trust color 0 1 2", "trust color 0 1 #cm")
  expect refusal(with_settings(line)) == "line 4: expected `trust MEASUREMENT LOW HIGH`"
}

test "a `trust` or `assume` line is refused anywhere but between the grades and the first tree" {
  line = each("trust color 0 1", "assume color 1")
  for at in 0..=sample.lines().size {
    var lines = sample.lines()
    lines.insert(at, line)
    answer = refusal(lines.join("\n"))
    expect if at is 4 | 5 { answer == "accepted" } else { answer.starts_with("line {at + 1}: ") }
  }
}

test "a model with ranges or stand-ins that's cut off anywhere is refused" {
  second = each("trust color 0 1", "assume color 0.5")
  text = with_settings("trust weight 40 600\n{second}").trim()
  for size in 0..text.size { expect refusal(text[..size]) != "accepted" }
}

test "stand-ins and ranges may be mixed in any order, and a measurement may have both" {
  var lines: List<Text> = ["trust weight 40 600", "assume weight 170", "trust color 0 1"]
  if each(false, true) { lines.reverse() }
  lines.insert(each(0..=3), "# assume color 0\n\n\tassume color -2 # assume color 1")
  forest = read_forest(with_settings(lines.join("\n")))
  expect forest.ranges == [Range { low: 40.0, high: 600.0 }, Range { low: 0.0, high: 1.0 }]
  expect forest.stand_ins == [170.0, -2.0]
}

test "a stand-in is rounded like a threshold" {
  expect read_forest(with_settings("assume color 16777217")).stand_ins == [none, 16_777_216.0]
  expect read_forest(with_settings("assume weight 1e-60\nassume color -3.4028235e38")).stand_ins
    == [0.0, F32.min_value()]
}

test "a stand-in has to be a finite number" {
  number = each("nan", "inf", "-inf", "1e39", "-1e39", "1,5", "missing")
  expect refusal(with_settings("assume color {number}"))
    == "line 4: `{number}` isn't a number that fits a 32-bit float"
}

test "an `assume` line has only one form" {
  line = each("assume", "assume color", "assume color 0 1", "assume color 0 #cm")
  expect refusal(with_settings(line)) == "line 4: expected `assume MEASUREMENT NUMBER`"
}

test "an `assume` line with several faults is reported for the first" {
  expect refusal(with_settings("assume size nan"))
    == "line 4: `size` isn't one of the model's measurements"
  expect refusal(with_settings("assume color 1\ntrust color 0 1\nassume color nan"))
    == "line 6: `color` already has a stand-in"
}

test refusal {
  ""                                      => "line 1: the model stops before its `end`"
  "apple-model 2"                         => "line 1: expected `apple-model 1`"
  "apple-model 1\nmeasurements"           => "line 2: expected `measurements` and at least one name"
  "apple-model 1\nmeasurements a\ngrades" => "line 3: expected `grades` and at least one name"
  "apple-model 1\nmeasurements a b a"     => "line 2: `a` is listed twice"
  "{header}end"                           => "line 4: expected `tree`"
  "{header}tree\nvote cull\n"             => "line 5: the model stops before its `end`"
  with_tree("vote juice")                 => "line 5: `juice` isn't one of the model's grades"
  with_tree("if size <= 1")               => "line 5: `size` isn't one of the model's measurements"
  with_tree("if color <= 1\nvote cull\nvote fancy") => "line 7: expected `else`"
  with_tree("vote cull\nvote fancy")      => "line 6: expected `tree` or `end`"
  with_tree("vote cull") + "\ntree"       => "line 8: there's more text after `end`"
  "{header}trust color 0 1\n# Cut.\n"     => "line 5: the model stops before its `end`"
  "{header}trust color 0 1\nend"          => "line 5: expected `tree`"
  "{header}assume color 1\nend"           => "line 5: expected `tree`"
  with_settings("trust size 0 1")         => "line 4: `size` isn't one of the model's measurements"
  with_settings("trust color 0 1\ntrust color 0 1") => "line 5: `color` already has a trusted range"
}
