// The model format that README.md describes, as a relation between a text and a forest. Only claims
// use it.
import ./trees { Forest, Question, Range, Tree }

pub type Words = List<List<u8>>

// The text is a good model, and this is its forest.
pub spec fn is_model(text: Str, forest: Forest) -> Bool {
  are_single(text.lines()) and spell(statements(text.lines()), forest) and is_allowed(forest)
}

// No editor would show one of these lines as two. The characters are Unicode's line breaks.
pub spec fn are_single(lines: [Str]) -> Bool {
  every line in lines {
    every c in line.trim().char_list() { c is not '\n'..='\r' | '\u{85}' | '\u{2028}' | '\u{2029}' }
  }
}

// The words of each line that isn't blank or a comment, without any comment at its end.
pub spec fn statements(lines: [Str]) -> List<Words> {
  claim every words in result { not words.has("#") }
  decreases lines.size

  if lines.is_empty() { return [] }
  words = before_comment(lines[0].word_list())
  later = statements(lines[1..])
  if words.is_empty() or words[0].starts_with("#") { later } else { [words] + later }
}

// A `#` that's a whole word starts a comment.
pub spec fn before_comment(words: Words) -> Words {
  claim result == words[..words.find("#") else words.size]
  decreases words.size

  if words.is_empty() or words[0] == "#" { [] } else { [words[0]] + before_comment(words[1..]) }
}

// The lines are this forest's, from the first to the last.
pub spec fn spell(lines: [Words], forest: Forest) -> Bool {
  lines.size == first_tree(lines) + line_count(forest.trees) + 1
    and lines[0] == ["apple-model", "1"]
    and lists(lines[1], "measurements", forest.measurements)
    and lists(lines[2], "grades", forest.grades)
    and give_ranges(lines[3..first_tree(lines)], forest.ranges, forest.measurements)
    and give_stand_ins(lines[3..first_tree(lines)], forest.stand_ins, forest.measurements)
    and have_trees(lines, first_tree(lines), forest.trees, forest.measurements, forest.grades)
    and lines[lines.size - 1] == ["end"]
}

pub spec fn lists(words: Words, keyword: [u8], names: [Text]) -> Bool {
  words.size == names.size + 1
    and names.size > 0
    and words[0] == keyword
    and (every at, name in names { words[at + 1] == name and not has_hidden_space(name) })
    and every j in 0..names.size {
      every i in 0..j { names[i] != names[j] }
    }
}

// A reader would take one of these characters for the end of a word, or not see it at all.
pub spec fn has_hidden_space(name: [u8]) -> Bool {
  any code in utf8_chars(name) {
    code is 0xa0 | 0x1680 | 0x2000..=0x200b | 0x202f | 0x205f | 0x2060 | 0x3000 | 0xfeff
  }
}

// The trees start after the first three lines, and any `trust` and `assume` lines that follow
// those.
pub spec fn first_tree(lines: [Words]) -> Int {
  claim result >= 3

  if lines.size < 3 { return 3 }
  3 + (lines[3..].find_where(words => not is_setting(words)) else lines.size - 3)
}

pub spec fn is_setting(words: Words) -> Bool {
  starts_with(words, "trust") or starts_with(words, "assume")
}

pub spec fn starts_with(words: Words, keyword: [u8]) -> Bool {
  words.size > 0 and words[0] == keyword
}

// Each `trust` line gives one of the ranges, and each range is given by just one line.
pub spec fn give_ranges(lines: [Words], ranges: [Range?], measurements: [Text]) -> Bool {
  ranges.size == measurements.size
    and (every words in lines {
      if starts_with(words, "trust") {
        any at, name in measurements { trusts(words, name, ranges[at]) }
      }
    })
    and (every at, name in measurements {
      ranges[at] is none or any words in lines { trusts(words, name, ranges[at]) }
    })
    and never_repeat(lines, "trust")
}

pub spec fn trusts(words: Words, name: Text, range: Range?) -> Bool {
  range is some(Range { low, high })
    and words.size == 4
    and words[0] == "trust"
    and words[1] == name
    and identical(number_in(words[2]), some(low))
    and identical(number_in(words[3]), some(high))
}

// Each `assume` line gives one of the stand-ins, and each stand-in is given by just one line.
pub spec fn give_stand_ins(lines: [Words], stand_ins: [F32?], measurements: [Text]) -> Bool {
  stand_ins.size == measurements.size
    and (every words in lines {
      if starts_with(words, "assume") {
        any at, name in measurements { assumes(words, name, stand_ins[at]) }
      }
    })
    and (every at, name in measurements {
      stand_ins[at] is none or any words in lines { assumes(words, name, stand_ins[at]) }
    })
    and never_repeat(lines, "assume")
}

pub spec fn assumes(words: Words, name: Text, stand_in: F32?) -> Bool {
  stand_in is some(number)
    and number.is_finite()
    and words.size == 3
    and words[0] == "assume"
    and words[1] == name
    and identical(number_in(words[2]), stand_in)
}

// No two lines that start with this keyword are about the same measurement.
pub spec fn never_repeat(lines: [Words], keyword: [u8]) -> Bool {
  every j in 0..lines.size {
    every i in 0..j {
      if starts_with(lines[i], keyword) and starts_with(lines[j], keyword) {
        lines[i].get(1) != lines[j].get(1)
      }
    }
  }
}

// These trees follow one another from line `at`, each after a line that says `tree`.
pub spec fn have_trees(
  lines: [Words],
  at: Int,
  forest: [Tree],
  measurements: [Text],
  grades: [Text],
) -> Bool {
  every i, tree in forest {
    start = at + line_count(forest[..i])
    is_line(lines, start, "tree") and have_tree(lines, start + 1, tree, measurements, grades)
  }
}

pub spec fn have_tree(
  lines: [Words],
  at: Int,
  tree: Tree,
  measurements: [Text],
  grades: [Text],
) -> Bool {
  words = lines.get(at) else return false
  match tree {
    :vote(grade) => grade < grades.size and words == ["vote", grades[grade]]
    :split(question, left, right) => {
      middle = at + 1 + tree_line_count(left)
      asks(words, question, measurements)
        and have_tree(lines, at + 1, left, measurements, grades)
        and is_line(lines, middle, "else")
        and have_tree(lines, middle + 1, right, measurements, grades)
    }
  }
}

pub spec fn asks(words: Words, question: Question, measurements: [Text]) -> Bool {
  words.size >= 4
    and question.measurement < measurements.size
    and words[..3] == ["if", measurements[question.measurement], "<="]
    and identical(number_in(words[3]), some(question.threshold))
    and question.threshold.is_finite()
    and words[4..] == if question.missing_goes_left { ["or", "missing"] } else { [] }
}

// A proof's words can be of any size, but none that a program holds is over this limit.
pub spec fn number_in(word: [u8]) -> F32? {
  if word.size <= 1 << 48 { word.to_f32() } else { none }
}

pub spec fn is_line(lines: [Words], at: Int, word: [u8]) -> Bool {
  lines.get(at) is some(words) and words == [word]
}

pub spec fn line_count(forest: [Tree]) -> Int {
  claim result >= 0

  forest.sum(tree => 1 + tree_line_count(tree))
}

pub spec fn tree_line_count(tree: Tree) -> Int {
  claim result > 0

  :split(_, left, right) = tree else return 1
  2 + tree_line_count(left) + tree_line_count(right)
}

// The forest has a tree, and none that's too deep, or names what doesn't exist.
pub spec fn is_allowed(forest: Forest) -> Bool {
  forest.trees.size > 0
    and trees.are_sound(forest.trees, forest.measurements.size, forest.grades.size)
}
