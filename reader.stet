// Reads and checks a model's text. README.md describes the format.
part proofs/reader

import ./format
import ./trees { Forest, Question, Range, Tree, is_sound }

must only panic explicitly

// Lines are counted from 1. A model that's cut short is reported at its last line.
pub data ModelError { line: Size, problem: Problem }

pub type Problem =
  | expected(Text)
  | cut_short
  | repeated_name(Text)
  | unknown_measurement(Text)
  | unknown_grade(Text)
  | bad_threshold(Text)  // This is for a bad bound or stand-in too.
  | too_deep
  | text_after_end
  | repeated_range(Text)
  | backward_range(Text)
  | repeated_stand_in(Text)
  | hidden_space(Text, Char)

pub ModelError is Shown {
  fn text(self) -> Text {
    reason = match @problem {
      :expected(what) => "expected {what}"
      :cut_short => "the model stops before its `end`"
      :repeated_name(name) => "`{name}` is listed twice"
      :unknown_measurement(name) => "`{name}` isn't one of the model's measurements"
      :unknown_grade(name) => "`{name}` isn't one of the model's grades"
      :bad_threshold(word) => "`{word}` isn't a number that fits a 32-bit float"
      :too_deep => "a tree may be at most {trees.max_depth} splits deep"
      :text_after_end => "there's more text after `end`"
      :repeated_range(name) => "`{name}` already has a trusted range"
      :backward_range(name) => "the trusted range of `{name}` starts above where it ends"
      :repeated_stand_in(name) => "`{name}` already has a stand-in"
      :hidden_space(name, space) =>
        "the name `{name}` has a hidden space in it, U+{Int(space).hex(4).upper_ascii()}"
    }

    "line {@line}: {reason}"
  }
}

pub fn read_forest(text: Str) -> Forest fails ModelError {
  claim if succeeds { result.measurements.size > 0 and result.grades.size > 0 }
  claim if succeeds {
    result.trees.size > 0
      and result.ranges.size == result.stand_ins.size == result.measurements.size
  }

  claim if succeeds {
    trees.are_sound(result.trees, result.measurements.size, result.grades.size)
  }

  // It has all of the text, as it's written. So a model that's cut short is never half loaded.
  claim if succeeds { format.spell(format.statements(text.lines()), result) }
  claim if succeeds { format.are_single(text.lines()) }

  // It accepts every good model.
  claim every written: Forest {
    if format.is_model(text, written) { succeeds }
  }

  var lines = Lines { all: text.lines(), done: 0 }
  check_endings(lines.all)
  if lines.next() is not ["apple-model", "1"] { fail lines.error(:expected("`apple-model 1`")) }
  measurements = read_names(edit lines, "measurements")
  grades = read_names(edit lines, "grades")
  (ranges, stand_ins) = read_settings(edit lines, measurements)
  spec start = format.first_tree(lines.statements())

  var forest = List<Tree>()
  loop {
    invariant lines.all == text.lines() and lines.position() == start + format.line_count(forest)
    invariant format.have_trees(
      lines.statements(),
      start,
      forest,
      measurements.keys(),
      grades.keys(),
    )
    invariant every written: Forest {
      if format.spell(lines.statements(), written) and format.is_allowed(written) {
        written.measurements == measurements.keys()
          and written.grades == grades.keys()
          and forest.size <= written.trees.size
          and identical(forest, written.trees[..forest.size])
      }
    }

    decreases lines.all.size - lines.done

    proof next_tree_or_end(lines.statements(), forest)

    match lines.next() {
      ["tree"] => forest.push(read_tree(edit lines, measurements, grades, trees.max_depth))
      ["end"] if forest.size > 0 => break
      else =>
        fail lines.error(:expected(if forest.is_empty() { "`tree`" } else { "`tree` or `end`" }))
    }
  }

  if lines.next_if_any() is not none { fail lines.error(:text_after_end) }
  Forest {
    measurements: measurements.keys(),
    grades: grades.keys(),
    ranges,
    stand_ins,
    trees: forest,
  }
}

// A line that ended any other way would run on into the next, so a comment could hide whole trees.
fn check_endings(lines: [Str]) fails ModelError {
  claim succeeds == format.are_single(lines)

  for at, line in lines {
    for c in line.trim().chars {
      if c is '\n'..='\r' | '\u{85}' | '\u{2028}' | '\u{2029}' {
        fail ModelError { line: at + 1, problem: :expected("a line that ends with LF or CR LF") }
      }
    }
  }
}

// Gives each name its place in the line that listed it.
type Names = Map<Text, Size>

fn read_names(edit lines: Lines, keyword: Str) -> Names fails ModelError {
  claim if succeeds {
    result.size > 0 and every _, place in result { place < result.size }
  }

  claim lines.all == old lines.all
  claim if succeeds {
    are_numbered_as_listed(result)
      and lines.position() == (old lines).position() + 1
      and lines.statements().get((old lines).position()) is some(words)
      and format.lists(words, keyword, result.keys())
  }

  claim every listed: List<Text> {
    if (old lines).statements().get((old lines).position()) is some(words)
        and format.lists(words, keyword, listed) {
      succeeds and result.keys() == listed
    }
  }

  words = lines.next()
  if words.size < 2 or words[0] != keyword {
    fail lines.error(:expected("`{keyword}` and at least one name"))
  }

  var names = Map<Text, Size>()
  for done, name in words[1..] {
    invariant names.size == done
      and are_numbered_as_listed(names)
      and every at, key in names.keys() {
        key == words[at + 1] and not format.has_hidden_space(key)
      }

    if first_hidden_space(name) is some(space) { fail lines.error(:hidden_space(name, space)) }
    if names.has(name) { fail lines.error(:repeated_name(name)) }
    names[name] = names.size
  }

  names
}

// These don't end a word, though they may look as if they did. So one beside a `#` would turn a
// note into names.
fn first_hidden_space(name: Str) -> Char? {
  claim (result is not none) == format.has_hidden_space(name)

  for c in name.chars {
    if c is '\u{a0}' | '\u{1680}' | '\u{2000}'..='\u{200b}' | '\u{202f}' | '\u{205f}' | '\u{2060}'
        | '\u{3000}' | '\u{feff}' {
      return c
    }
  }

  none
}

// Reads any `trust` and `assume` lines that come next, and returns each measurement's range and
// stand-in.
fn read_settings(edit lines: Lines, measurements: Names) -> (List<Range?>, List<F32?>)
    fails ModelError {
  spec statements = (old lines).statements()
  spec end = format.first_tree(statements)

  proved require are_numbered_as_listed(measurements)
    and lines.position() == 3 <= lines.statements().size
  claim lines.all == old lines.all
  claim if succeeds { result.0.size == result.1.size == measurements.size }
  claim if succeeds {
    lines.position() == end
      and format.give_ranges(statements[3..end], result.0, measurements.keys())
      and format.give_stand_ins(statements[3..end], result.1, measurements.keys())
  }

  // It accepts any good ranges and stand-ins that are written here.
  claim every written: Forest {
    if format.give_ranges(statements[3..end], written.ranges, measurements.keys())
        and format.give_stand_ins(statements[3..end], written.stand_ins, measurements.keys()) {
      succeeds
    }
  }

  var ranges = List<Range?>.filled(measurements.size, none)
  var stand_ins = List<F32?>.filled(measurements.size, none)
  loop {
    invariant lines.all == old lines.all and 3 <= lines.position() <= end
    invariant format.give_ranges(statements[3..lines.position()], ranges, measurements.keys())
    invariant format.give_stand_ins(statements[3..lines.position()], stand_ins, measurements.keys())
    decreases lines.all.size - lines.done

    if lines.next_starting_with("trust") is some(words) {
      (measurement, range) = read_trust(words, measurements, ranges) catch problem {
        fail lines.error(problem)
      }

      ranges[measurement] = range
    } else if lines.next_starting_with("assume") is some(words) {
      (measurement, stand_in) = read_assume(words, measurements, stand_ins) catch problem {
        fail lines.error(problem)
      }

      stand_ins[measurement] = stand_in
    } else {
      return (ranges, stand_ins)
    }
  }
}

// Returns a `trust` line's measurement and range. `earlier` has the ranges from the lines before.
fn read_trust(words: [Str], measurements: Names, earlier: [Range?]) -> (Size, Range) fails Problem {
  proved require are_numbered_as_listed(measurements)
    and earlier.size == SpecMap.of(measurements).size()

  [_, name, first, last] = words else fail :expected("`trust MEASUREMENT LOW HIGH`")
  measurement = measurements.get(name) else fail :unknown_measurement(name)
  if earlier[measurement] is not none { fail :repeated_range(name) }
  low = read_number(first) else fail :bad_threshold(first)
  high = read_number(last) else fail :bad_threshold(last)
  if low > high { fail :backward_range(name) }
  (measurement, Range { low, high })
}

// The same, for an `assume` line and its stand-in.
fn read_assume(words: [Str], measurements: Names, earlier: [F32?]) -> (Size, F32) fails Problem {
  proved require are_numbered_as_listed(measurements)
    and earlier.size == SpecMap.of(measurements).size()

  [_, name, number] = words else fail :expected("`assume MEASUREMENT NUMBER`")
  measurement = measurements.get(name) else fail :unknown_measurement(name)
  if earlier[measurement] is not none { fail :repeated_stand_in(name) }
  (measurement, read_number(number) else fail :bad_threshold(number))
}

// How many more splits a path may have.
type Levels = Int where 0 <= it <= trees.max_depth

fn read_tree(edit lines: Lines, measurements: Names, grades: Names, levels: Levels) -> Tree
    fails ModelError {
  proved require are_numbered_as_listed(measurements) and are_numbered_as_listed(grades)
  claim if succeeds { is_sound(result, levels, measurements.size, grades.size) }
  claim lines.all.size - lines.done <= old (lines.all.size - lines.done)
  claim lines.all == old lines.all
  claim if succeeds {
    lines.position() == (old lines).position() + format.tree_line_count(result)
      and format.have_tree(
        lines.statements(),
        (old lines).position(),
        result,
        measurements.keys(),
        grades.keys(),
      )
  }

  // It accepts any good tree that's written here.
  claim every written: Tree {
    if format.have_tree(
      lines.statements(),
      (old lines).position(),
      written,
      measurements.keys(),
      grades.keys(),
    ) and is_sound(written, levels, measurements.size, grades.size) {
      succeeds and identical(result, written)
    }
  }

  decreases levels

  (name, number, missing_goes_left) = match lines.next() {
    ["vote", grade] => return :vote(grades.get(grade) else fail lines.error(:unknown_grade(grade)))
    ["if", name, "<=", number] => (name, number, false)
    ["if", name, "<=", number, "or", "missing"] => (name, number, true)
    else => fail lines.error(:expected("`vote GRADE` or `if MEASUREMENT <= NUMBER [or missing]`"))
  }

  if levels == 0 { fail lines.error(:too_deep) }
  measurement = measurements.get(name) else fail lines.error(:unknown_measurement(name))
  threshold = read_number(number) else fail lines.error(:bad_threshold(number))

  left = read_tree(edit lines, measurements, grades, levels - 1)
  if lines.next() is not ["else"] { fail lines.error(:expected("`else`")) }
  right = read_tree(edit lines, measurements, grades, levels - 1)
  :split(Question { measurement, threshold, missing_goes_left }, left, right)
}

// Reads a threshold, a bound or a stand-in, which is rounded to the nearest F32.
fn read_number(word: Str) -> F32? {
  claim if format.number_in(word) is some(number) and number.is_finite() { result is not none }
  claim if result is some(number) {
    number.is_finite() and identical(format.number_in(word), result)
  }

  number = try word.bytes.to_f32()
  if number.is_finite() { number } else { none }
}

type Lines { all: List<Str>, done: Size } where done <= all.size

// Returns the words of the next line that isn't blank or a comment, without any comment at its end.
fn Lines.next_if_any(edit self) -> List<Str>? {
  claim @all.size == old @all.size and @done >= old @done
  claim if result is not none { @done > old @done }
  claim @all == old @all
  claim if result is some(words) {
    @has_read(old self, words)
  } else {
    (old self).position() == @statements().size
  }

  while @done < @all.size {
    invariant @position() == (old self).position()

    proof statements_join(@all, @done)
    words = words_before_comment(@all[@done])
    @done += 1
    if words is [first, ..] and not first.starts_with("#") { return words }
  }

  none
}

fn Lines.next(edit self) -> List<Str> fails ModelError {
  claim @all.size == old @all.size and @done >= old @done
  claim if succeeds { @done > old @done }
  claim @all == old @all
  claim if succeeds {
    @has_read(old self, result)
  } else {
    (old self).position() == @statements().size
  }

  @next_if_any() else fail @error(:cut_short)
}

// Leaves the next line unread unless it starts with this word.
fn Lines.next_starting_with(edit self, keyword: Str) -> List<Str>? {
  claim @all.size == old @all.size and @done >= old @done
  claim if result is not none { @done > old @done }
  claim @all == old @all
  claim if result is some(words) { @has_read(old self, words) } else { @done == old @done }
  claim (result is not none)
    == (@statements().get((old self).position()) is some(statement)
      and format.starts_with(statement, keyword))

  start = @done
  if @next_if_any() is some(words) and words.first() == keyword { return words }
  @done = start
  none
}

fn Lines.error(self, take problem: Problem) -> ModelError {
  ModelError { line: max(@done, 1), problem }
}

// Only a `#` that's a whole word starts a comment here, since `#1` is a real grade.
fn words_before_comment(line: Str) -> List<Str> {
  claim result.map(word => word.bytes) == format.before_comment(line.word_list())

  var words = line.words().list()
  if words.find("#") is some(at) { words.truncate(at) }
  words
}
