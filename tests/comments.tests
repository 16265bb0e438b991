// A lone `#` starts a comment, which changes nothing else.
import applegrade {
  Model, Verdict, WrongCount, as_read, header, missing, one_split, refusal, annotated, with_tree,
}

test "a comment after the measurements adds none" {
  model = Model.load(one_split.replace("blemish", "blemish # grams"))
  expect model.measurements == ["weight", "blemish"]
  expect model.grade([180.0, 5.0]) == Verdict { grade: 1, votes: [0, 1] }
  expect model.grade([180.0, 5.0, 0.0, 0.0]) fails WrongCount { needed: 2, given: 4 }
}

test "a comment after the grades adds none" {
  model = Model.load(one_split.replace("cull fancy", "cull fancy # worst first"))
  expect model.grades == ["cull", "fancy"]
  expect model.grade([180.0, 5.0]).votes == [0, 1]
}

test "a grade that's commented out is retired" {
  text = one_split.replace("cull fancy", "cull fancy # juice").replace("vote fancy", "vote juice")
  expect refusal(text) == "line 8: `juice` isn't one of the model's grades"
}

test "every line may end with a comment" {
  ending = each(" # note\n", "\t#\r\n")
  model = Model.load(one_split.replace("\n", ending) + ending)
  expect model.grades == ["cull", "fancy"]
  expect model.grade([120.0, 5.0]) == Verdict { grade: 0, votes: [1, 0] }
  expect model.leaves([120.0, 5.0]) == [0]
  expect model.grade([121.0, 5.0]) == Verdict { grade: 1, votes: [0, 1] }
  expect model.leaves([121.0, 5.0]) == [1]
}

test "`or missing` counts before a comment, and not inside one" {
  inside = Model.load(one_split.replace("120", "120 # or missing"))
  before = Model.load(one_split.replace("120", "120 or missing # no reading"))
  expect inside.grade([missing, 5.0]).grade == 1
  expect before.grade([missing, 5.0]).grade == 0
}

test "what's before a comment has to be a good line by itself" {
  expect refusal(one_split.replace("grades", "grades #"))
    == "line 3: expected `grades` and at least one name"
  expect refusal(one_split.replace("vote fancy", "vote # fancy"))
    == "line 8: expected `vote GRADE` or `if MEASUREMENT <= NUMBER [or missing]`"
}

test "an `end` inside a comment doesn't end a model" {
  text = one_split.replace("\nend", " # end")
  expect refusal(text) == "line 8: the model stops before its `end`"
}

test "a model that's cut short is reported at its last line, even if that's only a comment" {
  expect refusal("{header}tree # note\n") == "line 4: the model stops before its `end`"
  expect refusal("{header}tree\n #") == "line 5: the model stops before its `end`"
}

test "#1 is a grade, even beside a comment" {
  text = one_split.replace("cull fancy", "cull #1 # best last")
  model = Model.load(text.replace("vote fancy", "vote #1 # sound"))
  expect model.grades == ["cull", "#1"]
  expect model.grade([180.0, 5.0]) == Verdict { grade: 1, votes: [0, 1] }
}

test "a # in a longer word is part of that word, unless it starts a line" {
  word = each("#grams", "##", "no#", "no#1")
  text = with_tree("#{word} is ignored\nvote {word}")
  forest = as_read(text.replace("color", "color {word}").replace("cull", "cull {word}"))
  expect forest.measurements == ["weight", "color", word]
  expect forest.grades == ["cull", word, "fancy"]
  expect forest.ranges == [none, none, none] and forest.stand_ins == [none, none, none]
  expect forest.trees == [:vote(1)]
  expect refusal(with_tree("vote cull {word}"))
    == "line 5: expected `vote GRADE` or `if MEASUREMENT <= NUMBER [or missing]`"
}

// A note is made of words that would mean something outside one.
const note_words: [Str; 9] = ["#", "#1", "or", "missing", "end", "tree", "cull", "weight", "größe"]

type NoteWord = Int where 0 <= it < note_words.size
data Note { line: u8, has_tabs: Bool, words: List<NoteWord> }
type Damage = intact | lost_line(u8) | lost_last_word(u8) | extra_word(u8) | cut_off(u8)

fn damaged_sample(damage: Damage) -> Text {
  var lines: List<Text> = annotated.lines().map(line => "{line}")
  count = lines.size
  match damage {
    :intact => {}
    :lost_line(at) => _ = lines.remove(at % count)
    :lost_last_word(at) => lines[at % count] = annotated.lines()[at % count].cut_last(' ').0
    :extra_word(at) => lines[at % count].add(" #grams")
    :cut_off(size) => return annotated.first_bytes(size)
  }

  lines.join("\n")
}

test "notes at the ends of lines never change a model, or how it's refused" (
  damage: Damage,
  notes: List<Note>,
) {
  var bare = damaged_sample(damage)
  var lines: List<Text> = bare.split('\n').map(line => "{line}")
  for note in notes {
    gap = if note.has_tabs { "\t" } else { " " }
    edit line = lines[note.line % lines.size]
    line.add("{gap}#")
    for word in note.words { line.add("{gap}{note_words[word]}") }
  }

  // A note after the last line ending starts a new line, which counts as a blank one does.
  noted = lines.join("\n")
  if bare.ends_with("\n") and not noted.ends_with("\n") { bare.add("\n") }

  expect refusal(noted) == refusal(bare)
  if refusal(bare) == "accepted" { expect as_read(noted) == as_read(bare) }
}
