// A name is any one word that has no hidden space in it.
import applegrade { Model, Verdict, one_split, refusal, with_tree }

test "a name may be in any alphabet" {
  model = Model.load(one_split.replace("cull fancy", "cull fancy première 特級"))
  expect model.grades == ["cull", "fancy", "première", "特級"]
  expect model.grade([180.0, 5.0]).votes == [0, 1, 0, 0]
}

test "a keyword can be a name, and one name can be both a measurement and a grade" {
  model = Model.load("""
    apple-model 1
    measurements if end
    grades end tree
    tree
    if end <= 120
    vote end
    else
    vote tree
    end
    """)
  expect model.measurements == ["if", "end"] and model.grades == ["end", "tree"]
  expect model.grade([500.0, 120.0]) == Verdict { grade: 0, votes: [1, 0] }
  expect model.grade([0.0, 121.0]) == Verdict { grade: 1, votes: [0, 1] }
}

test "names are case-sensitive" {
  text = one_split.replace("fancy", "Cull")
  expect Model.load(text).grade([180.0, 5.0]).votes == [0, 1]
  expect refusal(text.replace("vote Cull", "vote CULL"))
    == "line 8: `CULL` isn't one of the model's grades"
}

test "a no-break space doesn't turn a note into grades" {
  text = one_split.replace("cull fancy", "cull fancy #\u{a0}not juice")
  expect refusal(text.replace("vote cull", "vote juice"))
    == "line 3: the name `#\u{a0}not` has a hidden space in it, U+00A0"
}

test "a hidden space doesn't add a measurement, or join two" {
  (space, code) = each(
    ("\u{a0}", "00A0"),
    ("\u{1680}", "1680"),
    ("\u{2000}", "2000"),
    ("\u{2001}", "2001"),
    ("\u{2002}", "2002"),
    ("\u{2003}", "2003"),
    ("\u{2004}", "2004"),
    ("\u{2005}", "2005"),
    ("\u{2006}", "2006"),
    ("\u{2007}", "2007"),
    ("\u{2008}", "2008"),
    ("\u{2009}", "2009"),
    ("\u{200a}", "200A"),
    ("\u{200b}", "200B"),
    ("\u{202f}", "202F"),
    ("\u{205f}", "205F"),
    ("\u{2060}", "2060"),
    ("\u{3000}", "3000"),
    ("\u{feff}", "FEFF"),
  )

  (names, bad) = each(
    ("weight blemish #~grams", "#~grams"),
    ("weight blemish~# grams", "blemish~#"),
    ("weight~blemish", "weight~blemish"),
  )

  expect refusal(one_split.replace("weight blemish", names).replace("~", space))
    == "line 2: the name `{bad.replace("~", space)}` has a hidden space in it, U+{code}"
}

test "a name is refused for a hidden space, and not for a character beside one" {
  first = each(0x80, 0x1600, 0x2000, 0x2f80, 0xfe80, 0x1_fe80)
  var refused = List<Int>()
  for code in first - 1..first + 0x100 {
    c = Char.of(u32(code)) else panic("these are all characters")
    answer = refusal(with_tree("vote cull").replace("fancy", "a{c}b"))
    if answer.contains("hidden space") { refused.push(code) }
    expect answer == "accepted" or refused.has(code) or code is 0x85 | 0x2028 | 0x2029
  }

  expect refused == match first {
    0x80 => [0xa0]
    0x1600 => [0x1680]
    0x2000 => List.filled_by(12, at => 0x2000 + at) + [0x202f, 0x205f, 0x2060]
    0x2f80 => [0x3000]
    0xfe80 => [0xfeff]
    else => []
  }
}

test "a list of names is reported for its first fault, wherever a hidden space is in the name" {
  name = each("\u{3000}", "\u{3000}b", "b\u{3000}", "é\u{3000}b\u{a0}")
  expect refusal("apple-model 1\n\nmeasurements a {name} a")
    == "line 3: the name `{name}` has a hidden space in it, U+3000"
  expect refusal("apple-model 1\n\nmeasurements a a {name}") == "line 3: `a` is listed twice"
}

test "a hidden space outside a list of names is part of a word, like any other character" {
  expect refusal("apple-model 1\nmeasurements\u{a0}a b")
    == "line 2: expected `measurements` and at least one name"
  expect refusal(with_tree("vote cull\u{a0}"))
    == "line 5: `cull\u{a0}` isn't one of the model's grades"
  expect refusal(with_tree("vote cull #\u{a0}note"))
    == "line 5: expected `vote GRADE` or `if MEASUREMENT <= NUMBER [or missing]`"
}

test "a comment may have a hidden space, and a model may start with a byte order mark" {
  text = each(
    one_split.replace("cull fancy", "cull fancy # worst\u{a0}first"),
    one_split.replace("tree", "#\u{a0}note\ntree"),
    "\u{feff}{one_split}",
  )

  expect Model.load(text).grade([180.0, 5.0]) == Verdict { grade: 1, votes: [0, 1] }
}
