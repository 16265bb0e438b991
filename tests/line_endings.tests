// Lines end with LF or CR LF, and no other line break can hide part of a model.
import applegrade { as_read, one_split, refusal, annotated, with_tree }

test "line endings, tabs and a byte order mark make no difference" {
  text = "\u{feff}" + annotated.replace("\n", "\r\n").replace(" ", "\t") + "\r\n\r\n# The end."
  expect as_read(text) == as_read(annotated)
}

test "a spare CR or form feed beside a line ending hides nothing, and is allowed" {
  ending = each("\r\r\n", "\n\r", "\n\u{c}\n")
  expect as_read(annotated.replace("\n", ending) + "\r") == as_read(annotated)
}

test "a comment that ends with a lone CR doesn't hide the trees after it" {
  expect refusal(with_tree("vote fancy\n# Two more.\rtree\rvote cull\rtree\rvote cull"))
    == "line 6: expected a line that ends with LF or CR LF"
}

test "a stray line break is refused inside a comment at the end of a line" {
  text = one_split.replace("vote fancy", "vote fancy # one more\rtree\rvote cull")
  expect refusal(text) == "line 8: expected a line that ends with LF or CR LF"
}

test "a stray line break is reported ahead of an earlier problem" {
  text = one_split.replace("weight blemish", "weight weight")
  expect refusal(text) == "line 2: `weight` is listed twice"
  expect refusal(text.replace("vote cull", "vote cull # a\rb"))
    == "line 6: expected a line that ends with LF or CR LF"
}

test "no kind of line break, on any run of lines, turns a model into another one" {
  ending = each("\r", "\u{b}", "\u{c}", "\u{85}", "\u{2028}", "\u{2029}")
  lines = annotated.replace("tree\n", "# A tree.\ntree\n").replace("\n\n", "\n").lines()
  for first in 0..lines.size {
    for end in first + 2..=lines.size {
      before = lines[..first].map(line => "{line}\n").join("")
      text = "{before}{lines[first..end].join(ending)}\n{lines[end..].join("\n")}"
      expect refusal(text) == "line {first + 1}: expected a line that ends with LF or CR LF"
    }
  }
}
