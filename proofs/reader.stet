// Why the reader follows format.stet.
part of reader

// Each name's number is its position in the line that listed it.
spec fn are_numbered_as_listed(names: Names) -> Bool {
  every name, place in names { SpecMap.of(names).keys().get(place) == name }
}

spec fn Lines.statements(self) -> List<format.Words> { format.statements(@all) }

// How many statements have been read.
spec fn Lines.position(self) -> Int { format.statements(@all[..@done]).size }

// It has read one more statement than before, which has these words.
spec fn Lines.has_read(self, earlier: Lines, words: [Str]) -> Bool {
  @position() == earlier.position() + 1
    and @statements().get(earlier.position()) is some(statement)
    and statement == words.map(word => word.bytes)
}

// In a good model, what follows these trees is its next tree, or else its last line.
proof fn next_tree_or_end(lines: [format.Words], done: [Tree]) {
  spec at = format.first_tree(lines) + format.line_count(done)

  claim every written: Forest {
    if format.spell(lines, written)
        and done.size <= written.trees.size
        and identical(done, written.trees[..done.size]) {
      if done.size == written.trees.size {
        at == lines.size - 1 and format.is_line(lines, at, "end")
      } else {
        format.is_line(lines, at, "tree")
          and format.have_tree(
            lines,
            at + 1,
            written.trees[done.size],
            written.measurements,
            written.grades,
          )
      }
    }
  }
}

proof fn statements_join(lines: [Str], at: Int) {
  require 0 <= at <= lines.size
  claim format.statements(lines) == format.statements(lines[..at]) + format.statements(lines[at..])
  decreases at

  if at > 0 { statements_join(lines[1..], at - 1) }
}
