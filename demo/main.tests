import system { FakeStdout }

test "the demo sorts every apple into one of four bins, and uses them all" {
  var stdout = FakeStdout.new()
  with Console = edit stdout { sort_apples(tree_count: 10, apple_count: 200) }
  text = stdout.out.utf8_lossy()
  expect text.starts_with("Graded 200 apples with 10 trees")

  bins = text.lines()[2..6].map(line => line.words().last()?.to_int() else panic("no count"))
  expect bins.sum() == 200 and bins.all(count => count > 0)
}
