import system { FakeStdout }

test "the demo sorts every apple into one of four bins, and uses them all" {
  var stdout = FakeStdout.new()
  with Console = edit stdout { sort_apples(tree_count: 10, apple_count: 200) }
  text = stdout.out.utf8_lossy()
  expect text.starts_with("Graded 200 apples with 10 trees")

  bins = text.lines()[2..6].map(line => line.words().last()?.to_int() else panic("no count"))
  expect bins.sum() == 200 and bins.all(count => count > 0)
}

test "the demo says how many apples with a lost reading are settled, and how many go round again" {
  model = Model.load(
    "apple-model 1\nmeasurements weight color\ngrades cull fancy\ntrust weight 40 600\n"
      + "tree\nif weight <= 120\nvote cull\nelse\nvote fancy\nend"
  )

  var stdout = FakeStdout.new()
  with Console = edit stdout {
    report_losses(model, [[180.0, 1.0], [180.0, F32.nan()], [-1.0, 1.0], [F32.nan(), F32.nan()]])
  }

  lines = stdout.out.utf8_lossy().lines().map(line => line.words().list().join(" "))
  expect lines[1..4] == ["3 apples lost a reading.", "1 are settled anyway.", "2 go round again."]
  expect lines[6..] == ["weight 2 2", "color 2 0"]
}

test "the demo's sensors lose readings in both ways" {
  var rng = random.new(1)
  model = Model.load(orchard.model_text(edit rng, 1))
  apples = List.filled_by(300, _ => orchard.measured_apple(edit rng))
  lost = apples.flat_map(apple => model.assess(apple).lost.map(at => apple[at]))
  expect lost.any(reading => reading.is_nan()) and lost.has(-1.0)
  expect lost.all(reading => reading.is_nan() or reading == -1.0)
}
