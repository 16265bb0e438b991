// Makes up a model and a day's apples, grades them, and assesses those that lost a reading.
import applegrade { Model }
import random
import ./orchard

fn main() { sort_apples(tree_count: 300, apple_count: 50_000) }

fn sort_apples(tree_count: Size, apple_count: Size) {
  var rng = random.new(2027)
  model = Model.load(orchard.model_text(edit rng, tree_count))
  apples = List.filled_by(apple_count, _ => orchard.measured_apple(edit rng))

  start = Clock.monotonic()
  verdicts = model.grade_batch(apples)
  elapsed = Clock.monotonic() - start

  Console.print(
    "Graded {apples.size.with_commas()} apples with {model.tree_count} trees in {elapsed.ms()} ms.\n"
  )
  for grade, name in model.grades {
    count = verdicts.count(verdict => verdict.grade == grade)
    Console.print("{name.pad_end(12)}{count.with_commas().pad_start(7)}")
  }

  Console.print("\n{columns(model.measurements)}{columns(["grade"])}  votes, worst grade first")
  for at, apple in apples.first_items(8) {
    readings = apple.map(value => if value.is_nan() { "missing" } else { "{value}" })
    verdict = verdicts[at]
    Console.print("{columns(readings)}{columns([model.grades[verdict.grade]])}  {verdict.votes}")
  }

  report_losses(model, apples)
}

fn report_losses(model: Model, apples: [List<F32>]) {
  with_losses = model.assess_batch(apples).filter(assessment => not assessment.lost.is_empty())
  settled = with_losses.count(assessment => assessment.is_settled())
  Console.print("\n{with_losses.size.with_commas()} apples lost a reading.")
  Console.print("{settled.with_commas()} are settled anyway.")
  Console.print("{(with_losses.size - settled).with_commas()} go round again.\n")

  Console.print(columns(["reading", "lost", "to retake"]))
  for measurement, name in model.measurements {
    lost = with_losses.count(assessment => assessment.lost.has(measurement))
    retaken = with_losses.count(assessment => assessment.retake.has(measurement))
    Console.print(columns([name, lost.with_commas(), retaken.with_commas()]))
  }
}

fn columns(cells: [Text]) -> Text { cells.map(cell => cell.pad_start(13)).join("") }
