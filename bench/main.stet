// Times the package beside a plain walk, on models and batches that are unlike packhouse.stet's.
import applegrade { Model }
import random
import ../testing/plain
import ../testing/samples { Shape }

// Returns the sum of the grades, so that none of the work can be left out.
fn time<E>(name: Str, apple_count: Size, grade_all: fn() -> Int fails E) fails E {
  start = Clock.monotonic()
  checksum = grade_all()
  each_ns = (Clock.monotonic() - start).micros() * 1000 / apple_count
  Console.print("  {name.pad_end(20)}{each_ns} ns an apple (checksum {checksum})")
}

fn compare(shape: Shape, count: Size) {
  var rng = random.new(1)
  forest = samples.forest(edit rng, shape)
  text = forest.model_text()
  apples = samples.apples(edit rng, shape, count)

  start = Clock.monotonic()
  model = Model.load(text)
  Console.print("{shape} loads in {Clock.monotonic() - start}")

  time("plain walk", count, () => apples.sum(apple => plain.grade_for(forest.votes(apple))))
  time("one at a time", count, () => apples.sum(apple => model.grade(apple).grade))
  for size in [2, 64, count] {
    time("batches of {size}", count, () => {
      apples.chunks(size)
        .list()
        .sum(batch => model.grade_batch(batch).sum(verdict => verdict.grade))
    })
  }

  time("leaves", count, () => apples.sum(apple => model.leaves(apple).sum()))
  time("assessments", count, () => apples.sum(apple => model.assess(apple).worst))
}

fn main() {
  compare(Shape { trees: 1, measurements: 1, grades: 2, fork_chance: 0.5 }, 200_000)
  compare(Shape { trees: 300, measurements: 8, grades: 4, fork_chance: 1.0 }, 50_000)
  compare(
    Shape { trees: 300, measurements: 2, grades: 4, fork_chance: 1.0, tenths: 99_999 },
    50_000,
  )
  compare(Shape { trees: 300, measurements: 200, grades: 4, fork_chance: 0.9, tenths: 500 }, 20_000)
  compare(Shape { trees: 300, measurements: 20_000, grades: 4, fork_chance: 1.0 }, 500)
  compare(Shape { trees: 300, measurements: 12, grades: 1000, fork_chance: 1.0 }, 5000)
  compare(Shape { trees: 10_000, measurements: 12, grades: 5, fork_chance: 0.9, tenths: 500 }, 2000)
}
