// Times the package beside a plain walk, on 50,000 apples and 300 full trees.
import applegrade { Model }
import random
import ../testing/plain
import ../testing/samples { Shape }

// Returns the sum of the grades, so that none of the work can be left out.
fn time<E>(name: Str, grade_all: fn() -> Int fails E) fails E {
  start = Clock.monotonic()
  checksum = grade_all()
  Console.print("  {name.pad_end(14)}{(Clock.monotonic() - start).ms()} ms (checksum {checksum})")
}

fn main() {
  for measurements in [8, 32] {
    var rng = random.new(1)
    shape = Shape { trees: 300, measurements, grades: 4, fork_chance: 1.0 }
    forest = samples.forest(edit rng, shape)
    model = Model.load(forest.model_text())
    apples = samples.apples(edit rng, shape, 50_000)

    Console.print("{measurements} measurements")
    time("plain walk", () => apples.sum(apple => plain.grade_for(forest.votes(apple))))
    time("one at a time", () => apples.sum(apple => model.grade(apple).grade))
    time("as a batch", () => model.grade_batch(apples).sum(verdict => verdict.grade))
  }
}
