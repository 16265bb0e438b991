// Makes up apples and a model for them. A real sorter would get its apples from cameras and scales.
import applegrade
import random { Rng }
import ./training { Example, Header }

const measurements: List<Text> = ["weight_g", "red_percent", "blemish_mm2", "sugar_brix"]
const grades: List<Text> = ["cull", "juice", "fancy", "extra_fancy"]

const ranges: List<(Text, F32, F32)> = [
  ("weight_g", 20.0, 600.0),
  ("red_percent", 0.0, 100.0),
  ("blemish_mm2", 0.0, 2000.0),
  ("sugar_brix", 2.0, 30.0),
]

// Readings are whole numbers, so many land right on a threshold. One in a hundred is lost.
pub fn measured_apple(edit rng: Rng) -> List<F32> {
  true_apple(edit rng).map(value => if rng.chance(0.01) { lost_reading(edit rng) } else { value })
}

// A sensor that fails gives either nothing, or a number that can't be right.
fn lost_reading(edit rng: Rng) -> F32 {
  if rng.chance(0.5) { applegrade.missing } else { -1.0 }
}

fn true_apple(edit rng: Rng) -> List<F32> {
  weight = 170.0 + 30.0 * rng.normal()
  red = 20.0 + 80.0 * rng.float().sqrt()
  blemish = 150.0 * rng.float().powi(6)
  sugar = 13.0 + 1.5 * rng.normal()
  [weight, red, blemish, sugar].map(value => F32(value.round()))
}

fn inspectors_grade(apple: [F32]) -> Size {
  [weight, red, blemish, sugar] = apple else panic("an apple has four measurements")
  if blemish > 90.0 or weight < 110.0 { return 0 }
  if blemish > 25.0 or red < 45.0 or sugar < 11.0 { return 1 }
  if blemish > 5.0 or red < 66.0 or weight < 150.0 { 2 } else { 3 }
}

pub fn model_text(edit rng: Rng, tree_count: Size) -> Text {
  header = Header { measurements, grades, ranges }
  header.model_text(training.train(edit rng, header, tree_count, example))
}

fn example(edit rng: Rng) -> Example {
  apple = true_apple(edit rng)
  Example { grade: inspectors_grade(apple), apple }
}
