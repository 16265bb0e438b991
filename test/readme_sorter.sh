#!/bin/sh
# People copy README.md's sorter for lost readings, so it's tested like the package's own code.
set -e
cd "$(dirname "$0")/.."
mkdir -p tmp
work=$(mktemp -d tmp/sorter.XXXXXX)
trap 'rm -r "$work"' EXIT

testing/readme_examples.sh "$work"
sorter=$(grep -l '^fn sort_apples(' "$work"/*.stet)
sed 's|^import orchard/|import |' "$sorter" > "$work/sorter.stet"
cat > "$work/sorter.tests" <<'STET'
import system { FakeStdout }

// Returns the lines that the sorter prints for its own apples.
fn printed() -> List<Text> {
  var stdout = FakeStdout.new()
  with Console = edit stdout { expect main() == 0 }
  stdout.out.utf8_lossy().lines().map(line => "{line}")
}

test "an apple that reads the same again is packed as the worst grade that it could be" {
  expect printed().has("[601, 5]: pack as juice")
  expect printed().has("[180, 2001]: pack as cull")
}

test "an apple is packed by its second readings, if it needed them" {
  expect printed().has("[180, -1]: pack as fancy")
  expect printed().filter(line => line.starts_with("[600, 5]")) == ["[600, 5]: pack as fancy"]
}

// These are on both sides of the model's thresholds, and of its ranges' bounds.
const weights: [F32; 6] = [39.0, 40.0, 120.0, 121.0, 600.0, 601.0]
const blemishes: [F32; 6] = [-1.0, 0.0, 90.0, 91.0, 2000.0, 2001.0]

// On each pass, each sensor may be right, or give nothing, or give nonsense.
type Sensor = right | silent | wild
data Fruit { weight: u8, blemish: u8, first: [Sensor; 2], second: [Sensor; 2] }

fn Fruit.real(self) -> List<F32> { [weights[@weight % 6], blemishes[@blemish % 6]] }

fn Fruit.readings(self, sensors: [Sensor; 2]) -> List<F32> {
  List.filled_by(2, at => match sensors[at] {
    :right => @real()[at]
    :silent => missing
    :wild => -9.0
  })
}

test "every apple is packed, after one round at most, and never above its real grade" (
  fruits: List<Fruit>,
) {
  model = Model.load(model_text)
  apples = fruits.map(fruit => {
    Apple { first: fruit.readings(fruit.first), second: fruit.readings(fruit.second) }
  })

  var stdout = FakeStdout.new()
  with Console = edit stdout { sort_apples(model, apples) }
  text = stdout.out.utf8_lossy()

  var packed = List<Text>(), rounds = 0
  for at, apple in apples {
    is_settled = model.assess(apple.first).is_settled()
    if not is_settled { rounds += 1 }
    grade = model.assess(if is_settled { apple.first } else { apple.second }).worst
    expect grade <= model.grade(fruits[at].real()).grade
    packed.push("{apple.first}: pack as {model.grades[grade]}")
  }

  expect text.count("send it round") == rounds
  expect text.lines().filter(line => line.contains("pack as")).map(line => "{line}").sorted()
    == packed.sorted()
}
STET
stet test "$work/sorter.tests"
