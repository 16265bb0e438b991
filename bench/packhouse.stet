// Times a packhouse's run of fruit. One trained model grades 5,000,000 apples in batches, and then
// 1,000,000 one at a time, and assesses some more. Making up the model and the apples isn't timed.
import applegrade { Assessment, Model, Verdict }
import random { Rng }
import ../demo/training { Example, Header }

const batch_size = 50_000

// `effect` is how much a reading that's one spread above the mean adds to an apple's quality.
table Sensor     | mean: F64 | spread: F64 | effect: F64 {
  weight_g       | 170.0     | 30.0        | 0.8
  diameter_mm    | 74.0      | 6.0         | 0.5
  height_mm      | 68.0      | 6.0         | 0.2
  red_percent    | 60.0      | 12.0        | 1.0
  green_percent  | 25.0      | 7.0         | -0.3
  blemish_mm2    | 50.0      | 15.0        | -1.2
  bruise_mm2     | 30.0      | 9.0         | -0.9
  russet_percent | 10.0      | 3.0         | -0.4
  sugar_brix     | 13.0      | 1.5         | 0.6
  firmness_n     | 70.0      | 9.0         | 0.5
  starch_index   | 5.0       | 1.2         | -0.2
  stem_mm        | 22.0      | 5.0         | 0.1
}

const grades: List<Text> = ["cull", "juice", "utility", "fancy", "extra_fancy"]

// Readings have one decimal place, so many land right on a threshold.
fn reading(edit rng: Rng, sensor: Sensor) -> F32 {
  F32(((sensor.mean + sensor.spread * rng.normal()) * 10.0).round() / 10.0)
}

// The inspector doesn't always agree with the sensors.
fn example(edit rng: Rng) -> Example {
  apple = Sensor.all.map(sensor => reading(edit rng, sensor))
  quality = 0.3 * rng.normal()
    + Sensor.all.sum(sensor => sensor.effect * (apple[Int(sensor)] - sensor.mean) / sensor.spread)
  Example { apple, grade: [-2.5, -0.9, 0.6, 2.3].count(least => quality > least) }
}

fn next_batch(edit rng: Rng) -> List<List<F32>> {
  List.filled_by(batch_size, _ => {
    Sensor.all.map(sensor => if rng.chance(0.01) {
      applegrade.missing
    } else {
      reading(edit rng, sensor)
    })
  })
}

// Reads all of a verdict, so that none of the work can be left out.
fn checksum(verdict: Verdict) -> Int {
  var sum: Int = verdict.grade
  for grade, count in verdict.votes { sum += (grade + 1) * count }
  sum
}

fn assessment_checksum(assessment: Assessment) -> Int {
  assessment.worst
    + assessment.best
    + assessment.sure.sum()
    + assessment.possible.sum()
    + assessment.retake.sum()
    + assessment.lost.sum()
}

// Grades and assesses the same apples, each of which has lost a reading if `lose` picks a sensor.
fn compare(name: Str, model: Model, edit rng: Rng, lose: fn(edit Rng) -> Sensor?) {
  rounds = 10
  var grading = 0s, assessing = 0s, sum = 0
  for _ in 0..rounds {
    apples = List.filled_by(batch_size, _ => {
      var apple = Sensor.all.map(sensor => reading(edit rng, sensor))
      if lose(edit rng) is some(sensor) { apple[Int(sensor)] = applegrade.missing }
      apple
    })

    start = Clock.monotonic()
    sum += model.grade_batch(apples).sum(checksum)
    middle = Clock.monotonic()
    sum += model.assess_batch(apples).sum(assessment_checksum)
    grading += middle - start
    assessing += Clock.monotonic() - middle
  }

  times =
    "{(grading / rounds).ms()} ms to grade a batch, {(assessing / rounds).ms()} ms to assess it"
  Console.print("{name.pad_end(14)}{times} (checksum {sum})")
}

fn time<E>(name: Str, edit rng: Rng, batches: Size, grade_all: fn([List<F32>]) -> Int fails E)
    fails E {
  var elapsed = 0s, sum = 0
  for _ in 0..batches {
    apples = next_batch(edit rng)
    start = Clock.monotonic()
    sum += grade_all(apples)
    elapsed += Clock.monotonic() - start
  }

  Console.print("{name.pad_end(14)}{elapsed.ms()} ms (checksum {sum})")
}

fn main() {
  var rng = random.new(2027)
  header = Header {
    measurements: Sensor.all.map(sensor => "{sensor.name}"),
    grades,
    ranges: Sensor.all.map(sensor => {
      (
        "{sensor.name}",
        F32(sensor.mean - 8.0 * sensor.spread),
        F32(sensor.mean + 8.0 * sensor.spread),
      )
    }),
  }

  trees = training.train(edit rng, header, 300, example)
  text = header.model_text(trees)

  start = Clock.monotonic()
  model = Model.load(text)
  Console.print(
    "loading       {(Clock.monotonic() - start).micros()} us ({text.count("vote ")} leaves)"
  )

  time("in batches", edit rng, 100, apples => model.grade_batch(apples).sum(checksum))
  time("one at a time", edit rng, 20, apples => apples.sum(apple => checksum(model.grade(apple))))

  compare("nothing lost", model, edit rng, _ => none)
  compare("any one lost", model, edit rng, dice => dice.choice(Sensor.all))
  compare("blemish lost", model, edit rng, _ => :blemish_mm2)

  // The same trees, with each sensor's mean as its stand-in.
  stand_ins = Sensor.all.map(sensor => ("{sensor.name}", F32(sensor.mean)))
  assuming = Model.load(Header { ..header, stand_ins }.model_text(trees))
  time("stand-ins", edit rng, 100, apples => assuming.grade_batch(apples).sum(checksum))
}
