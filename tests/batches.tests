// An apple gets the same answers alone as anywhere in any batch.
import applegrade {
  Model, any_shape, assuming, cull, fancy, missing, small, smallest_shared_batch, trusting,
}
import random
import ../testing/samples { Shape }

test "an apple gets the same verdict alone as anywhere in any batch" (seed: u64) {
  var rng = random.new(seed)
  shape = any_shape(edit rng)
  model = Model.load(samples.forest(edit rng, shape).model_text())
  apples = samples.apples(edit rng, shape, 10)
  verdicts = apples.map(apple => model.grade(apple))
  for end in 0..=apples.size {
    start = rng.below(end + 1)
    expect model.grade_batch(apples[..end]) == verdicts[..end]
    expect model.grade_batch(apples[start..end]) == verdicts[start..end]
  }
}

test "a batch that's large enough to share among cores gets the same verdicts, in order" {
  var rng = random.new(1)
  shape = Shape { trees: 300, measurements: 3, grades: 5, fork_chance: 0.5 }
  model = Model.load(samples.forest(edit rng, shape).model_text())
  apples = samples.apples(edit rng, shape, smallest_shared_batch(shape) + each(-1, 0, 1))
  expect model.grade_batch(apples) == apples.map(apple => model.grade(apple))
}

test "one apple's missing measurement doesn't touch its neighbors" {
  at = each(0..9)
  var apples = List<List<F32>>.filled(9, [180.0, 0.0])
  apples[at] = [missing, missing]
  grades = Model.load(small).grade_batch(apples).map(verdict => verdict.grade)
  expect grades == List.filled_by(9, i => if i == at { 1 } else { 2 })
}

test "a batch uses the stand-ins, as its apples do alone" {
  model = Model.load(assuming)
  apples: List<List<F32>> = [
    [180.0, missing, 13.0],
    [missing, 20.0, 13.0],
    [0.0, 30.0, 13.0],
    [180.0, F32.infinity(), 13.0],
    [missing, missing, missing],
  ]

  verdicts = model.grade_batch(apples)
  expect verdicts.map(verdict => verdict.grade) == [fancy, fancy, cull, cull, fancy]
  expect verdicts == apples.map(apple => model.grade(apple))
}

test "a batch gets the assessments that its apples get alone, in order" {
  model = Model.load(trusting)
  apples: List<List<F32>> = [
    [180.0, 5.0, 13.0],
    [40.0, 2000.0, F32.infinity()],
    [180.0, missing, 13.0],
    [180.0, -1.0, 13.0],
    [180.0, 2000.5, 13.0],
    [0.0, 2.0, 13.0],
    [missing, 200.0, missing],
    [missing, missing, missing],
    [missing, 30.0, missing],
    [100.0, missing, 10.0],
  ]

  for end in 0..=apples.size {
    for start in 0..=end {
      batch = apples[start..end]
      expect model.assess_batch(batch) == batch.map(apple => model.assess(apple))
    }
  }
}

test "a batch that's large enough to share among cores gets the same assessments, in order" {
  var rng = random.new(1)
  shape = Shape { trees: 300, measurements: 6, grades: 5, fork_chance: 0.5 }
  model = Model.load(samples.trusting_forest(edit rng, shape).model_text())
  apples = samples.apples(edit rng, shape, smallest_shared_batch(shape) + each(-1, 0, 1))
  expect model.assess_batch(apples) == apples.map(apple => model.assess(apple))
}
