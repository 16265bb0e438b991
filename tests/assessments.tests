// An assessment says what an apple's lost readings could change, and what to measure again.
import applegrade {
  Assessment, Model, Range, Verdict, above, assessed, close_shape, cull, fancy, juice, load_rulers,
  missing, one_split, ruler, trusting,
}
import random
import ../testing/plain
import ../testing/samples

// The measurements of `trusting`.
const weight = 0
const blemish = 1
const brix = 2

test "an apple with nothing lost is settled, even right on a bound" {
  model = Model.load(trusting)
  expect model.assess([180.0, 5.0, 13.0]) == assessed([], [0, 0, 3], [0, 0, 3], fancy, fancy)
  expect model.assess([40.0, 2000.0, F32.infinity()])
    == assessed([], [2, 1, 0], [2, 1, 0], cull, cull)
}

test "a reading that's missing or outside its range opens both branches" {
  reading = each(missing, -1.0, 2000.5, -above(0.0), above(2000.0), F32.infinity())
  assessment = Model.load(trusting).assess([180.0, reading, 13.0])
  expect assessment == assessed([blemish], [0, 0, 1], [2, 1, 3], cull, fancy, [blemish])
  expect not assessment.is_settled()
}

test "a range of just 0 trusts -0, and not the next float" {
  model = Model.load(one_split.replace("tree", "trust weight 0 0\ntree"))
  expect model.assess([-0.0, -F32.infinity()]) == assessed([], [1, 0], [1, 0], 0, 0)
  expect model.assess([above(0.0), -F32.infinity()])
    == assessed([weight], [0, 0], [1, 1], 0, 1, [weight])
}

test "without a range, only a missing reading is lost" {
  expect Model.load(trusting.replace("trust blemish 0 2000", "")).assess([180.0, -1.0, 13.0])
    == assessed([], [0, 0, 3], [0, 0, 3], fancy, fancy)
}

test "grading and leaves ignore the ranges" {
  model = Model.load(trusting)
  apples: List<List<F32>> = [[180.0, missing, 13.0], [180.0, -1.0, 13.0], [180.0, 2000.5, 13.0]]
  expect model.grade_batch(apples).map(verdict => verdict.grade) == [2, 2, 0]
  expect apples.map(apple => model.leaves(apple)) == [[1, 0, 1], [1, 0, 1], [1, 2, 2]]
}

test "an apple can be settled in spite of a loss" {
  model = Model.load(trusting)
  expect model.assess([0.0, 2.0, 13.0]) == assessed([weight], [0, 0, 2], [0, 1, 3], fancy, fancy)
  expect model.assess([0.0, 2.0, 13.0]).is_settled()
  expect model.assess([missing, 200.0, missing])
    == assessed([weight, brix], [2, 0, 0], [2, 1, 1], cull, cull)
}

test "an apple that isn't settled retakes first what leaves the most trees in doubt" {
  model = Model.load(trusting)
  expect model.assess([missing, missing, missing])
    == assessed([weight, blemish, brix], [0, 0, 0], [2, 3, 3], cull, fancy, [blemish, weight, brix])
  expect model.assess([missing, 30.0, missing])
    == assessed([weight, brix], [0, 1, 0], [0, 3, 2], juice, fancy, [weight, brix])
  expect model.assess([100.0, missing, 10.0])
    == assessed([blemish], [0, 1, 0], [2, 3, 1], cull, juice, [blemish])
}

fn load_trees(forest: Str) -> Model {
  Model.load("{trusting.lines()[..3].join("\n")}\n{forest}\nend")
}

test "a grade that could only tie is in the running just if it's the worse one" {
  by_weight = "tree\nif weight <= 120\nvote juice\nelse\nvote fancy"
  expect load_trees("tree\nvote juice\n{by_weight}").assess([missing, 0.0, 0.0])
    == assessed([weight], [0, 1, 0], [0, 2, 1], juice, juice)
  expect load_trees("tree\nvote fancy\n{by_weight}").assess([missing, 0.0, 0.0])
    == assessed([weight], [0, 0, 1], [0, 1, 2], juice, fancy, [weight])
}

test "a grade that no tree reaches isn't in the running, and a split with one grade leaves no doubt" {
  model = load_trees(
    "tree\nif weight <= 120\nvote juice\nelse\nif brix <= 11\nvote fancy\nelse\nvote fancy"
  )
  expect model.assess([missing, missing, missing])
    == assessed([weight, blemish, brix], [0, 0, 0], [0, 1, 1], juice, fancy, [weight])
}

test "both branches are open, whatever the range or an earlier split says" {
  model = load_trees(
    "trust weight 40 600\ntree\nif weight <= 9\nif weight <= 10\nvote fancy\nelse\nvote cull\nelse\nvote fancy"
  )
  expect model.assess([700.0, 0.0, 0.0])
    == assessed([weight], [0, 0, 0], [1, 0, 1], cull, fancy, [weight])
}

test "a tree can reach 32 grades, in every lane and on both sides of an overlay's end" {
  count = each(1, 15, 16, 17, 33)
  expect load_rulers("tree\n{ruler(0, 32)}".repeat(count)).assess([missing])
    == assessed([0], List.filled(32, 0), List.filled(32, count), 0, 31, [0])
}

test "an assessment is the one that a plain search gives" (seed: u64) {
  var rng = random.new(seed)
  shape = close_shape(edit rng)
  forest = samples.trusting_forest(edit rng, shape)
  model = Model.load(forest.model_text())
  for apple in samples.apples_with_losses(edit rng, shape, 6) {
    plain.Outlook { lost, sure, possible, worst, best, retake } = forest.outlook(apple)
    expect model.assess(apple) == Assessment { lost, sure, possible, worst, best, retake }
  }
}

test "any real readings give a grade from worst to best, and retaking settles it" (seed: u64) {
  var rng = random.new(seed)
  shape = close_shape(edit rng)
  model = Model.load(samples.trusting_forest(edit rng, shape).model_text())
  for apple in samples.apples_with_losses(edit rng, shape, 3) {
    assessment = model.assess(apple)
    for other in samples.apples(edit rng, shape, 3) {
      var real = copy apple, retaken = copy apple
      for at in assessment.lost { real[at] = other[at] }
      expect assessment.worst <= model.grade(real).grade <= assessment.best

      for at in assessment.retake { retaken[at] = trusted(other[at], model.ranges[at]) }
      expect model.assess(retaken).is_settled()
    }
  }
}

// Returns the trusted reading that's nearest to this one.
fn trusted(reading: F32, range: Range?) -> F32 {
  number = if reading.is_nan() { 0.0 } else { reading }
  if range is some(Range { low, high }) { number.clamp(low, high) } else { number }
}

test "an apple with nothing lost is settled at its verdict, which the ranges never change" (
  seed: u64,
) {
  var rng = random.new(seed)
  shape = close_shape(edit rng)
  forest = samples.trusting_forest(edit rng, shape)
  model = Model.load(forest.model_text())
  for sample in samples.apples(edit rng, shape, 6) {
    apple = List.filled_by(sample.size, at => trusted(sample[at], model.ranges[at]))
    Verdict { grade, votes } = model.grade(apple)
    expect model.assess(apple) == assessed([], votes, votes, grade, grade)
    expect model.grade(sample).votes == forest.votes(sample)
    expect model.leaves(sample) == forest.leaves(sample)
  }
}
