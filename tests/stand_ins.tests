// A missing reading is graded as its stand-in, and is still assessed as lost.
import applegrade {
  Model, Verdict, any_shape, assessed, assuming, close_shape, cull, fancy, juice, missing,
}
import random
import ../testing/samples

// Returns an apple's grade, votes and leaves.
fn answers(text: Str, apple: [F32]) -> (Size, List<Int>, List<Int>) {
  model = Model.load(text)
  Verdict { grade, votes } = model.grade(apple)
  (grade, votes, model.leaves(apple))
}

test "a missing reading goes the way of its stand-in, and not down every `else`" {
  apple = [180.0, each(missing, F32.from_bits(0xffc0_0001)), 13.0]
  expect answers(assuming, apple) == (fancy, [0, 0, 3], [1, 0, 1])
  expect answers(assuming.replace("assume russet 2\n", ""), apple) == (cull, [2, 0, 1], [1, 2, 2])
}

test "a stand-in outranks `or missing`" {
  expect answers(assuming, [missing, 20.0, 13.0]) == (fancy, [0, 1, 2], [1, 1, 1])
  without = assuming.replace("assume weight 170", "")
  expect answers(without, [missing, 20.0, 13.0]) == (juice, [0, 2, 1], [0, 1, 1])
}

test "a reading that's there is never replaced, however odd" {
  model = Model.load(assuming)
  expect model.grade([0.0, 30.0, 13.0]) == Verdict { grade: cull, votes: [2, 1, 0] }
  expect model.grade([180.0, F32.infinity(), 13.0]) == Verdict { grade: cull, votes: [2, 0, 1] }
}

test "a missing reading with no stand-in takes its `else`, and a stand-in on a threshold goes left" {
  apple = [missing, missing, missing]
  expect answers(assuming, apple) == (fancy, [0, 0, 3], [1, 0, 1])
  with_brix = assuming.replace("assume weight 170", "assume weight 170\nassume brix 11")
  expect answers(with_brix, apple) == (fancy, [0, 1, 2], [1, 0, 0])
}

test "a stand-in is used even if it's outside its trusted range" {
  text = assuming.replace("assume weight 170", "assume weight 700")
  expect answers(text, [missing, 20.0, 13.0]) == (fancy, [0, 1, 2], [1, 1, 1])
}

test "an apple is graded as though it had really read the stand-ins" (seed: u64) {
  var rng = random.new(seed)
  shape = any_shape(edit rng)
  bare = samples.trusting_forest(edit rng, shape)
  forest = samples.with_stand_ins(edit rng, shape, bare)
  (model, without) = (Model.load(forest.model_text()), Model.load(bare.model_text()))
  for apple in samples.apples_with_losses(edit rng, shape, 10) {
    expect model.leaves(apple) == forest.leaves(apple)
    expect model.grade(apple).votes == forest.votes(apple)

    filled = forest.fill(apple)
    expect model.grade(apple) == model.grade(filled) == without.grade(filled)
    expect model.leaves(apple) == model.leaves(filled) == without.leaves(filled)
  }
}

test "a missing reading is lost, even if it has a stand-in" {
  // Its stand-in makes this apple fancy, but with a russet reading of 30 it would be cull.
  russet = 1
  expect Model.load(assuming).assess([180.0, missing, 13.0])
    == assessed([russet], [0, 0, 1], [2, 1, 3], cull, fancy, [russet])
}

test "stand-ins never change an assessment, and their grade is from its worst to its best" (
  seed: u64,
) {
  var rng = random.new(seed)
  shape = close_shape(edit rng)
  bare = samples.trusting_forest(edit rng, shape)
  model = Model.load(samples.with_stand_ins(edit rng, shape, bare).model_text())
  without = Model.load(bare.model_text())
  for apple in samples.apples_with_losses(edit rng, shape, 6) {
    assessment = model.assess(apple)
    expect assessment == without.assess(apple)
    expect assessment.worst <= model.grade(apple).grade <= assessment.best
  }
}
