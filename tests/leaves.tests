// Each tree selects the leaf that a plain walk reaches.
import applegrade { Model, above, any_shape, load_rulers, missing, ruler, small }
import random
import ../testing/samples

test "a measurement on a threshold goes left, and the next float goes right" {
  model = Model.load(small)
  expect model.leaves([120.1, 40.0]) == [0, 1, 0]
  expect model.leaves([above(120.1), above(40.0)]) == [1, 2, 0]
  expect model.leaves([120.1, -0.0]) == [0, 0, 0]
  expect model.leaves([120.1, above(0.0)]) == [0, 1, 0]
}

test "a missing measurement goes left only where the split says so" {
  model = Model.load(small)
  expect model.leaves([missing, 0.0]) == [0, 0, 0]
  expect model.leaves([200.0, missing]) == [1, 2, 0]
  expect model.leaves([F32.from_bits(0xffc0_0001), F32.from_bits(0x7f80_0001)]) == [0, 2, 0]
}

test "an infinity is compared like any other number" {
  model = Model.load(small)
  expect model.leaves([F32.infinity(), -F32.infinity()]) == [1, 0, 0]
}

test "each leaf of a full tree is reached, in every lane and on both sides of a block's end" {
  count = each(1, 15, 16, 17, 32, 33)
  forest = "tree\n{ruler(0, 32)}".repeat(count)
  model = load_rulers(forest)
  for leaf in 0..32 {
    expect model.leaves([F32(leaf)]) == List.filled(count, leaf)
    expect model.leaves([above(F32(leaf - 1))]) == List.filled(count, leaf)
  }
}

test "each tree selects the leaf that a plain walk reaches" (seed: u64) {
  var rng = random.new(seed)
  shape = any_shape(edit rng)
  forest = samples.forest(edit rng, shape)
  model = Model.load(forest.model_text())
  for apple in samples.apples(edit rng, shape, 20) {
    expect model.leaves(apple) == forest.leaves(apple)
  }
}
