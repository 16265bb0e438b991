// An apple with too few or too many measurements is refused, and so is its whole batch.
import applegrade { BadApple, Model, WrongCount, missing, one_split, small, trusting }

test "an apple with the wrong number of measurements is refused" {
  model = Model.load(small)
  expect model.grade([]) fails WrongCount { needed: 2, given: 0 }
  expect model.grade([150.0, 0.0, 0.0]) fails WrongCount { needed: 2, given: 3 }
  expect model.leaves([150.0]) fails WrongCount { needed: 2, given: 1 }
  expect model.leaves([150.0, 0.0, 0.0]) fails WrongCount { needed: 2, given: 3 }
}

test "an apple with the wrong number of measurements isn't assessed" {
  model = Model.load(trusting)
  expect model.assess([]) fails WrongCount { needed: 3, given: 0 }
  expect model.assess([missing, 0.0, 0.0, 0.0]) fails WrongCount { needed: 3, given: 4 }
}

test "a batch is refused at its first apple with the wrong number of measurements" {
  apples: List<List<F32>> = [[180.0, 0.0], [180.0], [180.0, 0.0, 0.0]]
  expect Model.load(small).grade_batch(apples) fails BadApple {
    index: 1,
    count: WrongCount { needed: 2, given: 1 },
  }
}

test "a batch isn't assessed if an apple has the wrong number of measurements" {
  expect Model.load(trusting).assess_batch([[180.0, 5.0, 13.0], [180.0, 5.0], []]) fails BadApple {
    index: 1,
    count: WrongCount { needed: 3, given: 2 },
  }
}

test "a batch that's large enough to share among cores is refused at its first bad apple" {
  var apples = List<List<F32>>.filled(50_000, [180.0, 5.0])
  apples[30_000] = [180.0]
  apples[49_999] = [180.0, 5.0, 7.0]
  model = Model.load(one_split)
  expect model.grade_batch(apples) fails BadApple {
    index: 30_000,
    count: WrongCount { needed: 2, given: 1 },
  }

  expect model.assess_batch(apples) fails BadApple {
    index: 30_000,
    count: WrongCount { needed: 2, given: 1 },
  }
}

test "a bad apple's error gives its position and both counts" {
  bad = BadApple { index: 1, count: WrongCount { needed: 2, given: 1 } }
  expect "{bad}" == "at index 1 of the batch, the apple has 1 measurement, and the model needs 2"
}
