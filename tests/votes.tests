// Every tree votes once, and the most votes decide the grade.
import applegrade {
  Model, Verdict, above, any_shape, assessed, load_rulers, missing, one_split, ruler, small,
}
import random
import ../testing/plain
import ../testing/samples { Shape }

test "the grade is the one that most trees vote for" {
  model = Model.load(small)
  expect model.grade([180.0, 0.0]) == Verdict { grade: 2, votes: [0, 1, 2] }
  expect model.grade([100.0, 90.0]) == Verdict { grade: 1, votes: [1, 2, 0] }
}

test "a tie goes to the worse grade" {
  expect Model.load(small).grade([180.0, 90.0]) == Verdict { grade: 0, votes: [1, 1, 1] }
}

test "an apple with no measurements at all follows the branches for missing ones" {
  expect Model.load(small).grade([missing, missing]) == Verdict { grade: 1, votes: [1, 2, 0] }
}

test "a model may have one grade, which every apple gets" {
  model = Model.load(one_split.replace("cull fancy", "cull").replace("vote fancy", "vote cull"))
  apple = [missing, missing]
  expect model.grades == ["cull"]
  expect model.grade(apple) == Verdict { grade: 0, votes: [1] }
  expect model.leaves(apple) == [1]
  expect model.assess(apple) == assessed([0, 1], [1], [1], 0, 0)
  expect model.assess(apple).is_settled()
}

test "a tally counts past what a byte holds" {
  forest = "tree\nvote good\n".repeat(300)
  model = Model.load("apple-model 1\nmeasurements weight\ngrades bad good\n{forest}end")
  expect model.grade([1.0]) == Verdict { grade: 1, votes: [0, 300] }
}

test "each tree votes once, for the grade that a plain walk reaches" (seed: u64) {
  var rng = random.new(seed)
  shape = any_shape(edit rng)
  forest = samples.forest(edit rng, shape)
  model = Model.load(forest.model_text())
  for apple in samples.apples(edit rng, shape, 20) {
    votes = forest.votes(apple)
    expect model.grade(apple) == Verdict { grade: plain.grade_for(votes), votes }
    expect model.grade(apple).votes.sum() == shape.trees
  }
}

test "a model that needs several sections, ladders or ballots votes as a plain walk does" {
  shape = each(
    Shape { trees: 600, measurements: 2, grades: 5, fork_chance: 1.0 },
    Shape { trees: 100, measurements: 1, grades: 9, fork_chance: 1.0, tenths: 5000 },
    Shape { trees: 60, measurements: 40, grades: 3000, fork_chance: 0.9, tenths: 40 },
  )

  var rng = random.new(1)
  forest = samples.forest(edit rng, shape)
  model = Model.load(forest.model_text())
  for apple in samples.apples(edit rng, shape, 20) {
    expect model.grade(apple).votes == forest.votes(apple)
  }
}

test "a vote comes from the very leaf that's reached, wherever the tree's mask lies" {
  // The eight small trees push the others along their lanes, until they straddle two rows.
  offset = each(1, 2, 31)
  forest = "tree\n{ruler(0, offset)}".repeat(8) + "tree\n{ruler(0, 32)}".repeat(24)
  model = load_rulers(forest)
  for leaf in 0..32 {
    var votes = List.filled(32, 0)
    votes[min(leaf, offset - 1)] += 8
    votes[leaf] += 24
    expect model.grade([F32(leaf)]).votes == votes
    expect model.grade([above(F32(leaf - 1))]).votes == votes
  }
}
