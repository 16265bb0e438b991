const question = Question { measurement: 0, threshold: 1.0, missing_goes_left: true }

fn fork(take left: Tree, take right: Tree) -> Tree { :split(question, left, right) }

test "a tree whose leaves all agree has one bit, and asks nothing" {
  expect Outline.new(fork(:vote(3), fork(:vote(3), :vote(3)))) == Outline { grades: [3] }
}

test "leaves that agree share a bit, to the right of the one that differs" {
  outline = Outline.new(fork(fork(:vote(2), :vote(7)), fork(:vote(2), :vote(2))))
  expect outline.grades == [7, 2]
  expect outline.splits.map(split => (split.left, split.right)) == [(0, 1), (1, 0)]
}

test "leaves that all differ have a bit each" {
  outline = Outline.new(fork(fork(:vote(0), :vote(1)), fork(:vote(2), :vote(3))))
  expect outline.grades.sorted() == [0, 1, 2, 3]
}
