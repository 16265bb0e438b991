import random
import ./reader
import ./testing/samples { Shape }
import ./trees { Question }

// Each split asks about a measurement of its own, and so gets a ladder of its own.
fn fork(edit asked: Size, take left: Tree, take right: Tree) -> Tree {
  asked += 1
  :split(Question { measurement: asked - 1, threshold: 0.0, missing_goes_left: true }, left, right)
}

// This has nine splits and needs only three bits, so splits fill a section before bits do. It votes
// for grade 1 if the apple goes left all the way, or right all the way.
fn spindly_tree(edit asked: Size) -> Tree {
  var left = Tree.vote(1), right = Tree.vote(1)
  for _ in 1..trees.max_depth {
    left = fork(edit asked, left, :vote(0))
    right = fork(edit asked, :vote(0), right)
  }

  fork(edit asked, left, right)
}

test "a section is closed before it has more entries than a route can number" {
  // With no limit on splits, these would fit in one section, and need over 70,000 entries.
  var asked: Size = 0
  forest = List.filled_by(2700, _ => spindly_tree(edit asked))
  sections = lay_out(forest, 2)
  for value in [F32(0), 1.0, F32.nan()] {
    expect tally(sections, 2, List.filled(asked, value)) == [0, 2700]
  }

  // This sends every other tree all the way left, and the rest right and then left.
  expect tally(sections, 2, List.filled_by(asked, at => F32(at % 2))) == [1350, 1350]
}

// A tally adds up to the number of trees whatever they do, since a section's last grade gets the
// votes that are left. So this looks at the bits, before they're counted.
test "each tree selects exactly one bit of its mask" (seed: u64) {
  var rng = random.new(seed)
  shape = Shape { trees: 1 + rng.below(100), measurements: 4, grades: 5, fork_chance: 0.9 }
  forest = reader.read_forest(samples.forest(edit rng, shape).model_text())
  [section] = lay_out(forest.trees, shape.grades) else panic("these trees fit in one section")

  for apple in samples.apples(edit rng, shape, 5) {
    masks = section.selected(apple)
    var selected = List<Int>()
    for lane in 0..lanes {
      for at in 0..max_rows * word_bits {
        (row, shift) = (at / word_bits, at % word_bits)
        if (section.starts[row][lane] >> shift) & 1 == 1 { selected.push(0) }
        if (masks[row][lane] >> shift) & 1 == 1 { selected[selected.size - 1] += 1 }
      }
    }

    expect selected == List.filled(shape.trees, 1)
  }
}
