import random
import ./reader
import ./testing/samples { Shape }

test "overlays count what a plain search of each tree reaches" (seed: u64) {
  var rng = random.new(seed)

  // This has up to three overlays, from stubs to full trees, and three pages of measurements.
  shape = Shape {
    trees: 1 + rng.below(35),
    measurements: 1 + rng.below([4, 35][rng.below(2)]),
    grades: 1 + rng.below([4, 100][rng.below(2)]),
    fork_chance: [0.5, 0.8, 1.0][rng.below(3)],
  }

  forest = samples.forest(edit rng, shape)
  overlays = lay_out(reader.read_forest(forest.model_text()).trees)
  for apple in samples.apples_with_losses(edit rng, shape, 5) {
    counts = count(overlays, shape.grades, apple)
    expected = forest.search(apple)
    expect counts.sure == expected.sure and counts.possible == expected.possible
    for measurement in forest.lost(apple) {
      expect counts.doubts[measurement] == expected.doubts[measurement]
    }
  }
}
