// Compares the package with a plain walk at full size. test/full_size.sh builds and runs it.
import applegrade { Assessment, Model, Verdict }
import random
import ./plain
import ./samples { Shape }

fn compare(shape: Shape, apple_count: Size, has_stand_ins: Bool = false) {
  var rng = random.new(shape.trees)
  var forest = samples.forest(edit rng, shape)
  if has_stand_ins { forest = samples.with_stand_ins(edit rng, shape, forest) }
  model = Model.load(forest.model_text())
  apples = samples.apples(edit rng, shape, apple_count)
  verdicts = model.grade_batch(apples)
  if verdicts.size != apple_count { panic("{shape}: there are {verdicts.size} verdicts") }

  for at, apple in apples {
    votes = forest.votes(apple)
    expected = Verdict { grade: plain.grade_for(votes), votes }
    if model.leaves(apple) != forest.leaves(apple) { panic("{shape}: wrong leaves for {apple}") }
    if model.grade(apple) != expected { panic("{shape}: wrong verdict for {apple} alone") }
    if verdicts[at] != expected { panic("{shape}: wrong verdict for {apple} in a batch") }
  }
}

fn compare_assessments(shape: Shape, apple_count: Size, has_stand_ins: Bool = false) {
  var rng = random.new(shape.trees)
  var forest = samples.trusting_forest(edit rng, shape)
  if has_stand_ins { forest = samples.with_stand_ins(edit rng, shape, forest) }
  model = Model.load(forest.model_text())
  apples = samples.apples_with_losses(edit rng, shape, apple_count)
  assessments = model.assess_batch(apples)
  if assessments.size != apple_count { panic("{shape}: there are {assessments.size} assessments") }

  for at, apple in apples {
    plain.Outlook { lost, sure, possible, worst, best, retake } = forest.outlook(apple)
    expected = Assessment { lost, sure, possible, worst, best, retake }
    if model.assess(apple) != expected { panic("{shape}: wrong assessment of {apple} alone") }
    if assessments[at] != expected { panic("{shape}: wrong assessment of {apple} in a batch") }
  }
}

fn main() {
  compare(Shape { trees: 300, measurements: 8, grades: 4, fork_chance: 1.0 }, 50_000)
  compare(Shape { trees: 501, measurements: 19, grades: 7, fork_chance: 0.8 }, 10_003)
  compare(Shape { trees: 300, measurements: 12, grades: 5, fork_chance: 0.9, tenths: 1000 }, 50_000)
  compare(Shape { trees: 2000, measurements: 2, grades: 2, fork_chance: 1.0, tenths: 99_999 }, 3000)

  // These fill a section: first its rows, and then its splits, on as many ladders as can be.
  compare(Shape { trees: 1000, measurements: 5, grades: 200, fork_chance: 1.0, tenths: 300 }, 1000)
  compare(Shape { trees: 1000, measurements: 70_000, grades: 2, fork_chance: 1.0 }, 20)

  // Nothing limits these counts, so try some that are too large for 8 or 16 bits.
  compare(Shape { trees: 70_000, measurements: 3, grades: 1, fork_chance: 0.3 }, 9)
  compare(Shape { trees: 200, measurements: 70_000, grades: 70_000, fork_chance: 1.0 }, 9)

  // The plain search is slow, so the largest batch has a small model, where ties are common too.
  compare_assessments(Shape { trees: 7, measurements: 4, grades: 3, fork_chance: 0.7 }, 50_000)
  compare_assessments(Shape { trees: 300, measurements: 12, grades: 5, fork_chance: 0.9 }, 2000)
  compare_assessments(Shape { trees: 501, measurements: 40, grades: 200, fork_chance: 1.0 }, 300)
  compare_assessments(Shape { trees: 70_000, measurements: 3, grades: 2, fork_chance: 0.3 }, 9)
  compare_assessments(
    Shape { trees: 200, measurements: 70_000, grades: 70_000, fork_chance: 1.0 },
    9,
  )

  // These have stand-ins: for a packhouse's few measurements, and for tens of thousands.
  packhouse = Shape { trees: 300, measurements: 12, grades: 5, fork_chance: 0.9, tenths: 1000 }
  compare(packhouse, 50_000, has_stand_ins: true)
  compare_assessments(packhouse, 500, has_stand_ins: true)
  wide = Shape { trees: 1000, measurements: 70_000, grades: 2, fork_chance: 1.0 }
  compare(wide, 20, has_stand_ins: true)
}
