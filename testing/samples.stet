// Makes forests and apples that are hard on the package. Both draw on the same few numbers, so a
// measurement is often right on a threshold, or one float away from it.
import random { Rng }
import ./plain { Forest, Leaf, Rule, StandIn, Tree, Trust }

// `fork_chance` is the chance of a fork wherever there's room for one, so 1 makes full trees.
// `tenths` adds that many thresholds, a tenth apart, to the awkward ones below.
pub data Shape { trees: Size, measurements: Size, grades: Size, fork_chance: F64, tenths: Size = 0 }

const thresholds: List<F32> = [
  F32.min_value(),
  -1.5,
  -0.0,
  0.0,
  1e-45,
  F32.smallest_normal(),
  0.1,
  1.0,
  120.5,
  16_777_216.0,
  F32.max_value(),
]

pub fn forest(edit rng: Rng, shape: Shape) -> Forest {
  trees = List.filled_by(shape.trees, _ => {
    var leaf_count = 0
    tree(edit rng, shape, 5, edit leaf_count)
  })

  Forest { measurement_count: shape.measurements, grade_count: shape.grades, trees }
}

// Gives about a third of the measurements a range, in any order. Its bounds are among the
// thresholds.
pub fn trusting_forest(edit rng: Rng, shape: Shape) -> Forest {
  var trusts = List<Trust>()
  for measurement in 0..shape.measurements {
    if not rng.chance(0.3) { continue }
    (a, b) = (threshold(edit rng, shape), threshold(edit rng, shape))
    trusts.push(Trust { measurement, low: min(a, b), high: max(a, b) })
  }

  rng.shuffle(edit trusts)
  Forest { ..forest(edit rng, shape), trusts }
}

// Gives about half of the measurements a stand-in, in any order. Like a reading, it's on a
// threshold or one float away, and may be outside its range.
pub fn with_stand_ins(edit rng: Rng, shape: Shape, take bare: Forest) -> Forest {
  var stand_ins = List<StandIn>()
  for at in 0..shape.measurements {
    number = measurement(edit rng, shape)
    if number.is_finite() and rng.chance(0.6) {
      stand_ins.push(StandIn { measurement: at, number })
    }
  }

  rng.shuffle(edit stand_ins)
  Forest { ..bare, stand_ins }
}

type Levels = Int where 0 <= it <= 5

fn tree(edit rng: Rng, shape: Shape, levels: Levels, edit leaf_count: Int) -> Tree {
  decreases levels

  if levels == 0 or not rng.chance(shape.fork_chance) {
    leaf_count += 1
    return :leaf(Leaf { number: leaf_count - 1, grade: rng.below(shape.grades) })
  }

  rule = Rule {
    measurement: rng.below(shape.measurements),
    threshold: threshold(edit rng, shape),
    or_missing: rng.chance(0.5),
  }

  left = tree(edit rng, shape, levels - 1, edit leaf_count)
  right = tree(edit rng, shape, levels - 1, edit leaf_count)
  :fork(rule, left, right)
}

pub fn apples(edit rng: Rng, shape: Shape, count: Size) -> List<List<F32>> {
  List.filled_by(count, _ => List.filled_by(shape.measurements, _ => measurement(edit rng, shape)))
}

// Each apple is missing its own share of its readings, from next to none to all of them.
pub fn apples_with_losses(edit rng: Rng, shape: Shape, count: Size) -> List<List<F32>> {
  apples(edit rng, shape, count).map(apple => {
    share = [0.0, 0.0, 0.1, 0.3, 0.6, 1.0][rng.below(6)]
    apple.map(value => if rng.chance(share) { F32.nan() } else { value })
  })
}

// The neighbors of the largest thresholds are the infinities.
fn measurement(edit rng: Rng, shape: Shape) -> F32 {
  if rng.chance(0.05) { return F32.nan() }
  near = threshold(edit rng, shape)
  match rng.below(3) {
    0 => near.nextafter(-F32.infinity())
    1 => near.nextafter(F32.infinity())
    else => near
  }
}

fn threshold(edit rng: Rng, shape: Shape) -> F32 {
  choice = rng.below(thresholds.size + shape.tenths)
  if choice < thresholds.size { thresholds[choice] } else { F32(choice) / 10.0 }
}
