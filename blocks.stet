// Evaluates 16 trees at once, one in each vector lane, without walking any of them.
//
// Each tree has a mask with a bit for each leaf, and bit 0 is the leftmost. A split that would send
// the apple right clears the leaves of its left branch, whether or not a walk would come to that
// split. The leftmost survivor is then the leaf that the walk reaches:
// - That leaf is never cleared, since the walk went left at each split that has it on the left.
// - Each leaf to its left is cleared, by the split where their paths part, as the walk went right.
import ./trees { Question, Tree }

pub const lanes = 16

type Masks = [u32; lanes]

const all_leaves: u32 = 0xffff_ffff

pub type Block {
  comparisons: List<Comparison>,
  detours: List<Detour>,
  ballots: List<Ballot>,
  tree_count: Size,
} where tree_count <= lanes

// Up to one split from each tree, all on the same measurement. Where that's above a lane's
// threshold, the lane keeps only the leaves in `keeps`. A lane with no split keeps them all.
type Comparison {
  measurement: Size,
  thresholds: [F32; lanes] = [0.0; lanes],
  keeps: Masks = [all_leaves; lanes],
}

// A missing measurement is a NaN, which is above no threshold, so the comparisons all send it left.
// This has the leaves that survive the splits that send it right instead.
type Detour { measurement: Size, keeps: Masks = [all_leaves; lanes] }

// The leaves of each tree that vote for one grade. A lane with no tree has none.
type Ballot { grade: Size, leaves: Masks = [0; lanes] }

pub fn Block.new(forest: [Tree]) -> Block {
  require forest.size <= lanes

  var comparisons = Map<Size, List<Comparison>>(), detours = Map<Size, Detour>()
  var ballots = Map<Size, Ballot>()
  for lane, tree in forest {
    var outline = Outline {}
    outline.add(tree)
    for leaf, grade in outline.grades {
      ballots.get_or_insert(grade, Ballot { grade }).leaves[lane] |= u32(1) << leaf
    }

    // A tree's first split on a measurement shares a comparison with the other trees' first splits
    // on it, and so on.
    var used = Map<Size, Int>()
    for (question, keeps) in outline.splits {
      measurement = question.measurement
      at = used.get(measurement) else 0
      used.increment(measurement)

      edit shared = comparisons.get_or_insert(measurement, [])
      if at == shared.size { shared.push(Comparison { measurement }) }
      shared[at].thresholds[lane] = question.threshold
      shared[at].keeps[lane] = keeps

      if not question.missing_goes_left {
        detours.get_or_insert(measurement, Detour { measurement }).keeps[lane] &= keeps
      }
    }
  }

  Block {
    comparisons: comparisons.values().flat_map(shared => shared),
    detours: detours.values(),
    ballots: ballots.values(),
    tree_count: forest.size,
  }
}

// A tree without its branches: each split, with the leaves that survive if it sends an apple right,
// and each leaf's grade, from left to right.
type Outline { splits: List<(Question, u32)> = [], grades: List<Size> = [] }

fn Outline.add(edit self, tree: Tree) {
  match tree {
    :vote(grade) => @grades.push(grade)
    :split(question, left, right) => {
      first = @grades.size
      @add(left)
      @splits.push((question, all_but(first, @grades.size)))
      @add(right)
    }
  }
}

// Returns the mask of every leaf outside `first..end`. A left branch never has the last leaf.
fn all_but(first: Size, end: Size) -> u32 {
  require first <= end < 32
  claim every leaf in 0..32 { ((result >> leaf) & 1 == 0) == (first <= leaf < end) }

  ~((u32(1) << end) - (u32(1) << first))
}

// `values[m][a]` is apple a's measurement m. The n apples share each load of a comparison, which
// is most of its cost, but each has its own masks.
inline fn Block.survivors<n>(self, values: [[F32; n]], has_missing: Bool) -> [Masks; n] {
  var masks = [[all_leaves; lanes]; n]
  for comparison in @comparisons {
    measured = values[comparison.measurement]
    for a in 0..n {
      for k in 0..lanes {
        is_above = measured[a] > comparison.thresholds[k]
        masks[a][k] = if is_above { masks[a][k] & comparison.keeps[k] } else { masks[a][k] }
      }
    }
  }

  if has_missing {
    for detour in @detours {
      measured = values[detour.measurement]
      for a in 0..n {
        if measured[a].is_nan() {
          for k in 0..lanes { masks[a][k] &= detour.keeps[k] }
        }
      }
    }
  }

  masks
}

inline fn any_missing<n>(values: [[F32; n]]) -> Bool {
  values.any(measured => measured.any(value => value.is_nan()))
}

// Returns the leaf that each tree selects, counted from the left.
pub simd fn leaves(blocks: [Block], apple: [[F32; 1]]) -> List<Int> {
  has_missing = any_missing(apple)
  var selected = List<Int>()
  for block in blocks {
    masks = block.survivors(apple, has_missing)
    for mask in masks[0][..block.tree_count] { selected.push(mask.trailing_zeros()) }
  }

  selected
}

// Counts the votes for n apples at once. `result[g][a]` is how many trees give apple a grade g.
pub simd fn tally<n>(blocks: [Block], grade_count: Size, values: [[F32; n]]) -> List<[Int; n]> {
  claim result.size == grade_count

  has_missing = any_missing(values)
  var votes = List.filled(grade_count, [0; n])
  for block in blocks {
    var masks = block.survivors(values, has_missing)
    for a in 0..n {
      for k in 0..lanes { masks[a][k] = leftmost(masks[a][k]) }
    }

    for ballot in block.ballots {
      edit counts = votes[ballot.grade]
      for a in 0..n { counts[a] += ballot.count(masks[a]) }
    }
  }

  votes
}

// Clears all but the leftmost of a mask's leaves.
inline fn leftmost(mask: u32) -> u32 {
  claim if mask != 0 { result == u32(1) << mask.trailing_zeros() }

  mask & (0 -% mask)
}

inline fn Ballot.count(self, selected: Masks) -> Int {
  var voters: u32 = 0
  for k in 0..lanes {
    voters |= if selected[k] & @leaves[k] != 0 { u32(1) << k } else { 0 }
  }

  voters.count_ones()
}
