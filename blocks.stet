// Evaluates 16 trees at once, one in each vector lane, without walking any of them.
//
// Each tree has a mask with a bit for each leaf, and bit 0 is the leftmost. A split that would send
// the apple right clears the leaves of its left branch, whether or not a walk would come to that
// split. The leftmost survivor is then the leaf that the walk reaches:
// - That leaf is never cleared, since the walk went left at each split that has it on the left.
// - Each leaf to its left is cleared, by the split where their paths part, as the walk went right.
import ./groups { Group, Slot }
import ./trees { Question, Tree }

pub const lanes = 16

type Masks = [u32; lanes]

pub type Block {
  comparisons: List<Comparison>,
  detours: List<Detour>,
  ballots: List<Ballot>,
  tree_count: Size,
} where tree_count <= lanes

// Up to one split from each tree, all on measurements of the same page. Where the measurement in a
// lane's slot is above its threshold, the lane loses the leaves in `clears`. A lane with no split
// loses none.
type Comparison {
  page: Size,
  slots: [Slot; lanes] = [0; lanes],
  thresholds: [F32; lanes] = [0.0; lanes],
  clears: Masks = [0; lanes],
}

// A missing measurement is a NaN, which is above no threshold, so the comparisons all send it left.
// This has the leaves that are cleared by the splits that send it right instead.
type Detour { page: Size, slot: Slot, clears: Masks = [0; lanes] }

// The leaves of each tree that vote for one grade. A lane with no tree has none.
type Ballot { grade: Size, leaves: Masks = [0; lanes] }

pub fn Block.new(forest: [Tree]) -> Block {
  require forest.size <= lanes

  var comparisons = Map<Size, List<Comparison>>(), detours = Map<Size, Detour>()
  var ballots = Map<Size, Ballot>()
  for lane, tree in forest {
    var outline = Outline {}
    outline.add(tree)
    for leaf, grade in outline.grades {
      ballots.get_or_insert(grade, Ballot { grade }).leaves[lane] |= u32(1) << leaf
    }

    // A tree's first split on a page shares a comparison with the other trees' first splits on it,
    // and so on.
    var used = Map<Size, Int>()
    for (question, clears) in outline.splits {
      (page, slot) = groups.locate(question.measurement)
      at = used.get(page) else 0
      used.increment(page)

      edit shared = comparisons.get_or_insert(page, [])
      if at == shared.size { shared.push(Comparison { page }) }
      shared[at].slots[lane] = slot
      shared[at].thresholds[lane] = question.threshold
      shared[at].clears[lane] = clears

      if not question.missing_goes_left {
        detours.get_or_insert(question.measurement, Detour { page, slot }).clears[lane] |= clears
      }
    }
  }

  Block {
    comparisons: comparisons.values().flat_map(shared => shared),
    detours: detours.values(),
    ballots: ballots.values(),
    tree_count: forest.size,
  }
}

// A tree without its branches: each split with the leaves of its left branch, and each leaf's
// grade, from left to right.
type Outline { splits: List<(Question, u32)> = [], grades: List<Size> = [] }

fn Outline.add(edit self, tree: Tree) {
  match tree {
    :vote(grade) => @grades.push(grade)
    :split(question, left, right) => {
      first = @grades.size
      @add(left)
      @splits.push((question, leaves_between(first, @grades.size)))
      @add(right)
    }
  }
}

// Returns the mask of the leaves in `first..end`. A left branch never has the last leaf.
fn leaves_between(first: Size, end: Size) -> u32 {
  require first <= end < 32
  claim every leaf in 0..32 { ((result >> leaf) & 1 == 1) == (first <= leaf < end) }

  (u32(1) << end) - (u32(1) << first)
}

// Returns each apple's masks. The apples share each load of a comparison, and nothing else.
inline fn Block.survivors<n>(self, group: Group<n>, has_missing: Bool) -> [Masks; n] {
  // These gather the cleared leaves, and are flipped at the end, which is faster with AVX2.
  var masks = [[u32(0); lanes]; n]
  for comparison in @comparisons {
    for a in 0..n {
      page = group.pages[comparison.page][a]
      for k in 0..lanes {
        is_above = page[comparison.slots[k]] > comparison.thresholds[k]
        masks[a][k] |= if is_above { comparison.clears[k] } else { 0 }
      }
    }
  }

  if has_missing {
    for detour in @detours {
      for a in 0..n {
        // An `if` here would be a branch that's hard to predict.
        is_missing = group.pages[detour.page][a][detour.slot].is_nan()
        all_or_none = 0 -% u32(Int(is_missing))
        for k in 0..lanes { masks[a][k] |= detour.clears[k] & all_or_none }
      }
    }
  }

  for a in 0..n {
    for k in 0..lanes { masks[a][k] = ~masks[a][k] }
  }

  masks
}

// Returns the leaf that each tree selects, counted from the left.
pub simd fn leaves(blocks: [Block], apple: Group<1>) -> List<Int> {
  has_missing = apple.has_missing()
  var selected = List<Int>()
  for block in blocks {
    masks = block.survivors(apple, has_missing)
    for mask in masks[0][..block.tree_count] { selected.push(mask.trailing_zeros()) }
  }

  selected
}

// Counts the votes for a group of apples. `result[g][a]` is how many trees give apple a grade g.
pub simd fn tally<n>(blocks: [Block], grade_count: Size, group: Group<n>) -> List<[Int; n]> {
  claim result.size == grade_count

  has_missing = group.has_missing()
  var votes = List.filled(grade_count, [0; n])
  for block in blocks {
    var masks = block.survivors(group, has_missing)
    for a in 0..n {
      for k in 0..lanes { masks[a][k] = leftmost(masks[a][k]) }
    }

    for ballot in block.ballots {
      edit counts = votes[ballot.grade]
      for a in 0..n { counts[a] += ballot.count(masks[a]) }
    }
  }

  votes
}

// Clears all but the leftmost of a mask's leaves.
inline fn leftmost(mask: u32) -> u32 {
  claim if mask != 0 { result == u32(1) << mask.trailing_zeros() }

  mask & (0 -% mask)
}

inline fn Ballot.count(self, selected: Masks) -> Int {
  var voters: u32 = 0
  for k in 0..lanes {
    voters |= if selected[k] & @leaves[k] != 0 { u32(1) << k } else { 0 }
  }

  voters.count_ones()
}
