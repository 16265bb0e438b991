// Finds the leaf that each tree selects, for 16 trees at once, one in each vector lane. It's slower
// than sections.stet, which only counts votes, but takes little memory.
//
// Each tree has a mask with a bit for each leaf, and bit 0 is the leftmost. A split that would send
// the apple right clears the leaves of its left branch, whether or not a walk would come to that
// split. The leftmost survivor is then the leaf that the walk reaches:
// - That leaf is never cleared, since the walk went left at each split that has it on the left.
// - Each leaf to its left is cleared, by the split where their paths part, as the walk went right.
import ./trees { Question, Tree }

pub const lanes = 16

type Masks = [u32; lanes]

// An apple's measurements are held in pages of eight. One shuffle instruction can hand each lane
// whichever of a page's measurements its tree asks about.
const page_size = 8

type Page = [F32; page_size]
type Slot = u8 where it < page_size

// Returns a measurement's page, and its slot there.
fn locate(measurement: Size) -> (Size, Slot) {
  (measurement / page_size, Slot(measurement % page_size))
}

pub type Block { comparisons: List<Comparison>, detours: List<Detour>, tree_count: Size }
  where tree_count <= lanes

// Up to one split from each tree, all on measurements of the same page. Where the measurement in a
// lane's slot is above its threshold, the lane loses the leaves in `clears`. A lane with no split
// loses none.
type Comparison {
  page: Size,
  slots: [Slot; lanes] = [0; lanes],
  thresholds: [F32; lanes] = [0.0; lanes],
  clears: Masks = [0; lanes],
}

// A missing measurement is a NaN, which is above no threshold, so the comparisons all send it left.
// This has the leaves that are cleared by the splits that send it right instead.
type Detour { page: Size, slot: Slot, clears: Masks = [0; lanes] }

pub fn Block.new(forest: [Tree]) -> Block {
  require forest.size <= lanes

  var comparisons = Map<Size, List<Comparison>>(), detours = Map<Size, Detour>()
  for lane, tree in forest {
    var outline = Outline {}
    outline.add(tree)

    // A tree's first split on a page shares a comparison with the other trees' first splits on it,
    // and so on.
    var used = Map<Size, Int>()
    for (question, clears) in outline.splits {
      (page, slot) = locate(question.measurement)
      at = used.get(page) else 0
      used.increment(page)

      edit shared = comparisons.get_or_insert(page, [])
      if at == shared.size { shared.push(Comparison { page }) }
      shared[at].slots[lane] = slot
      shared[at].thresholds[lane] = question.threshold
      shared[at].clears[lane] = clears

      if not question.missing_goes_left {
        detours.get_or_insert(question.measurement, Detour { page, slot }).clears[lane] |= clears
      }
    }
  }

  Block {
    comparisons: comparisons.values().flat_map(shared => shared),
    detours: detours.values(),
    tree_count: forest.size,
  }
}

// A tree without its branches: each split with the leaves of its left branch.
type Outline { splits: List<(Question, u32)> = [], leaf_count: Size = 0 }

fn Outline.add(edit self, tree: Tree) {
  match tree {
    :vote(_) => @leaf_count += 1
    :split(question, left, right) => {
      first = @leaf_count
      @add(left)
      @splits.push((question, leaves_between(first, @leaf_count)))
      @add(right)
    }
  }
}

// Returns the mask of the leaves in `first..end`. A left branch never has the last leaf.
fn leaves_between(first: Size, end: Size) -> u32 {
  require first <= end < 32
  claim every leaf in 0..32 { ((result >> leaf) & 1 == 1) == (first <= leaf < end) }

  (u32(1) << end) - (u32(1) << first)
}

inline fn Block.survivors(self, pages: [Page], has_missing: Bool) -> Masks {
  // These gather the cleared leaves, and are flipped at the end, which is faster with AVX2.
  var masks = [u32(0); lanes]
  for comparison in @comparisons {
    page = pages[comparison.page]
    for k in 0..lanes {
      is_above = page[comparison.slots[k]] > comparison.thresholds[k]
      masks[k] |= if is_above { comparison.clears[k] } else { 0 }
    }
  }

  if has_missing {
    for detour in @detours {
      // An `if` here would be a branch that's hard to predict.
      all_or_none = 0 -% u32(Int(pages[detour.page][detour.slot].is_nan()))
      for k in 0..lanes { masks[k] |= detour.clears[k] & all_or_none }
    }
  }

  for k in 0..lanes { masks[k] = ~masks[k] }
  masks
}

// Returns the leaf that each tree selects, counted from the left.
pub simd fn leaves(blocks: [Block], apple: [F32]) -> List<Int> {
  var pages = List.filled(apple.size.ceil_div(page_size), [F32(0); page_size])
  for measurement, value in apple {
    (page, slot) = locate(measurement)
    pages[page][slot] = value
  }

  has_missing = apple.any(value => value.is_nan())
  var selected = List<Int>()
  for block in blocks {
    masks = block.survivors(pages, has_missing)
    for mask in masks[..block.tree_count] { selected.push(mask.trailing_zeros()) }
  }

  selected
}
