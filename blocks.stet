// Finds the leaf that each tree selects, for 16 trees at once, one in each vector lane. It's slower
// than sections.stet, which only counts votes, but takes little memory.
//
// Each tree has a mask with a bit for each leaf, and bit 0 is the leftmost. A split that would send
// the apple right clears the leaves of its left branch, whether or not a walk would come to that
// split. The leftmost survivor is then the leaf that the walk reaches:
// - That leaf is never cleared, since the walk went left at each split that has it on the left.
// - Each leaf to its left is cleared, by the split where their paths part, as the walk went right.
part proofs/blocks

import ./lanes { Lane, Masks, hold, in_pages, lanes }
import ./trees { Question, Tree }
import ./walk

// Each comparison reads just one page, so the quickest shuffle matters most, and AVX2's picks from
// eight readings. With the overlays' 16, it would be about a fifth slower.
const page_size = 8

type Page = [F32; page_size]
type Slot = u8 where it < page_size

// Returns a measurement's page, and its slot there.
fn locate(measurement: Size) -> (Size, Slot) {
  (measurement / page_size, Slot(measurement % page_size))
}

pub type Block {
  pub readonly trees: ProofOnly<List<Tree>>,
  comparisons: List<Comparison>,
  detours: List<Detour>,
  tree_count: Size,
} where tree_count <= lanes
  claim @trees.size == @tree_count
  claim every tree in @trees { trees.leaf_count(tree) <= 32 }
  claim stand_for(@comparisons, @detours, @trees)
  claim every comparison in @comparisons {
    trees.need_measurement(@trees, comparison.page * page_size)
  }
  claim every detour in @detours { trees.need_measurement(@trees, detour.page * page_size) }

// Up to one split from each tree, all on measurements of the same page. Where the measurement in a
// lane's slot is above its threshold, the lane loses the leaves in `clears`. A lane with no split
// loses none.
type Comparison {
  page: Size,
  slots: [Slot; lanes] = [0; lanes],
  thresholds: [F32; lanes] = [0.0; lanes],
  clears: Masks = [0; lanes],
}

// A missing measurement is a NaN, which is above no threshold, so the comparisons all send it left.
// This has the leaves that are cleared by the splits that send it right instead.
type Detour { page: Size, slot: Slot, clears: Masks = [0; lanes] }

// Puts the trees in blocks, in order.
internal fn lay_out(forest: [Tree]) -> List<Block> {
  proved require every tree in forest { trees.depth(tree) <= trees.max_depth }
  claim identical(result.flat_map(block => block.trees), forest)

  prove every tree in forest { trees.leaf_count(tree) <= 32 } by {
    trees.depth_limits_leaves(tree, trees.max_depth)
  }

  var blocks = List<Block>(), first: Size = 0
  while first < forest.size {
    end = min(first + lanes, forest.size)
    blocks.push(Block.new(forest[first..end]))
    first = end
  }

  blocks
}

fn Block.new(forest: [Tree]) -> Block {
  require forest.size <= lanes
  proved require every tree in forest { trees.leaf_count(tree) <= 32 }
  claim identical(result.trees, forest)

  var comparisons = Map<Size, List<Comparison>>(), detours = Map<Size, Detour>()
  for lane, tree in forest {
    invariant are_by_page(comparisons) and are_by_measurement(detours)
    invariant are_free_from(comparisons, lane, SpecMap<Size, Int>())
    invariant have_splits(comparisons, detours, forest[..lane], [])
    invariant are_needed(comparisons, detours, forest)

    var flat = FlatTree {}
    flat.append(tree)

    // A tree's first split on a page shares a comparison with the other trees' first splits on it,
    // and so on.
    var used = Map<Size, Int>()
    for done, (question, clears) in flat.splits {
      invariant are_by_page(comparisons) and are_by_measurement(detours)
      invariant are_free_from(comparisons, lane, SpecMap.of(used))
      invariant have_splits(comparisons, detours, forest[..lane], flat.splits[..done])
      invariant are_needed(comparisons, detours, forest)
      invariant every page, count in used { 0 <= count <= count_on(comparisons, page) }

      (page, _) = locate(question.measurement)
      at = used.get(page) else 0
      used.increment(page)

      add_comparison(edit comparisons, lane, at, question, clears)
      if not question.missing_goes_left {
        add_detour(edit detours, lane, question.measurement, clears)
      }
    }
  }

  Block {
    trees: proof_only(forest),
    comparisons: comparisons.values().flat_map(shared => shared),
    detours: detours.values(),
    tree_count: forest.size,
  }
}

// Puts a split in a lane that's free, in the comparison at this position among its page's.
fn add_comparison(
  edit comparisons: Map<Size, List<Comparison>>,
  lane: Lane,
  at: Size,
  question: Question,
  clears: u32,
) {
  spec own_page = question.measurement / page_size

  proved require at <= count_on(comparisons, own_page)
  claim at < count_on(comparisons, own_page) and every page: Size {
    count_on(comparisons, page) >= count_on(old comparisons, page)
  }

  proved require are_by_page(comparisons) and is_free(comparisons, own_page, at, lane)
  claim are_by_page(comparisons) and takes_only(old comparisons, comparisons, own_page, at, lane)
  claim every page, _ in comparisons { page == own_page or (old comparisons).has(page) }
  claim adds_comparison(old comparisons, comparisons, lane, question, clears)

  (page, slot) = locate(question.measurement)
  edit shared = comparisons.get_or_insert(page, [])
  spec before = shared
  if at == shared.size { shared.push(Comparison { page }) }
  shared[at].slots[lane] = slot
  shared[at].thresholds[lane] = question.threshold
  shared[at].clears[lane] = clears
  prove adds_to_page(before, shared, lane, question, clears)
}

fn add_detour(edit detours: Map<Size, Detour>, lane: Lane, measurement: Size, clears: u32) {
  proved require are_by_measurement(detours)
  claim every key, _ in detours { key == measurement or (old detours).has(key) }
  claim are_by_measurement(detours) and adds_detour(old detours, detours, lane, measurement, clears)

  (page, slot) = locate(measurement)
  detours.get_or_insert(measurement, Detour { page, slot }).clears[lane] |= clears
}

// A tree's splits, each with the leaves of its left branch. Every leaf has a bit of its own.
type FlatTree { splits: List<(Question, u32)> = [], leaf_count: Size = 0 }

fn FlatTree.append(edit self, tree: Tree) {
  proved require @leaf_count + trees.leaf_count(tree) <= 32
  claim @leaf_count == old @leaf_count + trees.leaf_count(tree)
  claim @splits.size >= old @splits.size and every at, split in @splits {
    if at < old @splits.size {
      identical(split, (old @splits)[at])
    } else {
      split.0.measurement < trees.measurements_needed(tree)
    }
  }

  claim every apple: List<F32> {
    every leaf in 0..32 {
      any_rules_out(@splits, apple, leaf)
        == (any_rules_out(old @splits, apple, leaf)
          or rules_out(tree, old @leaf_count, apple, leaf))
    }
  }

  match tree {
    :vote(_) => @leaf_count += 1
    :split(question, left, right) => {
      first = @leaf_count
      @append(left)
      @splits.push((question, leaves_between(first, @leaf_count)))
      @append(right)
    }
  }
}

// Returns the mask of the leaves in `first..end`. A left branch never has the last leaf.
fn leaves_between(first: Size, end: Size) -> u32 {
  require first <= end < 32
  claim every leaf in 0..32 { ((result >> leaf) & 1 == 1) == (first <= leaf < end) }

  (u32(1) << end) - (u32(1) << first)
}

// Returns each tree's mask of the leaves that survive. Only the claims read `_apple`.
inline fn Block.survivors(self, pages: [Page], has_missing: Bool, _apple: [F32]) -> Masks {
  proved require every tree in @trees { trees.measurements_needed(tree) <= pages.size * page_size }
  proved require hold(pages, _apple) and has_missing == _apple.any(value => walk.is_missing(value))
  claim every lane in 0..@tree_count {
    result[lane].trailing_zeros() == walk.leaf(@trees[lane], _apple)
  }

  // These gather the cleared leaves, and are flipped at the end, which is faster with AVX2.
  var masks = [u32(0); lanes]
  for done, comparison in @comparisons {
    invariant every k in 0..lanes { is_lane_after(masks[k], k, @comparisons[..done], [], _apple) }

    page = pages[comparison.page]
    for k in 0..lanes {
      is_above = page[comparison.slots[k]] > comparison.thresholds[k]
      masks[k] |= if is_above { comparison.clears[k] } else { 0 }
    }
  }

  if has_missing {
    for done, detour in @detours {
      invariant every k in 0..lanes {
        is_lane_after(masks[k], k, @comparisons, @detours[..done], _apple)
      }

      // An `if` here would be a branch that's hard to predict.
      all_or_none = 0 -% u32(Int(pages[detour.page][detour.slot].is_nan()))
      spec before = masks
      for k in 0..lanes {
        invariant every j in 0..k { detour.turns(before[j], masks[j], j, _apple) }

        masks[k] |= detour.clears[k] & all_or_none
      }
    }
  }

  prove every k in 0..@tree_count {
    (~masks[k]).trailing_zeros() == walk.leaf(@trees[k], _apple)
  } by {
    leftmost_is_reached(self, k, masks[k], _apple)
  }

  for k in 0..lanes { masks[k] = ~masks[k] }
  masks
}

// Returns the leaf that each tree selects, counted from the left.
internal simd fn leaves(blocks: [Block], apple: [F32]) -> List<Int> {
  proved require every block in blocks {
    every tree in block.trees { trees.measurements_needed(tree) <= apple.size }
  }

  claim result == blocks.flat_map(block => block.trees).map(tree => walk.leaf(tree, apple))

  pages = in_pages<page_size>(apple)
  has_missing = apple.any(value => value.is_nan())
  var selected = List<Int>()
  for block in blocks {
    masks = block.survivors(pages, has_missing, apple)
    for mask in masks[..block.tree_count] { selected.push(mask.trailing_zeros()) }
  }

  selected
}
