// Why a block's comparisons and detours leave the walk's leaf as each tree's leftmost survivor.
part of blocks

// Some split sends the apple right, and has this leaf in its left branch.
spec fn any_rules_out(splits: [(Question, u32)], apple: [F32], leaf: Int) -> Bool {
  any split in splits {
    not walk.goes_left(split.0, apple) and has_bit32(split.1, leaf)
  }
}

// The same, for the splits of a tree whose leaves are counted from `first`.
spec fn rules_out(tree: Tree, first: Int, apple: [F32], leaf: Int) -> Bool {
  // It keeps the walk's leaf, and rules out every leaf to the left of that.
  claim if result { first <= leaf < first + trees.leaf_count(tree) - 1 }
  claim if leaf == first + walk.leaf(tree, apple) { not result }
  claim if first <= leaf < first + walk.leaf(tree, apple) { result }

  :split(question, left, right) = tree else return false
  middle = first + trees.leaf_count(left)
  rules_out(left, first, apple, leaf)
    or (not walk.goes_left(question, apple) and first <= leaf < middle)
    or rules_out(right, middle, apple, leaf)
}

spec fn Comparison.rules_out(self, apple: [F32], lane: Lane, leaf: Int) -> Bool {
  walk.reading(apple, @page * page_size + @slots[lane]) > @thresholds[lane]
    and has_bit32(@clears[lane], leaf)
}

spec fn Detour.rules_out(self, apple: [F32], lane: Lane, leaf: Int) -> Bool {
  walk.reading(apple, @page * page_size + @slot).is_nan() and has_bit32(@clears[lane], leaf)
}

spec fn any_compares(comparisons: [Comparison], apple: [F32], lane: Lane, leaf: Int) -> Bool {
  any comparison in comparisons { comparison.rules_out(apple, lane, leaf) }
}

spec fn any_detours(detours: [Detour], apple: [F32], lane: Lane, leaf: Int) -> Bool {
  any detour in detours { detour.rules_out(apple, lane, leaf) }
}

// The same two, while the block is being built.
spec fn any_page_compares(
  pages: Map<Size, List<Comparison>>,
  apple: [F32],
  lane: Lane,
  leaf: Int,
) -> Bool {
  any _, shared in pages { any_compares(shared, apple, lane, leaf) }
}

spec fn any_detour_in(detours: Map<Size, Detour>, apple: [F32], lane: Lane, leaf: Int) -> Bool {
  any _, detour in detours { detour.rules_out(apple, lane, leaf) }
}

// No split has this lane of the comparison at this position among its page's.
spec fn is_free(comparisons: Map<Size, List<Comparison>>, page: Int, at: Int, lane: Lane) -> Bool {
  shared = SpecMap.of(comparisons).get(page) else return true
  comparison = shared.get(at) else return true
  comparison.clears[lane] == 0
}

spec fn stand_for(comparisons: [Comparison], detours: [Detour], forest: [Tree]) -> Bool {
  every apple: List<F32> {
    every k in 0..lanes {
      every leaf in 0..32 {
        k >= forest.size
          or (any_compares(comparisons, apple, k, leaf) or any_detours(detours, apple, k, leaf))
            == rules_out(forest[k], 0, apple, leaf)
      }
    }
  }
}

// The first lanes have these trees, and the next has these splits.
spec fn have_splits(
  comparisons: Map<Size, List<Comparison>>,
  detours: Map<Size, Detour>,
  forest: [Tree],
  splits: [(Question, u32)],
) -> Bool {
  every apple: List<F32> {
    every k in 0..lanes {
      every leaf in 0..32 {
        (any_page_compares(comparisons, apple, k, leaf) or any_detour_in(detours, apple, k, leaf))
          == ((k < forest.size and rules_out(forest[k], 0, apple, leaf))
            or (k == forest.size and any_rules_out(splits, apple, leaf)))
      }
    }
  }
}

spec fn are_by_page(comparisons: Map<Size, List<Comparison>>) -> Bool {
  every page, shared in comparisons {
    every comparison in shared { comparison.page == page }
  }
}

spec fn are_by_measurement(detours: Map<Size, Detour>) -> Bool {
  every measurement, detour in detours { detour.page * page_size + detour.slot == measurement }
}

// This lane is free in all but the first `used` comparisons of each page, and later lanes in all.
spec fn are_free_from(
  comparisons: Map<Size, List<Comparison>>,
  lane: Int,
  used: SpecMap<Size, Int>,
) -> Bool {
  every page: Size {
    every at: Size {
      every k: Lane {
        k < lane
          or (k == lane and at < (used.get(page) else 0))
          or is_free(comparisons, page, at, k)
      }
    }
  }
}

spec fn takes_only(
  before: Map<Size, List<Comparison>>,
  after: Map<Size, List<Comparison>>,
  page: Int,
  at: Int,
  lane: Int,
) -> Bool {
  every p: Size {
    every i: Size {
      every k: Lane {
        if is_free(before, p, i, k) and (p != page or i != at or k != lane) {
          is_free(after, p, i, k)
        }
      }
    }
  }
}

spec fn is_above(question: Question, apple: [F32]) -> Bool {
  walk.reading(apple, question.measurement) > question.threshold
}

spec fn adds_to_page(
  before: [Comparison],
  after: [Comparison],
  lane: Int,
  question: Question,
  clears: u32,
) -> Bool {
  every apple: List<F32> {
    every k in 0..lanes {
      every leaf in 0..32 {
        any_compares(after, apple, k, leaf)
          == (any_compares(before, apple, k, leaf)
            or (k == lane and is_above(question, apple) and has_bit32(clears, leaf)))
      }
    }
  }
}

spec fn adds_comparison(
  before: Map<Size, List<Comparison>>,
  after: Map<Size, List<Comparison>>,
  lane: Int,
  question: Question,
  clears: u32,
) -> Bool {
  every apple: List<F32> {
    every k in 0..lanes {
      every leaf in 0..32 {
        any_page_compares(after, apple, k, leaf)
          == (any_page_compares(before, apple, k, leaf)
            or (k == lane and is_above(question, apple) and has_bit32(clears, leaf)))
      }
    }
  }
}

spec fn adds_detour(
  before: Map<Size, Detour>,
  after: Map<Size, Detour>,
  lane: Int,
  measurement: Int,
  clears: u32,
) -> Bool {
  every apple: List<F32> {
    every k in 0..lanes {
      every leaf in 0..32 {
        any_detour_in(after, apple, k, leaf)
          == (any_detour_in(before, apple, k, leaf)
            or (k == lane
              and walk.reading(apple, measurement).is_nan()
              and has_bit32(clears, leaf)))
      }
    }
  }
}

// The mask has the leaves that these comparisons and detours rule out in its lane.
spec fn is_lane_after(
  mask: u32,
  lane: Lane,
  comparisons: [Comparison],
  detours: [Detour],
  apple: [F32],
) -> Bool {
  every leaf in 0..32 {
    has_bit32(mask, leaf)
      == (any_compares(comparisons, apple, lane, leaf) or any_detours(detours, apple, lane, leaf))
  }
}

spec fn Detour.turns(self, before: u32, after: u32, lane: Lane, apple: [F32]) -> Bool {
  every leaf in 0..32 {
    has_bit32(after, leaf) == (has_bit32(before, leaf) or @rules_out(apple, lane, leaf))
  }
}

proof fn leftmost_is_reached(block: Block, lane: Lane, mask: u32, apple: [F32]) {
  require lane < block.tree_count, apple.size <= 1 << 48
  require is_lane_after(mask, lane, block.comparisons, block.detours, apple)
  claim (~mask).trailing_zeros() == walk.leaf(block.trees[lane], apple)

  prove every leaf in 0..32 {
    has_bit32(mask, leaf) == rules_out(block.trees[lane], 0, apple, leaf)
  }
}

spec fn are_needed(
  comparisons: Map<Size, List<Comparison>>,
  detours: Map<Size, Detour>,
  forest: [Tree],
) -> Bool {
  (every page, _ in comparisons { trees.need_measurement(forest, page * page_size) })
    and every measurement, _ in detours { trees.need_measurement(forest, measurement) }
}

spec fn count_on(comparisons: Map<Size, List<Comparison>>, page: Int) -> Int {
  if SpecMap.of(comparisons).get(page) is some(shared) { shared.size } else { 0 }
}
