// Why the leftmost surviving bit votes as the walk's leaf does, though leaves share bits.
part of outlines

// The bits from `first` up to `end` are all cleared.
spec fn are_cleared(splits: [Split], apple: [F32], first: Int, end: Int) -> Bool {
  every bit in first..end { is_cleared(splits, apple, bit) }
}

// Of the bits from `first` on, the leftmost survivor votes as the branch does. If none survives,
// the branch votes for the grade that it inherits.
spec fn Outline.decides(self, first: Int, branch: Tree, inherited: Size?, apple: [F32]) -> Bool {
  (every bit in max(first, 0)..@grades.size {
    if are_cleared(@splits, apple, first, bit) and not is_cleared(@splits, apple, bit) {
      @grades[bit] == walk.vote(branch, apple)
    }
  })
    and (not are_cleared(@splits, apple, first, @grades.size)
      or inherited == walk.vote(branch, apple))
}

// It has all of the earlier outline's bits, and clears them just as that does.
spec fn Outline.extends(self, earlier: Outline) -> Bool {
  earlier.grades.is_prefix_of(@grades)
    and earlier.splits.size <= @splits.size
    and identical(@splits[..earlier.splits.size], earlier.splits)
    and every apple: List<F32> {
      every bit in 0..earlier.grades.size {
        is_cleared(@splits, apple, bit) == is_cleared(earlier.splits, apple, bit)
      }
    }
}

spec fn is_range(bits: u32, first: Int, end: Int) -> Bool {
  every bit in 0..32 { has_bit32(bits, bit) == (first <= bit < end) }
}

spec fn cheapest(branch: Tree) -> List<Size> {
  match branch {
    :vote(grade) => [grade]
    :split(_, first, second) => {
      common = cheapest(first).filter(grade => cheapest(second).has(grade))
      if common.is_empty() { cheapest(first) + cheapest(second) } else { common }
    }
  }
}

// A branch needs at most a bit for each leaf, and one fewer if it can share the one that it
// inherits.
spec fn most_bits(branch: Tree, inherited: Size?) -> Int {
  trees.leaf_count(branch) - Int(inherited is some(grade) and cheapest(branch).has(grade))
}
