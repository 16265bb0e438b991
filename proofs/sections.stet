// Why each tree selects one bit, and why the ballots count those bits' votes.
part of sections

// Where the trees lie.

spec fn end_of(tree: PlacedTree) -> Int { tree.place.start + tree.outline.grades.size }

spec fn is_outlined(placed: PlacedTree) -> Bool {
  placed.outline.stays_within(placed.tree, 0, 0)
    and placed.outline.is_bounded()
    and placed.outline.grades.size > 0
    and every apple: List<F32> { placed.outline.votes_as(placed.tree, apple) }
}

// Each tree has its outline, and a place that no other tree overlaps.
spec fn are_placed(placed: [PlacedTree]) -> Bool {
  (every tree in placed {
    is_outlined(tree) and tree.place.lane < lanes and end_of(tree) <= max_rows * word_bits
  })
    and every j in 0..placed.size {
      every i in 0..j {
        placed[i].place.lane != placed[j].place.lane or end_of(placed[i]) <= placed[j].place.start
      }
    }
}

spec fn fit(placed: [PlacedTree], row_count: Int) -> Bool {
  row_count <= max_rows and every tree in placed { end_of(tree) <= row_count * word_bits }
}

spec fn are_starts(starts: Rows, placed: [PlacedTree]) -> Bool {
  every cell: Cell {
    has(starts, cell) == any tree in placed {
      tree.place.lane == cell.lane and tree.place.start == cell.at()
    }
  }
}

// The bit that each tree selects.

spec fn selected_by(tree: PlacedTree, apple: [F32]) -> Int {
  tree.place.start + tree.outline.survivor(apple, 0)
}

spec fn leads_of(placed: [PlacedTree], apple: [F32]) -> List<Lead> {
  placed.map(tree => Lead {
    lane: tree.place.lane,
    start: tree.place.start,
    survivor: selected_by(tree, apple),
  })
}

spec fn are_selected(selected: Rows, row_count: Int, placed: [PlacedTree], apple: [F32]) -> Bool {
  every cell: Cell {
    cell.row >= row_count
      or has(selected, cell) == any tree in placed {
        tree.place.lane == cell.lane and selected_by(tree, apple) == cell.at()
      }
  }
}

// Only a tree's own splits clear the bits of its mask.
proof fn clears_stay_inside(placed: [PlacedTree], i: Int, apple: [F32], cell: Cell) {
  require are_placed(placed), 0 <= i < placed.size
  require cell.lane == placed[i].place.lane, placed[i].place.start <= cell.at() < end_of(placed[i])
  claim sieves.any_tree_clears(placed, apple, cell) == placed[i].clears(apple, cell)
}

proof fn masks_have_leads(section: Section, apple: [F32], cleared: Rows) {
  spec placed = section.placed

  require apple.size <= 1 << 48
  require every cell: Cell {
    cell.row >= section.sieve.row_count
      or has(cleared, cell) == section.sieve.rules_out(apple, cell)
  }

  claim rows.are_leads(leads_of(placed, apple), cleared, section.starts, section.sieve.row_count)

  prove every tree in placed { tree.place.start <= selected_by(tree, apple) < end_of(tree) }
  prove every cell: Cell {
    every i in 0..placed.size {
      if placed[i].place.lane == cell.lane
          and placed[i].place.start <= cell.at() <= selected_by(placed[i], apple) {
        has(cleared, cell) == (cell.at() < selected_by(placed[i], apple))
      }
    }
  } by {
    clears_stay_inside(placed, i, apple, cell)
  }
}
