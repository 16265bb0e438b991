// Why a step's route clears just the bits that its ladder's splits rule out.
part of sieves

// What the splits say.

spec fn PlacedSplit.clears(self, apple: [F32], cell: Cell) -> Bool {
  cell.lane == @place.lane and @split.clears(apple, cell.at() - @place.start)
}

spec fn any_clears(splits: [PlacedSplit], apple: [F32], cell: Cell) -> Bool {
  any placed in splits { placed.clears(apple, cell) }
}

spec fn any_level_clears(levels: [List<PlacedSplit>], apple: [F32], cell: Cell) -> Bool {
  any level in levels { any_clears(level, apple, cell) }
}

spec fn any_filed_clears(asking: Map<Size, List<PlacedSplit>>, apple: [F32], cell: Cell) -> Bool {
  any _, splits in asking { any_clears(splits, apple, cell) }
}

// The cell is one of the bits on this side of the split.
spec fn PlacedSplit.has(self, side: Side, cell: Cell) -> Bool {
  is_left = @place.covers(@split.left, cell)
  is_right = @place.covers(@split.right, cell)
  match side {
    :left => is_left
    :right => is_right
    :both => is_left or is_right
    :if_missing => if @split.question.missing_goes_left { is_right } else { is_left }
  }
}

spec fn any_has(splits: [PlacedSplit], side: Side, cell: Cell) -> Bool {
  any placed in splits { placed.has(side, cell) }
}

spec fn any_level_has(levels: [List<PlacedSplit>], side: Side, cell: Cell) -> Bool {
  any level in levels { any_has(level, side, cell) }
}

spec fn are_marked(rows: Rows, levels: [List<PlacedSplit>], side: Side) -> Bool {
  every cell: Cell { has(rows, cell) == any_level_has(levels, side, cell) }
}

proof fn both_sides(splits: [PlacedSplit], cell: Cell) {
  about any_has(splits, :both, cell)
  claim any_has(splits, :both, cell)
    == (any_has(splits, :left, cell) or any_has(splits, :right, cell))
  claim if any_has(splits, :if_missing, cell) { any_has(splits, :both, cell) }
}

// Sorting the splits into levels.

spec fn all_ask(splits: [PlacedSplit], measurement: Int) -> Bool {
  every placed in splits { placed.split.question.measurement == measurement }
}

spec fn are_filed(asking: Map<Size, List<PlacedSplit>>) -> Bool {
  every measurement, splits in asking { all_ask(splits, measurement) }
}

spec fn have_trees(asking: Map<Size, List<PlacedSplit>>, placed: [PlacedTree]) -> Bool {
  every apple: List<F32> {
    every cell: Cell {
      any_filed_clears(asking, apple, cell) == any_tree_clears(placed, apple, cell)
    }
  }
}

// It also has these splits of the tree at this place.
spec fn have_splits(
  asking: Map<Size, List<PlacedSplit>>,
  placed: [PlacedTree],
  place: Place,
  splits: [Split],
) -> Bool {
  every apple: List<F32> {
    every cell: Cell {
      any_filed_clears(asking, apple, cell)
        == (any_tree_clears(placed, apple, cell)
          or (cell.lane == place.lane
            and outlines.is_cleared(splits, apple, cell.at() - place.start)))
    }
  }
}

spec fn threshold_of(placed: PlacedSplit) -> F32 { placed.split.question.threshold }

// Each level's splits share a threshold, and the highest level comes first.
spec fn are_levels(levels: [List<PlacedSplit>], measurement: Int) -> Bool {
  (every level in levels {
    level.size > 0
      and all_ask(level, measurement)
      and every placed in level { threshold_of(placed) == threshold_of(level[0]) }
  })
    and every j in 0..levels.size {
      every i in 0..j { threshold_of(levels[i][0]) >= threshold_of(levels[j][0]) }
    }
}

spec fn are_in_order(splits: [PlacedSplit]) -> Bool {
  every j in 0..splits.size {
    every i in 0..j { threshold_of(splits[i]) >= threshold_of(splits[j]) }
  }
}

proof fn runs_are_levels(splits: [PlacedSplit], measurement: Int) {
  spec levels = splits.chunks_by(placed => placed.split.question.threshold)

  require are_in_order(splits), all_ask(splits, measurement)

  claim are_levels(levels, measurement)
  claim every level in levels {
    splits.size > 0 and threshold_of(splits[0]) >= threshold_of(level[0])
  }

  decreases splits.size

  if splits.size > 0 { runs_are_levels(splits[levels[0].size..], measurement) }
}

proof fn runs_clear_the_same(splits: [PlacedSplit], apple: [F32], cell: Cell) {
  spec levels = splits.chunks_by(placed => placed.split.question.threshold)

  claim any_level_clears(levels, apple, cell) == any_clears(splits, apple, cell)

  decreases splits.size

  if splits.size > 0 { runs_clear_the_same(splits[levels[0].size..], apple, cell) }
}

// What the sieve says.

// The entry has this cell, if it stands for the cell's pair of rows.
spec fn entry_has(clears: [Pair], entry: Int, cell: Cell) -> Bool {
  clears.get(entry) is some(pair) and has_bit(pair[cell.row % 2][cell.lane], cell.shift)
}

spec fn Sieve.step_clears(self, step: Int, cell: Cell) -> Bool {
  @routes.get(step) is some(route) and entry_has(@clears, route[cell.row / 2], cell)
}

pub spec fn Sieve.rules_out(self, apple: [F32], cell: Cell) -> Bool {
  any ladder in @ladders.listings() { @step_clears(ladder.step(apple), cell) }
}

spec fn Sieve.has_climbed(self, count: Int, apple: [F32], masks: Rows) -> Bool {
  every cell: Cell {
    cell.row >= @row_count
      or has(masks, cell) == any ladder in @ladders.listings().first_items(max(count, 0)) {
        @step_clears(ladder.step(apple), cell)
      }
  }
}

// Routes name only entries that exist, and entry 0 is blank.
spec fn Sieve.has_routes(self) -> Bool {
  @clears.size > 0
    and (every cell: Cell { not entry_has(@clears, 0, cell) })
    and every route in @routes {
      every p in 0..max_pairs { route[p] < @clears.size }
    }
}

// Every step that an apple can reach has a route.
pub spec fn Sieve.is_tidy(self) -> Bool {
  @has_routes() and @routes.size <= @ladders.next_step() and every ladder in @ladders.listings() {
    0 <= ladder.first_step and ladder.first_step + ladder.thresholds.size + 2 <= @routes.size
  }
}

// It has the earlier sieve's routes and entries, as they were.
spec fn Sieve.keeps(self, earlier: Sieve) -> Bool {
  @row_count == earlier.row_count
    and earlier.routes.is_prefix_of(@routes)
    and earlier.clears.size <= @clears.size
    and every entry in 0..earlier.clears.size {
      every cell: Cell {
        entry_has(@clears, entry, cell) == entry_has(earlier.clears, entry, cell)
      }
    }
}

// It rules out what the earlier sieve did, and what these splits do.
spec fn Sieve.adds(self, earlier: Sieve, measurement: Int, levels: [List<PlacedSplit>]) -> Bool {
  @row_count == earlier.row_count
    and (every asked: Size {
      if @asks(asked) { asked == measurement or earlier.asks(asked) }
    })
    and every apple: List<F32> {
      every cell: Cell {
        cell.row >= @row_count
          or @rules_out(apple, cell)
            == (earlier.rules_out(apple, cell) or any_level_clears(levels, apple, cell))
      }
    }
}

// Adding one route.

spec fn touches(changed: Rows, p: Int) -> Bool {
  0 <= p < max_pairs and (changed[2 * p] != blank_row or changed[2 * p + 1] != blank_row)
}

proof fn bit_touches(changed: Rows, cell: Cell) {
  about touches(changed, cell.row / 2)
  claim if has(changed, cell) { touches(changed, cell.row / 2) }
}

// Among the first pairs, each one that's changed has a new entry of its own.
spec fn has_new_entries(
  route: Route,
  like: Route,
  pairs: Int,
  changed: Rows,
  cleared: Rows,
  clears: [Pair],
  first_new: Int,
) -> Bool {
  (every p in 0..max_pairs {
    if p < pairs and touches(changed, p) {
      first_new <= route[p] < clears.size
        and clears[route[p]][0] == cleared[2 * p]
        and clears[route[p]][1] == cleared[2 * p + 1]
    } else {
      route[p] == like[p]
    }
  })
    and every q in 0..max_pairs {
      every p in 0..q {
        if q < pairs and touches(changed, p) and touches(changed, q) { route[p] < route[q] }
      }
    }
}

spec fn Sieve.is_after_route(
  self,
  before: Sieve,
  like: Route,
  changed: Rows,
  cleared: Rows,
) -> Bool {
  @row_count == before.row_count
    and identical(@ladders, before.ladders)
    and before.clears.is_prefix_of(@clears)
    and before.routes.is_prefix_of(@routes)
    and @routes.size == before.routes.size + 1
    and has_new_entries(
      @routes[before.routes.size],
      like,
      (@row_count + 1) / 2,
      changed,
      cleared,
      @clears,
      before.clears.size,
    )
}

// Going down a ladder, and back up. Its step n is the one that's at or below the first n levels.

spec fn is_right_above(levels: [List<PlacedSplit>], n: Int, cell: Cell) -> Bool {
  any i in 0..min(n, levels.size) { any_has(levels[i], :right, cell) }
}

spec fn is_left_below(levels: [List<PlacedSplit>], n: Int, cell: Cell) -> Bool {
  any i in max(n, 0)..levels.size { any_has(levels[i], :left, cell) }
}

spec fn Sieve.have_rights(self, top: Int, levels: [List<PlacedSplit>]) -> Bool {
  every step in top..@routes.size {
    every cell: Cell {
      cell.row >= @row_count or @step_clears(step, cell) == is_right_above(levels, step - top, cell)
    }
  }
}

// No step clears too much, and those from `done` on clear all that they should.
spec fn Sieve.have_lefts(self, top: Int, levels: [List<PlacedSplit>], done: Int) -> Bool {
  every step in top..@routes.size {
    every cell: Cell {
      if cell.row < @row_count {
        if is_right_above(levels, step - top, cell)
            or (step - top >= done and is_left_below(levels, step - top, cell)) {
          @step_clears(step, cell)
        } else {
          not @step_clears(step, cell) or is_left_below(levels, step - top, cell)
        }
      }
    }
  }
}

// A ladder's entries are its own, and each is for one pair. Steps that share one have the same left
// branches below them in that pair, and those that use the blank entry have none.
spec fn are_shared_fairly(
  routes: [Route],
  first_own: Int,
  row_count: Int,
  levels: [List<PlacedSplit>],
) -> Bool {
  (every route in routes {
    every p in 0..max_pairs { route[p] == 0 or route[p] >= first_own }
  })
    and (every n in 0..routes.size {
      every cell: Cell {
        if cell.row < row_count and routes[n][cell.row / 2] == 0 {
          not is_left_below(levels, 0, cell)
        }
      }
    })
    and (every n in 0..routes.size {
      every m in 0..routes.size {
        every p in 0..max_pairs {
          every q in 0..max_pairs {
            if routes[n][p] == routes[m][q] and routes[n][p] != 0 { p == q }
          }
        }
      }
    })
    and every n in 0..routes.size {
      every m in 0..routes.size {
        every cell: Cell {
          if cell.row < row_count and routes[n][cell.row / 2] == routes[m][cell.row / 2] {
            is_left_below(levels, n, cell) == is_left_below(levels, m, cell)
          }
        }
      }
    }
}

proof fn step_down(
  before: Sieve,
  after: Sieve,
  top: Int,
  first_own: Int,
  levels: [List<PlacedSplit>],
  n: Int,
  changed: Rows,
  rights: Rows,
) {
  require 0 <= n < levels.size,
    top >= 0,
    before.routes.size == top + n + 1,
    first_own <= before.clears.size
  require before.has_routes(),
    before.have_rights(top, levels),
    are_shared_fairly(before.routes[top..], first_own, before.row_count, levels)
  require every cell: Cell { has(changed, cell) == any_has(levels[n], :both, cell) }
  require are_marked(rights, levels[..n + 1], :right)
  require after.is_after_route(before, before.routes[top + n], changed, rights)
  claim after.has_routes() and after.keeps(before)
  claim after.have_rights(top, levels)
  claim are_shared_fairly(after.routes[top..], first_own, after.row_count, levels)

  prove every cell: Cell {
    has(changed, cell)
      or (is_right_above(levels, n + 1, cell) == is_right_above(levels, n, cell)
        and is_left_below(levels, n + 1, cell) == is_left_below(levels, n, cell))
  }
}

// Some row before `rows` adds this cell's bit to this entry.
spec fn gets(entry: Int, cell: Cell, route: Route, rows: Int, added: Rows) -> Bool {
  any r in 0..min(rows, max_rows) {
    route[r / 2] == entry and r % 2 == cell.row % 2 and has(added, Cell { ..cell, row: r })
  }
}

spec fn are_added(before: [Pair], after: [Pair], route: Route, rows: Int, added: Rows) -> Bool {
  after.size == before.size and every entry in 0..after.size {
    every cell: Cell {
      entry_has(after, entry, cell)
        == (entry_has(before, entry, cell) or gets(entry, cell, route, rows, added))
    }
  }
}

proof fn row_is_added(
  first: [Pair],
  before: [Pair],
  after: [Pair],
  route: Route,
  r: Int,
  added: Rows,
) {
  require 0 <= r < max_rows, after.size == before.size, are_added(first, before, route, r, added)
  require every entry in 0..after.size {
    every half in 0..2 {
      every k in 0..lanes {
        after[entry][half][k]
          == before[entry][half][k]
            | if entry == route[r / 2] and half == r % 2 { added[r][k] } else { 0 }
      }
    }
  }

  claim are_added(first, after, route, r + 1, added)
}

proof fn step_up(
  before: Sieve,
  after: Sieve,
  earlier: Sieve,
  top: Int,
  levels: [List<PlacedSplit>],
  n: Int,
  lefts: Rows,
) {
  require 0 <= n < levels.size, top >= 0, before.routes.size == top + levels.size + 1
  require before.has_routes(),
    before.keeps(earlier),
    earlier.clears.size > 0,
    before.have_lefts(top, levels, n + 1)
  require are_shared_fairly(before.routes[top..], earlier.clears.size, before.row_count, levels)
  require are_marked(lefts, levels[n..], :left)
  require after.routes == before.routes, after.row_count == before.row_count
  require are_added(before.clears, after.clears, before.routes[top + n], before.row_count, lefts)
  claim after.has_routes() and after.keeps(earlier)
  claim after.have_lefts(top, levels, n)

  // What's added to step n is just the left branches of the levels below it.
  prove every cell: Cell { has(lefts, cell) == is_left_below(levels, n, cell) }

  // The other steps that share one of step n's entries gain only their own left branches.
  prove every step in top..before.routes.size {
    every cell: Cell {
      if cell.row < before.row_count {
        after.step_clears(step, cell)
          == (before.step_clears(step, cell)
            or (before.routes[top..][step - top][cell.row / 2]
                == before.routes[top..][n][cell.row / 2]
              and is_left_below(levels, step - top, cell)))
      }
    }
  }
}

// The bits that a ladder's splits clear depend only on the value's rank.
proof fn rank_decides(
  levels: [List<PlacedSplit>],
  measurement: Int,
  thresholds: [F32],
  apple: [F32],
  cell: Cell,
) {
  spec rank = ladders.rank(thresholds, walk.reading(apple, measurement))

  require are_levels(levels, measurement),
    identical(thresholds, levels.map(level => threshold_of(level[0])))

  claim any_level_clears(levels, apple, cell)
    == if rank == 0 {
      any_level_has(levels, :if_missing, cell)
    } else {
      is_right_above(levels, rank - 1, cell) or is_left_below(levels, rank - 1, cell)
    }

  ladders.rank_settles(thresholds, walk.reading(apple, measurement))
  prove every i in 0..levels.size {
    any_clears(levels[i], apple, cell) == any_has(
      levels[i],
      if rank == 0 { :if_missing } else if i + 1 < rank { :right } else { :left },
      cell,
    )
  }
}

// `middle` has the ladder's first route, which is for a missing measurement.
proof fn ladder_is_added(
  before: Sieve,
  middle: Sieve,
  after: Sieve,
  measurement: Int,
  levels: [List<PlacedSplit>],
  thresholds: [F32],
) {
  spec first_step = before.ladders.next_step()
  spec added = ladders.Listing { measurement, thresholds, first_step }

  require are_levels(levels, measurement),
    identical(thresholds, levels.map(level => threshold_of(level[0])))
  require before.is_tidy(), middle.keeps(before), middle.has_routes(), after.keeps(middle)
  require middle.routes.size == first_step + 1, after.routes.size == first_step + levels.size + 2
  require identical(after.ladders.listings(), before.ladders.listings() + [added])
  require every cell: Cell {
    cell.row >= middle.row_count
      or middle.step_clears(first_step, cell) == any_level_has(levels, :if_missing, cell)
  }

  require after.have_lefts(first_step + 1, levels, 0)

  claim after.adds(before, measurement, levels)

  prove every step in 0..before.routes.size {
    every cell: Cell {
      after.step_clears(step, cell) == before.step_clears(step, cell)
    }
  }

  prove every apple: List<F32> {
    every cell: Cell {
      cell.row >= after.row_count
        or after.step_clears(added.step(apple), cell) == any_level_clears(levels, apple, cell)
    }
  } by {
    rank_decides(levels, measurement, thresholds, apple, cell)
  }
}

// Why a u16 can number the entries.

const max_entries = 1 << 16

spec fn size_of(levels: [List<PlacedSplit>]) -> Int { levels.sum(level => level.size) }

spec fn filed_count(asking: Map<Size, List<PlacedSplit>>) -> Int {
  asking.values().sum(splits => splits.size)
}

// How many of the first pairs have a bit.
spec fn pairs_touched(rows: Rows, pairs: Int) -> Int {
  range_list(0, pairs).count(p => touches(rows, p))
}

proof fn mask_touches_two_pairs(before: Rows, after: Rows, row: Int) {
  require every r in 0..max_rows { 0 <= r - row <= 1 or after[r] == before[r] }
  claim pairs_touched(after, max_pairs) <= pairs_touched(before, max_pairs) + 2

  prove every p in 0..max_pairs {
    p == row / 2 or p == row / 2 + 1 or touches(after, p) == touches(before, p)
  }
}

proof fn runs_have_every_split(splits: [PlacedSplit]) {
  spec levels = splits.chunks_by(placed => placed.split.question.threshold)

  claim size_of(levels) == splits.size

  decreases splits.size

  if splits.size > 0 { runs_have_every_split(splits[levels[0].size..]) }
}

// A split takes at most six entries, and 32 steps.
spec fn Sieve.has_room_for(self, splits: Int) -> Bool {
  @clears.size + 6 * splits <= max_entries and @ladders.next_step() + 32 * splits < 1 << 32
}

spec fn Sieve.grew_by(self, earlier: Sieve, splits: Int) -> Bool {
  @clears.size <= earlier.clears.size + 6 * splits
    and @ladders.next_step() <= earlier.ladders.next_step() + 32 * splits
}
