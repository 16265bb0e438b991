// Finds the bits that an apple's measurements rule out, in the masks of hundreds of trees.
//
// A measurement's step on a ladder settles all of the ladder's comparisons. So the leaves that they
// clear together are worked out for every step as the model is loaded.
part proofs/sieves

import ./ladders { Ladders }
import ./outlines { Outline, Split }
import ./rows { Cell, Place, Row, Rows, blank_row, blank_rows, has, lanes, mark, max_rows }
import ./trees { Tree }
import ./walk

// A split adds at most three entries to `clears` for each of the two pairs that its tree may be in,
// so a u16 can number the entries for this many. `Sieve.new` is proved to stay within that.
pub const max_splits = 10_000

// An apple climbs this many ladders before it clears any leaves, so that their waits overlap.
const ladders_at_once = 16

pub type Sieve {
  pub readonly row_count: Size,
  ladders: Ladders = Ladders.new(),
  routes: List<Route> = [],
  clears: List<Pair> = [blank_pair],
} where row_count <= max_rows

// There's a route for each step, which says what it clears from each pair of rows, by an index in
// `clears`. Neighboring steps differ in only a pair or two, and share the rest. Single rows would
// take less memory but more lookups, and longer runs of rows no longer fit the cache.
type Route = [u16; max_pairs]
type Pair = [Row; 2]

const max_pairs = max_rows / 2
const blank_pair: Pair = [blank_row; 2]

pub data PlacedTree { place: Place, outline: Outline, tree: ProofOnly<Tree> }

type PlacedSplit { place: Place, split: Split }
  claim @place.has_room_for(@split.left | @split.right)

pub spec fn PlacedTree.is_inside(self) -> Bool {
  @outline.is_bounded()
    and @outline.grades.size > 0
    and @place.lane < lanes
    and @place.start + @outline.grades.size <= max_rows * rows.word_bits
}

pub spec fn split_count(placed: [PlacedTree]) -> Int {
  placed.sum(tree => tree.outline.splits.size)
}

// One of the tree's splits clears this cell.
pub spec fn PlacedTree.clears(self, apple: [F32], cell: Cell) -> Bool {
  cell.lane == @place.lane and outlines.is_cleared(@outline.splits, apple, cell.at() - @place.start)
}

pub spec fn any_tree_clears(placed: [PlacedTree], apple: [F32], cell: Cell) -> Bool {
  any tree in placed { tree.clears(apple, cell) }
}

pub spec fn any_tree_asks(placed: [PlacedTree], measurement: Int) -> Bool {
  any tree in placed {
    any split in tree.outline.splits { split.question.measurement == measurement }
  }
}

pub spec fn Sieve.asks(self, measurement: Int) -> Bool {
  any ladder in @ladders.listings() { ladder.measurement == measurement }
}

// The sieve clears just what these trees' splits do, in the rows that it uses.
pub spec fn Sieve.stands_for(self, placed: [PlacedTree]) -> Bool {
  every apple: List<F32> {
    every cell: Cell {
      cell.row >= @row_count or @rules_out(apple, cell) == any_tree_clears(placed, apple, cell)
    }
  }
}

internal fn Sieve.new(placed: [PlacedTree], row_count: Size) -> Sieve {
  proved require row_count <= max_rows
    and split_count(placed) <= max_splits
    and every tree in placed { tree.is_inside() }
  claim result.row_count == row_count and result.stands_for(placed) and result.is_tidy()
  claim every measurement: Size {
    if result.asks(measurement) { any_tree_asks(placed, measurement) }
  }

  // The lists keep their spare room, which is never touched. Trimming them raises the peak.
  var sieve = Sieve { row_count }
  asking = by_measurement(placed)
  for measurement, splits in asking {
    invariant sieve.is_tidy() and sieve.row_count == row_count
    invariant sieve.has_room_for(_rest.entry_list().sum(entry => entry.value.size))
    invariant every asked: Size {
      if sieve.asks(asked) { asking.has(asked) }
    }

    invariant every apple: List<F32> {
      every cell: Cell {
        cell.row >= row_count
          or sieve.rules_out(apple, cell)
            == any done, list in asking { not _rest.has(done) and any_clears(list, apple, cell) }
      }
    }

    sieve.add_ladders(measurement, splits)
  }

  sieve
}

// Gathers the splits that ask about each measurement.
fn by_measurement(placed: [PlacedTree]) -> Map<Size, List<PlacedSplit>> {
  proved require every tree in placed { tree.is_inside() }
  claim filed_count(result) == split_count(placed)
  claim are_filed(result) and have_trees(result, placed)
  claim every measurement, _ in result { any_tree_asks(placed, measurement) }

  var asking = Map<Size, List<PlacedSplit>>()
  for done, PlacedTree { place, outline, .. } in placed {
    invariant are_filed(asking) and have_trees(asking, placed[..done])
    invariant filed_count(asking) == split_count(placed[..done])

    for filed, split in outline.splits {
      invariant are_filed(asking) and filed_count(asking) == split_count(placed[..done]) + filed
      invariant have_splits(asking, placed[..done], place, outline.splits[..filed])

      file(edit asking, PlacedSplit { place, split })
    }
  }

  asking
}

fn file(edit asking: Map<Size, List<PlacedSplit>>, take placed: PlacedSplit) {
  proved require are_filed(asking)
  claim are_filed(asking) and filed_count(asking) == filed_count(old asking) + 1
  claim every key, _ in asking {
    key == placed.split.question.measurement or (old asking).has(key)
  }

  claim every apple: List<F32> {
    every cell: Cell {
      any_filed_clears(asking, apple, cell)
        == (any_filed_clears(old asking, apple, cell) or placed.clears(apple, cell))
    }
  }

  asking.get_or_insert(placed.split.question.measurement, []).push(placed)
}

fn Sieve.add_ladders(edit self, measurement: Size, take splits: List<PlacedSplit>) {
  proved require @is_tidy() and all_ask(splits, measurement) and @has_room_for(splits.size)
  claim @grew_by(old self, splits.size)
  claim @is_tidy() and @adds(old self, measurement, [splits])

  splits.sort_by(placed => -placed.split.question.threshold)
  prove are_in_order(splits) and all_ask(splits, measurement)
  proof runs_are_levels(splits, measurement)
  levels = splits.chunks_by(placed => placed.split.question.threshold)
  prove every apple: List<F32> {
    every cell: Cell {
      any_level_clears(levels, apple, cell) == any_clears(old splits, apple, cell)
    }
  } by {
    runs_clear_the_same(splits, apple, cell)
  }

  proof runs_have_every_split(splits)
  var first: Size = 0
  while first < levels.size {
    invariant first <= levels.size and @is_tidy() and @adds(old self, measurement, levels[..first])
    invariant @grew_by(old self, size_of(levels[..first]))

    end = min(first + ladders.max_thresholds, levels.size)
    prove size_of(levels[..first]) + size_of(levels[first..end])
      == size_of(levels[..end])
      <= splits.size
    @add_ladder(measurement, levels[first..end])
    first = end
  }
}

// Each level has the splits that share a threshold, and the highest comes first. An apple goes left
// at the levels that it's at or below, and right at the rest.
fn Sieve.add_ladder(edit self, measurement: Size, levels: [[PlacedSplit]]) {
  proved require @is_tidy() and are_levels(levels, measurement)
  proved require 0 < levels.size <= ladders.max_thresholds and @has_room_for(size_of(levels))
  claim @grew_by(old self, size_of(levels))
  claim @is_tidy() and @adds(old self, measurement, levels)

  var if_missing = blank_rows, asked = blank_rows, thresholds = List<F32>()
  for n, level in levels {
    invariant are_marked(asked, levels[..n], :both)
      and are_marked(if_missing, levels[..n], :if_missing)
    invariant pairs_touched(asked, max_pairs) <= 2 * size_of(levels[..n])
    invariant identical(thresholds, levels[..n].map(above => threshold_of(above[0])))

    thresholds.push(level[0].split.question.threshold)
    mark_level(edit asked, level, :both)
    mark_level(edit if_missing, level, :if_missing)
  }

  @routes.grow_to(@ladders.step_count(), [0; max_pairs])
  @ladders.add(measurement, thresholds)
  @add_route([0; max_pairs], asked, if_missing)
  spec middle = self
  prove @keeps(old self) and @has_routes()
  prove every cell: Cell {
    cell.row >= @row_count
      or @step_clears(@routes.size - 1, cell) == any_level_has(levels, :if_missing, cell)
  }

  top = @routes.size
  @add_rights(levels, asked)
  @add_lefts(levels, top, proof_only(middle))
  proof ladder_is_added(old self, middle, self, measurement, levels, thresholds)
}

// On the way down, each step gets the right branches of the levels above it.
fn Sieve.add_rights(edit self, levels: [[PlacedSplit]], asked: Rows) {
  spec top = old @routes.size

  spec most = old @clears.size + pairs_touched(asked, max_pairs) + 2 * size_of(levels)

  proved require @has_routes() and are_marked(asked, levels, :both) and most <= max_entries
  claim @clears.size <= most
  claim @has_routes() and @keeps(old self) and identical(@ladders, old @ladders)
  claim @routes.size == top + levels.size + 1
  claim @have_rights(top, levels)
    and are_shared_fairly(@routes[top..], old @clears.size, @row_count, levels)

  first_step = @routes.size
  @add_route([0; max_pairs], asked, blank_rows)
  var rights = blank_rows
  for n, level in levels {
    invariant @has_routes() and @keeps(old self) and identical(@ladders, old @ladders)
    invariant @clears.size + 2 * size_of(levels[n..]) <= most
    invariant @routes.size == top + n + 1 and are_marked(rights, levels[..n], :right)
    invariant @have_rights(top, levels)
      and are_shared_fairly(@routes[top..], old @clears.size, @row_count, levels)

    var changed = blank_rows
    mark_level(edit changed, level, :both)
    mark_level(edit rights, level, :right)
    spec before = self
    @add_route(@routes[first_step + n], changed, rights)
    proof step_down(before, self, top, old @clears.size, levels, n, changed, rights)
  }
}

// On the way back up, it gets the left branches of the levels below it. Steps that share an entry
// have no split of that pair between them, so they agree on what's added to it. `earlier` is the
// sieve before these steps were added, whose entries have to stay as they were.
fn Sieve.add_lefts(edit self, levels: [[PlacedSplit]], top: Size, earlier: ProofOnly<Sieve>) {
  proved require @has_routes()
    and @keeps(earlier)
    and earlier.has_routes()
    and @routes.size == top + levels.size + 1
  proved require @have_rights(top, levels)
    and are_shared_fairly(@routes[top..], earlier.clears.size, @row_count, levels)
  claim @has_routes()
    and @keeps(earlier)
    and identical(@ladders, old @ladders)
    and @routes == old @routes
  claim @have_lefts(top, levels, 0) and @clears.size == old @clears.size

  var lefts = blank_rows
  for n, level in reverse levels {
    invariant are_marked(lefts, levels[n..], :left) and @have_lefts(top, levels, n)

    mark_level(edit lefts, level, :left)
    spec before = self
    add_to_entries(edit @clears, @routes[top + n], @row_count, lefts)
    proof step_up(before, self, earlier, top, levels, n, lefts)
  }
}

// Which of a split's branches to mark. `if_missing` is the one that a missing measurement rules
// out.
type Side = left | right | both | if_missing

fn Side.bits(self, split: Split) -> u32 {
  match self {
    :left => split.left
    :right => split.right
    :both => split.left | split.right
    :if_missing => if split.question.missing_goes_left { split.right } else { split.left }
  }
}

inline fn mark_level(edit rows: Rows, level: [PlacedSplit], side: Side) {
  claim pairs_touched(rows, max_pairs) <= pairs_touched(old rows, max_pairs) + 2 * level.size
  claim every cell: Cell {
    has(rows, cell) == (has(old rows, cell) or any_has(level, side, cell))
  }

  for done, PlacedSplit { place, split } in level {
    invariant pairs_touched(rows, max_pairs) <= pairs_touched(old rows, max_pairs) + 2 * done
    invariant every cell: Cell {
      has(rows, cell) == (has(old rows, cell) or any_has(level[..done], side, cell))
    }

    spec before = rows
    mark(edit rows, place, side.bits(split))
    proof mask_touches_two_pairs(before, rows, place.start / 64)
  }
}

// Adds a route that's like another, but has new entries for the pairs with a bit in `changed`.
fn Sieve.add_route(edit self, take like: Route, changed: Rows, cleared: Rows) {
  proved require @clears.size + pairs_touched(changed, max_pairs) <= max_entries
  claim @clears.size <= old @clears.size + pairs_touched(changed, max_pairs)
  claim @is_after_route(old self, like, changed, cleared)

  var route = like
  for p in 0..@row_count.ceil_div(2) {
    invariant (old @clears).is_prefix_of(@clears)
      and @clears.size == old @clears.size + pairs_touched(changed, p)
    invariant has_new_entries(route, like, p, changed, cleared, @clears, old @clears.size)

    if changed[2 * p] != blank_row or changed[2 * p + 1] != blank_row {
      route[p] = u16(@clears.size)
      @clears.push([cleared[2 * p], cleared[2 * p + 1]])
    }
  }

  @routes.push(route)
}

// Adds each of the first rows to the entry that the route has for it.
fn add_to_entries(edit clears: List<Pair>, route: Route, row_count: Size, added: Rows) {
  proved require row_count <= max_rows and every entry in route { entry < clears.size }
  claim are_added(old clears, clears, route, row_count, added)

  for r in 0..row_count {
    spec before = clears
    add_row(edit clears[route[r / 2]][r % 2], added[r])
    proof row_is_added(old clears, before, clears, route, r, added)
  }
}

inline fn add_row(edit row: Row, added: Row) {
  claim every k in 0..lanes { row[k] == (old row)[k] | added[k] }

  for k in 0..lanes { row[k] |= added[k] }
}

// The loops over rows have a fixed count and stop early, which keeps the masks in registers. Their
// zeros are written out, since a named constant is loaded from memory.
internal inline fn Sieve.ruled_out(self, apple: [F32]) -> Rows {
  proved require @is_tidy() and every measurement: Size {
    if @asks(measurement) { measurement < apple.size }
  }

  claim every cell: Cell {
    cell.row >= @row_count or has(result, cell) == @rules_out(apple, cell)
  }

  var masks = [[u64(0); lanes]; max_rows], steps = [0; ladders_at_once], first: Size = 0
  while first < @ladders.count() {
    invariant first <= @ladders.count()
      and (first % ladders_at_once == 0 or first == @ladders.count())

    end = min(first + ladders_at_once, @ladders.count())
    for i in first..end {
      invariant every j in first..i { steps[j - first] == @ladders.listings()[j].step(apple) }

      step = @ladders.climb(i, apple)
      @routes.prefetch(step)
      steps[i % ladders_at_once] = step
    }

    for i in first..end {
      invariant @has_climbed(i, apple, masks)

      @follow(steps[i % ladders_at_once], edit masks)
    }

    first = end
  }

  masks
}

// Adds the bits that a step clears to the masks.
inline fn Sieve.follow(self, step: Int, edit masks: Rows) {
  proved require @has_routes() and 0 <= step < @routes.size
  claim every cell: Cell {
    cell.row >= @row_count or has(masks, cell) == (has(old masks, cell) or @step_clears(step, cell))
  }

  route = @routes[step]
  for p in 0..max_pairs {
    invariant every r in 2 * p..max_rows { masks[r] == (old masks)[r] }
    invariant every r in 0..2 * p {
      route[r / 2] < @clears.size and every k in 0..lanes {
        masks[r][k] == (old masks)[r][k] | @clears[route[r / 2]][r % 2][k]
      }
    }

    if 2 * p >= @row_count { break }
    pair = @clears[route[p]]
    add_row(edit masks[2 * p], pair[0])
    add_row(edit masks[2 * p + 1], pair[1])
  }
}
