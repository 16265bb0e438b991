// Finds the bits that an apple's measurements rule out, in the masks of hundreds of trees.
//
// A measurement's step on a ladder settles all of the ladder's comparisons. So the leaves that they
// clear together are worked out for every step as the model is loaded.
part proofs/sieves

import ./ladders { Ladders }
import ./outlines { Outline, Split }
import ./rows { Place, Row, Rows, blank_row, blank_rows, lanes, mark, max_rows }

// A split adds at most three entries to `clears` for each of the two pairs that its tree may be in,
// so a u16 can number the entries for this many.
pub const max_splits = 10_000

// An apple climbs this many ladders before it clears any leaves, so that their waits overlap.
const ladders_at_once = 16

pub type Sieve {
  pub readonly row_count: Size,
  ladders: Ladders = Ladders.new(),
  routes: List<Route> = [],
  clears: List<Pair> = [blank_pair],
}

// There's a route for each step, which says what it clears from each pair of rows, by an index in
// `clears`. Neighboring steps differ in only a pair or two, and share the rest. Single rows would
// take less memory but more lookups, and longer runs of rows no longer fit the cache.
type Route = [u16; max_pairs]
type Pair = [Row; 2]

const max_pairs = max_rows / 2
const blank_pair: Pair = [blank_row; 2]

pub data PlacedTree { place: Place, outline: Outline }
data PlacedSplit { place: Place, split: Split }

pub fn Sieve.new(placed: [PlacedTree], row_count: Size) -> Sieve {
  // The lists keep their spare room, which is never touched. Trimming them raises the peak.
  var sieve = Sieve { row_count }
  for measurement, splits in take by_measurement(placed) { sieve.add_ladders(measurement, splits) }
  sieve
}

fn by_measurement(placed: [PlacedTree]) -> Map<Size, List<PlacedSplit>> {
  var asking = Map<Size, List<PlacedSplit>>()
  for PlacedTree { place, outline } in placed {
    for split in outline.splits {
      asking.get_or_insert(split.question.measurement, []).push(PlacedSplit { place, split })
    }
  }

  asking
}

fn Sieve.add_ladders(edit self, measurement: Size, take splits: List<PlacedSplit>) {
  splits.sort_by(placed => -placed.split.question.threshold)
  prove are_in_order(splits)
  proof runs_are_levels(splits)
  levels = splits.chunks_by(placed => placed.split.question.threshold)
  for ladder in levels.chunks(ladders.max_thresholds) { @add_ladder(measurement, ladder) }
}

// Each level has the splits that share a threshold, and the highest comes first. An apple goes left
// at the levels that it's at or below, and right at the rest.
fn Sieve.add_ladder(edit self, measurement: Size, levels: [[PlacedSplit]]) {
  proved require are_levels(levels)

  var if_missing = blank_rows, asked = blank_rows
  for level in levels {
    for PlacedSplit { place, split } in level {
      mark(edit asked, place, split.left | split.right)
      not_taken = if split.question.missing_goes_left { split.right } else { split.left }
      mark(edit if_missing, place, not_taken)
    }
  }

  @routes.grow_to(@ladders.step_count(), [0; max_pairs])
  @ladders.add(measurement, levels.map(level => level[0].split.question.threshold))
  @add_route([0; max_pairs], asked, if_missing)

  // On the way down, each step gets the right branches of the levels above it.
  top = @routes.size
  @add_route([0; max_pairs], asked, blank_rows)
  var rights = blank_rows
  for n, level in levels {
    var changed = blank_rows
    for PlacedSplit { place, split } in level {
      mark(edit changed, place, split.left | split.right)
      mark(edit rights, place, split.right)
    }

    @add_route(@routes[top + n], changed, rights)
  }

  // On the way back up, it gets the left branches of the levels below it. Steps that share an entry
  // have no split of that pair between them, so they agree on what's added to it.
  var lefts = blank_rows
  for n, level in reverse levels {
    for PlacedSplit { place, split } in level { mark(edit lefts, place, split.left) }
    for r in 0..@row_count {
      edit row = @clears[@routes[top + n][r / 2]][r % 2]
      for k in 0..lanes { row[k] |= lefts[r][k] }
    }
  }
}

// Adds a route that's like another, but has new entries for the pairs with a bit in `changed`.
fn Sieve.add_route(edit self, take like: Route, changed: Rows, cleared: Rows) {
  var route = like
  for p in 0..@row_count.ceil_div(2) {
    if changed[2 * p] != blank_row or changed[2 * p + 1] != blank_row {
      route[p] = u16(@clears.size)
      @clears.push([cleared[2 * p], cleared[2 * p + 1]])
    }
  }

  @routes.push(route)
}

// The loops over rows have a fixed count and stop early, which keeps the masks in registers. Their
// zeros are written out, since a named constant is loaded from memory.
pub inline fn Sieve.ruled_out(self, apple: [F32]) -> Rows {
  var masks = [[u64(0); lanes]; max_rows], steps = [0; ladders_at_once], first: Size = 0
  while first < @ladders.count() {
    end = min(first + ladders_at_once, @ladders.count())
    for i in first..end {
      step = @ladders.climb(i, apple)
      @routes.prefetch(step)
      steps[i % ladders_at_once] = step
    }

    for i in first..end {
      route = @routes[steps[i % ladders_at_once]]
      for p in 0..max_pairs {
        if 2 * p >= @row_count { break }
        pair = @clears[route[p]]
        for k in 0..lanes { masks[2 * p][k] |= pair[0][k] }
        for k in 0..lanes { masks[2 * p + 1][k] |= pair[1][k] }
      }
    }

    first = end
  }

  masks
}
