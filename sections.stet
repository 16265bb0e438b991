// Counts the votes of hundreds of trees at once, without walking any of them.
//
// Each tree has a mask of its possible leaves, which outlines.stet lays out. A comparison rules out
// the branch that the apple wouldn't take, whether or not a walk would come to that split. So only
// the bits that belong on the walk's path survive, and the leftmost of them is the tree's answer.
//
// A measurement's step on a ladder settles all of the ladder's comparisons. So the leaves that they
// clear together are worked out for every step as the model is loaded.
part proofs/sections

import ./ladders { Ladders }
import ./outlines { Outline, Split }
import ./rows { Place, Row, Rows, blank_row, blank_rows, lanes, mark, max_rows, word_bits }
import ./trees { Tree }

// A split adds at most three entries to `clears` for each of the two pairs that its tree may be in,
// so a u16 can number the entries for this many.
const max_splits = 10_000

// Votes are counted for four grades at a time, each in a quarter of a word.
const ballot_size = 4
const count_bits = word_bits / ballot_size

// An apple climbs this many ladders before it clears any leaves, so that their waits overlap.
const ladders_at_once = 16

// As many trees as are evaluated together.
pub type Section {
  starts: Rows,
  row_count: Size,
  tree_count: Size,
  ladders: Ladders = Ladders.new(),
  routes: List<Route> = [],
  clears: List<Pair> = [blank_pair],
  ballots: List<Ballot>,
  last_grade: Size,  // It needs no ballot, since it gets the votes that are left.
}

// There's a route for each step, which says what it clears from each pair of rows, by an index in
// `clears`. Neighboring steps differ in only a pair or two, and share the rest. Single rows would
// take less memory but more lookups, and longer runs of rows no longer fit the cache.
type Route = [u16; max_pairs]
type Pair = [Row; 2]

const max_pairs = max_rows / 2
const blank_pair: Pair = [blank_row; 2]

// `leaves[r][g]` has the bits in row r that vote for `grades[g]`. A spare place has none.
type Ballot { grades: [Size; ballot_size], leaves: List<[Row; ballot_size]> }

data PlacedTree { place: Place, outline: Outline }
data PlacedSplit { place: Place, split: Split }

// Fills one section after another, by putting each tree in the lane that has the most room.
pub fn lay_out(forest: [Tree], grade_count: Size) -> List<Section> {
  // Each ballot is checked against every row, so many grades are quicker in smaller sections.
  lane_size = (4096 / max(grade_count, 1)).clamp(1, max_rows) * word_bits

  var sections = List<Section>(), placed = List<PlacedTree>(), ends = [Size(0); lanes], splits = 0
  for tree in forest {
    outline = Outline.new(tree)
    var lane = ends.find_min_by(end => end) else panic("there are lanes")
    if ends[lane] + outline.grades.size > lane_size or splits + outline.splits.size > max_splits {
      sections.push(Section.new(placed.take()))
      (lane, ends, splits) = (0, [0; lanes], 0)
    }

    place = Place { lane, start: ends[lane] }
    ends[lane] += outline.grades.size
    splits += outline.splits.size
    placed.push(PlacedTree { place, outline })
  }

  sections.push(Section.new(placed))
  sections
}

fn Section.new(placed: [PlacedTree]) -> Section {
  var starts = blank_rows, row_count: Size = 0
  var voters = Map<Size, Rows>(), asking = Map<Size, List<PlacedSplit>>()
  for PlacedTree { place, outline } in placed {
    mark(edit starts, place, 1)
    row_count = max(row_count, (place.start + outline.grades.size).ceil_div(word_bits))
    for bit, grade in outline.grades {
      mark(edit voters.get_or_insert_by(grade, () => blank_rows), place, u32(1) << bit)
    }

    for split in outline.splits {
      asking.get_or_insert(split.question.measurement, []).push(PlacedSplit { place, split })
    }
  }

  var grades = voters.keys()
  last_grade = grades.pop() else panic("a section has a tree")
  ballots = grades.chunks(ballot_size).map(few => Ballot.new(few, voters, row_count))
  var section = Section { starts, row_count, tree_count: placed.size, ballots, last_grade }

  // The lists keep their spare room, which is never touched. Trimming them raises the peak.
  for measurement, edit splits in asking {
    splits.sort_by(placed_split => -placed_split.split.question.threshold)
    prove are_in_order(splits)
    proof runs_are_levels(splits)
    levels = splits.chunks_by(placed_split => placed_split.split.question.threshold)
    for ladder in levels.chunks(ladders.max_thresholds) { section.add_ladder(measurement, ladder) }
  }

  section
}

fn Ballot.new(grades: [Size], voters: Map<Size, Rows>, row_count: Size) -> Ballot {
  var ballot = Ballot {
    grades: [0; ballot_size],
    leaves: List.filled(row_count, [blank_row; ballot_size]),
  }

  for g, grade in grades {
    ballot.grades[g] = grade
    for r in 0..row_count { ballot.leaves[r][g] = voters[grade][r] }
  }

  ballot
}

// Each level has the splits that share a threshold, and the highest comes first. An apple goes left
// at the levels that it's at or below, and right at the rest.
fn Section.add_ladder(edit self, measurement: Size, levels: [[PlacedSplit]]) {
  proved require are_levels(levels)

  var if_missing = blank_rows, asked = blank_rows
  for level in levels {
    for PlacedSplit { place, split } in level {
      mark(edit asked, place, split.left | split.right)
      not_taken = if split.question.missing_goes_left { split.right } else { split.left }
      mark(edit if_missing, place, not_taken)
    }
  }

  @routes.grow_to(@ladders.step_count(), [0; max_pairs])
  @ladders.add(measurement, levels.map(level => level[0].split.question.threshold))
  @add_route([0; max_pairs], asked, if_missing)

  // On the way down, each step gets the right branches of the levels above it.
  top = @routes.size
  @add_route([0; max_pairs], asked, blank_rows)
  var rights = blank_rows
  for n, level in levels {
    var changed = blank_rows
    for PlacedSplit { place, split } in level {
      mark(edit changed, place, split.left | split.right)
      mark(edit rights, place, split.right)
    }

    @add_route(@routes[top + n], changed, rights)
  }

  // On the way back up, it gets the left branches of the levels below it. Steps that share an entry
  // have no split of that pair between them, so they agree on what's added to it.
  var lefts = blank_rows
  for n, level in reverse levels {
    for PlacedSplit { place, split } in level { mark(edit lefts, place, split.left) }
    for r in 0..@row_count {
      edit row = @clears[@routes[top + n][r / 2]][r % 2]
      for k in 0..lanes { row[k] |= lefts[r][k] }
    }
  }
}

// Adds a route that's like another, but has new entries for the pairs with a bit in `changed`.
fn Section.add_route(edit self, take like: Route, changed: Rows, cleared: Rows) {
  var route = like
  for p in 0..@row_count.ceil_div(2) {
    if changed[2 * p] != blank_row or changed[2 * p + 1] != blank_row {
      route[p] = u16(@clears.size)
      @clears.push([cleared[2 * p], cleared[2 * p + 1]])
    }
  }

  @routes.push(route)
}

// Returns how many trees vote for each grade.
pub simd fn tally(sections: [Section], grade_count: Size, apple: [F32]) -> List<Int> {
  claim result.size == grade_count

  var votes = List.filled(grade_count, 0)
  for section in sections {
    var masks = section.ruled_out(apple)
    rows.keep_leftmost(edit masks, section.starts, section.row_count)

    var left: Int = section.tree_count
    for ballot in section.ballots {
      counts = ballot.count(masks)
      for g in 0..ballot_size {
        count = Int(u16.wrap(counts >> (g * count_bits)))
        votes[ballot.grades[g]] += count
        left -= count
      }
    }

    votes[section.last_grade] += left
  }

  votes
}

// The loops over rows have a fixed count and stop early, which keeps the masks in registers. Their
// zeros are written out, since a named constant is loaded from memory.
inline fn Section.ruled_out(self, apple: [F32]) -> Rows {
  var masks = [[u64(0); lanes]; max_rows], steps = [0; ladders_at_once], first: Size = 0
  while first < @ladders.count() {
    end = min(first + ladders_at_once, @ladders.count())
    for i in first..end {
      step = @ladders.climb(i, apple)
      @routes.prefetch(step)
      steps[i % ladders_at_once] = step
    }

    for i in first..end {
      route = @routes[steps[i % ladders_at_once]]
      for p in 0..max_pairs {
        if 2 * p >= @row_count { break }
        pair = @clears[route[p]]
        for k in 0..lanes { masks[2 * p][k] |= pair[0][k] }
        for k in 0..lanes { masks[2 * p + 1][k] |= pair[1][k] }
      }
    }

    first = end
  }

  masks
}

// Returns the four counts in one word. A section has too few bits for any to outgrow its quarter.
inline fn Ballot.count(self, selected: Rows) -> u64 {
  var counts = [[u64(0); lanes]; ballot_size]
  for r in 0..max_rows {
    if r >= @leaves.size { break }
    for g in 0..ballot_size {
      for k in 0..lanes {
        counts[g][k] += u64((selected[r][k] & @leaves[r][g][k]).count_ones())
      }
    }
  }

  var packed = [u64(0); lanes], halves = [u64(0); 4]
  for g in 0..ballot_size {
    for k in 0..lanes { packed[k] += counts[g][k] << (g * count_bits) }
  }

  // A plain loop over the lanes would add them one at a time, to check each sum.
  for k in 0..4 { halves[k] = packed[k] + packed[k + 4] }
  (halves[0] + halves[2]) + (halves[1] + halves[3])
}
