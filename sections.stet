// Counts the votes of hundreds of trees at once, without walking any of them.
//
// Each tree has a mask of its possible leaves, which outlines.stet lays out. A comparison rules out
// the branch that the apple wouldn't take, whether or not a walk would come to that split. So only
// the bits that belong on the walk's path survive, and the leftmost of them is the tree's answer.
part proofs/sections, proofs/ballots

import ./outlines { Outline }
import ./rows {
  Cell, Lead, Place, Row, Rows, blank_row, blank_rows, has, lanes, mark, max_rows, word_bits,
}
import ./sieves { PlacedTree, Sieve, max_splits }
import ./trees { Tree }
import ./walk

// Votes are counted for four grades at a time, each in a quarter of a word.
const ballot_size = 4
const count_bits = word_bits / ballot_size

// As many trees as are evaluated together.
pub type Section {
  placed: ProofOnly<List<PlacedTree>>,  // Only claims need these.
  starts: Rows,
  sieve: Sieve,
  tree_count: Size,
  ballots: List<Ballot>,
  last_grade: Size,  // It needs no ballot, since it gets the votes that are left.
}
  claim are_placed(@placed) and fit(@placed, @sieve.row_count) and @tree_count == @placed.size
  claim are_starts(@starts, @placed) and @sieve.stands_for(@placed)
  claim @sieve.is_tidy()
  claim every measurement: Size {
    if @sieve.asks(measurement) { sieves.any_tree_asks(@placed, measurement) }
  }
  claim every ballot in @ballots { ballot.is_for(@placed, @sieve.row_count) }
  claim are_candidates(listed_on(@ballots) + [@last_grade], @placed)

pub spec fn Section.trees(self) -> List<Tree> { @placed.map(placed => placed.tree) }

pub spec fn trees_of(sections: [Section]) -> List<Tree> {
  sections.flat_map(section => section.trees())
}

// `leaves[r][g]` has the bits in row r that vote for `grades[g]`. A spare place has none.
type Ballot {
  listed: ProofOnly<List<Size>>,  // The grades, without the spare places.
  grades: [Size; ballot_size],
  leaves: List<[Row; ballot_size]>,
}

// Fills one section after another, by putting each tree in the lane that has the most room.
internal fn lay_out(forest: [Tree], grade_count: Size) -> List<Section> {
  proved require forest.size > 0 and every tree in forest { trees.depth(tree) <= trees.max_depth }
  claim identical(trees_of(result), forest)

  prove every tree in forest { trees.leaf_count(tree) <= 32 } by {
    trees.depth_limits_leaves(tree, trees.max_depth)
  }

  // Each ballot is checked against every row, so many grades are quicker in smaller sections.
  lane_size = (4096 / max(grade_count, 1)).clamp(1, max_rows) * word_bits

  var sections = List<Section>(), placed = List<PlacedTree>(), ends = [Size(0); lanes], splits = 0
  for done, tree in forest {
    invariant identical(trees_of(sections) + placed.map(earlier => earlier.tree), forest[..done])
    invariant if placed.is_empty() {
      done == 0 and every end in ends { end == 0 }
    }

    invariant splits == sieves.split_count(placed) <= max_splits
    invariant are_placed(placed)
      and every earlier in placed { end_of(earlier) <= ends[earlier.place.lane] }

    outline = Outline.new(tree)
    var lane = ends.find_min_by(end => end) else panic("there are lanes")
    if ends[lane] + outline.grades.size > lane_size or splits + outline.splits.size > max_splits {
      sections.push(Section.new(placed.take()))
      (lane, ends, splits) = (0, [0; lanes], 0)
    }

    place = Place { lane, start: ends[lane] }
    ends[lane] += outline.grades.size
    splits += outline.splits.size
    placed.push(PlacedTree { place, outline, tree: proof_only(tree) })
  }

  sections.push(Section.new(placed))
  sections
}

fn Section.new(placed: [PlacedTree]) -> Section {
  proved require placed.size > 0 and are_placed(placed) and sieves.split_count(placed) <= max_splits
  claim identical(result.placed, placed)

  var starts = blank_rows, row_count: Size = 0
  for done, PlacedTree { place, outline, .. } in placed {
    invariant are_starts(starts, placed[..done]) and fit(placed[..done], row_count)

    mark(edit starts, place, 1)
    row_count = max(row_count, (place.start + outline.grades.size).ceil_div(word_bits))
  }

  voters = voters_by_grade(placed)
  var grades = voters.keys()
  prove are_candidates(grades, placed)
  last_grade = grades.pop() else panic("a section has a tree")
  var ballots = List<Ballot>(), first: Size = 0
  while first < grades.size {
    invariant first <= grades.size and listed_on(ballots) == grades[..first]

    end = min(first + ballot_size, grades.size)
    ballots.push(Ballot.new(grades[first..end], voters, row_count))
    first = end
  }

  Section {
    placed: proof_only(placed),
    starts,
    sieve: Sieve.new(placed, row_count),
    tree_count: placed.size,
    ballots,
    last_grade,
  }
}

// Returns the bits that vote for each grade.
fn voters_by_grade(placed: [PlacedTree]) -> Map<Size, Rows> {
  proved require are_placed(placed)
  claim are_voters(result, placed)

  var voters = Map<Size, Rows>()
  for done, tree in placed {
    invariant are_voters(voters, placed[..done])

    spec before = voters
    for bit, grade in tree.outline.grades {
      invariant adds_voters(before, voters, tree, bit)
      invariant every known, _ in voters { before.has(known) or tree.outline.grades.has(known) }

      mark(edit voters.get_or_insert_by(grade, () => blank_rows), tree.place, u32(1) << bit)
    }
  }

  voters
}

fn Ballot.new(grades: [Size], voters: Map<Size, Rows>, row_count: Size) -> Ballot {
  require grades.size <= ballot_size
  proved require row_count <= max_rows and every grade in grades { voters.has(grade) }
  claim every g in grades.size..ballot_size { result.grades[g] == 0 }
  claim result.listed == grades and result.has_voters(voters, grades.size, row_count)

  var ballot = Ballot {
    listed: proof_only(grades),
    grades: [0; ballot_size],
    leaves: List.filled(row_count, [blank_row; ballot_size]),
  }

  for g, grade in grades {
    ballot.grades[g] = grade
    for r in 0..row_count { ballot.leaves[r][g] = voters[grade][r] }
  }

  ballot
}

// Returns how many trees vote for each grade.
internal simd fn tally(sections: [Section], grade_count: Size, apple: [F32]) -> List<Int> {
  proved require trees.are_sound(trees_of(sections), apple.size, grade_count)
  proved require trees_of(sections).size <= 1 << 56
  claim result.size == grade_count
  claim every grade, count in result { count == walk.votes_for(trees_of(sections), apple, grade) }

  var votes = List.filled(grade_count, 0)
  for done, section in sections {
    invariant every grade, count in votes {
      count == walk.votes_for(trees_of(sections[..done]), apple, grade)
    }

    section.add_votes(apple, edit votes)
  }

  votes
}

// Adds the votes of this section's trees to a tally.
inline fn Section.add_votes(self, apple: [F32], edit votes: [Int]) {
  proved require trees.are_sound(@trees(), apple.size, votes.size)
    and every count in votes { 0 <= count <= 1 << 56 }
  claim every grade, count in votes {
    count == (old votes)[grade] + walk.votes_for(@trees(), apple, grade)
  }

  proof grades_have_counts(self, apple.size, votes.size)
  selected = @selected(apple)
  var left: Int = @tree_count
  for b, ballot in @ballots {
    invariant are_counted(old votes, votes, left, listed_on(@ballots[..b]), @trees(), apple)

    counts = ballot.count(selected)
    for g in 0..ballot_size {
      spec counted = listed_on(@ballots[..b]) + ballot.listed.first_items(g)

      invariant are_counted(old votes, votes, left, counted, @trees(), apple)

      proof ballot_counts_votes(self, ballot, selected, apple, g)
      proof if g < ballot.listed.size {
        grade_is_new(self, b, g)
        one_more_grade(@trees(), apple, counted, ballot.listed[g])
        prove ballot.listed.first_items(g + 1) == ballot.listed.first_items(g) + [ballot.listed[g]]
      }

      count = Int(u16.wrap(counts >> (g * count_bits)))
      votes[ballot.grades[g]] += count
      left -= count
    }
  }

  proof last_grade_gets_the_rest(self, apple)
  votes[@last_grade] += left
}

// Returns one bit for each tree, which is the leftmost survivor in its mask.
inline fn Section.selected(self, apple: [F32]) -> Rows {
  proved require every tree in @trees() { trees.measurements_needed(tree) <= apple.size }
  claim are_selected(result, @sieve.row_count, @placed, apple)

  var masks = @sieve.ruled_out(apple)
  spec leads = leads_of(@placed, apple)
  proof masks_have_leads(self, apple, masks)
  rows.keep_leftmost(edit masks, @starts, @sieve.row_count, proof_only(leads))
  masks
}

// Returns the four counts in one word. A section has too few bits for any to outgrow its quarter.
inline fn Ballot.count(self, selected: Rows) -> u64 {
  claim every g in 0..ballot_size { quarter(result, g) == @ones(selected, g, lanes) }

  var counts = [[u64(0); lanes]; ballot_size]
  for r in 0..max_rows {
    invariant r <= @leaves.size and @has_counted(selected, counts, r, 0, 0)

    if r >= @leaves.size { break }
    for g in 0..ballot_size {
      invariant @has_counted(selected, counts, r, g, 0)

      for k in 0..lanes {
        invariant @has_counted(selected, counts, r, g, k)

        counts[g][k] += u64((selected[r][k] & @leaves[r][g][k]).count_ones())
      }
    }
  }

  prove @has_counted(selected, counts, min(max_rows, @leaves.size), 0, 0)
  proof lanes_add_up(self, selected, counts)
  add_lanes(counts)
}

// Adds up the lanes of each of the four counts.
inline fn add_lanes(counts: [Row; ballot_size]) -> u64 {
  proved require every g in 0..ballot_size {
    every k in 0..lanes { counts[g][k] <= lane_bits }
  }

  claim every g in 0..ballot_size { quarter(result, g) == total(counts[g]) }

  var packed = [u64(0); lanes], halves = [u64(0); 4]
  for g in 0..ballot_size {
    for k in 0..lanes { packed[k] += counts[g][k] << (g * count_bits) }
  }

  // A plain loop over the lanes would add them one at a time, to check each sum.
  for k in 0..4 { halves[k] = packed[k] + packed[k + 4] }
  sum = (halves[0] + halves[2]) + (halves[1] + halves[3])
  proof quarters_stay_apart(
    sum,
    total(counts[0]),
    total(counts[1]),
    total(counts[2]),
    total(counts[3]),
  )
  sum
}
