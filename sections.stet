// Counts the votes of hundreds of trees at once, without walking any of them.
//
// Each tree has a mask of its possible leaves, which outlines.stet lays out. A comparison rules out
// the branch that the apple wouldn't take, whether or not a walk would come to that split. So only
// the bits that belong on the walk's path survive, and the leftmost of them is the tree's answer.
part proofs/sections

import ./outlines { Outline }
import ./rows {
  Cell, Lead, Place, Row, Rows, blank_row, blank_rows, has, lanes, mark, max_rows, word_bits,
}
import ./sieves { PlacedTree, Sieve, max_splits }
import ./trees { Tree }
import ./walk

// Votes are counted for four grades at a time, each in a quarter of a word.
const ballot_size = 4
const count_bits = word_bits / ballot_size

// As many trees as are evaluated together.
pub type Section {
  placed: ProofOnly<List<PlacedTree>>,
  starts: Rows,
  sieve: Sieve,
  tree_count: Size,
  ballots: List<Ballot>,
  last_grade: Size,  // It needs no ballot, since it gets the votes that are left.
}
  claim are_placed(@placed) and fit(@placed, @sieve.row_count) and @tree_count == @placed.size
  claim are_starts(@starts, @placed) and @sieve.stands_for(@placed)

pub spec fn Section.trees(self) -> List<Tree> { @placed.map(placed => placed.tree) }

pub spec fn trees_of(sections: [Section]) -> List<Tree> {
  sections.flat_map(section => section.trees())
}

// `leaves[r][g]` has the bits in row r that vote for `grades[g]`. A spare place has none.
type Ballot { grades: [Size; ballot_size], leaves: List<[Row; ballot_size]> }

// Fills one section after another, by putting each tree in the lane that has the most room.
pub fn lay_out(forest: [Tree], grade_count: Size) -> List<Section> {
  claim identical(trees_of(result), forest)

  // Each ballot is checked against every row, so many grades are quicker in smaller sections.
  lane_size = (4096 / max(grade_count, 1)).clamp(1, max_rows) * word_bits

  var sections = List<Section>(), placed = List<PlacedTree>(), ends = [Size(0); lanes], splits = 0
  for done, tree in forest {
    invariant identical(trees_of(sections) + placed.map(earlier => earlier.tree), forest[..done])
    invariant are_placed(placed)
      and every earlier in placed { end_of(earlier) <= ends[earlier.place.lane] }

    outline = Outline.new(tree)
    var lane = ends.find_min_by(end => end) else panic("there are lanes")
    if ends[lane] + outline.grades.size > lane_size or splits + outline.splits.size > max_splits {
      sections.push(Section.new(placed.take()))
      (lane, ends, splits) = (0, [0; lanes], 0)
    }

    place = Place { lane, start: ends[lane] }
    ends[lane] += outline.grades.size
    splits += outline.splits.size
    placed.push(PlacedTree { place, outline, tree: proof_only(tree) })
  }

  sections.push(Section.new(placed))
  sections
}

fn Section.new(placed: [PlacedTree]) -> Section {
  proved require are_placed(placed)
  claim identical(result.placed, placed)

  var starts = blank_rows, row_count: Size = 0
  var voters = Map<Size, Rows>()
  for done, PlacedTree { place, outline, .. } in placed {
    invariant are_starts(starts, placed[..done]) and fit(placed[..done], row_count)

    mark(edit starts, place, 1)
    row_count = max(row_count, (place.start + outline.grades.size).ceil_div(word_bits))
    for bit, grade in outline.grades {
      mark(edit voters.get_or_insert_by(grade, () => blank_rows), place, u32(1) << bit)
    }
  }

  var grades = voters.keys()
  last_grade = grades.pop() else panic("a section has a tree")
  ballots = grades.chunks(ballot_size).map(few => Ballot.new(few, voters, row_count))
  Section {
    placed: proof_only(placed),
    starts,
    sieve: Sieve.new(placed, row_count),
    tree_count: placed.size,
    ballots,
    last_grade,
  }
}

fn Ballot.new(grades: [Size], voters: Map<Size, Rows>, row_count: Size) -> Ballot {
  var ballot = Ballot {
    grades: [0; ballot_size],
    leaves: List.filled(row_count, [blank_row; ballot_size]),
  }

  for g, grade in grades {
    ballot.grades[g] = grade
    for r in 0..row_count { ballot.leaves[r][g] = voters[grade][r] }
  }

  ballot
}

// Returns how many trees vote for each grade.
pub simd fn tally(sections: [Section], grade_count: Size, apple: [F32]) -> List<Int> {
  claim result.size == grade_count

  var votes = List.filled(grade_count, 0)
  for section in sections {
    masks = section.selected(apple)
    var left: Int = section.tree_count
    for ballot in section.ballots {
      counts = ballot.count(masks)
      for g in 0..ballot_size {
        count = Int(u16.wrap(counts >> (g * count_bits)))
        votes[ballot.grades[g]] += count
        left -= count
      }
    }

    votes[section.last_grade] += left
  }

  votes
}

// Returns one bit for each tree, which is the leftmost survivor in its mask.
inline fn Section.selected(self, apple: [F32]) -> Rows {
  claim are_selected(result, @sieve.row_count, @placed, apple)

  var masks = @sieve.ruled_out(apple)
  spec leads = leads_of(@placed, apple)
  proof masks_have_leads(self, apple, masks)
  rows.keep_leftmost(edit masks, @starts, @sieve.row_count, proof_only(leads))
  masks
}

// Returns the four counts in one word. A section has too few bits for any to outgrow its quarter.
inline fn Ballot.count(self, selected: Rows) -> u64 {
  var counts = [[u64(0); lanes]; ballot_size]
  for r in 0..max_rows {
    if r >= @leaves.size { break }
    for g in 0..ballot_size {
      for k in 0..lanes {
        counts[g][k] += u64((selected[r][k] & @leaves[r][g][k]).count_ones())
      }
    }
  }

  var packed = [u64(0); lanes], halves = [u64(0); 4]
  for g in 0..ballot_size {
    for k in 0..lanes { packed[k] += counts[g][k] << (g * count_bits) }
  }

  // A plain loop over the lanes would add them one at a time, to check each sum.
  for k in 0..4 { halves[k] = packed[k] + packed[k + 4] }
  (halves[0] + halves[2]) + (halves[1] + halves[3])
}
