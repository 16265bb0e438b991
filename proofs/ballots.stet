// Why counting the selected bits gives each grade's votes.
part of sections

// Which bits vote for which grade.

// One of the tree's first `bits` bits is at this cell, and votes for the grade.
spec fn tree_votes(tree: PlacedTree, bits: Int, grade: Int, cell: Cell) -> Bool {
  bit = cell.at() - tree.place.start
  cell.lane == tree.place.lane
    and bit < bits
    and tree.outline.grades.get(bit) is some(own)
    and own == grade
}

spec fn is_voter(placed: [PlacedTree], grade: Int, cell: Cell) -> Bool {
  any tree in placed { tree_votes(tree, 32, grade, cell) }
}

spec fn is_candidate(placed: [PlacedTree], grade: Size) -> Bool {
  any tree in placed { tree.outline.grades.has(grade) }
}

spec fn is_marked(voters: Map<Size, Rows>, grade: Int, cell: Cell) -> Bool {
  voters.get(grade) is some(bits) and has(bits, cell)
}

spec fn are_voters(voters: Map<Size, Rows>, placed: [PlacedTree]) -> Bool {
  (every grade: Size {
    every cell: Cell {
      is_marked(voters, grade, cell) == is_voter(placed, grade, cell)
    }
  })
    and every tree in placed {
      every grade in tree.outline.grades { voters.has(grade) }
    }
    and every grade, _ in voters { is_candidate(placed, grade) }
}

// `after` also has the tree's first `bits` bits.
spec fn adds_voters(
  before: Map<Size, Rows>,
  after: Map<Size, Rows>,
  tree: PlacedTree,
  bits: Int,
) -> Bool {
  (every grade: Size {
    every cell: Cell {
      is_marked(after, grade, cell)
        == (is_marked(before, grade, cell) or tree_votes(tree, bits, grade, cell))
    }
  })
    and (every grade, _ in before { after.has(grade) })
    and every bit, grade in tree.outline.grades { bit >= bits or after.has(grade) }
}

spec fn Ballot.is_for(self, placed: [PlacedTree], row_count: Int) -> Bool {
  @leaves.size == row_count
    and @listed.size <= ballot_size
    and (every g in 0..ballot_size { @grades[g] == (@listed.get(g) else 0) })
    and every g in 0..ballot_size {
      every cell: Cell {
        cell.row >= row_count
          or has_bit(@leaves[cell.row][g][cell.lane], cell.shift)
            == (g < @listed.size and is_voter(placed, @listed[g], cell))
      }
    }
}

// The ballot's first places have their grades' voters, and the rest are blank.
spec fn Ballot.has_voters(self, voters: Map<Size, Rows>, places: Int, row_count: Int) -> Bool {
  @leaves.size == row_count
    and places <= @listed.size <= ballot_size
    and (every g in 0..places { @grades[g] == @listed[g] })
    and every g in 0..ballot_size {
      every cell: Cell {
        cell.row >= row_count
          or has_bit(@leaves[cell.row][g][cell.lane], cell.shift)
            == (g < places and is_marked(voters, @listed[g], cell))
      }
    }
}

spec fn listed_on(ballots: [Ballot]) -> List<Size> { ballots.flat_map(ballot => ballot.listed) }

// The list has every grade that a tree may vote for, and has none twice.
spec fn are_candidates(grades: [Size], placed: [PlacedTree]) -> Bool {
  (every j in 0..grades.size {
    every i in 0..j { grades[i] != grades[j] }
  })
    and every tree in placed {
      every grade in tree.outline.grades { grades.has(grade) }
    }
    and every grade in grades { is_candidate(placed, grade) }
}

// Counting bits.

// The selected bits that vote for the ballot's grade g, in the first rows of one lane.
spec fn Ballot.ones_in_lane(self, selected: Rows, g: Int, lane: Int, row_count: Int) -> Int {
  require 0 <= g < ballot_size, 0 <= lane < lanes, 0 <= row_count <= min(max_rows, @leaves.size)
  claim 0 <= result <= row_count * word_bits
  decreases row_count

  if row_count == 0 { return 0 }
  r = row_count - 1
  @ones_in_lane(selected, g, lane, r) + (selected[r][lane] & @leaves[r][g][lane]).count_ones()
}

// The same, in all the rows of the first lanes.
spec fn Ballot.ones(self, selected: Rows, g: Int, lane_count: Int) -> Int {
  require 0 <= g < ballot_size, 0 <= lane_count <= lanes
  claim 0 <= result <= lane_count * max_rows * word_bits
  decreases lane_count

  if lane_count == 0 { return 0 }
  @ones(selected, g, lane_count - 1)
    + @ones_in_lane(selected, g, lane_count - 1, min(max_rows, @leaves.size))
}

// The counts have the rows before r, and what comes before place g and lane k in row r.
spec fn Ballot.has_counted(
  self,
  selected: Rows,
  counts: [Row; ballot_size],
  r: Int,
  g: Int,
  k: Int,
) -> Bool {
  every h in 0..ballot_size {
    every lane in 0..lanes {
      counts[h][lane] == @ones_in_lane(
        selected,
        h,
        lane,
        (r + Int(h < g or (h == g and lane < k))).clamp(0, min(max_rows, @leaves.size)),
      )
    }
  }
}

spec fn total(row: Row) -> Int {
  row[0] + row[1] + row[2] + row[3] + row[4] + row[5] + row[6] + row[7]
}

proof fn lanes_add_up(ballot: Ballot, selected: Rows, counts: [Row; ballot_size]) {
  require ballot.has_counted(selected, counts, min(max_rows, ballot.leaves.size), 0, 0)
  claim every g in 0..ballot_size { total(counts[g]) == ballot.ones(selected, g, lanes) }
}

spec fn quarter(counts: u64, g: Int) -> Int {
  require 0 <= g < ballot_size

  Int(u16.wrap(counts >> (g * count_bits)))
}

proof fn quarters_stay_apart(counts: u64, a: Int, b: Int, c: Int, d: Int) {
  require 0 <= a < 1 << 16, 0 <= b < 1 << 16, 0 <= c < 1 << 16, 0 <= d < 1 << 16
  require counts == a + b * (1 << 16) + c * (1 << 32) + d * (1 << 48)
  claim quarter(counts, 0) == a
    and quarter(counts, 1) == b
    and quarter(counts, 2) == c
    and quarter(counts, 3) == d
}

// A tree's selected bit, numbered through all the lanes, and whether it's one of those to count.
spec data Pick { number: Int, is_wanted: Bool }

spec fn picks_in(picks: [Pick], first: Int, end: Int) -> Int {
  picks.count(pick => pick.is_wanted and first <= pick.number < end)
}

spec fn are_distinct(picks: [Pick]) -> Bool {
  every j in 0..picks.size {
    every i in 0..j { picks[i].number != picks[j].number }
  }
}

spec fn has_picks(word: u64, picks: [Pick], first: Int) -> Bool {
  every shift in 0..word_bits {
    has_bit(word, shift) == any pick in picks { pick.is_wanted and pick.number == first + shift }
  }
}

proof fn picks_add_up(picks: [Pick], first: Int, middle: Int, end: Int) {
  require first <= middle <= end
  claim picks_in(picks, first, end) == picks_in(picks, first, middle) + picks_in(picks, middle, end)
}

proof fn one_bit_fewer(word: u64, shift: Int) {
  require 0 <= shift < 64, has_bit(word, shift)
  claim (word & ~(u64(1) << shift)).count_ones() == word.count_ones() - 1
  claim every j in 0..64 {
    has_bit(word & ~(u64(1) << shift), j) == (has_bit(word, j) and j != shift)
  }
}

proof fn word_counts_picks(word: u64, picks: [Pick], first: Int) {
  require are_distinct(picks), has_picks(word, picks, first)
  claim word.count_ones() == picks_in(picks, first, first + word_bits)
  decreases picks.size

  if picks.size == 0 { return }

  last = picks[picks.size - 1]
  if last.is_wanted and first <= last.number < first + word_bits {
    one_bit_fewer(word, last.number - first)
    word_counts_picks(word & ~(u64(1) << (last.number - first)), picks[..picks.size - 1], first)
  } else {
    word_counts_picks(word, picks[..picks.size - 1], first)
  }
}

const lane_bits = max_rows * word_bits

// The ballot's place g counts just the wanted picks.
spec fn Ballot.sees(self, selected: Rows, g: Int, picks: [Pick]) -> Bool {
  0 <= g < ballot_size
    and @leaves.size <= max_rows
    and are_distinct(picks)
    and (every pick in picks {
      0 <= pick.number < lanes * lane_bits and pick.number % lane_bits < @leaves.size * word_bits
    })
    and every r in 0..@leaves.size {
      every k in 0..lanes {
        has_picks(selected[r][k] & @leaves[r][g][k], picks, k * lane_bits + r * word_bits)
      }
    }
}

proof fn lane_counts_picks(
  ballot: Ballot,
  selected: Rows,
  g: Int,
  picks: [Pick],
  lane: Int,
  row_count: Int,
) {
  spec first = lane * lane_bits

  require ballot.sees(selected, g, picks), 0 <= lane < lanes, 0 <= row_count <= ballot.leaves.size

  claim ballot.ones_in_lane(selected, g, lane, row_count)
    == picks_in(picks, first, first + row_count * word_bits)

  decreases row_count

  if row_count > 0 {
    r = row_count - 1
    lane_counts_picks(ballot, selected, g, picks, lane, r)
    word_counts_picks(selected[r][lane] & ballot.leaves[r][g][lane], picks, first + r * word_bits)
    picks_add_up(picks, first, first + r * word_bits, first + row_count * word_bits)
  }
}

proof fn ballot_counts_picks(
  ballot: Ballot,
  selected: Rows,
  g: Int,
  picks: [Pick],
  lane_count: Int,
) {
  require ballot.sees(selected, g, picks), 0 <= lane_count <= lanes
  claim ballot.ones(selected, g, lane_count) == picks_in(picks, 0, lane_count * lane_bits)
  decreases lane_count

  if lane_count > 0 {
    ballot_counts_picks(ballot, selected, g, picks, lane_count - 1)
    lane_counts_picks(ballot, selected, g, picks, lane_count - 1, ballot.leaves.size)
  }
}

// A selected bit votes as its own tree does.
proof fn selected_bit_votes(placed: [PlacedTree], i: Int, apple: [F32], grade: Int, cell: Cell) {
  require are_placed(placed), 0 <= i < placed.size, apple.size <= 1 << 48
  require cell.lane == placed[i].place.lane, cell.at() == selected_by(placed[i], apple)
  claim is_voter(placed, grade, cell) == (walk.vote(placed[i].tree, apple) == grade)
}

proof fn and_of_bits(a: u64, b: u64) {
  claim every j in 0..64 { has_bit(a & b, j) == (has_bit(a, j) and has_bit(b, j)) }
}

proof fn ballot_counts_votes(
  section: Section,
  ballot: Ballot,
  selected: Rows,
  apple: [F32],
  g: Int,
) {
  spec placed = section.placed

  require 0 <= g < ballot_size, apple.size <= 1 << 48
  require ballot.is_for(placed, section.sieve.row_count),
    are_selected(selected, section.sieve.row_count, placed, apple)

  claim ballot.ones(selected, g, lanes)
    == if g < ballot.listed.size {
      walk.votes_for(section.trees(), apple, ballot.listed[g])
    } else {
      0
    }

  grade = if g < ballot.listed.size { Int(ballot.listed[g]) } else { -1 }
  picks = placed.map(tree => Pick {
    number: tree.place.lane * lane_bits + selected_by(tree, apple),
    is_wanted: walk.vote(tree.tree, apple) == grade,
  })

  prove every tree in placed { tree.place.start <= selected_by(tree, apple) < end_of(tree) }
  prove every cell: Cell {
    every i in 0..placed.size {
      if cell.lane == placed[i].place.lane and cell.at() == selected_by(placed[i], apple) {
        is_voter(placed, grade, cell) == picks[i].is_wanted
      }
    }
  } by {
    selected_bit_votes(placed, i, apple, grade, cell)
  }

  prove every r in 0..ballot.leaves.size {
    every k in 0..lanes {
      every shift in 0..word_bits {
        has_bit(selected[r][k] & ballot.leaves[r][g][k], shift) == any pick in picks {
          pick.is_wanted and pick.number == k * lane_bits + r * word_bits + shift
        }
      }
    }
  } by {
    and_of_bits(selected[r][k], ballot.leaves[r][g][k])
    cell = Cell { row: r, lane: k, shift }
    prove has_bit(selected[r][k] & ballot.leaves[r][g][k], shift)
      == (has(selected, cell) and is_voter(placed, grade, cell))
  }

  ballot_counts_picks(ballot, selected, g, picks, lanes)
  prove picks_in(picks, 0, lanes * lane_bits)
    == placed.count(tree => walk.vote(tree.tree, apple) == grade)
}

// Adding up the grades.

// `votes` has gained the votes for the grades that are counted, and `left` has the rest.
spec fn are_counted(
  before: [Int],
  votes: [Int],
  left: Int,
  counted: [Size],
  forest: [Tree],
  apple: [F32],
) -> Bool {
  votes.size == before.size
    and left == forest.count(tree => not counted.has(walk.vote(tree, apple)))
    and every grade in 0..votes.size {
      votes[grade]
        == before[grade]
          + if counted.any(other => other == grade) {
            walk.votes_for(forest, apple, grade)
          } else {
            0
          }
    }
}

proof fn one_more_grade(forest: [Tree], apple: [F32], counted: [Size], grade: Size) {
  require not counted.has(grade)
  claim forest.count(tree => not (counted + [grade]).has(walk.vote(tree, apple)))
    == forest.count(tree => not counted.has(walk.vote(tree, apple)))
      - walk.votes_for(forest, apple, grade)
}

// Once all the other grades are counted, the votes that are left are the last grade's.
proof fn last_grade_gets_the_rest(section: Section, apple: [F32]) {
  spec counted = listed_on(section.ballots)

  require apple.size <= 1 << 48

  claim not counted.has(section.last_grade)
  claim every tree in section.trees() {
    counted.has(walk.vote(tree, apple)) or walk.vote(tree, apple) == section.last_grade
  }

  claim section.trees().count(tree => not counted.has(walk.vote(tree, apple)))
    == walk.votes_for(section.trees(), apple, section.last_grade)
}

proof fn grade_is_new(section: Section, b: Int, g: Int) {
  require 0 <= b < section.ballots.size, 0 <= g < section.ballots[b].listed.size
  claim not (listed_on(section.ballots[..b]) + section.ballots[b].listed[..g]).has(
    section.ballots[b].listed[g]
  )
}

proof fn grades_have_counts(section: Section, measurements: Int, grades: Int) {
  require trees.are_sound(section.trees(), measurements, grades)
  claim section.last_grade < grades
  claim every ballot in section.ballots {
    every grade in ballot.grades { grade < grades }
  }

  prove every tree in section.placed {
    every grade in tree.outline.grades { grade < grades }
  }
}
