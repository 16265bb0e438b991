// Holds the masks of hundreds of trees in a few vectors, which are called rows.
//
// Lane k of each row carries on from lane k of the row before, so there are eight long strings of
// bits. Masks lie end to end in those, with no gaps, and one may straddle two rows.
part proofs/rows

pub const lanes = 8
pub const word_bits = 64

// This many rows take half of AVX-512's registers.
pub const max_rows = 16

pub type Row = [u64; lanes]
pub type Rows = [Row; max_rows]

pub const blank_row: Row = [0; lanes]
pub const blank_rows: Rows = [blank_row; max_rows]

// Where a tree's mask has its bit 0.
pub data Place { lane: Size, start: Size }

// Claims name a bit of some rows by its cell.
pub data Cell { row: RowIndex, lane: Lane, shift: Shift }
pub type RowIndex = Int where 0 <= it < max_rows
pub type Lane = Int where 0 <= it < lanes
pub type Shift = Int where 0 <= it < word_bits

// How far along its lane the cell is.
pub spec fn Cell.at(self) -> Int { @row * word_bits + @shift }

pub spec fn has(rows: Rows, cell: Cell) -> Bool { has_bit(rows[cell.row][cell.lane], cell.shift) }

// The cell is one of these bits of the mask that's at this place.
pub spec fn Place.covers(self, bits: u32, cell: Cell) -> Bool {
  cell.lane == @lane and has_bit32(bits, cell.at() - @start)
}

// These bits of the mask are all inside the rows.
pub spec fn Place.has_room_for(self, bits: u32) -> Bool {
  @lane < lanes and @start < max_rows * word_bits and every bit in 0..32 {
    @start + bit < max_rows * word_bits or not has_bit32(bits, bit)
  }
}

// A mask's lead runs from its bit 0 to its leftmost survivor.
pub spec data Lead { lane: Int, start: Int, survivor: Int }

// These are the leads of all the masks, and none runs into another.
pub spec fn are_leads(leads: [Lead], cleared: Rows, starts: Rows, row_count: Int) -> Bool {
  (every lead in leads {
    0 <= lead.lane < lanes
      and 0 <= lead.start <= lead.survivor < min(lead.start + 32, row_count * word_bits)
  })
    and (every j in 0..leads.size {
      every i in 0..j {
        leads[i].lane != leads[j].lane or leads[i].survivor < leads[j].start
      }
    })
    and (every cell: Cell {
      has(starts, cell) == any lead in leads { lead.lane == cell.lane and lead.start == cell.at() }
    })
    and every cell: Cell {
      every lead in leads {
        if lead.lane == cell.lane and lead.start <= cell.at() <= lead.survivor {
          has(cleared, cell) == (cell.at() < lead.survivor)
        }
      }
    }
}

pub spec fn survives_at(leads: [Lead], lane: Int, at: Int) -> Bool {
  any lead in leads { lead.lane == lane and lead.survivor == at }
}

// Sets these bits of the mask that's at a place.
internal fn mark(edit rows: Rows, place: Place, bits: u32) {
  proved require place.has_room_for(bits)
  claim every r in 0..max_rows {
    0 <= r - place.start / word_bits <= 1 or rows[r] == (old rows)[r]
  }

  claim every cell: Cell {
    has(rows, cell) == (has(old rows, cell) or place.covers(bits, cell))
  }

  (row, shift) = (place.start / word_bits, place.start % word_bits)
  rows[row][place.lane] |= u64(bits) <<% shift
  if shift > 0 {
    overhang = u64(bits) >> (word_bits - shift)
    if overhang != 0 { rows[row + 1][place.lane] |= overhang }
  }
}

// Turns each mask's cleared bits into its leftmost survivor. `starts` has each mask's bit 0, and
// adding that carries through the cleared bits to the first one that isn't. Every mask has a
// survivor, so no carry reaches the next mask. Only the claims read `leads`.
internal inline fn keep_leftmost(
  edit masks: Rows,
  starts: Rows,
  row_count: Size,
  leads: ProofOnly<List<Lead>>,
) {
  proved require are_leads(leads, masks, starts, row_count)
  claim every cell: Cell {
    if cell.row < row_count { has(masks, cell) == survives_at(leads, cell.lane, cell.at()) }
  }

  var carries = [u64(0); lanes]
  for r in 0..max_rows {
    // A lane carries into a row just when a mask's lead straddles it and the row before.
    invariant every k in 0..lanes { carries[k] == Int(is_carried(leads, k, r * word_bits)) }

    // The rows above are finished, and the rest are untouched. The prover can do without being told
    // that here, but not in a program that uses the package.
    invariant every q in 0..r {
      every k in 0..lanes { has_survivors(masks[q][k], leads, q, k) }
    } and every q in r..max_rows { masks[q] == (old masks)[q] }

    if r >= row_count { break }
    spec before = masks
    for k in 0..lanes {
      invariant every j in 0..lanes {
        carries[j] == Int(is_carried(leads, j, (r + Int(j < k)) * word_bits))
      }

      invariant every j in 0..k { has_survivors(masks[r][j], leads, r, j) }
      invariant every j in k..lanes { masks[r][j] == (old masks)[r][j] }

      // The other rows stay as they are.
      invariant every q in 0..max_rows { q == r or masks[q] == before[q] }

      proof word_step(leads, old masks, starts, row_count, r, k, carries[k])
      cleared = masks[r][k]
      sum = cleared +% starts[r][k]
      masks[r][k] = (sum +% carries[k]) & ~cleared
      carries[k] = (cleared & ~sum) >> (word_bits - 1)
    }
  }
}
