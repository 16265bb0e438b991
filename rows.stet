// Holds the masks of hundreds of trees in a few vectors, which are called rows.
//
// Lane k of each row carries on from lane k of the row before, so there are eight long strings of
// bits. Masks lie end to end in those, with no gaps, and one may straddle two rows.
part proofs/rows

pub const lanes = 8
pub const word_bits = 64

// This many rows take half of AVX-512's registers.
pub const max_rows = 16

pub type Row = [u64; lanes]
pub type Rows = [Row; max_rows]

pub const blank_row: Row = [0; lanes]
pub const blank_rows: Rows = [blank_row; max_rows]

// Where a tree's mask has its bit 0.
pub data Place { lane: Size, start: Size }

// Claims name a bit of some rows by its cell.
pub data Cell { row: RowIndex, lane: Lane, shift: Shift }
pub type RowIndex = Int where 0 <= it < max_rows
pub type Lane = Int where 0 <= it < lanes
pub type Shift = Int where 0 <= it < word_bits

// How far along its lane the cell is.
pub spec fn Cell.at(self) -> Int { @row * word_bits + @shift }

pub spec fn has(rows: Rows, cell: Cell) -> Bool { has_bit(rows[cell.row][cell.lane], cell.shift) }

// The cell is one of these bits of the mask that's at this place.
pub spec fn Place.covers(self, bits: u32, cell: Cell) -> Bool {
  cell.lane == @lane and has_bit32(bits, cell.at() - @start)
}

// Sets these bits of the mask that's at a place.
pub fn mark(edit rows: Rows, place: Place, bits: u32) {
  claim every cell: Cell {
    has(rows, cell) == (has(old rows, cell) or place.covers(bits, cell))
  }

  (row, shift) = (place.start / word_bits, place.start % word_bits)
  proof shifted_bits(rows[min(row, max_rows - 1)][min(place.lane, lanes - 1)], bits, shift)
  rows[row][place.lane] |= u64(bits) <<% shift
  if shift > 0 {
    overhang = u64(bits) >> (word_bits - shift)
    proof overhanging_bits(rows[min(row + 1, max_rows - 1)][place.lane], bits, shift)
    proof overhanging_bits(0, bits, shift)
    if overhang != 0 { rows[row + 1][place.lane] |= overhang }
  }
}

// Turns each mask's cleared bits into its leftmost survivor. `starts` has each mask's bit 0, and
// adding that carries through the cleared bits to the first one that isn't. Every mask has a
// survivor, so no carry reaches the next mask.
pub inline fn keep_leftmost(edit masks: Rows, starts: Rows, row_count: Size) {
  var carries = [u64(0); lanes]
  for r in 0..max_rows {
    if r >= row_count { break }
    for k in 0..lanes {
      cleared = masks[r][k]
      sum = cleared +% starts[r][k]
      masks[r][k] = (sum +% carries[k]) & ~cleared
      carries[k] = (cleared & ~sum) >> (word_bits - 1)
    }
  }
}
