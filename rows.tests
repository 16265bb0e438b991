import random

// Sets one bit without `mark`, which is being tested.
fn set_bit(edit rows: Rows, lane: Size, at: Size) { rows[at / 64][lane] |= u64(1) << (at % 64) }

test "a mask's bits are marked where it lies, even across two rows" {
  start = each(0, 1, 32, 33, 63, 64, 992)
  var marked = blank_rows, expected = blank_rows
  mark(edit marked, Place { lane: 3, start }, 0x8000_0005)
  for bit in [0, 2, 31] { set_bit(edit expected, 3, start + bit) }
  expect marked == expected
}

test "a mask's leftmost survivor is found on either side of a row's end" {
  for start in 32..=64 {
    for survivor in 0..32 {
      var masks = blank_rows, starts = blank_rows, expected = blank_rows
      for at in start..start + survivor { set_bit(edit masks, 7, at) }
      set_bit(edit starts, 7, start)
      set_bit(edit expected, 7, start + survivor)
      keep_leftmost(edit masks, starts, 2, proof_only([]))
      expect masks == expected
    }
  }
}

test "masks that lie end to end each keep just their leftmost survivor" (seed: u64) {
  var rng = random.new(seed), masks = blank_rows, starts = blank_rows, expected = blank_rows
  row_count = 1 + rng.below(max_rows)
  for lane in 0..lanes {
    var start = 0
    while start < row_count * 64 {
      end = min(start + 1 + rng.below(32), row_count * 64)
      survivor = start + rng.below(end - start)
      set_bit(edit starts, lane, start)
      set_bit(edit expected, lane, survivor)
      for at in start..end {
        if at < survivor or (at > survivor and rng.chance(0.5)) { set_bit(edit masks, lane, at) }
      }

      start = end
    }
  }

  keep_leftmost(edit masks, starts, row_count, proof_only([]))
  expect masks == expected
}
