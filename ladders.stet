// Compares a measurement with the thresholds of hundreds of trees, in two vector steps.
//
// A ladder lists infinity and then its thresholds, from the top down, in rungs of sixteen. A
// value's rank is how many of those it's at or below, so it settles every split on the ladder. Only
// a missing measurement has rank 0, since a NaN isn't at or below anything.
part proofs/ladders

import ./walk

const rung_size = 16
const pivot_count = 32

// There's a rung for each count of pivots, even 0, and the last rung can't be full.
pub const max_thresholds = (pivot_count + 1) * rung_size - 2

// Spare lanes are NaNs, which add nothing to a rank.
type Rung = [F32; rung_size]

// A pivot is the lowest number on a rung, so one comparison with it stands for the whole rung.
type Ladder {
  pivots: [F32; pivot_count],
  measurement: Size,
  first_rung: u32,
  thresholds: ProofOnly<List<F32>>,
}

// The ladders keep their rungs in one list. A step is a rank that's counted from the top of that.
pub type Ladders { ladders: List<Ladder> = [], rungs: List<Rung> = [] }
  claim every ladder in @ladders { ladder.is_built(@rungs) }

// What claims know of a ladder. `first_step` is the step of its rank 0.
pub spec data Listing { measurement: Int, thresholds: List<F32>, first_step: Int }

pub spec fn Ladders.listings(self) -> List<Listing> {
  @ladders.map(ladder => Listing {
    measurement: ladder.measurement,
    thresholds: ladder.thresholds,
    first_step: ladder.first_rung * rung_size,
  })
}

pub spec fn go_down(thresholds: [F32]) -> Bool {
  every j in 0..thresholds.size {
    every i in 0..j + 1 { thresholds[i] >= thresholds[j] }
  }
}

pub spec fn rank(thresholds: [F32], value: F32) -> Int {
  claim 0 <= result <= thresholds.size + 1

  if value.is_nan() { 0 } else { 1 + thresholds.count(threshold => value <= threshold) }
}

pub spec fn Listing.step(self, apple: [F32]) -> Int {
  @first_step + rank(@thresholds, walk.reading(apple, @measurement))
}

// A rank says how the value compares with each threshold.
pub proof fn rank_settles(thresholds: [F32], value: F32) {
  require go_down(thresholds)
  claim every i in 0..thresholds.size {
    (value <= thresholds[i]) == (i + 1 < rank(thresholds, value))
  }
}

pub fn Ladders.new() -> Ladders { Ladders {} }

pub fn Ladders.count(self) -> Size { @ladders.size }

// The step of the next ladder's rank 0.
pub fn Ladders.step_count(self) -> Int { @rungs.size * rung_size }

// The same for claims, since a `proved require` mustn't call code.
pub spec fn Ladders.next_step(self) -> Int { @rungs.size * rung_size }

// The thresholds go from the highest to the lowest.
internal fn Ladders.add(edit self, measurement: Size, thresholds: [F32]) {
  require thresholds.size <= max_thresholds
  proved require go_down(thresholds) and @next_step() < 1 << 32
  claim identical(
    @listings(),
    (old self).listings()
      + [Listing { measurement, thresholds, first_step: (old self).next_step() }],
  )
  claim 2 <= @next_step() - (old self).next_step() - thresholds.size < 2 + rung_size

  var ladder = Ladder {
    pivots: [F32.nan(); pivot_count],
    measurement,
    first_rung: u32(@rungs.size),
    thresholds: proof_only(thresholds),
  }

  var rung = [F32.nan(); rung_size]
  rung[0] = F32.infinity()
  for index, threshold in thresholds {
    invariant (old @rungs).is_prefix_of(@rungs)
      and @rungs.size == old @rungs.size + (index + 1) / rung_size
    invariant every r in old @rungs.size..@rungs.size {
      is_rung(@rungs[r], thresholds, r - old @rungs.size)
    }

    invariant is_rung(rung, thresholds[..index], (index + 1) / rung_size)
    invariant every p in 0..pivot_count {
      identical(ladder.pivots[p], entry(thresholds[..index], p * rung_size + rung_size - 1))
    }

    at = index + 1
    rung[at % rung_size] = threshold
    if at % rung_size == rung_size - 1 {
      ladder.pivots[at / rung_size] = threshold
      @rungs.push(rung)
      rung = [F32.nan(); rung_size]
    }
  }

  @rungs.push(rung)
  @ladders.push(ladder)
}

// Returns the step that an apple reaches on one of the ladders.
internal inline fn Ladders.climb(self, which: Size, apple: [F32]) -> Int {
  require which < @ladders.size
  proved require @listings()[which].measurement < apple.size
  claim result == @listings()[which].step(apple)

  ladder = @ladders[which]
  value = apple[ladder.measurement]
  proof rank_splits_in_two(ladder, @rungs, value)
  rung = Int(ladder.first_rung) + count_at_or_above(ladder.pivots, value)
  rung * rung_size + count_at_or_above(@rungs[rung], value)
}

inline fn count_at_or_above<n>(thresholds: [F32; n], value: F32) -> Int {
  claim every count in 0..n + 1 {
    if is_under(thresholds, value, count) { result == count }
  }

  var found: u32 = 0
  for k in 0..n {
    invariant every j in 0..32 { has_bit32(found, j) == (j < k and value <= thresholds[j]) }

    found |= if value <= thresholds[k] { u32(1) << k } else { 0 }
  }

  found.count_ones()
}

test "a value's step counts the thresholds that it's at or below, and a missing one's is the first" {
  size = each(0, 1, 14, 15, 16, 31, 510, 511, 512, max_thresholds)
  var ladders = Ladders.new()
  ladders.add(0, [7.0])
  first = ladders.step_count()
  ladders.add(1, List.filled_by(size, at => F32(-at)))

  expect ladders.climb(1, [0.0, F32.nan()]) == first
  expect ladders.climb(1, [0.0, F32.infinity()]) == first + 1
  expect ladders.climb(1, [0.0, -F32.infinity()]) == first + 1 + size < ladders.step_count()
  for at in 0..size {
    expect ladders.climb(1, [0.0, F32(-at) + 0.5]) == first + 1 + at
    expect ladders.climb(1, [0.0, F32(-at)]) == first + 2 + at
  }
}
