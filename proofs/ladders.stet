// Why two vector comparisons find a value's rank.
part of ladders

// The number at this place on a ladder, counted from the top.
spec fn entry(thresholds: [F32], at: Int) -> F32 {
  if at == 0 { F32.infinity() } else { thresholds.get(at - 1) else F32.nan() }
}

// The ladder's pivots and rungs have its thresholds.
spec fn Ladder.is_built(self, rungs: [Rung]) -> Bool {
  last_rung = (@thresholds.size + 1) / rung_size
  @thresholds.size <= max_thresholds
    and go_down(@thresholds)
    and @first_rung + last_rung < rungs.size
    and (every p in 0..pivot_count {
      identical(@pivots[p], entry(@thresholds, p * rung_size + rung_size - 1))
    })
    and (every r in @first_rung..@first_rung + last_rung + 1 {
      is_rung(rungs[r], @thresholds, r - @first_rung)
    })
}

spec fn is_rung(rung: Rung, thresholds: [F32], r: Int) -> Bool {
  every k in 0..rung_size { identical(rung[k], entry(thresholds, r * rung_size + k)) }
}

// The value is at or below the first `count` numbers, and no others.
spec fn is_under(numbers: [F32], value: F32, count: Int) -> Bool {
  every k in 0..numbers.size { (value <= numbers[k]) == (k < count) }
}

proof fn rank_splits_in_two(ladder: Ladder, rungs: [Rung], value: F32) {
  spec place = rank(ladder.thresholds, value)

  require ladder.is_built(rungs)

  claim is_under(ladder.pivots, value, place / rung_size)
  claim is_under(rungs[ladder.first_rung + place / rung_size], value, place % rung_size)

  rank_settles(ladder.thresholds, value)
}
