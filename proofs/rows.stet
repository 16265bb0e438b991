// Why a mask's bits land in the right cells, and one addition finds each mask's leftmost survivor.
part of rows

// The addition carries into this bit of the lane.
spec fn is_carried(leads: [Lead], lane: Int, at: Int) -> Bool {
  any lead in leads { lead.lane == lane and lead.start < at <= lead.survivor }
}

// The word has just the survivors that lie in this row and lane.
spec fn has_survivors(word: u64, leads: [Lead], row: Int, lane: Int) -> Bool {
  every shift in 0..word_bits {
    has_bit(word, shift) == survives_at(leads, lane, row * word_bits + shift)
  }
}

// The bits that `cleared + starts + carry` carries into.
spec fn carried_bits(cleared: u64, starts: u64, carry: u64) -> u64 {
  (cleared +% starts +% carry) ^ cleared ^ starts
}

proof fn carries_ripple(cleared: u64, starts: u64, carry: u64) {
  spec carried = carried_bits(cleared, starts, carry)
  spec total = cleared +% starts +% carry

  require carry <= 1

  claim has_bit(carried, 0) == (carry == 1)
  claim every j in 0..63 {
    has_bit(carried, j + 1)
      == ((has_bit(cleared, j) and has_bit(starts, j))
        or (has_bit(carried, j) and (has_bit(cleared, j) or has_bit(starts, j))))
  } by bits

  claim every j in 0..64 {
    has_bit(total & ~cleared, j)
      == (not has_bit(cleared, j) and has_bit(starts, j) != has_bit(carried, j))
  } by bits
}

// The carry out of a word ignores the carry into it, which never gets that far.
proof fn carry_out(cleared: u64, starts: u64, carry: u64) {
  spec carried = carried_bits(cleared, starts, carry)

  require carry <= 1
  require every j in 0..64 { not (has_bit(carried, j) and has_bit(starts, j)) }
  require carry == 0 or any j in 0..32 { not has_bit(cleared, j) }

  claim (cleared & ~(cleared +% starts)) >> 63
    == Int(has_bit(cleared, 63) and (has_bit(starts, 63) or has_bit(carried, 63))) by bits
}

proof fn bit_step(leads: [Lead], cleared: Rows, starts: Rows, row_count: Int, cell: Cell) {
  spec is_reached = has(starts, cell) or is_carried(leads, cell.lane, cell.at())

  require are_leads(leads, cleared, starts, row_count)

  claim not (has(starts, cell) and is_carried(leads, cell.lane, cell.at()))
  claim is_carried(leads, cell.lane, cell.at() + 1) == (is_reached and has(cleared, cell))
  claim survives_at(leads, cell.lane, cell.at()) == (is_reached and not has(cleared, cell))
}

proof fn word_step(
  leads: [Lead],
  masks: Rows,
  starts: Rows,
  row_count: Int,
  r: RowIndex,
  k: Lane,
  carry: u64,
) {
  spec cleared = masks[r][k]
  spec sum = cleared +% starts[r][k]

  require are_leads(leads, masks, starts, row_count)
  require carry == Int(is_carried(leads, k, r * word_bits))

  claim has_survivors((sum +% carry) & ~cleared, leads, r, k)
  claim (cleared & ~sum) >> 63 == Int(is_carried(leads, k, (r + 1) * word_bits))

  first = r * word_bits
  prove every j in 0..64 {
    is_reached = has_bit(starts[r][k], j) or is_carried(leads, k, first + j)
    not (has_bit(starts[r][k], j) and is_carried(leads, k, first + j))
      and is_carried(leads, k, first + j + 1) == (is_reached and has_bit(cleared, j))
      and survives_at(leads, k, first + j) == (is_reached and not has_bit(cleared, j))
  } by {
    bit_step(leads, masks, starts, row_count, Cell { row: r, lane: k, shift: j })
  }

  carries_ripple(cleared, starts[r][k], carry)
  prove every j in 0..64 {
    has_bit(carried_bits(cleared, starts[r][k], carry), j) == is_carried(leads, k, first + j)
  }

  if leads.first_where(lead => lead.lane == k and lead.start < first <= lead.survivor)
      is some(lead) {
    prove not has(masks, Cell { row: r, lane: k, shift: lead.survivor - first })
    prove not has_bit(cleared, lead.survivor - first)
  }

  carry_out(cleared, starts[r][k], carry)
}
