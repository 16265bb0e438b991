// Says what the bits in each lane of a vector stand for, such as the grades of that lane's tree.
import ./lanes { Masks, lanes }

// Has the bits that stand for each key.
pub type Legend { pub readonly bits: Map<Size, Masks> }

pub spec fn Legend.has(self, lane: Int, bit: Int, key: Int) -> Bool {
  0 <= lane < lanes and @bits.get(key) is some(masks) and has_bit32(masks[lane], bit)
}

// One of the bits that are set in this lane's mask stands for the key.
pub spec fn Legend.finds(self, lane: Int, mask: u32, key: Int) -> Bool {
  any bit in 0..32 { has_bit32(mask, bit) and @has(lane, bit, key) }
}

pub spec fn Legend.lanes_with(self, masks: Masks, key: Int) -> Int {
  range_list(0, lanes).count(k => @finds(k, lane_of(masks, k), key))
}

pub spec fn is_listed(keys: [List<Size?>], lane: Int, bit: Int, key: Int) -> Bool {
  keys.get(lane) is some(own) and own.get(bit) is some(some(listed)) and listed == key
}

pub spec fn Legend.stays_below(self, limit: Int) -> Bool {
  every key, _ in @bits { key < limit }
}

// Bit i of lane k stands for `keys[k][i]`, if that's a key.
internal fn Legend.new(keys: [List<Size?>]) -> Legend {
  proved require keys.size <= lanes and every own in keys { own.size <= 32 }
  claim every key: Size {
    every lane in 0..lanes {
      every bit in 0..32 {
        result.has(lane, bit, key) == is_listed(keys, lane, bit, key)
      }
    }
  }

  claim every key, _ in result.bits {
    any own in keys { own.has(some(key)) }
  }

  var legend = Legend { bits: Map() }
  for lane, own in keys {
    invariant legend.lists(keys, lane, 0)

    for bit, entry in own {
      invariant legend.lists(keys, lane, bit)

      if entry is some(key) {
        legend.bits.get_or_insert(key, [0; lanes])[lane] |= u32(1) << bit
      }
    }
  }

  legend
}

// It has the keys of the lanes before this one, and of this lane's bits before this one.
spec fn Legend.lists(self, keys: [List<Size?>], lane: Int, bit: Int) -> Bool {
  (every key, _ in @bits {
    any own in keys { own.has(some(key)) }
  })
    and every key: Size {
      every k in 0..lanes {
        every b in 0..32 {
          @has(k, b, key) == (is_listed(keys, k, b, key) and (k < lane or (k == lane and b < bit)))
        }
      }
    }
}

// Adds to each key's count the number of lanes in which one of its bits is set.
internal inline fn Legend.add_counts(self, masks: Masks, edit counts: [Int]) {
  proved require @stays_below(counts.size) and every count in counts { 0 <= count <= 1 << 60 }
  claim every key, count in counts { count == (old counts)[key] + @lanes_with(masks, key) }

  for key, bits in @bits {
    invariant every other, count in counts {
      count
        == (old counts)[other]
          + if @bits.has(other) and not _rest.has(other) { @lanes_with(masks, other) } else { 0 }
    }

    prove every k in 0..lanes { @finds(k, masks[k], key) == (masks[k] & bits[k] != 0) } by {
      overlap_has_a_bit(masks[k], bits[k])
    }

    counts[key] += count_overlaps(masks, bits)
  }
}

pub spec fn lane_of(masks: Masks, lane: Int) -> u32 { masks.get(lane) else 0 }

proof fn overlap_has_a_bit(a: u32, b: u32) {
  claim (a & b != 0) == any bit in 0..32 { has_bit32(a, bit) and has_bit32(b, bit) }
}

inline fn count_overlaps(masks: Masks, bits: Masks) -> Int {
  claim result == range_list(0, lanes).count(k => lane_of(masks, k) & lane_of(bits, k) != 0)

  var found: u32 = 0
  for k in 0..lanes {
    invariant found < 1 << k
    invariant found.count_ones()
      == range_list(0, k).count(j => lane_of(masks, j) & lane_of(bits, j) != 0)

    found |= if masks[k] & bits[k] != 0 { u32(1) << k } else { 0 }
  }

  found.count_ones()
}

test "a lane counts once for each key that it has a bit of" {
  legend = Legend.new([[2, none, 2, 0], [0, 2], [3]])
  var masks = [u32(0xffff_ffff); lanes], counts = [10, 10, 10, 10]
  masks[0] = 0b0111
  masks[2] = 0b0010
  legend.add_counts(masks, edit counts)
  expect counts == [11, 10, 12, 10]
}
