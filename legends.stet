// Says what the bits in each lane of a vector stand for, such as the grades of that lane's tree.

pub const lanes = 16

pub type Masks = [u32; lanes]

// Has the bits that stand for each key.
pub type Legend { pub readonly bits: Map<Size, Masks> }

// Bit i of lane k stands for `keys[k][i]`, if that's a key.
internal fn Legend.new(keys: [List<Size?>]) -> Legend {
  var bits = Map<Size, Masks>()
  for lane, own in keys {
    for bit, entry in own {
      if entry is some(key) { bits.get_or_insert(key, [0; lanes])[lane] |= u32(1) << bit }
    }
  }

  Legend { bits }
}

// Adds to each key's count the number of lanes in which one of its bits is set.
internal inline fn Legend.add_counts(self, masks: Masks, edit counts: [Int]) {
  for key, bits in @bits { counts[key] += count_overlaps(masks, bits) }
}

inline fn count_overlaps(masks: Masks, bits: Masks) -> Int {
  var found: u32 = 0
  for k in 0..lanes {
    found |= if masks[k] & bits[k] != 0 { u32(1) << k } else { 0 }
  }

  found.count_ones()
}

test "a lane counts once for each key that it has a bit of" {
  legend = Legend.new([[2, none, 2, 0], [0, 2], [3]])
  var masks = [u32(0xffff_ffff); lanes], counts = [10, 10, 10, 10]
  masks[0] = 0b0111
  masks[2] = 0b0010
  legend.add_counts(masks, edit counts)
  expect counts == [11, 10, 12, 10]
}
