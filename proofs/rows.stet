// Why a mask's bits land in the right cells.
part of rows

proof fn shifted_bits(word: u64, bits: u32, shift: Int) {
  require 0 <= shift < 64
  claim every j in 0..64 {
    has_bit(word | (u64(bits) <<% shift), j) == (has_bit(word, j) or has_bit32(bits, j - shift))
  }
}

proof fn overhanging_bits(word: u64, bits: u32, shift: Int) {
  require 0 < shift < 64
  claim every j in 0..64 {
    has_bit(word | (u64(bits) >> (64 - shift)), j)
      == (has_bit(word, j) or has_bit32(bits, j + 64 - shift))
  }
}
