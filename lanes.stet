// What blocks.stet and overlays.stet share. Both put a tree in each lane of a vector, and hold an
// apple in pages, so that one shuffle can hand each lane whichever of a page's readings its tree
// asks about.
import ./walk

// This many F32s or u32s fill one of AVX-512's vectors.
pub const lanes = 16

pub type Lane = Int where 0 <= it < lanes
pub type Masks = [u32; lanes]

// Puts an apple's readings in pages of this size, and fills the last one with zeros.
internal inline fn in_pages<size>(apple: [F32]) -> List<[F32; size]> {
  claim result.size == apple.size.ceil_div(size) and hold(result, apple)

  var pages = List.filled(apple.size.ceil_div(size), [F32(0); size])
  for measurement, value in apple { pages[measurement / size][measurement % size] = value }

  pages
}

// The pages have all of the apple's readings, in order.
pub spec fn hold<size>(pages: [[F32; size]], apple: [F32]) -> Bool {
  apple.size <= pages.size * size and every page in 0..pages.size {
    every slot in 0..size {
      identical(pages[page][slot], walk.reading(apple, page * size + slot))
    }
  }
}
