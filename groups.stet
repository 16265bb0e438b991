// Holds the measurements of a few apples that are graded together, in pages of eight. One shuffle
// instruction can hand each vector lane whichever of a page's measurements its tree asks about.

const page_size = 8

pub type Slot = u8 where it < page_size

// `pages[p][a]` is page p of the apple at place a.
pub type Group<n> { pub readonly pages: List<[[F32; page_size]; n]> }

// Returns a measurement's page, and its slot there.
pub fn locate(measurement: Size) -> (Size, Slot) {
  (measurement / page_size, Slot(measurement % page_size))
}

pub fn Group.new(measurement_count: Size) -> Group<n> {
  Group { pages: List.filled(measurement_count.ceil_div(page_size), [[F32(0); page_size]; n]) }
}

pub fn alone(apple: [F32]) -> Group<1> {
  var group = Group<1>.new(apple.size)
  group.put(0, apple)
  group
}

pub fn Group.put(edit self, place: Size, apple: [F32]) {
  for measurement, value in apple {
    (page, slot) = locate(measurement)
    @pages[page][place][slot] = value
  }
}

pub inline fn Group.has_missing(self) -> Bool {
  @pages.any(apples => apples.any(page => page.any(value => value.is_nan())))
}
