// Finds what each tree can reach when readings are lost, for 16 trees at once, one in each lane.
//
// An overlay lays the trees' heaps over one another, and works up from their leaves. A node can
// reach whatever its open branches can. A lost reading is a NaN here, which is neither above a
// threshold nor at or below it, and so closes neither branch.
import ./heaps { Heap, leaf_count, node_count, split_count }
import ./legends { Legend, Masks, lanes }
import ./trees { Tree }

// As in blocks.stet, one shuffle hands each lane whichever of a page's readings it asks about.
const page_size = 16

type Page = [F32; page_size]
type Slot = u8 where it < page_size
type Values = [F32; lanes]

// In `pages` and `measurements`, bit n stands for what node n asks about. A node that asks nothing
// has the same leaf on both sides, so its slot and threshold don't matter.
pub type Overlay {
  slots: [[Slot; lanes]; split_count],
  thresholds: [Values; split_count],
  votes: [Masks; leaf_count],
  pages: Legend,
  measurements: Legend,
  grades: Legend,
}

// `sure` and `possible` count trees for each grade. For each measurement, `doubts` counts the trees
// that can reach a split on it, from which more than one grade can be reached.
pub data Counts { sure: List<Int>, possible: List<Int>, doubts: List<Int> }

// Puts the trees in overlays, in order.
internal fn lay_out(forest: [Tree]) -> List<Overlay> {
  var overlays = List<Overlay>(), first: Size = 0
  overlays.reserve(forest.size.ceil_div(lanes))
  while first < forest.size {
    end = min(first + lanes, forest.size)
    overlays.push(Overlay.new(forest[first..end].map(tree => Heap.new(tree))))
    first = end
  }

  overlays
}

fn Overlay.new(forest: [Heap]) -> Overlay {
  require forest.size <= lanes

  var slots = [[Slot(0); lanes]; split_count], thresholds = [[F32(0); lanes]; split_count]
  var votes = [[u32(0); lanes]; leaf_count]
  for lane, heap in forest {
    for node, entry in heap.questions {
      question = entry else continue
      slots[node][lane] = Slot(question.measurement % page_size)
      thresholds[node][lane] = question.threshold
    }

    for leaf, vote in heap.votes { votes[leaf][lane] = vote }
  }

  asked = forest.map(heap => heap.questions.map(question => question?.measurement))
  Overlay {
    slots,
    thresholds,
    votes,
    pages: Legend.new(asked.map(own => own.map(page_of))),
    measurements: Legend.new(asked),
    grades: Legend.new(forest.map(heap => heap.grades.map(grade => some(grade)))),
  }
}

fn page_of(measurement: Size?) -> Size? { (try measurement) / page_size }

// Counts what the trees can reach, for an apple whose lost readings are NaNs.
internal simd fn count(overlays: [Overlay], grade_count: Size, readings: [F32]) -> Counts {
  var pages = List.filled(readings.size.ceil_div(page_size), [F32(0); page_size])
  for measurement, value in readings {
    pages[measurement / page_size][measurement % page_size] = value
  }

  var sure = List.filled(grade_count, 0), possible = List.filled(grade_count, 0)
  var doubts = List.filled(readings.size, 0), values = [[F32(0); lanes]; split_count]
  for overlay in overlays {
    overlay.fetch(pages, edit values)
    (grades, splits) = overlay.reach(values)
    overlay.grades.add_counts(unmixed(grades), edit sure)
    overlay.grades.add_counts(grades, edit possible)
    overlay.measurements.add_counts(splits, edit doubts)
  }

  Counts { sure, possible, doubts }
}

// Hands each node the reading that it asks about. Any other node keeps the value that it had.
inline fn Overlay.fetch(self, pages: [Page], edit values: [Values; split_count]) {
  for number, nodes in @pages.bits {
    page = pages[number]
    for node in 0..split_count {
      for k in 0..lanes {
        is_here = nodes[k] & (u32(1) << node) != 0
        values[node][k] = if is_here { page[@slots[node][k]] } else { values[node][k] }
      }
    }
  }
}

// Returns the grades that each tree can reach, and the splits that it can reach from which more
// than one grade can be reached.
inline fn Overlay.reach(self, values: [Values; split_count]) -> (Masks, Masks) {
  var grades = [[u32(0); lanes]; node_count], splits = [[u32(0); lanes]; node_count]
  for leaf in 0..leaf_count { grades[split_count + leaf] = @votes[leaf] }
  for node in reverse 0..split_count {
    for k in 0..lanes {
      (value, threshold) = (values[node][k], @thresholds[node][k])
      reached = join(value, threshold, grades[2 * node + 1][k], grades[2 * node + 2][k])
      below = join(value, threshold, splits[2 * node + 1][k], splits[2 * node + 2][k])
      grades[node][k] = reached
      splits[node][k] = below | if is_mixed(reached) { u32(1) << node } else { 0 }
    }
  }

  (grades[0], splits[0])
}

// Returns the bits of a split's open branches.
inline fn join(value: F32, threshold: F32, left: u32, right: u32) -> u32 {
  (if value > threshold { 0 } else { left }) | (if value <= threshold { 0 } else { right })
}

inline fn is_mixed(grades: u32) -> Bool { grades & (grades -% 1) != 0 }

// Empties the lanes that have more than one grade.
inline fn unmixed(grades: Masks) -> Masks {
  var only = [u32(0); lanes]
  for k in 0..lanes {
    only[k] = if is_mixed(grades[k]) { 0 } else { grades[k] }
  }

  only
}
