// Finds what each tree can reach when readings are lost, for 16 trees at once, one in each lane.
//
// An overlay lays the trees' heaps over one another, and works up from their leaves. A node can
// reach whatever its open branches can. A lost reading is a NaN here, which is neither above a
// threshold nor at or below it, and so closes neither branch.
part proofs/overlays

import ./heaps { Heap, leaf_count, node_count, split_count }
import ./lanes { Masks, hold, in_pages, lanes }
import ./legends { Legend }
import ./reach
import ./trees { Tree }
import ./walk

// Each page takes a pass over all of an overlay's nodes, so few pages matter most, and AVX-512's
// shuffle picks from 16 readings. With the blocks' eight, it would be about a third slower.
const page_size = 16

type Page = [F32; page_size]
type Slot = u8 where it < page_size
type Values = [F32; lanes]

// In `pages` and `measurements`, bit n stands for what node n asks about. A node that asks nothing
// has the same leaf on both sides, so its slot and threshold don't matter.
pub type Overlay {
  heaps: ProofOnly<List<Heap>>,  // Only claims need these.
  slots: [[Slot; lanes]; split_count],
  thresholds: [Values; split_count],
  votes: [Masks; leaf_count],
  pages: Legend,
  measurements: Legend,
  grades: Legend,
}
  claim @heaps.size <= lanes and are_copied(@heaps, @slots, @thresholds, @votes)
  claim are_legends(@heaps, @pages, @measurements, @grades)
  claim have_no_other_keys(@heaps, @pages, @measurements, @grades)

pub spec fn Overlay.trees(self) -> List<Tree> { @heaps.map(heap => heap.tree) }

pub spec fn trees_of(overlays: [Overlay]) -> List<Tree> {
  overlays.flat_map(overlay => overlay.trees())
}

// `sure` and `possible` count trees for each grade. For each measurement, `doubts` counts the trees
// that can reach a split on it, from which more than one grade can be reached.
pub data Counts { sure: List<Int>, possible: List<Int>, doubts: List<Int> }

pub spec fn Counts.are_for(self, forest: [Tree], readings: [F32]) -> Bool {
  @sure.size == @possible.size
    and @doubts.size == readings.size
    and (every grade, count in @sure { count == reach.sure_votes(forest, readings, grade) })
    and (every grade, count in @possible { count == reach.possible_votes(forest, readings, grade) })
    and every at, count in @doubts { count == reach.trees_in_doubt(forest, readings, at) }
}

// Puts the trees in overlays, in order.
internal fn lay_out(forest: [Tree]) -> List<Overlay> {
  proved require every tree in forest { trees.depth(tree) <= trees.max_depth }
  claim identical(trees_of(result), forest)

  var overlays = List<Overlay>(), first: Size = 0
  overlays.reserve(forest.size.ceil_div(lanes))
  while first < forest.size {
    end = min(first + lanes, forest.size)
    overlays.push(Overlay.new(forest[first..end].map(tree => Heap.new(tree))))
    first = end
  }

  overlays
}

fn Overlay.new(forest: [Heap]) -> Overlay {
  require forest.size <= lanes
  claim identical(result.heaps, forest)

  var slots = [[Slot(0); lanes]; split_count], thresholds = [[F32(0); lanes]; split_count]
  var votes = [[u32(0); lanes]; leaf_count]
  for lane, heap in forest {
    invariant are_copied(forest[..lane], slots, thresholds, votes)

    for node, entry in heap.questions {
      question = entry else continue
      slots[node][lane] = Slot(question.measurement % page_size)
      thresholds[node][lane] = question.threshold
    }

    for leaf, vote in heap.votes { votes[leaf][lane] = vote }
  }

  asked = forest.map(heap => heap.questions.map(question => question?.measurement))
  Overlay {
    heaps: proof_only(forest),
    slots,
    thresholds,
    votes,
    pages: Legend.new(asked.map(own => own.map(page_of))),
    measurements: Legend.new(asked),
    grades: Legend.new(forest.map(heap => heap.grades.map(grade => some(grade)))),
  }
}

fn page_of(measurement: Size?) -> Size? { (try measurement) / page_size }

// Counts what the trees can reach, for an apple whose lost readings are NaNs.
internal simd fn count(overlays: [Overlay], grade_count: Size, readings: [F32]) -> Counts {
  proved require trees.are_sound(trees_of(overlays), readings.size, grade_count)
  proved require trees_of(overlays).size <= 1 << 56
  claim result.sure.size == result.possible.size == grade_count
    and result.doubts.size == readings.size
  claim result.are_for(trees_of(overlays), readings)

  pages = in_pages<page_size>(readings)
  var counts = Counts {
    sure: List.filled(grade_count, 0),
    possible: List.filled(grade_count, 0),
    doubts: List.filled(readings.size, 0),
  }

  var values = [[F32(0); lanes]; split_count]
  for done, overlay in overlays {
    invariant counts.sure.size == grade_count
      and counts.are_for(trees_of(overlays[..done]), readings)

    proof keys_have_counts(overlay, readings.size, grade_count)
    overlay.fetch(pages, edit values, readings)
    (grades, splits) = overlay.search(values, readings)
    sure = unmixed(grades)
    proof lanes_count_trees(overlay, readings, grades, sure, splits)
    overlay.grades.add_counts(sure, edit counts.sure)
    overlay.grades.add_counts(grades, edit counts.possible)
    overlay.measurements.add_counts(splits, edit counts.doubts)
  }

  counts
}

// Hands each node the reading that it asks about. Any other node keeps the value that it had. Only
// the claims read `_readings`.
inline fn Overlay.fetch(self, pages: [Page], edit values: [Values; split_count], _readings: [F32]) {
  proved require @pages.stays_below(pages.size) and hold(pages, _readings)
  proved require every tree in @trees() { trees.measurements_needed(tree) <= _readings.size }
  claim every k, heap in @heaps {
    every node in 0..split_count { is_value(heap, node, values[node][k], _readings) }
  }

  for number, nodes in @pages.bits {
    invariant every k, heap in @heaps {
      every node in 0..split_count {
        (heap.questions[node] is some(question) and _rest.has(question.measurement / page_size))
          or is_value(heap, node, values[node][k], _readings)
      }
    }

    proof page_has_its_readings(self, pages, number, _readings)
    spec before = values
    page = pages[number]
    for node in 0..split_count {
      for k in 0..lanes {
        invariant @has_fetched(before, values, page, nodes, node, k)

        is_here = nodes[k] & (u32(1) << node) != 0
        values[node][k] = if is_here { page[@slots[node][k]] } else { values[node][k] }
      }
    }
  }
}

// Returns the grades that each tree can reach, and the splits that it can reach from which more
// than one grade can be reached.
inline fn Overlay.search(self, values: [Values; split_count], _readings: [F32]) -> (Masks, Masks) {
  proved require every k, heap in @heaps {
    every node in 0..split_count { is_value(heap, node, values[node][k], _readings) }
  }

  claim every k, heap in @heaps { are_reached(heap, 0, _readings, result.0[k], result.1[k]) }

  var grades = [[u32(0); lanes]; node_count], splits = [[u32(0); lanes]; node_count]
  for leaf in 0..leaf_count { grades[split_count + leaf] = @votes[leaf] }

  // The search starts from the leaves, each of which reaches just its own vote.
  prove every k, heap in @heaps {
    every leaf in 0..leaf_count {
      are_reached(heap, split_count + leaf, _readings, @votes[leaf][k], 0)
    }
  }

  for node in reverse 0..split_count {
    // Every node after this one is done, in all lanes.
    invariant @has_searched(grades, splits, _readings, node, 0)

    for k in 0..lanes {
      invariant @has_searched(grades, splits, _readings, node + 1, k)

      proof if k < @heaps.size {
        split_joins_its_branches(
          @heaps[k],
          node,
          _readings,
          values[node][k],
          @thresholds[node][k],
          grades[2 * node + 1][k],
          grades[2 * node + 2][k],
          splits[2 * node + 1][k],
          splits[2 * node + 2][k],
        )
      }

      (value, threshold) = (values[node][k], @thresholds[node][k])
      reached = join(value, threshold, grades[2 * node + 1][k], grades[2 * node + 2][k])
      below = join(value, threshold, splits[2 * node + 1][k], splits[2 * node + 2][k])
      grades[node][k] = reached
      splits[node][k] = below | if is_mixed(reached) { u32(1) << node } else { 0 }
    }
  }

  (grades[0], splits[0])
}

// Returns the bits of a split's open branches.
inline fn join(value: F32, threshold: F32, left: u32, right: u32) -> u32 {
  (if value > threshold { 0 } else { left }) | (if value <= threshold { 0 } else { right })
}

inline fn is_mixed(grades: u32) -> Bool { grades & (grades -% 1) != 0 }

// Empties the lanes that have more than one grade.
inline fn unmixed(grades: Masks) -> Masks {
  claim every k in 0..lanes {
    result[k] == if is_mixed(grades[k]) { 0 } else { grades[k] }
  }

  var only = [u32(0); lanes]
  for k in 0..lanes {
    only[k] = if is_mixed(grades[k]) { 0 } else { grades[k] }
  }

  only
}
