// Why each lane finds what its tree can reach.
part of overlays

// What an overlay holds.

type Slots = [[Slot; lanes]; split_count]

// The lane has the heap's questions that come before node `end`.
spec fn has_questions(
  heap: Heap,
  lane: Int,
  end: Int,
  slots: Slots,
  thresholds: [Values; split_count],
) -> Bool {
  0 <= lane < lanes and every node, entry in heap.questions {
    if node < end and entry is some(question) {
      slots[node][lane] == question.measurement % page_size
        and identical(thresholds[node][lane], question.threshold)
    }
  }
}

spec fn are_copied(
  forest: [Heap],
  slots: Slots,
  thresholds: [Values; split_count],
  votes: [Masks; leaf_count],
) -> Bool {
  every lane, heap in forest {
    has_questions(heap, lane, split_count, slots, thresholds)
      and every leaf in 0..leaf_count { votes[leaf][lane] == heap.votes[leaf] }
  }
}

spec fn asks(heap: Heap, node: Int, measurement: Int) -> Bool {
  heap.questions.get(node) is some(some(question)) and question.measurement == measurement
}

spec fn are_legends(forest: [Heap], pages: Legend, measurements: Legend, grades: Legend) -> Bool {
  every key: Size {
    every lane in 0..lanes {
      every bit in 0..32 {
        pages.has(lane, bit, key)
            == (lane < forest.size
              and forest[lane].questions.get(bit) is some(some(question))
              and question.measurement / page_size == key)
          and measurements.has(lane, bit, key)
            == (lane < forest.size and asks(forest[lane], bit, key))
          and grades.has(lane, bit, key)
            == (lane < forest.size and forest[lane].grades.get(bit) == key)
      }
    }
  }
}

spec fn have_no_other_keys(
  forest: [Heap],
  pages: Legend,
  measurements: Legend,
  grades: Legend,
) -> Bool {
  (every page, _ in pages.bits {
    any heap in forest { page * page_size < trees.measurements_needed(heap.tree) }
  })
    and (every measurement, _ in measurements.bits {
      any heap in forest { measurement < trees.measurements_needed(heap.tree) }
    })
    and every grade, _ in grades.bits {
      any heap in forest { grade < trees.grades_needed(heap.tree) }
    }
}

proof fn keys_have_counts(overlay: Overlay, measurements: Int, grades: Int) {
  require trees.are_sound(overlay.trees(), measurements, grades)
  claim overlay.pages.stays_below(measurements.ceil_div(page_size))
  claim overlay.measurements.stays_below(measurements) and overlay.grades.stays_below(grades)
}

// Fetching the readings.

// If the node asks about a reading, this is it.
spec fn is_value(heap: Heap, node: Int, value: F32, readings: [F32]) -> Bool {
  if heap.questions.get(node) is some(some(question)) {
    identical(value, walk.reading(readings, question.measurement))
  } else {
    true
  }
}

// The page has been handed to those of its nodes that come before this node and lane.
spec fn Overlay.has_fetched(
  self,
  before: [Values; split_count],
  values: [Values; split_count],
  page: Page,
  nodes: Masks,
  node: Int,
  lane: Int,
) -> Bool {
  every n in 0..split_count {
    every k in 0..lanes {
      is_done = n < node or (n == node and k < lane)
      identical(
        values[n][k],
        if is_done and has_bit32(nodes[k], n) { page[@slots[n][k]] } else { before[n][k] },
      )
    }
  }
}

// A page's nodes are those that ask about one of its readings, and their slots hold those.
proof fn page_has_its_readings(overlay: Overlay, pages: [Page], number: Size, readings: [F32]) {
  require overlay.pages.bits.has(number), number < pages.size, hold(pages, readings)
  require every tree in overlay.trees() { trees.measurements_needed(tree) <= readings.size }
  claim every k, heap in overlay.heaps {
    every node, entry in heap.questions {
      if entry is some(question) {
        is_here = question.measurement / page_size == number
        overlay.pages.has(k, node, number) == is_here
          and (not is_here or is_value(heap, node, pages[number][overlay.slots[node][k]], readings))
      }
    }
  }
}

// Working up from the leaves.

// The bits are just the grades that the branch can reach.
spec fn are_grades(bits: u32, grades: [Size], branch: Tree, readings: [F32]) -> Bool {
  (every bit in 0..32 {
    has_bit32(bits, bit) == (bit < grades.size and reach.can_reach(branch, readings, grades[bit]))
  })
    and every grade: Size {
      if reach.can_reach(branch, readings, grade) { grades.has(grade) }
    }
}

spec fn any_asks(heap: Heap, nodes: u32, measurement: Int) -> Bool {
  any node in 0..32 { has_bit32(nodes, node) and asks(heap, node, measurement) }
}

// The two masks say what can be reached from this node.
spec fn are_reached(heap: Heap, node: Int, readings: [F32], grades: u32, splits: u32) -> Bool {
  opaque

  branch = heaps.branch(heap.tree, node)
  are_grades(grades, heap.grades, branch, readings) and every measurement: Size {
    any_asks(heap, splits, measurement) == reach.doubts(branch, readings, measurement)
  }
}

// The nodes from `first` on are finished, and so are the first lanes of the one before.
spec fn Overlay.has_searched(
  self,
  grades: [Masks; node_count],
  splits: [Masks; node_count],
  readings: [F32],
  first: Int,
  lane_count: Int,
) -> Bool {
  @heaps.size <= lanes and every k, heap in @heaps {
    every node in 0..node_count {
      if node >= first or (node == first - 1 and k < lane_count) {
        are_reached(heap, node, readings, grades[node][k], splits[node][k])
      }
    }
  }
}

proof fn mixed_has_two_bits(bits: u32) {
  claim is_mixed(bits) == any j in 0..32 {
    any i in 0..32 { i < j and has_bit32(bits, i) and has_bit32(bits, j) }
  } by bits
}

proof fn mixed_bits_are_mixed_grades(heap: Heap, bits: u32, branch: Tree, readings: [F32]) {
  require are_grades(bits, heap.grades, branch, readings)
  claim is_mixed(bits) == reach.is_mixed(branch, readings)

  mixed_has_two_bits(bits)
}

proof fn split_joins_its_branches(
  heap: Heap,
  node: Int,
  readings: [F32],
  value: F32,
  threshold: F32,
  left_grades: u32,
  right_grades: u32,
  left_splits: u32,
  right_splits: u32,
) {
  spec grades = join(value, threshold, left_grades, right_grades)
  spec below = join(value, threshold, left_splits, right_splits)
  spec splits = below | if is_mixed(grades) { u32(1) << node } else { 0 }

  require 0 <= node < split_count, is_value(heap, node, value, readings)
  require if heap.questions[node] is some(question) { identical(threshold, question.threshold) }
  require are_reached(heap, 2 * node + 1, readings, left_grades, left_splits)
  require are_reached(heap, 2 * node + 2, readings, right_grades, right_splits)

  claim are_reached(heap, node, readings, grades, splits)

  branch = heaps.branch(heap.tree, node)
  mixed_bits_are_mixed_grades(heap, grades, branch, readings)
  prove every measurement: Size {
    any_asks(heap, splits, measurement)
      == ((is_mixed(grades) and asks(heap, node, measurement))
        or (not (value > threshold) and any_asks(heap, left_splits, measurement))
        or (not (value <= threshold) and any_asks(heap, right_splits, measurement)))
  }
}

// Counting the lanes.

// The lanes that have a key are those of the trees that pass a test.
proof fn lanes_are_trees(
  legend: Legend,
  masks: Masks,
  key: Size,
  forest: [Tree],
  passes: fn(Tree) -> Bool,
) {
  require forest.size <= lanes
  require every k in 0..lanes {
    legend.finds(k, masks[k], key) == (k < forest.size and passes(forest[k]))
  }

  claim legend.lanes_with(masks, key) == forest.count(passes)

  prove every end in 0..=lanes {
    range_list(0, end).count(k => legend.finds(k, legends.lane_of(masks, k), key))
      == forest[..min(end, forest.size)].count(passes)
  }
}

proof fn lanes_count_trees(
  overlay: Overlay,
  readings: [F32],
  grades: Masks,
  sure: Masks,
  splits: Masks,
) {
  spec forest = overlay.trees()

  require every k, heap in overlay.heaps { are_reached(heap, 0, readings, grades[k], splits[k]) }
  require every k in 0..lanes {
    sure[k] == if is_mixed(grades[k]) { 0 } else { grades[k] }
  }

  claim every key: Size {
    overlay.grades.lanes_with(grades, key) == reach.possible_votes(forest, readings, key)
  } by {
    lanes_are_trees(
      overlay.grades,
      grades,
      key,
      forest,
      tree => reach.can_reach(tree, readings, key),
    )
  }

  claim every key: Size {
    overlay.grades.lanes_with(sure, key) == reach.sure_votes(forest, readings, key)
  } by {
    lanes_are_trees(
      overlay.grades,
      sure,
      key,
      forest,
      tree => reach.can_reach(tree, readings, key) and not reach.is_mixed(tree, readings),
    )
  }

  claim every key: Size {
    overlay.measurements.lanes_with(splits, key) == reach.trees_in_doubt(forest, readings, key)
  } by {
    lanes_are_trees(
      overlay.measurements,
      splits,
      key,
      forest,
      tree => reach.doubts(tree, readings, key),
    )
  }

  prove every k, heap in overlay.heaps {
    is_mixed(grades[k]) == reach.is_mixed(heap.tree, readings)
  } by {
    mixed_bits_are_mixed_grades(heap, grades[k], heap.tree, readings)
  }

  prove every key: Size {
    every k in 0..lanes {
      overlay.grades.finds(k, grades[k], key)
          == (k < forest.size and reach.can_reach(forest[k], readings, key))
        and overlay.measurements.finds(k, splits[k], key)
          == (k < forest.size and reach.doubts(forest[k], readings, key))
    }
  }

  prove every key: Size {
    every k in 0..lanes {
      overlay.grades.finds(k, sure[k], key)
        == (k < forest.size
          and reach.can_reach(forest[k], readings, key)
          and not reach.is_mixed(forest[k], readings))
    }
  }
}
