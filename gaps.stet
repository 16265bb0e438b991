// Builds a model's stand-ins into its trees, so that they cost nothing when an apple is graded.
//
// A split always sends a stand-in the same way. So it only has to send a missing reading that way
// too, which `or missing` can already say.
import ./trees { Question, Tree }
import ./walk

// Has each split send a missing reading the way that its stand-in goes, if it has one.
internal fn route(edit tree: Tree, stand_ins: [F32?]) {
  proved require trees.measurements_needed(tree) <= stand_ins.size
  claim identical(tree, routed(old tree, stand_ins))

  :split(question, left, right) = edit tree else return
  if stand_ins[question.measurement] is some(stand_in) {
    question.missing_goes_left = stand_in <= question.threshold
  }

  route(edit left, stand_ins)
  route(edit right, stand_ins)
}

pub spec fn routed(tree: Tree, stand_ins: [F32?]) -> Tree {
  claim trees.leaf_count(result) == trees.leaf_count(tree)
  claim trees.depth(result) == trees.depth(tree)
  claim trees.measurements_needed(result) == trees.measurements_needed(tree)
  claim trees.grades_needed(result) == trees.grades_needed(tree)

  :split(question, left, right) = tree else return tree
  missing_goes_left = if stand_ins.get(question.measurement) is some(some(stand_in)) {
    stand_in <= question.threshold
  } else {
    question.missing_goes_left
  }

  :split(
    Question { ..question, missing_goes_left },
    routed(left, stand_ins),
    routed(right, stand_ins),
  )
}

pub spec fn are_finite(stand_ins: [F32?]) -> Bool {
  every stand_in in stand_ins {
    if stand_in is some(number) { number.is_finite() }
  }
}

// An apple goes down a routed tree as it would go down the written one with its stand-ins.
pub proof fn routing_fills_gaps(tree: Tree, stand_ins: [F32?], apple: [F32]) {
  require are_finite(stand_ins) and apple.size == stand_ins.size
  claim walk.leaf(routed(tree, stand_ins), apple) == walk.leaf(tree, walk.filled(stand_ins, apple))
  claim walk.vote(routed(tree, stand_ins), apple) == walk.vote(tree, walk.filled(stand_ins, apple))
}
