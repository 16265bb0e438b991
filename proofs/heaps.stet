// Why a heap has room for all of a tree.
part of heaps

// How many splits lie above this node.
spec fn level(node: Int) -> Int { [1, 3, 7, 15, 31].count(first => first <= node) }

// The branch at this node ends inside the heap, and names nothing that the whole tree doesn't.
spec fn is_within(tree: Tree, node: Int) -> Bool {
  own = branch(tree, node)
  level(node) + trees.depth(own) <= trees.max_depth
    and trees.measurements_needed(own) <= trees.measurements_needed(tree)
    and trees.grades_needed(own) <= trees.grades_needed(tree)
}

proof fn branch_is_within(tree: Tree, node: Int) {
  require trees.depth(tree) <= trees.max_depth, 0 <= node < node_count
  claim is_within(tree, node)
  decreases node

  if node > 0 { branch_is_within(tree, (node - 1) / 2) }
}
