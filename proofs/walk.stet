// Why a walk votes for its leaf's grade, and why the trees' votes add up.
part of walk

pub proof fn votes_are_their_leaves(forest: [Tree], apple: [F32], leaves: [Int]) {
  require leaves == forest.map(tree => leaf(tree, apple))
  claim every grade: Int {
    votes_for(forest, apple, grade)
      == range_list(0, leaves.size).count(at => leaf_grades(forest[at])[leaves[at]] == grade)
  }

  prove every tree in forest { vote(tree, apple) == leaf_grades(tree)[leaf(tree, apple)] } by {
    vote_is_its_leafs(tree, apple)
  }
}

proof fn vote_is_its_leafs(tree: Tree, apple: [F32]) {
  claim vote(tree, apple) == leaf_grades(tree)[leaf(tree, apple)]
}

proof fn vote_is_a_grade(tree: Tree, apple: [F32]) {
  claim vote(tree, apple) < trees.grades_needed(tree)
}

// A tally has one vote from each tree, if it has a count for each of their grades.
pub proof fn votes_add_up(votes: [Int], forest: [Tree], apple: [F32]) {
  require every tree in forest { trees.grades_needed(tree) <= votes.size }
  require every grade, count in votes { count == votes_for(forest, apple, grade) }
  claim votes.sum() == forest.size

  prove every tree in forest { vote(tree, apple) < votes.size } by { vote_is_a_grade(tree, apple) }

  first_grades_add_up(votes, forest, apple)
}

proof fn first_grades_add_up(votes: [Int], forest: [Tree], apple: [F32]) {
  require every grade, count in votes { count == votes_for(forest, apple, grade) }
  claim votes.sum() == forest.count(tree => vote(tree, apple) < votes.size)
  decreases votes.size

  if votes.size > 0 { first_grades_add_up(votes[..votes.size - 1], forest, apple) }
}
