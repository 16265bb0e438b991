// Gives every tree the same shape, so that many can be evaluated in step.
//
// A heap is a full tree, whose nodes are numbered level by level. Node n's branches are the nodes
// 2n + 1 and 2n + 2. A leaf that's above the bottom level is repeated in all the nodes below it.
part proofs/heaps

import ./trees { Question, Tree }

pub const leaf_count = 1 << trees.max_depth
pub const split_count = leaf_count - 1
pub const node_count = split_count + leaf_count

// A split that only repeats a leaf has no question. `grades` lists each of the tree's grades once,
// and bit i of a vote stands for `grades[i]`. So a u32 holds any set of them, however many grades
// the model has.
pub type Heap {
  pub readonly tree: ProofOnly<Tree>,
  pub readonly questions: List<Question?>,
  pub readonly grades: List<Size>,
  pub readonly votes: List<u32>,
} where questions.size == split_count and grades.size <= leaf_count and votes.size == leaf_count
  claim every node, question in @questions { identical(question, question_at(@tree, node)) }
  claim every leaf, vote in @votes { is_vote(vote, @grades, branch(@tree, split_count + leaf)) }
  claim every j in 0..@grades.size {
    every i in 0..j { @grades[i] != @grades[j] }
  }
  claim every grade in @grades { grade < trees.grades_needed(@tree) }
  claim every entry in @questions {
    if entry is some(question) { question.measurement < trees.measurements_needed(@tree) }
  }

// The part of the tree that's at this node.
pub spec fn branch(tree: Tree, node: Int) -> Tree {
  decreases node

  if node <= 0 { return tree }
  parent = branch(tree, (node - 1) / 2)
  :split(_, left, right) = parent else return parent
  if node % 2 == 1 { left } else { right }
}

pub spec fn question_at(tree: Tree, node: Int) -> Question? {
  if branch(tree, node) is :split(question, _, _) { question } else { none }
}

pub spec fn is_vote(vote: u32, grades: [Size], leaf: Tree) -> Bool {
  leaf is :vote(grade)
    and grades.has(grade)
    and every bit in 0..32 { has_bit32(vote, bit) == (grades.get(bit) == grade) }
}

internal fn Heap.new(tree: Tree) -> Heap {
  proved require trees.depth(tree) <= trees.max_depth
  claim identical(result.tree, tree)

  prove every node in 0..node_count { is_within(tree, node) } by { branch_is_within(tree, node) }
  var branches = List<read Tree>(), questions = List<Question?>()
  branches.reserve(node_count)
  questions.reserve(split_count)
  branches.push(tree)
  for node in 0..split_count {
    invariant branches.size == 2 * node + 1 and questions.size == node
    invariant every at, own in branches { identical(own, branch(tree, at)) }

    parent = branches[node]
    if parent is :split(question, left, right) {
      questions.push(question)
      branches.push(left)
      branches.push(right)
    } else {
      questions.push(none)
      branches.push(parent)
      branches.push(parent)
    }
  }

  var grades = List<Size>(), votes = List.filled(leaf_count, u32(0))
  for leaf in 0..leaf_count {
    invariant grades.size <= leaf
      and votes.size == leaf_count
      and every grade in grades { grade < trees.grades_needed(tree) }
    invariant every j in 0..grades.size {
      every i in 0..j { grades[i] != grades[j] }
    }

    invariant every done in 0..leaf {
      is_vote(votes[done], grades, branch(tree, split_count + done))
    }

    :vote(grade) = branches[split_count + leaf] else panic("no tree is deeper than a heap")
    bit = grades.find(grade) else grades.size
    if bit == grades.size { grades.push(grade) }
    votes[leaf] = u32(1) << bit
  }

  Heap { tree: proof_only(tree), questions, grades, votes }
}

test "a shallow leaf fills all the places below it" {
  first = Question { measurement: 4, threshold: 1.0, missing_goes_left: false }
  second = Question { measurement: 2, threshold: 9.0, missing_goes_left: true }
  heap = Heap.new(:split(first, :vote(70), :split(second, :vote(3), :vote(70))))
  expect heap.questions[..3] == [first, none, second]
  expect heap.questions[3..] == List<Question?>.filled(28, none)
  expect heap.grades == [70, 3]
  expect heap.votes == List.filled_by(32, leaf => if 16 <= leaf < 24 { u32(2) } else { 1 })
}
