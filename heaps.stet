// Gives every tree the same shape, so that many can be evaluated in step.
//
// A heap is a full tree, whose nodes are numbered level by level. Node n's branches are the nodes
// 2n + 1 and 2n + 2. A leaf that's above the bottom level is repeated in all the nodes below it.
import ./trees { Question, Tree }

pub const leaf_count = 1 << trees.max_depth
pub const split_count = leaf_count - 1
pub const node_count = split_count + leaf_count

// A split that only repeats a leaf has no question. `grades` lists each of the tree's grades once,
// and bit i of a vote stands for `grades[i]`. So a u32 holds any set of them, however many grades
// the model has.
pub data Heap { questions: List<Question?>, grades: List<Size>, votes: List<u32> }

internal fn Heap.new(tree: Tree) -> Heap {
  var branches = List<read Tree>(), questions = List<Question?>()
  branches.reserve(node_count)
  questions.reserve(split_count)
  branches.push(tree)
  for node in 0..split_count {
    branch = branches[node]
    if branch is :split(question, left, right) {
      questions.push(question)
      branches.push(left)
      branches.push(right)
    } else {
      questions.push(none)
      branches.push(branch)
      branches.push(branch)
    }
  }

  var grades = List<Size>(), votes = List.filled(leaf_count, u32(0))
  for leaf in 0..leaf_count {
    :vote(grade) = branches[split_count + leaf] else panic("no tree is deeper than a heap")
    bit = grades.find(grade) else grades.size
    if bit == grades.size { grades.push(grade) }
    votes[leaf] = u32(1) << bit
  }

  Heap { questions, grades, votes }
}

test "a shallow leaf fills all the places below it" {
  first = Question { measurement: 4, threshold: 1.0, missing_goes_left: false }
  second = Question { measurement: 2, threshold: 9.0, missing_goes_left: true }
  heap = Heap.new(:split(first, :vote(70), :split(second, :vote(3), :vote(70))))
  expect heap.questions[..3] == [first, none, second]
  expect heap.questions[3..] == List<Question?>.filled(28, none)
  expect heap.grades == [70, 3]
  expect heap.votes == List.filled_by(32, leaf => if 16 <= leaf < 24 { u32(2) } else { 1 })
}
