// Gives each of a tree's leaves a bit in the tree's mask. Bit 0 is the leftmost.
//
// Leaves that vote for the same grade share a bit where they can, which saves about a third of a
// trained model's bits. A shared bit belongs to a branch that has all of its leaves, and is only
// cleared once that whole branch is ruled out. The branch's other leaves have their bits to its
// left, so it's the leftmost survivor just when none of those is the one that's reached.
part proofs/outlines

import ./trees { Question, Tree }
import ./walk

// A tree without its branches. `grades` has what each bit votes for.
pub data Outline { splits: List<Split> = [], grades: List<Size> = [] }

// `left` and `right` are the bits that belong within the split's two branches.
pub data Split { question: Question, left: u32, right: u32 }

// A split clears the bits of the branch that the apple doesn't take.
pub spec fn Split.clears(self, apple: [F32], bit: Int) -> Bool {
  has_bit32(if walk.goes_left(@question, apple) { @right } else { @left }, bit)
}

pub spec fn is_cleared(splits: [Split], apple: [F32], bit: Int) -> Bool {
  any split in splits { split.clears(apple, bit) }
}

// The first bit from `first` on that no split clears, or the number of bits if there's none.
pub spec fn Outline.survivor(self, apple: [F32], first: Int) -> Int {
  require 0 <= first <= @grades.size
  claim first <= result <= @grades.size
  claim result == @grades.size or not is_cleared(@splits, apple, result)
  claim every bit in first..result { is_cleared(@splits, apple, bit) }
  decreases @grades.size - first

  if first < @grades.size and is_cleared(@splits, apple, first) {
    @survivor(apple, first + 1)
  } else {
    first
  }
}

// Its mask fits a u32, and its splits clear only the bits that it has given out.
pub spec fn Outline.is_bounded(self) -> Bool {
  @grades.size <= 32 and every split in @splits {
    every bit in 0..32 {
      bit < @grades.size or not (has_bit32(split.left, bit) or has_bit32(split.right, bit))
    }
  }
}

// Some bit survives, and the leftmost that does votes for the grade that a walk reaches.
pub spec fn Outline.votes_as(self, tree: Tree, apple: [F32]) -> Bool {
  @grades.get(@survivor(apple, 0)) == walk.vote(tree, apple)
}

// From these positions on, its splits and bits name no measurement or grade beyond the tree's.
pub spec fn Outline.stays_within(self, tree: Tree, first_split: Int, first_bit: Int) -> Bool {
  (every at, split in @splits {
    at < first_split or split.question.measurement < trees.measurements_needed(tree)
  }) and every bit, grade in @grades { bit < first_bit or grade < trees.grades_needed(tree) }
}

internal fn Outline.new(tree: Tree) -> Outline {
  proved require trees.leaf_count(tree) <= 32
  claim result.stays_within(tree, 0, 0) and result.splits.size < 32
  claim result.is_bounded() and result.grades.size > 0
  claim every apple: List<F32> { result.votes_as(tree, apple) }

  var outline = Outline {}
  _ = outline.add(tree, none)
  outline
}

// Returns the bits that it gave out. `inherited` is the grade of the nearest bit that belongs to a
// larger branch, which this one shares if it can.
fn Outline.add(edit self, branch: Tree, inherited: Size?) -> u32 {
  spec start = old @grades.size

  proved require @is_bounded() and start + most_bits(branch, inherited) <= 32
  claim @grades.size <= start + most_bits(branch, inherited)
  claim @splits.size < old @splits.size + trees.leaf_count(branch)
  claim @is_bounded() and @extends(old self) and is_range(result, start, @grades.size)
  claim every apple: List<F32> { @decides(start, branch, inherited, apple) }
  claim @stays_within(branch, old @splits.size, start)

  choices = cheapest_grades(branch)
  grade = if inherited is some(outer) and choices.has(outer) { outer } else { choices[0] }

  var bits: u32 = 0
  if branch is :split(question, first, second) {
    left = @add(first, grade)
    spec with_left = self
    right = @add(second, grade)
    spec with_both = self
    bits = left | right
    if bits != 0 { @splits.push(Split { question, left, right }) }
    prove is_range(bits, start, @grades.size) and @is_bounded()
    prove every apple: List<F32> {
      every bit in 0..32 {
        is_cleared(@splits, apple, bit)
          == (is_cleared(with_both.splits, apple, bit)
            or has_bit32(if walk.goes_left(question, apple) { right } else { left }, bit))
      }
    }

    prove every apple: List<F32> { @decides(start, branch, grade, apple) }
  }

  prove every apple: List<F32> {
    @decides(start, branch, grade, apple) and not is_cleared(@splits, apple, @grades.size)
  }

  if inherited != grade {
    bits |= u32(1) << @grades.size
    @grades.push(grade)
  }

  bits
}

// Returns the grades that leave a branch needing the fewest bits, if it inherits one of them. This
// is Fitch's parsimony algorithm.
fn cheapest_grades(branch: Tree) -> List<Size> {
  claim result == cheapest(branch)
  claim result.size > 0 and every grade in result { grade < trees.grades_needed(branch) }

  match branch {
    :vote(grade) => [grade]
    :split(_, first, second) => {
      (left, right) = (cheapest_grades(first), cheapest_grades(second))
      common = left.filter(grade => right.has(grade))
      if common.is_empty() { left + right } else { common }
    }
  }
}
