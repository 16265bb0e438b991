// Gives each of a tree's leaves a bit in the tree's mask. Bit 0 is the leftmost.
//
// Leaves that vote for the same grade share a bit where they can, which saves about a third of a
// trained model's bits. A shared bit belongs to a branch that has all of its leaves, and is only
// cleared once that whole branch is ruled out. The branch's other leaves have their bits to its
// left, so it's the leftmost survivor just when none of those is the one that's reached.
import ./trees { Question, Tree }

// A tree without its branches. `grades` has what each bit votes for.
pub data Outline { splits: List<Split> = [], grades: List<Size> = [] }

// `left` and `right` are the bits that belong within the split's two branches.
pub data Split { question: Question, left: u32, right: u32 }

pub fn Outline.new(tree: Tree) -> Outline {
  var outline = Outline {}
  _ = outline.add(tree, none)
  outline
}

// Returns the bits that it gave out. `inherited` is the grade of the nearest bit that belongs to a
// larger branch, which this one shares if it can.
fn Outline.add(edit self, branch: Tree, inherited: Size?) -> u32 {
  choices = cheapest_grades(branch)
  grade = if inherited is some(outer) and choices.has(outer) { outer } else { choices[0] }

  var bits: u32 = 0
  if branch is :split(question, first, second) {
    left = @add(first, grade)
    right = @add(second, grade)
    bits = left | right
    if bits != 0 { @splits.push(Split { question, left, right }) }
  }

  if inherited != grade {
    bits |= u32(1) << @grades.size
    @grades.push(grade)
  }

  bits
}

// Returns the grades that leave a branch needing the fewest bits, if it inherits one of them. This
// is Fitch's parsimony algorithm.
fn cheapest_grades(branch: Tree) -> List<Size> {
  match branch {
    :vote(grade) => [grade]
    :split(_, first, second) => {
      (left, right) = (cheapest_grades(first), cheapest_grades(second))
      common = left.filter(grade => right.has(grade))
      if common.is_empty() { left + right } else { common }
    }
  }
}
