// Gives each of a tree's leaves a bit in the tree's mask. Bit 0 is the leftmost.
import ./trees { Question, Tree }

// A tree without its branches. `grades` has what each bit votes for.
pub data Outline { splits: List<Split> = [], grades: List<Size> = [] }

// `left` and `right` are the bits of the split's two branches.
pub data Split { question: Question, left: u32, right: u32 }

pub fn Outline.new(tree: Tree) -> Outline {
  var outline = Outline {}
  _ = outline.add(tree)
  outline
}

// Returns the bits that it gave out.
fn Outline.add(edit self, tree: Tree) -> u32 {
  match tree {
    :vote(grade) => {
      @grades.push(grade)
      u32(1) << (@grades.size - 1)
    }
    :split(question, first, second) => {
      left = @add(first)
      right = @add(second)
      @splits.push(Split { question, left, right })
      left | right
    }
  }
}
