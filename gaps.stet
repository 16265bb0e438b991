// Builds a model's stand-ins into its trees, so that they cost nothing when an apple is graded.
//
// A split always sends a stand-in the same way. So it only has to send a missing reading that way
// too, which `or missing` can already say.
import ./trees { Tree }

// Has each split send a missing reading the way that its stand-in goes, if it has one.
internal fn route(edit tree: Tree, stand_ins: [F32?]) {
  :split(question, left, right) = edit tree else return
  if stand_ins[question.measurement] is some(stand_in) {
    question.missing_goes_left = stand_in <= question.threshold
  }

  route(edit left, stand_ins)
  route(edit right, stand_ins)
}
