// Says that each position in an answer can be looked up, in the list that it's a position in.
//
// That follows from the calls' long claims, but a user's release is slow to prove those again. So
// each call also claims one of these, which is short enough to prove a user's plain lookups at
// once. A short claim's proof can't see through `parallel.map` or a sort, so after those the code
// tests the positions again, as `if not … { never }`. Those tests are proved never to fail.
part of applegrade

fn Model.can_look_up_verdicts(self, verdicts: [Verdict]) -> Bool {
  verdicts.all(one => one.grade < one.votes.size == @grades.size)
}

// In a single `all`, these would no longer be short.
fn Model.can_look_up_assessments(self, assessed: [Assessment]) -> Bool {
  assessed.all(one => @can_look_up_grades(one))
    and assessed.all(one => @can_look_up_measurements(one.lost))
    and assessed.all(one => @can_look_up_measurements(one.retake))
}

fn Model.can_look_up_grades(self, one: Assessment) -> Bool {
  one.worst <= one.best < @grades.size and one.sure.size == one.possible.size == @grades.size
}

fn Model.can_look_up_measurements(self, positions: [Size]) -> Bool {
  positions.all(at => at < @measurements.size)
}
