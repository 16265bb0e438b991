// The terms of the claims on a model's calls, which a user's claims can use too if they're `pub`.
// They rest on the plain walk in walk.stet, and on what reach.stet says that a tree can reach.
part of applegrade

// Each grade has the votes of just the trees whose plain walk, with the stand-ins, reaches it.
pub spec fn Model.is_tally(self, votes: [Int], apple: [F32]) -> Bool {
  votes.size == @grades.size
    and every grade, count in votes { count == walk.votes_for(@trees, @filled(apple), grade) }
}

pub spec fn Verdict.follows_its_votes(self) -> Bool { is_winner(@votes, @grade) }

// No grade has more votes than this one, and every worse grade has fewer.
spec fn is_winner(votes: [Int], grade: Int) -> Bool {
  0 <= grade < votes.size
    and (every count in votes { count <= votes[grade] })
    and (every worse in 0..grade { votes[worse] < votes[grade] })
}

spec fn Model.filled(self, apple: [F32]) -> List<F32> { walk.filled(@stand_ins, apple) }

// The trees that grading uses, which have the stand-ins built in.
spec fn Model.routed_trees(self) -> List<Tree> { @trees.map(tree => gaps.routed(tree, @stand_ins)) }

// Each part of the assessment is what README.md says, in terms of what the trees can reach.
pub spec fn Model.is_assessment(self, assessment: Assessment, apple: [F32]) -> Bool {
  assessments.are_lost(assessment.lost, @ranges, apple)
    and assessment.sure == @sure_votes(apple)
    and assessment.possible == @possible_votes(apple)
    and assessment.follows_from(@doubts(apple))
}

spec fn Model.sure_votes(self, apple: [F32]) -> List<Int> {
  range_list(0, @grades.size)
    .map(grade => reach.sure_votes(@trees, reach.trusted(@ranges, apple), grade))
}

spec fn Model.possible_votes(self, apple: [F32]) -> List<Int> {
  range_list(0, @grades.size)
    .map(grade => reach.possible_votes(@trees, reach.trusted(@ranges, apple), grade))
}

spec fn Model.doubts(self, apple: [F32]) -> List<Int> {
  range_list(0, apple.size)
    .map(at => reach.trees_in_doubt(@trees, reach.trusted(@ranges, apple), at))
}

// `retaken` has trusted readings for these measurements, and the apple's own for the rest.
pub spec fn Model.is_retake(self, retaken: [F32], apple: [F32], measurements: [Size]) -> Bool {
  retaken.size == apple.size and every at, value in retaken {
    if measurements.has(at) {
      not reach.is_lost(@ranges, retaken, at)
    } else {
      identical(value, apple[at])
    }
  }
}
