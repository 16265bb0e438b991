// How a model's calls check an apple, and work out its verdict or its assessment.
part of applegrade

fn Model.check_count(self, apple: [F32]) fails WrongCount {
  if apple.size != @measurements.size {
    fail WrongCount { needed: @measurements.size, given: apple.size }
  }
}

fn Model.check_counts(self, apples: [List<F32>]) fails BadApple {
  for index, apple in apples {
    @check_count(apple) catch count { fail BadApple { index, count } }
  }
}

// A batch with fewer votes than this to count is done before other cores could help.
const votes_worth_sharing = 30_000

fn Model.is_small(self, apples: [List<F32>]) -> Bool {
  apples.size < votes_worth_sharing / @tree_count
}

fn Model.verdict(self, apple: [F32]) -> Verdict {
  // A user's release couldn't meet a `proved require` inside `grade_batch`'s closures.
  require apple.size == @measurements.size
  claim @can_look_up_verdicts([result])
  claim @is_tally(result.votes, apple) and result.follows_its_votes()

  proof stand_ins_are_built_in(self, apple)
  votes = sections.tally(@sections, @grades.size, apple)
  Verdict { grade: winner(votes), votes }
}

fn Model.assessment(self, apple: [F32]) -> Assessment {
  require apple.size == @measurements.size
  claim @can_look_up_assessments([result])
  claim @is_assessment(result, apple)

  // Grading is ten times as fast as the overlays, and gives the same answer if nothing is lost.
  lost = assessments.find_lost(@ranges, apple)
  if lost.is_empty() {
    Verdict { grade, votes } = @verdict(apple)
    proof tally_is_sure(self, apple)
    proof own_grade_is_running(self, apple, votes, grade)
    return Assessment { lost, sure: votes, possible: votes, worst: grade, best: grade, retake: [] }
  }

  readings = assessments.without_lost(apple, lost)

  // These are the readings that the claims are about.
  prove identical(readings, reach.trusted(@ranges, apple))
  counts = overlays.count(@overlays, @grades.size, readings)
  prove counts.sure == @sure_votes(apple)
    and counts.possible == @possible_votes(apple)
    and counts.doubts == @doubts(apple)
  proof running_is_never_empty(self, apple)
  assessment = assessments.from_counts(lost, counts)
  if not @can_look_up_measurements(assessment.retake) { never }
  assessment
}
