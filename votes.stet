// Turns a tally of votes into a grade.

// Returns the grade with the most votes. Grades are numbered from the worst up, and a tie goes to
// the worst of those that are tied.
pub fn winner(votes: [Int]) -> Size {
  require votes.size > 0
  claim result < votes.size
  claim every count in votes { count <= votes[result] }

  // No apple is sold as a better grade unless more trees chose that than any worse one.
  claim every worse in 0..result { votes[worse] < votes[result] }

  // A branch here would be hard to predict, and would keep the next apple from starting early.
  var best: Size = 0, most = votes[0]
  for grade in 1..votes.size {
    invariant best < grade and most == votes[best]

    best = max(best, grade * Int(votes[grade] > most))
    most = max(most, votes[grade])
  }

  best
}

test winner {
  [7]          => 0
  [1, 5, 2]    => 1
  [1, 2, 5]    => 2
  [4, 4, 4]    => 0
  [0, 3, 1, 3] => 1
}
