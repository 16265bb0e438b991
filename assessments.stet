// Turns what the trees can reach into an assessment: the grades that are still in the running, and
// the measurements that would settle them.
import ./overlays { Counts }
import ./trees { Range }
import ./votes { winner }

// `lost` and `retake` have positions in `Model.measurements`. `worst` and `best` are positions in
// `Model.grades`, and `sure` and `possible` have a count of trees for each of those.
pub data Assessment {
  lost: List<Size>,
  sure: List<Int>,
  possible: List<Int>,
  worst: Size,
  best: Size,
  retake: List<Size>,
}

// The apple would get the same grade, whatever its lost readings were.
pub fn Assessment.is_settled(self) -> Bool { @worst == @best }

// Returns the measurements that are missing or outside their ranges, in order.
pub fn find_lost(ranges: [Range?], apple: [F32]) -> List<Size> {
  require apple.size == ranges.size

  var lost = List<Size>()
  for measurement, value in apple {
    is_outside = ranges[measurement] is some(range) and (value < range.low or value > range.high)
    if value.is_nan() or is_outside { lost.push(measurement) }
  }

  lost
}

internal fn from_counts(take lost: List<Size>, take counts: Counts) -> Assessment {
  Counts { sure, possible, doubts } = take counts
  (worst, best) = ends_of_running(sure, possible)
  retake = if worst == best { [] } else { most_doubted(lost, doubts) }
  Assessment { lost, sure, possible, worst, best, retake }
}

// Returns the worst and the best grade in the running. A grade that can beat the leader on sure
// votes can beat all the others too, so it's only compared with that one.
fn ends_of_running(sure: [Int], possible: [Int]) -> (Size, Size) {
  leader = winner(sure)
  var worst: Size? = none, best: Size = 0
  for grade, most in possible {
    if most > sure[leader] or (most > 0 and most == sure[leader] and grade <= leader) {
      worst = worst else grade
      best = grade
    }
  }

  (worst else panic("the apple's own grade is in the running"), best)
}

// The sort is stable, so ties stay in the model's order.
fn most_doubted(lost: [Size], doubts: [Int]) -> List<Size> {
  var retake = lost.filter(measurement => doubts[measurement] > 0)
  retake.sort_by(measurement => -doubts[measurement])
  retake
}
