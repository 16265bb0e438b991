// Turns what the trees can reach into an assessment: the grades that are still in the running, and
// the measurements that would settle them.
import ./overlays { Counts }
import ./reach
import ./trees { Range }
import ./votes { winner }

// `lost` and `retake` have positions in `Model.measurements`. `worst` and `best` are positions in
// `Model.grades`, and `sure` and `possible` have a count of trees for each of those.
pub data Assessment {
  lost: List<Size>,
  sure: List<Int>,
  possible: List<Int>,
  worst: Size,
  best: Size,
  retake: List<Size>,
}

// The apple would get the same grade, whatever its lost readings were.
pub fn Assessment.is_settled(self) -> Bool {
  claim result == (@worst == @best)

  @worst == @best
}

pub spec fn is_running(sure: [Int], possible: [Int], grade: Int) -> Bool {
  0 <= grade < possible.size and possible[grade] > 0 and every other, count in sure {
    (other >= grade or possible[grade] > count) and (other <= grade or possible[grade] >= count)
  }
}

// These are the worst and the best grade in the running.
pub spec fn are_ends(sure: [Int], possible: [Int], worst: Int, best: Int) -> Bool {
  is_running(sure, possible, worst)
    and is_running(sure, possible, best)
    and every grade in 0..possible.size {
      if is_running(sure, possible, grade) { worst <= grade <= best }
    }
}

// These are just the lost measurements, in the model's order.
pub spec fn are_lost(lost: [Size], ranges: [Range?], apple: [F32]) -> Bool {
  is_rising(lost) and every measurement: Size {
    lost.has(measurement)
      == (measurement < apple.size and reach.is_lost(ranges, apple, measurement))
  }
}

pub spec fn is_rising(measurements: [Size]) -> Bool {
  every j in 0..measurements.size {
    every i in 0..j { measurements[i] < measurements[j] }
  }
}

// These are just the lost measurements that leave a tree in doubt. The one that leaves the most
// comes first, and ties go in the model's order.
pub spec fn are_retaken(retake: [Size], lost: [Size], doubts: [Int]) -> Bool {
  (every measurement: Size {
    retake.has(measurement)
      == (lost.has(measurement) and measurement < doubts.size and doubts[measurement] > 0)
  })
    and (every measurement in retake { measurement < doubts.size })
    and every j in 0..retake.size {
      every i in 0..j {
        doubts[retake[i]] > doubts[retake[j]]
          or (doubts[retake[i]] == doubts[retake[j]] and retake[i] < retake[j])
      }
    }
}

// Its grades and its measurements to retake follow from its votes, and from how many trees each
// measurement leaves in doubt.
pub spec fn Assessment.follows_from(self, doubts: [Int]) -> Bool {
  are_ends(@sure, @possible, @worst, @best)
    and if @worst == @best { @retake.is_empty() } else { are_retaken(@retake, @lost, doubts) }
}

// Returns the measurements that are missing or outside their ranges, in order.
pub fn find_lost(ranges: [Range?], apple: [F32]) -> List<Size> {
  require apple.size == ranges.size
  claim result.all(measurement => measurement < apple.size)
  claim are_lost(result, ranges, apple)

  var lost = List<Size>()
  for measurement, value in apple {
    is_outside = ranges[measurement] is some(range) and (value < range.low or value > range.high)
    if value.is_nan() or is_outside { lost.push(measurement) }
  }

  lost
}

// Returns the apple with a NaN for each lost reading, which is how the overlays take it.
internal fn without_lost(apple: [F32], lost: [Size]) -> List<F32> {
  require lost.all(measurement => measurement < apple.size)
  claim result.size == apple.size
  claim every at, value in result {
    identical(value, if lost.has(at) { F32.nan() } else { apple[at] })
  }

  var readings = copy apple
  for measurement in lost { readings[measurement] = F32.nan() }

  readings
}

internal fn from_counts(take lost: List<Size>, take counts: Counts) -> Assessment {
  proved require counts.sure.size == counts.possible.size
    and every grade, count in counts.sure { 0 <= count <= counts.possible[grade] }
  proved require any grade in 0..counts.possible.size {
    is_running(counts.sure, counts.possible, grade)
  }

  proved require is_rising(lost) and every measurement in lost { measurement < counts.doubts.size }
  claim result.lost == old lost
    and result.sure == old counts.sure
    and result.possible == old counts.possible
  claim result.worst <= result.best < result.possible.size
  claim result.follows_from(old counts.doubts)

  Counts { sure, possible, doubts } = take counts
  (worst, best) = ends_of_running(sure, possible)
  retake = if worst == best { [] } else { most_doubted(lost, doubts) }
  Assessment { lost, sure, possible, worst, best, retake }
}

// Returns the worst and the best grade in the running. A grade that can beat the leader on sure
// votes can beat all the others too, so it's only compared with that one.
fn ends_of_running(sure: [Int], possible: [Int]) -> (Size, Size) {
  proved require sure.size == possible.size
    and every grade, count in sure { 0 <= count <= possible[grade] }
  proved require any grade in 0..possible.size { is_running(sure, possible, grade) }
  claim result.0 <= result.1 < possible.size
  claim are_ends(sure, possible, result.0, result.1)

  leader = winner(sure)
  var worst: Size? = none, best: Size = 0
  for grade, most in possible {
    invariant if worst is some(first) {
      is_running(sure, possible, first)
        and is_running(sure, possible, best)
        and first <= best < grade
    }

    invariant every other in 0..grade {
      if is_running(sure, possible, other) { worst is some(first) and first <= other <= best }
    }

    if most > sure[leader] or (most > 0 and most == sure[leader] and grade <= leader) {
      worst = worst else grade
      best = grade
    }
  }

  (worst else panic("the apple's own grade is in the running"), best)
}

// The sort is stable, so ties stay in the model's order.
fn most_doubted(lost: [Size], doubts: [Int]) -> List<Size> {
  proved require is_rising(lost) and every measurement in lost { measurement < doubts.size }
  claim are_retaken(result, lost, doubts)

  var retake = lost.filter(measurement => doubts[measurement] > 0)
  retake.sort_by(measurement => -doubts[measurement])
  retake
}
