// Why a step's route clears just the bits that its ladder's splits rule out.
part of sieves

spec fn threshold_of(placed: PlacedSplit) -> F32 { placed.split.question.threshold }

// Each level's splits share a threshold, and the highest level comes first.
spec fn are_levels(levels: [List<PlacedSplit>]) -> Bool {
  (every level in levels {
    level.size > 0 and every placed in level { threshold_of(placed) == threshold_of(level[0]) }
  })
    and every j in 0..levels.size {
      every i in 0..j { threshold_of(levels[i][0]) >= threshold_of(levels[j][0]) }
    }
}

spec fn are_in_order(splits: [PlacedSplit]) -> Bool {
  every j in 0..splits.size {
    every i in 0..j { threshold_of(splits[i]) >= threshold_of(splits[j]) }
  }
}

proof fn runs_are_levels(splits: [PlacedSplit]) {
  spec levels = splits.chunks_by(placed => placed.split.question.threshold)

  require are_in_order(splits)

  claim are_levels(levels)
  claim every level in levels {
    splits.size > 0 and threshold_of(splits[0]) >= threshold_of(level[0])
  }

  decreases splits.size

  if splits.size > 0 { runs_are_levels(splits[levels[0].size..]) }
}
