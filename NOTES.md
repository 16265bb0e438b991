# Notes

## Open questions
- **Should an apple with no measurements at all be graded?** Today it is: every tree follows its
  branches for a missing measurement, so the model's author decides where such an apple goes. A
  sorter that would rather send it round again has to look for that before it asks for a grade.
- **May leaves that vote alike share a bit of their tree's mask?** The spec has each tree select its
  exact leaf. Today `Model.leaves` does, while grading only narrows a tree down to a group of leaves
  that has that one and votes as it does. Every grade and tally is the same either way. With a bit
  for every leaf, grading takes about a quarter longer with AVX-512, and half as long again with AVX2.
- **Should a comment be allowed at the end of a line?** Today it isn't, so that a grade can be called
  `#1`. But `grades cull fancy # worst first` then loads with five grades. A `#` that stands alone
  could be refused instead, or start a comment.

## Rules that must always hold
1. Each tree picks the leaf that I'd reach by walking its branches by hand, even when a measurement
   is right on a threshold, or missing.
2. An apple gets the same grade and tally alone as it does anywhere in any batch.
3. Every tree votes exactly once, and the tally shows those votes.
4. The grade is the one with the most votes, and a tie never sells an apple as the better grade.
5. A model that's malformed, cut short or too deep is refused, and never half loaded.
6. An apple with too few or too many measurements is refused, and never graded on a guess.

## Other rules
- An infinite measurement isn't missing. It's compared like any other number, and -0 equals 0.
- Names are case-sensitive, and a measurement or a grade that no tree uses is allowed.
- A model may start with a byte order mark. A spare CR or form feed at either end of a line is
  ignored.
- Loading reports only one problem: the first stray line break, or else the first of any other kind.
  A model that's cut short is reported at its last line.
- An empty batch gets an empty list of verdicts.
