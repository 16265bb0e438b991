# Notes

## Open questions
- **Should an apple with no measurements at all be graded?** Today it is: every tree follows its
  branches for a missing measurement, so the model's author decides where such an apple goes. A
  sorter that would rather send it round again has to look for that before it asks for a grade.

## Rules that must always hold
1. Each tree picks the leaf that I'd reach by walking its branches by hand, even when a measurement
   is right on a threshold, or missing.
2. An apple gets the same grade and tally alone as it does anywhere in any batch.
3. Every tree votes exactly once, and the tally shows those votes.
4. The grade is the one with the most votes, and a tie never sells an apple as the better grade.
5. A model that's damaged, cut short or too deep is refused, and never half loaded.
6. An apple with too few or too many measurements is refused, and never graded on a guess.
