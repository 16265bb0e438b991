# Notes

## Open questions
None.

## Rules that must always hold
1. Each tree picks the leaf that I'd reach by walking its branches by hand, even when a measurement
   is right on a threshold, or missing. Leaves that vote alike may share a bit, so long as the tree's
   vote is that leaf's, and `leaves` gives that very leaf.
2. An apple whose missing readings have stand-ins gets the same grade, tally and leaves as one that
   really read those numbers. A reading that's there is never replaced.
3. Every tree votes exactly once, and the tally shows those votes. The grade is the one with the most
   votes, and a tie never sells an apple as the better grade.
4. An apple gets the same grade, tally and assessment alone as it does anywhere in any batch.
5. An apple with too few or too many measurements is refused, and never graded or assessed on a
   guess.
6. A model that's malformed, cut short or too deep, or has a hidden space in a name, is refused, and
   never half loaded.
7. Putting a lone `#` and a one-line note just after the last word of any line never changes whether
   a model loads, or any answer that it gives. After a line's first word, nothing else starts a
   comment, so a name such as `#1` is never lost.
8. Whatever an apple's lost readings really were, grading it with them gives a grade from its
   assessment's worst to its best.
9. Trusted readings for just the measurements to retake always settle the apple.
10. An apple with nothing lost is settled at the grade that grading gives, and its sure and possible
    votes are both its tally.
11. Trusted ranges never change a verdict or the leaves that the trees select, and stand-ins never
    change an assessment.
12. Whatever README.md says that my own program can prove is proved in a release from my own project.

## Other rules
- An infinite measurement isn't missing. It's compared like any other number, and -0 equals 0.
  So it's outside any range, and is trusted only where there's none.
- An apple whose measurements are all missing is graded by the model's own stand-ins and branches,
  alone or in a batch. One empty cup mustn't stop a batch.
- An empty batch gets an empty list of verdicts or assessments.
- Names are case-sensitive, and a measurement or a grade that no tree uses is allowed.
- A spare CR or form feed at either end of a line is ignored.
- Loading reports only one problem: the first stray line break, or else the first of any other kind.
  A list of names, or a `trust` or `assume` line, with several faults is reported for the first, from
  left to right. A model that's cut short is reported at its last line.
- With the packhouse benchmark's model on one core, assessing 50,000 apples takes at most four times
  as long as grading them when nothing is lost, and under half a second when each has lost a reading.
