# Notes

## Open questions
None.

## Rules that must always hold
1. Each tree picks the leaf that I'd reach by walking its branches by hand, even when a measurement
   is right on a threshold, or missing. A missing one with a stand-in is walked as that number.
   Leaves that vote alike may share a bit, so long as the tree's vote is that leaf's, and `leaves`
   gives that very leaf.
2. An apple gets the same grade and tally alone as it does anywhere in any batch.
3. Every tree votes exactly once, and the tally shows those votes.
4. The grade is the one with the most votes, and a tie never sells an apple as the better grade.
5. A model that's malformed, cut short or too deep is refused, and never half loaded.
6. An apple with too few or too many measurements is refused, and never graded or assessed on a
   guess.
7. Putting a lone `#` and a one-line note just after the last word of any line never changes whether
   a model loads, or any answer that it gives.
8. After a line's first word, only a lone `#` starts a comment, so a name such as `#1` is never lost.
9. Whatever an apple's lost readings really were, grading it with them gives a grade from its
   assessment's worst to its best.
10. Trusted readings for just the measurements to retake always settle the apple.
11. An apple with nothing lost is settled at the grade that grading gives, and its sure and possible
    votes are both its tally.
12. An apple gets the same assessment alone as it does anywhere in any batch.
13. Trusted ranges never change a verdict, or the leaves that the trees select.
14. An apple whose missing readings have stand-ins gets the same grade, tally and leaves as one that
    really read those numbers. A reading that's there is never replaced.
15. A model with no `assume` line gives every answer that it gave before there were stand-ins.
16. Stand-ins never change an assessment.
17. No model that loads has a hidden space in a name.
18. A model that lists no such name loads or is refused just as it did before those were refused,
    and gives the same answers.
19. Whatever README.md says that my own program can prove is proved in a release from my own project.

## Other rules
- An infinite measurement isn't missing. It's compared like any other number, and -0 equals 0.
  So it's outside any range, and is trusted only where there's none.
- An apple whose measurements are all missing is graded by the model's own stand-ins and branches,
  alone or in a batch. One empty cup mustn't stop a batch.
- Names are case-sensitive, and a measurement or a grade that no tree uses is allowed.
- A model may start with a byte order mark. A spare CR or form feed at either end of a line is
  ignored.
- Loading reports only one problem: the first stray line break, or else the first of any other kind.
  A model that's cut short is reported at its last line.
- An empty batch gets an empty list of verdicts or assessments.
- A list of names, or a `trust` or `assume` line, with several faults is reported for the first, from
  left to right.
- A wrapper for another language may have to copy assessments and errors into its own types.
- With the packhouse benchmark's model on one core, assessing 50,000 apples takes at most four times
  as long as grading them when nothing is lost, and under half a second when each has lost a reading.
- That model takes at most twice as long to load as it did before there were assessments. Other
  models have no such limit.
