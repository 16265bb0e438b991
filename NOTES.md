# Notes

## Open questions
None.

## Rules that must always hold
1. Each tree picks the leaf that I'd reach by walking its branches by hand, even when a measurement
   is right on a threshold, or missing. Leaves that vote alike may share a bit, so long as the
   tree's vote is that leaf's, and `leaves` gives that very leaf.
2. An apple gets the same grade and tally alone as it does anywhere in any batch.
3. Every tree votes exactly once, and the tally shows those votes.
4. The grade is the one with the most votes, and a tie never sells an apple as the better grade.
5. A model that's malformed, cut short or too deep is refused, and never half loaded.
6. An apple with too few or too many measurements is refused, and never graded on a guess.
7. Putting a lone `#` and a one-line note just after the last word of any line never changes whether
   a model loads, or any answer that it gives.
8. After a line's first word, only a lone `#` starts a comment, so a name such as `#1` is never lost.

## Other rules
- An infinite measurement isn't missing. It's compared like any other number, and -0 equals 0.
- An apple whose measurements are all missing is graded by the model's own branches, alone or in a
  batch. One empty cup mustn't stop a batch.
- Names are case-sensitive, and a measurement or a grade that no tree uses is allowed.
- A model may start with a byte order mark. A spare CR or form feed at either end of a line is
  ignored.
- Loading reports only one problem: the first stray line break, or else the first of any other kind.
  A model that's cut short is reported at its last line.
- An empty batch gets an empty list of verdicts.
