# applegrade
This package grades apples for an orchard's sorting software. You give it a model of a few hundred small decision trees, and each apple's measurements. Every tree votes, and you get the apple's grade and the tally of votes. If a reading is lost, it can also say whether that could change the grade, and what to measure again.

It uses vector instructions to evaluate hundreds of trees at a time. With 300 trees, an apple takes about a quarter of a microsecond, and a batch of 50,000 about 5 ms on four cores. The answers are [proved](#whats-proved) to be the ones that you'd get by walking each tree by hand.

## Grading your first apples
Make a program, and add the package to it. PATH is the folder that this page is in.

    stet new sorter tool empty
    cd sorter
    stet add PATH orchard/applegrade

The first `stet add` on a machine proves much of the package again, which takes a minute or two. Put this in src/main.stet, and run it with `stet run`. It prints each apple's grade and tally.
```stet
import orchard/applegrade { Model, missing }

const model_text = """
  apple-model 1
  measurements weight_g blemish_mm2
  grades cull juice fancy

  tree
    if weight_g <= 120 or missing
      vote juice
    else
      vote fancy
  tree
    if blemish_mm2 <= 5
      vote fancy
    else
      if blemish_mm2 <= 90
        vote juice
      else
        vote cull
  end
  """

fn main() {
  model = Model.load(model_text)
  for verdict in model.grade_batch([[180.0, 5.0], [120.0, 30.0], [180.0, missing]]) {
    Console.print("{model.grades[verdict.grade]} {verdict.votes}")
  }
}
```
```text
fancy [0, 0, 2]
juice [0, 2, 0]
cull [1, 0, 1]
```

To see a larger run, build the demo from this folder. It makes up a model of 300 trees and 50,000 apples, and grades them. It loses one reading in a hundred, and shows how many of those apples are settled anyway and how many go round again.

    stet build demo/main.stet -o tmp/demo && tmp/demo

## The calls
An apple is a list of F32s, in the order of `model.measurements`. Grading and assessing never change a model.

| Call | What it returns | It fails with |
|-|-|-|
| `Model.load(text)` | A model, with its `measurements`, `grades`, `ranges`, `stand_ins` and `tree_count` | `ModelError`, which has the line and the problem |
| `model.grade(apple)` | A `Verdict`. Its `grade` is a position in `model.grades`, and its `votes` has a count for each grade | `WrongCount` |
| `model.grade_batch(apples)` | A verdict for each apple, in order | `BadApple` |
| `model.leaves(apple)` | The leaf that each tree selects, counting its `vote` lines from 0 | `WrongCount` |
| `model.assess(apple)` | An `Assessment` of what its lost readings could change | `WrongCount` |
| `model.assess_batch(apples)` | An assessment for each apple, in order | `BadApple` |

`model.ranges` has each measurement's `Range`, with its `low` and `high`, or none. `model.stand_ins` has each one's stand-in, or none.

## The rules
### Models
A model is text, like the one above. It has these lines, in this order:
1. `apple-model 1`.
2. `measurements` and their names.
3. `grades` and their names, **from worst to best**.
4. Any lines `trust MEASUREMENT LOW HIGH`, which give a measurement its **trusted range**, and `assume MEASUREMENT NUMBER`, which give it a **stand-in**. They may be mixed in any order, with at most one of each kind for each measurement.
5. One or more trees, each after a line that says `tree`. A tree is either `vote GRADE`, or `if MEASUREMENT <= NUMBER`, a tree, `else` and another tree. The `if` line is a **split**, and may end with `or missing`.
6. `end`, so that a file that was cut short can't pass for a smaller model.

A model is refused unless it also follows these rules:
- **Depth.** A path may have at most five splits, so a tree has at most 32 leaves. Any number of trees, measurements and grades is allowed.
- **Numbers.** Each threshold, bound and stand-in is rounded to the nearest F32, and has to be finite. LOW can't then be above HIGH. A stand-in needn't be in its measurement's range.
- **Names.** A name is one word, can't be in the same list twice, and can't have a hidden space in it.
- **Hidden spaces** are U+00A0 (the no-break space), U+1680, U+2000 to U+200B, U+202F, U+205F, U+2060, U+3000 and U+FEFF. Pasted text often has them. They don't end a word, so a model is refused at the line that lists a name with one, and the error gives its code. A comment may have them, and a model may start with a byte order mark. Any other character that's hard to see is just part of a name, unless it's a line break.
- **Comments.** Indentation, blank lines and lines that start with `#` are ignored. On any line, a `#` that's a whole word starts a comment, as in `grades cull fancy # worst first`, so a lone `#` can't be a name. It and the rest of that line are ignored, and what's left has to be a good line by itself. Except at the start of a line, a `#` in a longer word is part of that word, so that `#1` can be a grade. That makes `#grams` after a list of names one more name, so write `# grams`.
- **Line endings.** Lines end with LF or CR LF. There can be no other line break inside a line, such as a lone CR, even in a comment.

### Grading
These rules decide a verdict, and what `model.leaves` returns. Trusted ranges play no part in them.
- **Thresholds.** A measurement that's at most a split's threshold takes the first branch, so one that's right on it does too.
- **Missing readings.** Pass `missing`, or any NaN. Unless it has a stand-in, it takes the first branch of a split that ends with `or missing`, and the `else` of any other.
- **Stand-ins.** A missing reading that has one is treated as though the sensor had given that number, at every split, with or without `or missing`. A reading that's there is never replaced, even if it's outside its trusted range.
- **Ties.** The grade with the most votes wins, and a tie goes to the worst of the tied grades.

### Assessing
Grading gives every apple a grade, even from a reading that's missing or absurd. An assessment says whether such a reading matters.
- A reading is **lost** if it's missing, or outside its measurement's trusted range. One that's right on a bound is trusted. A stand-in is only a guess, so **assessments ignore it**, and the reading is still lost.
- At a split on a lost reading, a tree **can reach** both branches, whatever `or missing`, the range or an earlier split says. Any other split is followed as in grading.

| An assessment's | Holds |
|-|-|
| `lost` | The lost measurements, as positions in `model.measurements` and in that order, even those that no tree uses |
| `sure` | For each grade, the number of trees that can reach it and no other |
| `possible` | For each grade, the number of trees that can reach it at all |
| `worst`, `best` | The worst and the best grade in the running, as positions in `model.grades`. `is_settled()` says that they're the same |
| `retake` | Nothing, if the apple is settled. Otherwise each lost measurement that leaves a tree in doubt. The one that leaves the most trees comes first, and ties go in the model's order |

A grade is **in the running** if its possible votes are more than zero, more than each worse grade's sure votes, and at least each better grade's sure votes. A lost measurement **leaves a tree in doubt** if the tree can reach a split on it, from which more than one grade can be reached.

**A grade in the running isn't always one that some real reading would give.** Each split is opened by itself, so its votes may need one reading to be both high and low. An assessment errs toward measuring again: the real grade is always from worst to best, but an apple may go round again and get the grade that any reading would have given it.

### Batches and refusals
- An apple gets the same verdict and the same assessment in any batch as it does alone.
- An apple with too few or too many measurements is refused with `WrongCount`. A batch that has any is refused with `BadApple`, for the first of them, and none of its apples are graded or assessed.
- Idle cores share a large batch. It stays on one core in a server's request, in an isolated call (`tasks.isolated`), or if you set `STET_CORES=1`.

## What's proved
These hold for every model and every apple. A **plain walk** follows a tree's branches one split at a time, as you would by hand, and uses the stand-in for a missing reading that has one. The claims are in applegrade.stet and laws.stet, and their terms are defined in terms.stet, walk.stet, reach.stet, format.stet and trees.stet.
- **Leaves.** `model.leaves` returns the leaf that a plain walk reaches in each tree, even when a measurement is right on a threshold, infinite or missing.
- **Votes.** A grade's count is the number of trees whose plain walk votes for it. So every tree votes exactly once, for the grade of the leaf that `model.leaves` returns.
- **Stand-ins.** An apple whose missing readings have stand-ins gets the same grade, tally and leaves as one that really read those numbers. No other reading is replaced, so a model with no `assume` line goes by its branches alone.
- **The grade** has the most votes, and every worse grade has fewer. At least one tree voted for it.
- **Assessments.** Each part of an assessment is as the table under "Assessing" says. Stand-ins never change it.
- **The real grade.** Whatever the lost readings really were, grading the apple with them gives a grade from its worst to its best.
- **Retaking.** Trusted readings for just the measurements to retake always settle the apple, if its other readings stay as they were.
- **Nothing lost.** An apple with no lost reading is settled at the grade that grading gives, and its sure and possible votes are both its tally.
- **Batches.** An apple gets the same verdict and the same assessment anywhere in any batch as it does alone.
- **Refusals.** An apple is refused exactly when it has the wrong number of measurements, and a batch exactly when it has such an apple. The error gives the first one's position, and both counts.
- **Loading.** A text loads exactly when all of it follows the model format, its numbers are finite, and no tree is deeper than `max_depth`. So one that's malformed or cut short is refused. A model that loads has the names, ranges, stand-ins and trees as they're written, and nothing from after a lone `#`. None of its names has a hidden space.
- **No crashes.** Each call under "The calls" ends, and never panics. That covers every index, shift and size in the vector layout.

The proofs stop here:
- They take every reading that isn't lost to be right. A wrong one that's inside its trusted range, or has no range, can settle an apple at the wrong grade.
- They trust the standard library. Among other things, it splits a text into lines and words, turns a number into a float, keeps a shared batch in order, and sorts the measurements to retake.
- They're about the source code, and not the vector instructions that the compiler picks. They say nothing about time or memory, and leave out running out of memory, or of stack while loading recurses five levels deep.
- Grading is proved to find each tree's vote, and not its very leaf, since leaves that vote alike may share a bit.
- There's no checksum, so a model with a changed digit, or with a whole tree lost or repeated, is just another good model.

Most of the lemmas are in proofs/. Some guards that the proofs rule out are still compiled in.

## What's only tested
These are checked by tests, and have no proof:
- Which line and problem a refused model reports, and the wording of errors.
- That `max_depth` is five, and that CR LF and a byte order mark make no difference.
- That adding a comment to a line's text changes nothing else. The proofs start from the line's words, and ignore those from a lone `#` on.
- That optimized builds give the same answers. test/full_size.sh grades and assesses 50,000 apples, with the processor's own vector instructions and on several cores.
- That the sorter under "Sending apples round again" packs every apple after one round at most, and never above its real grade (test/readme_sorter.sh).
- That the examples on this page release and print what's shown, with or without `must only panic explicitly` (slow/user_examples.sh), and that a user can prove their indexes, and claims that rest on each call and each law (the other scripts in slow/).

The tests have a plain walk and a plain assessment of their own, in testing/plain.stet, which shares no code with the package or its claims. The two are compared on generated models, with measurements that are on a threshold, one float to either side, infinite or missing, and with stand-ins that are as close. That would also catch a slip that walk.stet, reach.stet or format.stet shared with the code.

## More examples
### Filling gaps with a stand-in
Many trainers fill each gap with a typical value, and write no `or missing`. A missing reading would then take every `else`, as if it were huge. An `assume` line puts that value in the model.
```stet
import orchard/applegrade { Model, missing }

const model_text = """
  apple-model 1
  measurements weight_g russet_percent
  grades cull fancy
  assume russet_percent 2

  tree
    if russet_percent <= 25
      vote fancy
    else
      vote cull
  end
  """

fn main() {
  model = Model.load(model_text)
  for at, name in model.measurements {
    if model.stand_ins[at] is some(number) { Console.print("a missing {name} counts as {number}") }
  }

  for verdict in model.grade_batch([[180.0, missing], [180.0, 30.0]]) {
    Console.print(model.grades[verdict.grade])
  }
}
```
```text
a missing russet_percent counts as 2
fancy
cull
```

### Sending apples round again
This sorter packs the apples that are settled. It sends the others round once, and then packs each as the worst grade of its second assessment.
```stet
import orchard/applegrade { Model, missing }

const model_text = """
  apple-model 1
  measurements weight_g blemish_mm2
  grades cull juice fancy
  trust weight_g 40 600
  trust blemish_mm2 0 2000

  tree
    if weight_g <= 120
      vote juice
    else
      vote fancy
  tree
    if blemish_mm2 <= 90 or missing
      vote fancy
    else
      vote cull
  end
  """

// A real sorter would ask its sensors. Here an apple comes with what they'd read on each pass.
data Apple { first: List<F32>, second: List<F32> }

fn sort_apples(model: Model, apples: [Apple]) {
  var again = List<Apple>()
  for index, assessment in model.assess_batch(apples.map(apple => apple.first)) {
    apple = apples[index]
    if assessment.is_settled() {
      Console.print("{apple.first}: pack as {model.grades[assessment.worst]}")
      continue
    }

    (worst, best) = (model.grades[assessment.worst], model.grades[assessment.best])
    Console.print("{apple.first}: {worst} to {best}, so send it round")
    for at in assessment.retake { Console.print("  retake {model.measurements[at]}") }
    again.push(apple)
  }

  // No apple goes round twice, even if it still isn't settled.
  for index, assessment in model.assess_batch(again.map(apple => apple.second)) {
    Console.print("{again[index].first}: pack as {model.grades[assessment.worst]}")
  }
}

fn main() {
  sort_apples(Model.load(model_text), [
    Apple { first: [600.0, 5.0], second: [600.0, 5.0] },
    Apple { first: [missing, 200.0], second: [180.0, 200.0] },
    Apple { first: [180.0, -1.0], second: [180.0, 5.0] },
    Apple { first: [601.0, 5.0], second: [601.0, 5.0] },
    Apple { first: [180.0, 2001.0], second: [180.0, 2001.0] },
  ])
}
```
```text
[600, 5]: pack as fancy
[NaN, 200]: pack as cull
[180, -1]: cull to fancy, so send it round
  retake blemish_mm2
[601, 5]: juice to fancy, so send it round
  retake weight_g
[180, 2001]: cull to fancy, so send it round
  retake blemish_mm2
[180, -1]: pack as fancy
[601, 5]: pack as juice
[180, 2001]: pack as cull
```

**Limit the rounds.** Retaking only settles an apple if the new readings are trusted. An apple that really weighs 601 g reads the same every time, so without a limit it would go round forever. So might any apple, once a sensor has broken.

**The worst grade is safe** because the real grade is never below it, whatever the lost readings really were. So an apple may be sold for less than it's worth, as that 601 g one is, but not for more, so long as its trusted readings are right.

## Proving your own program
- Once you've added the package, a plain release of your program needs none of the package's proofs.
- `stet prove deps` proves all of the package's claims again in your project.
- Your own claims can rest on the rules under "What's proved", and your release then proves the ones that they need. Some are offered as laws for your proof to call, as in `proof applegrade.retaking_settles(model, apple, retaken)`. The other laws are `real_grade_is_in_the_running`, `nothing_lost_is_settled`, `stand_ins_count_as_readings`, `only_gaps_are_filled` and `votes_come_from_leaves`. The trees and the format's terms are private, so your claims can use what follows from **Leaves** and **Loading**, but can't restate them.
- Under `must only panic explicitly`, these lookups are proved:
  - `model.grades[verdict.grade]` and `verdict.votes[verdict.grade]`.
  - An assessment's `worst` and `best` in `model.grades`, and its `lost` and `retake` in `model.measurements`.
  - `apples[bad.index]`, for the `BadApple` from grading or assessing `apples`.
  - A leaf from `model.leaves`, at each position below `model.tree_count`.
- The verdict or the assessment may be alone, or from a batch, even one that you've filtered or sorted. A release that needs the package's long claims for such a lookup proves them again, which takes about a minute the first time. To spare the plain lookups that wait, some answers are checked again on every call, though the checks are proved never to fail.
- Code under `must not panic` can't load a model, since loading has no proved limit on its stack. A function that grades apples can say `claim never panics` instead.

## Calling it from another language
Write a small Stet library that wraps this one, and exports the calls that you need. It can export `Verdict`, `WrongCount` and `BadApple`. It can't export `Assessment` or `ModelError`, and has to copy them into its own types. The same goes for `Range` and `Problem`.

## How it works
Each tree has a bit mask of its possible leaves. Comparisons clear the leaves that they rule out, and each tree's leftmost survivor is its answer.
1. **Compare.** Two vector steps compare a measurement with up to 526 of the trees' thresholds, which are kept in order (ladders.stet).
2. **Clear.** Where it falls among them says which leaves those comparisons rule out. That's worked out as the model loads, so one instruction clears 512 bits of masks (sieves.stet). Leaves that vote alike share a bit where they can (outlines.stet).
3. **Count.** The masks lie end to end, so one addition finds many trees' leftmost survivors (rows.stet). Counting those bits gives the tally (sections.stet).

Stand-ins cost grading nothing. As the model loads, each split is set to send a missing reading the way that its stand-in goes (gaps.stet).

`model.leaves` has to tell every leaf apart, so it has its own smaller and slower layout, with a tree in each of 16 lanes (blocks.stet).

An apple with nothing lost is assessed by grading it. For the others, every tree is padded to five full levels (heaps.stet), and 16 at a time are searched from their leaves up, with a bit for each grade that a branch can reach (overlays.stet). That takes as long however many readings are lost. The padding costs about 300 bytes and 0.4 µs of loading for each tree, however small.

### Speed
bench/packhouse.stet builds like the demo. It trains a model of 300 trees, 12 measurements and 5 grades, which loads in 7 ms and takes about 1 MB. These are its times on a 2.1 GHz Xeon, where they vary by a fifth from run to run:

| | AVX-512 | AVX2 |
|-|-:|-:|
| 5,000,000 apples in batches of 50,000, on four cores | 0.55 s | 1.2 s |
| The same on one core | 1.15 s | 2.9 s |
| 1,000,000 apples one at a time | 0.23 s | 0.6 s |
| Assessing 50,000 apples with nothing lost, on one core | 0.017 s | 0.035 s |
| The same when each has lost a reading | 0.16 s | 0.35 s |

Grading peaks at 12 MB, of which a batch's apples and verdicts are 7.6 MB. bench/main.stet times other shapes of model beside a plain walk. The package gains the most when many splits ask about each measurement. With thousands of measurements or grades, a plain walk is faster. Other processors haven't been timed.
