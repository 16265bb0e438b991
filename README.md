# applegrade
Grades apples from their measurements, by the votes of hundreds of small decision trees. It loads and checks a model, and returns each apple's grade and tally. Vector instructions evaluate 16 trees at a time, so 50,000 apples take about a twentieth of a second with 300 trees.

## Using it
Add this folder to your program with `stet add PATH orchard/applegrade`.
```stet
import orchard/applegrade { Model, missing }

const model_text = """
  apple-model 1
  measurements weight_g blemish_mm2
  grades cull juice fancy

  tree
    if weight_g <= 120 or missing
      vote juice
    else
      vote fancy
  tree
    if blemish_mm2 <= 5
      vote fancy
    else
      if blemish_mm2 <= 90
        vote juice
      else
        vote cull
  end
  """

fn main() {
  model = Model.load(model_text)
  for verdict in model.grade_batch([[180.0, 5.0], [120.0, 30.0], [180.0, missing]]) {
    Console.print("{model.grades[verdict.grade]} {verdict.votes}")
  }
}
```
```text
fancy [0, 0, 2]
juice [0, 2, 0]
cull [1, 0, 1]
```

An apple is a list of F32s, in the order of `model.measurements`. Grading never changes a model.

| Call | What it returns | It fails with |
|-|-|-|
| `Model.load(text)` | A model, with its `measurements`, `grades` and `tree_count` | `ModelError`, which has the line and the problem |
| `model.grade(apple)` | A `Verdict`. Its `grade` is a position in `model.grades`, and its `votes` has a count for each grade | `WrongCount`, if the apple has too few or too many measurements |
| `model.grade_batch(apples)` | The same verdict for each apple, in order, and sooner | `BadApple`, for the first such apple. None are graded |
| `model.leaves(apple)` | The leaf that each tree selects, counting its `vote` lines from 0 | `WrongCount` |

The demo makes up a model of 300 trees and 50,000 apples, and grades them:

    stet build demo/main.stet -o tmp/demo && tmp/demo

## The model format
A model is text, like the one above. It has these lines, in this order:
1. `apple-model 1`.
2. `measurements` and their names. A name is one word, and can't be listed twice.
3. `grades` and their names, **from worst to best**.
4. One or more trees, each after a line that says `tree`. A tree is either `vote GRADE`, or `if MEASUREMENT <= NUMBER`, a tree, `else` and another tree.
5. `end`, so that a file that was cut short can't pass for a smaller model.

Indentation, blank lines and lines that start with `#` are ignored.

## The rules
- **Depth.** A path may have at most five splits, so a tree has at most 32 leaves. Any number of trees, measurements and grades is allowed.
- **Thresholds.** A measurement that's right on a threshold takes the first branch. A threshold is rounded to the nearest F32, and has to be finite.
- **Missing measurements.** Pass `missing`, or any NaN. It takes the first branch of a split that ends with `or missing`, and the `else` of any other.
- **Ties.** The grade with the most votes wins, and a tie goes to the worst of the tied grades.

## How it works
Each tree has a 32-bit mask of its possible leaves, in one lane of a vector. A shuffle hands each lane the measurement that its split asks about, one comparison tests them all against their thresholds, and the lanes that would go right clear their left branch's leaves. After the last split, each tree's leftmost survivor is its answer. blocks.stet says why.

bench/main.stet builds like the demo. These are its times for 50,000 apples and 300 full trees, on one core of a 2.1 GHz Xeon:

| Measurements | Plain walk | One at a time, AVX2 | Batch, AVX2 | Batch, AVX-512 |
|-:|-:|-:|-:|-:|
| 8 | 380 ms | 95 ms | 70 ms | 50 ms |
| 32 | 340 ms | 180 ms | 135 ms | 90 ms |

Other processors haven't been timed. An x86-64 without AVX2 has no such shuffle, so expect it to be much slower.

## What's proved
These hold for every call that returns:
- A verdict's grade has the most votes in its tally, and every worse grade has fewer. Counting those votes is only tested.
- An apple is refused exactly when it has the wrong number of measurements, and a batch exactly when it has such an apple. Any other batch gets as many verdicts as it has apples.
- The reader only accepts a model that has a measurement, a grade and a tree, and whose trees are at most five splits deep, have finite thresholds, and refer only to measurements and grades that exist. That it accepts good models, and reads them as they're written, is only tested.

## What's only tested
- Each tree selects the leaf that a plain walk reaches, and votes once for that leaf's grade.
- An apple gets the same verdict alone as in any batch.
- A model that's cut short, or has lost or repeated a line, is refused. There's no checksum, so a changed digit goes unnoticed.

The plain walk is testing/plain.stet, which shares no code with the package. The two are compared on generated models, with measurements that are on a threshold, one float to either side, infinite or missing. test/full_size.sh repeats that on 50,000 apples with the processor's own vector instructions. The indexes and shifts that lay out and evaluate the trees are checked at run time where they aren't proved.
