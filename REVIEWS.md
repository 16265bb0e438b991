# Reviews

The bugs below have been mended, and the owner has answered the questions in the ticket at cec91c0,
apart from the one on where a batch stays on one core.

## 2027-01-07, at 1d32a74
I found one bug, which stops a user's release. I saw no wrong grade, tally, leaf or assessment.

### Bugs
**1. A user's claim can't rest on "The real grade" or "Retaking".** Pipe this program into
`testing/as_user.sh`, which releases it from a project of its own:

```stet
import orchard/applegrade { Model, missing }

fn is_bracketed(model: Model, reading: F32) -> Bool {
  claim if succeeds { result }
  proof applegrade.real_grade_is_in_the_running(model, [missing], [reading])
  assessment = model.assess([missing])
  assessment.worst <= model.grade([reading]).grade <= assessment.best
}

fn main() {
  model = Model.load("apple-model 1\nmeasurements w\ngrades cull\ntree\nvote cull\nend")
  Console.print("{is_bracketed(model, 180.0)}")
}
```

- **The right answer:** it releases, and prints `true`. README.md lists the rule as proved, and said
  "Your own claims can rest on these, and your release then proves the ones that they need." The law
  is `pub`, and the same claim is proved when the program is in a subfolder of this project.
- **What it did:** the release failed at a line of the package, which the user can't change:

      src/main.stet:4: not proved: the proof obligation on applegrade.stet:423 isn't proved.
        It couldn't prove `apple.size <= 1 << 48` for `model.assess(apple)` (applegrade.stet:423).
      release: FAILED: the claim at src/main.stet:4 isn't proved.

- It also fails with `--thorough`, with a caller that requires `apple.size <= 100`, and without the
  `proof` line. `stet prove deps` passes in that same project.
- A caller of `retaking_settles` fails alike (line 434), and its claim isn't proved without that law.
  So does a caller of `nothing_lost_is_settled` (line 454), though my claim there was proved once I
  left the law out. Callers of the other three `pub` laws release.
- README.md now warns of this, under "In your own program". Take that out when it's mended.

### For the owner to decide
These follow the written rules, but could hurt a user. Each changes the model in the stand-in
ticket (d9e5be6), and then loads without complaint.
1. **Should a no-break space end a word?** After a `#` it looks just like a space, but the note is
   read as more names. With one in `grades cull fancy # not juice`, there are four grades and juice
   is the best, where a plain space gets the model refused for voting juice. With one in
   `measurements weight russet brix # grams`, every good apple is refused. That's the harm that your
   ticket on comments (561eb53) was about.
2. **Should a stand-in outside its trusted range be refused?** With `assume weight 17` typed for 170,
   beside `trust weight 40 600`, [missing, 20, 13] is juice and not fancy. The model itself says that
   17 can't be right.
3. **Should a model say how many trees it has, or have a checksum?** Without its second tree,
   [180, 20, 13] gets the votes [0, 0, 2]. With its first tree pasted in twice more, or with 250 for
   each 25, the cull [180, 30, 13] is settled as fancy.
4. **Should an infinite reading be lost where there's no range?** [180, -infinity, 13] has lost
   nothing, and is settled as fancy, though no sensor really reads that.

NOTES.md's open question still stands. As it says, case 1's apple is graded fancy on its stand-in,
and is assessed as cull to fancy.

### What I tried
- **Answers.** I compared verdicts, leaves and assessments, alone and in batches, with a plain version
  in Python, for 1,500 generated models and 190,000 apples. That was in builds with and without
  AVX-512, and for 400 of the models in a user's release. They had ties, ranges, stand-ins, subnormal
  and extreme thresholds, -0, infinities, five kinds of NaN, and readings on or beside a threshold.
- **Numbers.** 90,000 stand-ins on or just beside the midpoint of two floats all rounded correctly.
- **Refusals.** 30,000 damaged models loaded, or were refused at the same line, as with a separate
  parser. I also tried keywords as names, a model given twice, and odd spaces and line breaks.
- **Size.** A million trees, 100,000 measurements or grades, 3,000 identical trees and a batch of
  three million apples each took under a second to load, to grade and to assess.
- The demo, both benchmarks and the three scripts in slow/ ran. The packhouse times match README.md's
  for one core. I tried no other processor.

## 2027-01-07, a second look, at 2dc8353
This review looked where the one above didn't, which was mostly at the programs that a user would
build around the package. I found one more bug that stops a user's release, and no wrong answer. The
code hasn't changed, so the bug and the questions above are still open.

### Bugs
**1. A careful sorter can't look up `lost` or `retake` once it has filtered or sorted a batch.** Pipe
this program into `testing/as_user.sh`:

```stet
must only panic explicitly

import orchard/applegrade { Model, missing }

fn main() {
  model = Model.load("apple-model 1\nmeasurements w\ngrades cull fancy\n"
    + "tree\nif w <= 120\nvote cull\nelse\nvote fancy\nend")
  assessments = model.assess_batch([[180.0], [missing]])
  for assessment in assessments.filter(one => not one.is_settled()) {
    for at in assessment.retake { Console.print("retake {model.measurements[at]}") }
  }
}
```

- **The right answer:** it releases, and prints `retake w`. README.md says that under that first line,
  the lookups of an assessment's "`lost` and `retake` in `model.measurements`" are proved, "alone or
  from a batch". Picking out the apples that go round again is an everyday use, and the demo filters
  its own assessments.
- **What it did:**

      src/main.stet:10:58: error: unproved: Can't prove `at < model.measurements.size` for
        `model.measurements[at]`.
      release: FAILED at src/main.stet:10:58 (unproved).

- It also fails with `--thorough`, with `lost` in place of `retake`, and with `sorted_by` in place of
  `filter`. Looking up `worst`, `best` or a verdict's `grade` after a `filter` is proved.
- It's a small bug, since the user can write `if assessment.is_settled() { continue }` in place of the
  `filter`, and that releases. But neither README.md nor the error says so.

### For the owner to decide
1. **What should become of an apple that really is outside a trusted range?** With the model under
   "Lost readings" in README.md, [601, 5] is to retake its weight, and [180, 2001] its blemish, though
   [600, 5] and [180, 2000] are settled. A sound sensor reads the same next time, so a sorter copied
   from there sends that apple round forever. README.md doesn't tell it to limit the rounds.
2. **Should a careful sorter be able to look up the apple that was refused?** Under
   `must only panic explicitly`, a release can't prove `apples[bad.index]` for a `BadApple`, or
   `leaves[at]` for an `at` below `model.tree_count`. README.md doesn't promise either.
3. **Should README.md say where a batch stays on one core?** It says that idle cores share a large
   one. Assessing 50,000 apples that had each lost a reading took 60 ms from `main` on four cores, but
   165 to 235 ms in a server's request, and 320 ms in `tasks.isolated`. Stet runs a parallel loop on
   one core in those places (`stet doc CORES`).
4. **Should a user be able to export `Assessment` and `ModelError` to another language?** A library
   that wraps the package for Python can return `Verdict` and fail with `WrongCount` or `BadApple`.
   But `Assessment` and `ModelError` are refused, as "in a private module", so the user has to copy
   them into types of their own.

### What I tried
- **Users' releases.** About twenty ways of looking up names under `must only panic explicitly`, and
  a user's own claims about ties, refusals, retaking, loading and never panicking. All but the ones
  above were proved. A user's tests pass with the package, and so does its own `stet release`.
- **Several callers at once.** One model was shared by tasks, by nested parallel loops, by four cores
  and by eight clients of a released server. Batches were also cut short by deadlines, and by limits
  on CPU time and memory. Each batch that finished matched grading and assessing the apples alone.
- **Other hosts and builds.** From six Python threads with small stacks, 6,000 apples on 40 models
  matched a plain version's verdicts, and its sure and possible votes. testing/full_size.stet passes
  with `--min` and with `--dev`, and a model can be loaded as a `const`.
- **Numbers.** 300,000 words were read or refused just as exact arithmetic says. They had odd signs,
  points and letters, exponents too large for 16, 32 or 64 bits, and up to three million
  digits.
- **Size.** Models that are large in two ways at once each loaded in under a second. The worst, with
  10,000 full trees and 100,000 each of measurements and grades, took 590 MB and 19 ms to grade an
  apple. I also tried a 30 MB line, three million comments and a million nested splits.
- **Not tried.** The JavaScript and Wasm builds compile, but I didn't run them. The toolchain here
  can't build for ARM, a Mac or Windows, or run `stet verify`.
