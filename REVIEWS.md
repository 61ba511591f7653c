# Reviews

## 2027-01-08, after "Save part of a session as a file of its own"
Two bugs, both in how a skip shows. I found none in the samples, the files or saving a part.

Below, `left`, `right` and the options are those of README.md's first example, and `left` is the reference. Counts are in the order both, only the reference, only the other, neither. For the sound dog they're 5,820, 60, 60 and 60.

### Bugs
In both, the program seems to follow NOTES.md's rule on the median cycle, so that rule and README.md disagree. Both also happen over an hour, and with sensor noise and an uneven pace.

**1. A leg that's held up for every second step has the counts of a sound one.**
- *Input:* set `right` to 0 wherever `i % 240 >= 120`. Encode, open and compare.
- *Right answer:* `only_reference` is far larger than `only_other`, as it is for every fourth step (2,940 against 60) or fifth (2,340 against 60). README.md says to look for missed steps in the counts, and that "a skip makes one side's count far larger than the other's". It makes an exception only for strikes.
- *What it did:* the counts are 5,700, 180, 60 and 60, with a phase of 0.5 and a steadiness of 1. Over an hour, with 1,500 missed steps, they're 359,700, 180, 60 and 60. Cut both legs to 5,880 samples, and the one-sided counts are exactly the sound dog's. The limp shows only as a mean duration of 240 against 120, and in half as many pairs. README.md gives a long stride as a sign only with strikes.

**2. A leg that's held up for every third step has no strides, and no comparison.**
- *Input:* set `right` to 0 wherever `i % 360 >= 240`. Encode, open and compare.
- *Right answer:* a comparison whose `only_reference` is far larger than its `only_other`, for the same reason. Two steps in three are ordinary ones, and this is none of README.md's cases for having no comparison.
- *What it did:* `right` has no strides, and `compare` is none in both orders, just as for a leg that never moves. README.md's examples print nothing then. Cut both legs to 5,880 samples, and there are 4 pairs, with a mean duration of 240 for `right`.

### For the owner to decide
These follow the written rules, but could hurt a user. The samples are still within tolerance.
- **Should a sensor's dropouts hide strides?** README.md warns of wild samples only for a much longer `longest_stride`, but the default has the trouble too. Set `left` to -32,768 wherever `i % 800 == 77`, and a sound dog looks like a skipping one: 940, 0, 4,940 and 120. With `i % 500`, there's no comparison. With `i % 400`, the dropouts are taken for the strides, which then last 400 samples. One dropout in 1,000 samples at random made 24% of an hour's walk one-sided.
- **Should a paw sensor that bounces shorten the strides?** Give `left` strikes at 0, 120 and so on, and `right` at 60, 63, 180, 183 and so on. Its mean duration is then 117 against 120, the phase is 0.525 and the steadiness is 1, which reads as a slight limp. README.md doesn't mention it.
- **README.md's own limits are real, and nothing in the answer warns of them.** Its hocks alone give a phase of 0.00 for a true 0.5, and so does a negated `right`. A gentle 12-second bout in one leg gives one-sided counts of 1,200 and 120. With strikes, missing every fifth landing gives only 240 and 0. One leg by its paw and one by its hip give a phase of 0.25.

### What I tried, and found right
All of it was through callers of the built package.
- 19,440 random sessions, with leads, strikes, empty and unequal legs, extreme angles, and odd rates, tolerances and stride limits. Each was saved as a part three times over, often with an edge on or beside a span's. Samples, strides, the count of pairs, phase and steadiness matched a model in Python.
- Files in all three versions, cut at every length, with a bit flipped in each byte, and joined to themselves. All were refused. Of 30,000 that were changed and given a new checksum, none caused a panic, and every part that was saved played.
- Joints of 20,000,000 samples, of noise and of a dog, with strides from 1 to 65,536 samples. No call took over 2 seconds. At 200,000 samples, the files had the same checksums on one core, on four, and under valgrind, which has no AVX-512.
- Walks of known timing, with noise, pauses, and changes of pace, swing and posture.
- README.md's three examples, in a new project after `stet add`, and the demo.

I didn't measure memory.
