# Reviews

## 2027-01-08, after "Save part of a session as a file of its own"
Two bugs, both in how a skip shows. I found none in the samples, the files or saving a part.

Below, `left`, `right` and the options are those of README.md's first example, and `left` is the reference. Counts are in the order both, only the reference, only the other, neither. For the sound dog they're 5,820, 60, 60 and 60.

### Bugs
In both, the program seems to follow NOTES.md's rule on the median cycle, so that rule and README.md disagree. Both also happen over an hour, and with sensor noise and an uneven pace.

**1. A leg that's held up for every second step has the counts of a sound one.**
- *Input:* set `right` to 0 wherever `i % 240 >= 120`. Encode, open and compare.
- *Right answer:* `only_reference` is far larger than `only_other`, as it is for every fourth step (2,940 against 60) or fifth (2,340 against 60). README.md says to look for missed steps in the counts, and that "a skip makes one side's count far larger than the other's". It makes an exception only for strikes.
- *What it did:* the counts are 5,700, 180, 60 and 60, with a phase of 0.5 and a steadiness of 1. Over an hour, with 1,500 missed steps, they're 359,700, 180, 60 and 60. Cut both legs to 5,880 samples, and the one-sided counts are exactly the sound dog's. The limp shows only as a mean duration of 240 against 120, and in half as many pairs. README.md gives a long stride as a sign only with strikes.

**2. A leg that's held up for every third step has no strides, and no comparison.**
- *Input:* set `right` to 0 wherever `i % 360 >= 240`. Encode, open and compare.
- *Right answer:* a comparison whose `only_reference` is far larger than its `only_other`, for the same reason. Two steps in three are ordinary ones, and this is none of README.md's cases for having no comparison.
- *What it did:* `right` has no strides, and `compare` is none in both orders, just as for a leg that never moves. README.md's examples print nothing then. Cut both legs to 5,880 samples, and there are 4 pairs, with a mean duration of 240 for `right`.

### For the owner to decide
These follow the written rules, but could hurt a user. The samples are still within tolerance.
- **Should a sensor's dropouts hide strides?** README.md warns of wild samples only for a much longer `longest_stride`, but the default has the trouble too. Set `left` to -32,768 wherever `i % 800 == 77`, and a sound dog looks like a skipping one: 940, 0, 4,940 and 120. With `i % 500`, there's no comparison. With `i % 400`, the dropouts are taken for the strides, which then last 400 samples. One dropout in 1,000 samples at random made 24% of an hour's walk one-sided.
- **Should a paw sensor that bounces shorten the strides?** Give `left` strikes at 0, 120 and so on, and `right` at 60, 63, 180, 183 and so on. Its mean duration is then 117 against 120, the phase is 0.525 and the steadiness is 1, which reads as a slight limp. README.md doesn't mention it.
- **README.md's own limits are real, and nothing in the answer warns of them.** Its hocks alone give a phase of 0.00 for a true 0.5, and so does a negated `right`. A gentle 12-second bout in one leg gives one-sided counts of 1,200 and 120. With strikes, missing every fifth landing gives only 240 and 0. One leg by its paw and one by its hip give a phase of 0.25.

### What I tried, and found right
All of it was through callers of the built package.
- 19,440 random sessions, with leads, strikes, empty and unequal legs, extreme angles, and odd rates, tolerances and stride limits. Each was saved as a part three times over, often with an edge on or beside a span's. Samples, strides, the count of pairs, phase and steadiness matched a model in Python.
- Files in all three versions, cut at every length, with a bit flipped in each byte, and joined to themselves. All were refused. Of 30,000 that were changed and given a new checksum, none caused a panic, and every part that was saved played.
- Joints of 20,000,000 samples, of noise and of a dog, with strides from 1 to 65,536 samples. No call took over 2 seconds. At 200,000 samples, the files had the same checksums on one core, on four, and under valgrind, which has no AVX-512.
- Walks of known timing, with noise, pauses, and changes of pace, swing and posture.
- README.md's three examples, in a new project after `stet add`, and the demo.

I didn't measure memory.

## 2027-01-08, a second look, where that review didn't go
Three more bugs, all in where a lead joint's strides are found. I found none in memory, the format or saving a part. The legs, options and order of counts are as above.

### Bugs
Each seems to follow NOTES.md's rules on the recent range, but not README.md. Each also happens with smooth movements and sensor noise.

**1. A leg that's held up beyond its usual swing gets a wrong phase, or no comparison.**
- *Input:* README.md's own skipping dog, but with the leg tucked up further than it goes in a step. Set `right` to -2,000, and not 0, wherever `i % 600 >= 480`. Then try -2,100, which is 21° past its lowest angle.
- *Right answer:* about what README.md's table gives for 0, which is 3,540, 2,340, 60 and 60, with a phase of 0.5. The other four steps in five are the sound dog's, sample for sample, and this is none of README.md's limits.
- *What it did:* at -2,000 the phase is 0.383 with a steadiness of 1, so evenly timed steps read as a steady limp. At -1,000 it's 0.442. At -2,100 `right` has no strides and `compare` is none, as for a leg that never moves. An hour gives the same phases, and none. At -2,200, every fourth or sixth step gives none too.

**2. A sound dog that sits between bouts loses most of its strides, though the bouts are all alike.**
- *Input:* carry both legs on for 43,200 samples, and set both to -3,000 wherever `i % 2160 >= 960`. That's 20 bouts of eight steps, with a 12-second sit after each.
- *Right answer:* about seven strides a bout, or 140 a leg. With the rests at 0 the legs have 156 and 140. README.md says that a short bout is judged against the walking around it, and may be lost at a very different level, swing or pace. Here all the walking is the same.
- *What it did:* the legs have 45 and 42 strides, so most of the walking counts as `neither`. If each bout starts its formula from 0 and the sits last 1,210 samples, there's no stride and no comparison. If `left` rests at 0 and only `right` at -3,000, as a foreleg and a hind leg might, the counts are 4,860, 13,380, 180 and 24,780, which reads as a bad skip.

**3. A bout of 19 seconds can lose all its strides, where README.md says up to 12.**
- *Input:* carry both legs on for 16,000 samples. Set both to 0 from 6,040 up to 7,240, and from 9,160 up to 10,360. Add 3,000 to `right` from 7,240 up to 9,160.
- *Right answer:* about 15 strides in that bout for each leg, as there are without the 3,000. README.md gives this limit only for a bout of "up to 12 seconds", so a therapist would trust a longer one.
- *What it did:* `right` has none there, and the counts are 11,280, 1,920, 110 and 2,690, which reads as a skip. With a smooth, noisy leg and 40 different starting times, a bout of 14.4 seconds was lost at all 40, one of 18 at 21, and one of 20.4 at none.

### For the owner to decide
- **Should the pose that a dog stops in look like a skip?** Freeze both legs for 12 seconds after every 30 steps, 20 times, each time at `i % 120 == 30`, where `right` is halfway up. The one-sided counts are 2,400 and 0. At 0 or 60 they're 1,200 each. NOTES.md has the rule, but README.md calls so lopsided a count a skip.
- **Is a leg that's snatched up and held for one step still striding?** Set `right` to 4,200, its highest angle, wherever `i % 600 >= 480`. It still rises once a step, so the counts are 5,790, 90, 60 and 60, nearly a sound dog's. It shows as a steadiness of 0.83.
- **Should legs of different rates be refused?** Record `left` at 100 samples a second and `right` at 200, in two files. `compare` gives durations of 120 and 240, a phase of 0.75 and a steadiness of 1. Only a comment in the code says that legs should come from one session. `save_part` accepts a `Session` made of both, and writes the second leg at the first's rate, though it refuses a mix of tolerances.
- **Should "any start and length" include a negative one?** Both are a `Size`, so -1 or `Int.max_value()` panics in the caller. "From a minute before the limp" does that if the limp is in the first minute. README.md doesn't give the range.
- **One very long stride slows playing everywhere in its joint.** With strikes, a `longest_stride` of an hour and one 11-minute gap, playing eight hours a sample at a time took 39 seconds, against 0.4 without the gap.

### What I tried, and found right
All of it was through a caller of the built package.
- Memory, as the process's peak, on files of 1 KB to 67 MB that were made to take the most. Every call was within README.md's table. Sixteen joints at the limit took 641 MB, and opening with the limits lifted took at most 199 times the file's size.
- 2,000 files with 31,000 spans, written in Python from FORMAT.md alone, with extreme templates, fits, tolerances and corrections, in every order and layout. Each played its known samples, and so did a random part of each.
- 64 callers that encode, save and play one session, from tasks and from inside a parallel loop. All got the same bytes and samples.
- Times, with the tolerance from 0 to 65,535 and `longest_stride` from 0 to 11 days. Cutting eight hours of four legs into 24,000 parts took 2 seconds. bench/main.stet gives README.md's sizes, and about its times.

I didn't try a build for a web page or for another processor.
