# strides
A Stet package that compresses a dog's leg angles from a treadmill. It finds each leg's strides, learns one typical stride, and stores every step as a duration, five timing knots, a scale, a level and corrections where the step differs. Shakes, stumbles and rests that fit badly are coded directly. A leg may have several joints, timed by one of them or by paw strikes. Every sample comes back within a tolerance that you choose, and the legs' timing can be compared without unpacking any. Part of a session can be saved as a file of its own, with no further loss.

## Using it
Add this folder to your program with `stet add PATH pool/strides`.

```stet
import pool/strides { Options }

fn main() {
  // A minute of two legs, in hundredths of a degree. The right one is half a stride behind.
  left = List.filled_by(6000, i => i16((i % 120 - 60).abs() * 70))
  right = List.filled_by(6000, i => i16(((i + 60) % 120 - 60).abs() * 70))

  // 100 samples a second, each to come back within half a degree.
  bytes = strides.encode([left, right], Options { rate: 100, tolerance: 50 })

  session = strides.open(bytes)
  if strides.compare(session.legs[0], session.legs[1]) is some(timing) {
    Console.print("The right leg is {timing.phase.to_fixed(2)} of a stride behind.")
  }

  // Play one second, starting 30 seconds in.
  var second = [i16(0); 100]
  count = session.legs[0].play(3000, edit second)
  Console.print("{bytes.size} bytes hold it all. Played {count} samples.")
}
```

| Call | What it does |
|-|-|
| `encode(legs, options)` | Compresses a list of `i16` angles for each leg. A tolerance of 0 is lossless |
| `encode_joints(legs, options)` | Does that for legs of several joints, or that are timed by paw strikes. See below |
| `open(bytes, max_legs, max_samples)` | Tests the checksum and reads the timing. It returns the `rate`, the `tolerance` and the `legs`. Either limit may be left out |
| `leg.spans` | Each stride and stretch, with its `start` and `duration` in samples, and its `kind` |
| `leg.play(start, edit out)` | Fills a buffer from any point, and returns how many samples it wrote |
| `leg.samples()` | Unpacks the whole leg |
| `leg.joint(j)` | One of its `joint_count()` joints, from 0, with its own `spans`, `play` and `samples`. The leg's are those of its first joint |
| `leg.timed_by` | `:lead(j)` or `:strikes`. A leg from `encode` has one joint, which leads |
| `compare(reference, other)` | Gives two legs' mean stride durations while both are striding, how far one is behind, how steady that is, and the four counts below. It's none if there are no pairs |
| `pair_strides(reference, other)` | Pairs each stride of `other` with the stride of `reference` during which it starts. A pair has a `lag()` and `phase()` |
| `save_part(session, start, length)` | Returns a new file with just those samples of an opened session. See below |

Legs that you compare or save together must come from one session, since their rates aren't checked.

`open`, `play`, `samples` and `save_part` fail with `Damaged`, and after `play` fails, nothing in its buffer can be trusted.

By default a stride lasts from 0.3 to 4 seconds, and a leg is at rest if its angle varies by less than 500 units in 4 seconds. If yours differ, or your unit isn't a hundredth of a degree, set `shortest_stride`, `longest_stride` and `smallest_swing` in the options. Keep `longest_stride` near the slowest real stride, since holds and wild samples that come more often than that can hide strides.

`stet run demo/main.stet` finds a limp in a made-up dog, shows its counts with a skip and without, and times a hock by its hip. FORMAT.md describes the bytes, and NOTES.md what counts as a stride.

## Several joints, and paw strikes
Give `encode_joints` each leg's joints, all of the same length, and say what times the leg. All of its joints then have the same strides and stretches, and each learns its own template.

```stet
import pool/strides { Options, RecordedLeg }

// A hock bends twice in a stride, so alone it would be timed in half strides.
fn hock(i: Int) -> i16 { i16(min(i % 60, 60 - i % 60) * if i % 120 < 60 { 140 } else { 110 }) }

fn hip(i: Int) -> i16 { i16((i % 120 - 60).abs() * 70) }

fn main() {
  options = Options { rate: 100, tolerance: 50 }
  left = [List.filled_by(6000, hock), List.filled_by(6000, hip)]
  right = [List.filled_by(6000, i => hock(i + 60)), List.filled_by(6000, i => hip(i + 60))]

  // Each leg is led by its hip, which is joint 1.
  by_hips = [
    RecordedLeg { joints: left, timed_by: :lead(1) },
    RecordedLeg { joints: right, timed_by: :lead(1) },
  ]

  // Or it's timed by the samples at which its paw landed.
  by_paws = [
    RecordedLeg { joints: left, timed_by: :strikes(List.filled_by(51, i => 120 * i)) },
    RecordedLeg { joints: right, timed_by: :strikes(List.filled_by(50, i => 120 * i + 60)) },
  ]

  for recorded in [by_hips, by_paws] {
    legs = strides.open(strides.encode_joints(recorded, options)).legs
    if strides.compare(legs[0], legs[1]) is some(timing) {
      Console.print("The right leg is {timing.phase.to_fixed(2)} of a stride behind.")
    }

    // Play a second of the left hip, without unpacking its hock.
    var second = [i16(0); 100]
    _ = legs[0].joint(1).play(3000, edit second)
    Console.print("Timed by {legs[0].timed_by}, the left hip is at {second[0]} after 30 seconds.")
  }
}
```

- **`:lead(j)`** gives the leg the strides that `encode` would find in that joint alone. Choose one that bends once in a stride, such as the hip.
- **`:strikes(samples)`** takes the samples at which the paw landed, each greater than the last, from 0 up to and including the leg's length. From one to the next is a stride just if it lasts from `shortest_stride` to `longest_stride`, both included, and at most 65,536 samples. The angles have no say, and everything else is kept in stretches.

A poor lead or wrong strikes spoil the timing and make the file larger, but every sample still comes back within tolerance. A paw sensor that bounces shortens the strides, since each one then starts at the last bounce.

`encode_joints` fails with `Refused`, which has the first faulty `leg`, from 0, and a `reason`: `:no_joints`, `:unequal_lengths`, `:no_such_lead`, `:strike_repeats`, `:strike_goes_backward` or `:strike_outside_leg`. It never sorts or drops anything.

## Saving a part
Give `save_part` an opened session, a start and a length, both in samples. Its bytes are a session like any other, with the same rate, tolerance, legs and joints, and each leg says that it was timed as before.

```stet
import pool/strides { Options }

// Ten minutes of walking, and then five at a trot.
fn hip(i: Int, quarters_behind: Int) -> i16 {
  duration = if i < 60_000 { 120 } else { 60 }
  at = (i - duration * quarters_behind / 4).floor_mod(duration)
  i16((2 * at - duration).abs() * 4200 / duration)
}

fn main() {
  left = List.filled_by(90_000, i => hip(i, 0))
  right = List.filled_by(90_000, i => hip(i, if i < 60_000 { 1 } else { 2 }))
  bytes = strides.encode([left, right], Options { rate: 100, tolerance: 50 })
  session = strides.open(bytes)

  // Save two minutes of the trot, starting 11 minutes in.
  saved = strides.save_part(session, 11 * 60 * session.rate, 2 * 60 * session.rate)
  Console.print("The part takes {saved.size} bytes, and the session {bytes.size}.")

  trot = strides.open(saved)
  if strides.compare(trot.legs[0], trot.legs[1]) is some(timing) {
    Console.print("At the trot, the right leg is {timing.phase.to_fixed(2)} of a stride behind.")
  }
}
```

- **Its sample 0 is the session's sample at your start,** in every leg. A leg that ends sooner gives what it has, which may be nothing, so a length of 0 or a start past the end isn't an error. Give `strides.no_limit` as the length to save the rest. Neither the start nor the length can be negative, and one that is panics in your own code.
- **It plays exactly what the session does there,** so it's still within tolerance of the recording, however many times you save a part of a part. To play samples and `encode` them again could double the error.
- **Its strides are the session's that lie wholly inside it,** even if they begin or end exactly at an edge. They aren't looked for again. What's left of a stride that an edge passes through is a stretch, so each edge can add up to a stride's time to a comparison's `neither` or one-sided counts.
- **It stays compressed.** Whole strides and stretches are copied, with the template if they use it. Only what the edges cut is coded again, without loss.
- **It fails with `:malformed`** if damage stops any of those samples from playing, in any joint.

A part is in version 3 of the format, so whoever opens it needs a copy of this package that has `save_part`.

## Finding missed steps
A very uneven step isn't a stride, so a skipping dog can have the durations, phase and steadiness of a sound one. Look at the comparison's `in_stride`. It counts the samples when `both` legs are in a stride, when `only_reference` or `only_other` is, and when `neither` is. Only moments that both legs recorded count, and a stride counts however it's coded.

These are the legs above, with the left one as the reference:

| The dog | `both` | `only_reference` | `only_other` | `neither` |
|-|-:|-:|-:|-:|
| Is sound | 5,820 | 60 | 60 | 60 |
| Holds up its right leg for every fifth step | 3,540 | **2,340** | 60 | 60 |
| Stands for 12 seconds | 4,440 | 120 | 120 | **1,320** |

- **A skip** on every fourth step or less often makes one side's count far larger than the other's. The larger one is the leg that kept striding. One missed step can spoil the strides on both sides of it, so this is time, and not a count of steps. A leg that's held up throughout has no strides, and so no comparison.
- **A rest** adds to `neither`.
- **A sound dog has a little one-sided time at each start and stop,** since one leg's strides begin and end before the other's. The pose that it keeps stopping in can put all of that on one side, so that the counts are lopsided.
- **A leg that's snatched up to the top of its swing** still strides, so it shows only in the timing, as a lower steadiness.

**A more frequent skip doesn't show in the counts,** since one joint can't tell it from a slow stride, or from bending twice in a stride.

| The right leg is held up for | What you see | With a `longest_stride` of 1.5 seconds |
|-|-|-|
| Every second step | Nearly a sound dog's counts (5,700, 180, 60 and 60), and a mean duration of 240 against the left's 120 | It has no strides, so there's no comparison |
| Every third step | It has no strides, so there's no comparison | A phase of 0.5, and counts of 1,980, **3,900**, 60 and 60 |

So compare the two mean durations as well. If one is twice the other, or a leg that moves has no strides, encode again with a `longest_stride` a little over the sound leg's stride, or time the legs by paw strikes.

**With strikes, a skip shows as a long stride** and not in these counts, as long as it fits in `longest_stride`. If the right paw misses every fifth landing, its mean duration is 148 samples against the left's 120. A brief pause, or a landing that wasn't recorded, looks the same.

Swapping the legs swaps the two one-sided counts. If their strides barely overlap, though, there may be pairs in only one order, and no comparison in the other.

## What can mislead `compare`
Unless strikes time a leg, a stride begins where its lead joint's angle rises through the middle of its recent range. A hold, a sit or a wild sample has no say in that range, however far it goes, if the leg takes ordinary steps for longer than `longest_stride` before the next one. Those steps are then found where a sound dog's are.

These limits remain, and their numbers were measured on the legs of the first example. Every sample still comes back within tolerance.
- **A movement that comes back sooner** may be part of the stride, so it counts. A leg that's tucked up 20° past its swing for every fourth step has a phase of 0.383 for a true 0.5, and at 22° there's no comparison. Wild samples that come every 4 seconds or sooner can be taken for the strides. A leg that shakes by `smallest_swing` while it sits isn't at rest, and 12-second sits like that left 6 strides of 140. A `longest_stride` of 1.5 seconds gets round the first two, and finds over 130 of those 140.
- **The step at the edge of a hold or a sit** may be lost or mistimed, since the way in or out can look like a rise. So can a burst of wild samples, or one that's within the leg's swing. With a sit after every eight steps, that gave a phase of 0.483 and a steadiness of 0.95.
- **A hold that goes only a little past the swing** is taken for a large step, and counts. That's up to 1/32 of the swing if the steps are all alike, which moved the phase by 0.008, and up to 1/6 if they're uneven. Strides that last over half of `longest_stride` can be a few samples out near any hold.
- **A joint that bends deeply twice in a stride,** as a stifle or a hock may, is found as two strides. Its mean duration is then halved. If both legs do it, the phase is of half strides, so a true 0.5 reads as 0. If only `other` does, the steadiness can fall to near 0. If the halves are too short, as they are if either is under `shortest_stride`, the leg has no strides there. That looks like a skip, or leaves no comparison at all.
- **A short bout between rests** is judged against the walking around it. It may get no strides if it's under five times `longest_stride` at a very different level or swing, or up to seven strides at a very different pace. It's then left out of the pairs, durations and phase. It counts as `neither` if both legs lose it, and as one-sided time, like a skip, if only one does. The longest that was lost for its level or swing was 19.8 seconds, or 7.2 with a `longest_stride` of 1.5, and a longer one can still lose a few strides.
- **Sensors that count in opposite directions** begin one leg's strides as it bends and the other's as it straightens. The phase is then off by about half a stride, though the durations and the steadiness look right. Negate one leg's angles before you encode them.

| The limit | With a lead joint | With paw strikes |
|-|-|-|
| A movement that comes back sooner | Removed, if `longest_stride` can be made shorter than the steps in between | Removed |
| The edge of a hold, or a slight one | Remains, as the lead sees it | Removed |
| A joint that bends twice | Removed, if the lead bends once | Removed |
| A short bout | Remains, as the lead sees it. A lower `longest_stride` loses only shorter ones | Removed |
| Opposite sensors | Removed for the other joints. The legs' leads must still count the same way | Removed |

**The phase between legs that are timed in different ways includes the offset between their sources.** A paw doesn't land as its hip rises, and nor do two different joints rise together. In the example, the left leg by its paw and the right by its hip have a phase of 0.25, and not 0.5. Time both legs the same way.

## Limits and memory
`open` refuses a file of over **16 legs** with `:too_many_legs`, and one with over **20,000,000 samples** in a joint with `:too_many_samples`. That's over a day at 200 samples a second. Every joint counts as a leg, so four legs of four joints are at the limit. Give `max_legs` or `max_samples` to raise or lower that limit, and the other keeps its default. Encoding has no limit, so to open anything that was written, lift both:

```stet fragment
session = strides.open(bytes, max_legs: strides.no_limit, max_samples: strides.no_limit)
```

**Lift them only for a file that you trust.** Opening it can then take 200 times its size in memory, and `samples` 65,536 times.

With the defaults, no file takes more than **100 times its size, plus 650 MB, plus 1 MB for each core**, to open it and hold all of its samples and one list of pairs. That goes for a file that's refused too. A file of 20 KB can still unpack to 640 MB, so lower the limits if you have less to spare.

| Call | The most that it takes, with the defaults |
|-|-|
| `open` | 20 times the file's size, plus 1 MB |
| `compare` | 1 MB |
| `pair_strides` | 80 times the file's size, plus 1 MB |
| `play` | 1 MB for each core |
| `samples` | What `play` does, plus 2 bytes a sample, which is up to 40 MB a joint and 640 MB for all 16 |
| `save_part` | What `play` does, plus 50 times the file's size, plus 1 MB for each joint |

## Size and speed
These are from bench/main.stet, for four hours of four legs at 100 samples a second (11.5 MB), on a server with four cores and AVX-512. Encoding, opening a large file and playing over 32,768 samples all use several cores. Opening takes half a millisecond or less.

| Tolerance | Times smaller | With no template | Encode | Play it all |
|-|-:|-:|-:|-:|
| Lossless | 2.4 | 2.2 | 8 ms | 5 ms |
| 0.25° | 11.8 | 7.5 | 6 ms | 2 ms |
| 0.5° | 21.7 | 8.2 | 5 ms | 1 ms |
| 1° | 23.4 | 9.8 | 5 ms | 1 ms |

The dog is made up, with 0.12° of sensor noise, and no real recording has been tried. The template helps most when the tolerance is well above the noise.

bench/archive.stet encodes, opens, compares and plays 200 such recordings of noisier dogs. It takes about 2.5 seconds there, or 4.5 without AVX-512. Comparing two legs takes half a millisecond, and playing a second from a scattered point takes half a microsecond.

Most spans are worked on in 16-bit vector lanes. One with errors or a tolerance of over about 80° takes slower code, which gives the same bytes.

## What's proved
These hold for any recording and options that encoding accepts, through the real calls from encoding to playing. Unless a rule mentions `open`'s limits, it assumes that the file is within them, or that you've lifted them.

**Finding a lead joint's strides is only tested.** So the rules below say that the strides that were found are stored, compared and saved correctly, and not that they're the dog's real steps.

**Encoding**
- The file opens, with the same rate, tolerance, legs and joints, and each leg says what timed it.
- Every sample of every joint comes back within tolerance, from `samples` or from `play` at any point.
- A joint's strides and stretches cover each of its samples exactly once.
- A stride uses the template only if that takes fewer bytes than direct coding. A joint stores a template only if that saves more than the template's own 258 bytes.
- With a lead, a leg has the strides and stretches that `encode` gives that joint alone. With strikes, its strides are exactly the steps from one strike to the next that are neither too short nor too long. The tolerance never moves a stride.
- `encode_joints` refuses a leg that has one of the six faults, and nothing else. It names the first such leg, and a fault that it has.

**Opening and playing any file**
- `open` accepts every file that's within your limits, has the right checksum and follows the format, and no other. It gives the legs that the file holds. It doesn't look at the packed samples, so a file that opens may still fail to play.
- The default limits are 16 joints in all, and 20,000,000 samples in each.
- All joints of a leg have the same strides and stretches.
- `play` fails if you ask for samples from a stride or stretch that breaks the format, and never otherwise. It gives the angles that the format defines, so a moment has the same angle wherever you start. If it succeeds, the rest of your buffer is untouched.

**Comparing**
- `pair_strides` gives every pair, and nothing else. `compare` counts those pairs, and is none only if there aren't any.
- A leg's mean duration is the mean of its strides that overlap a stride of the other leg. It's the same whichever leg is the reference.
- Every moment that both legs recorded is in exactly one of the four counts, the one that their strides say. If there's a comparison both ways, swapping the legs only swaps the one-sided counts.

**Saving a part of an opened session, with any start and length**
- Saving fails if one of the part's samples wouldn't play, and never otherwise.
- The part opens with any limits that its session opened with. It has the same rate, tolerance, legs and joints, and each leg says that it was timed as before.
- It plays exactly the session's samples from your start, for your length or until the leg ends. So it's still within tolerance of the recording.
- Its strides are exactly the session's that lie wholly inside it, each with its duration, at the same moment. Each uses the template if it did before, and its samples take as many bytes.

**No crashes**
- `encode`, `encode_joints`, `open`, `play`, `samples`, `pair_strides`, `compare` and `save_part` never crash or loop forever, on any samples or bytes, unless memory runs out. `stet add` still reports over 100 "unproved guards". Those are checks that stay in the built code, and it's proved that none fails in these calls.
- `leg.joint(j)` isn't one of them. It panics if the leg has no such joint, so look at `joint_count()` if the file isn't yours.

The claims are in proved.stet, proved_joints.stet and proved_parts.stet, and on the functions themselves. To them, "the format" and the size of direct coding are what format/ says, which restates FORMAT.md and calls none of the package's code. Each folder's proofs/ has its lemmas. The proofs cover the vector code too, but trust the compiler and the claims of Stet's own libraries.

## What's only tested
- That format/ says what FORMAT.md does. A slow reader written from FORMAT.md has to play the same samples, even from files that the encoder would never write, and works out each stride's direct size for itself.
- Where strides are found in a lead joint, how well the template fits, and so how small a file is. An encoder that found no strides there, or never used a template, would pass every proof. That includes the rule on holds, sits and wild samples. The gaits that it's known to get wrong are listed above.
- How the samples between strikes' strides are cut into stretches, and which reason is given for a leg with several faults.
- That the files are byte for byte those of the plain encoder in tests/plain_encoder, and that a file from the first version still plays the same.
- How small a part is, when it keeps a template, how what's left at its edges is cut into stretches, and that a failure to save it is `:malformed`.
- The `phase` and `steadiness` from `compare`, and a pair's `lag()` and `phase()`.
- How much memory each call takes, that a long stride doesn't slow playing elsewhere, and which limit a refusal names.
- That cutting a file short or flipping a bit spoils its checksum. A file that's been changed and given a new checksum may play other samples.
- That ordinary spans take the quick code, and that the built package's vector instructions give the same answers, on an eight-hour session, 1,000 odd ones and 20,000 damaged files.
