# strides
This Stet package compresses the leg angles that are recorded while a dog walks on a treadmill. Every sample comes back within a tolerance that you choose, so an uneven step is never smoothed into a normal one. You can play a recording from any point, and compare the legs' timing without unpacking it.

It cuts each leg's recording into *spans*. A span is either a *stride*, which is one whole cycle of the leg, or a *stretch*, which is time with no stride in it, such as a rest or a shake. The package learns one typical stride, the *template*. It stores each stride as that template, adjusted in timing, scale and level, with corrections wherever the two differ. Stretches, and strides that fit badly, are coded directly.

## Encode, open, compare and play
Make a program and add this package to it, with the path of this folder for `PATH`:

```sh
stet new walk tool empty
cd walk
stet add PATH pool/strides
```

Put this in src/main.stet:

```stet
import pool/strides { Options }

fn main() {
  // A minute of two legs, in hundredths of a degree. The right one is half a stride behind.
  left = List.filled_by(6000, i => i16((i % 120 - 60).abs() * 70))
  right = List.filled_by(6000, i => i16(((i + 60) % 120 - 60).abs() * 70))

  // 100 samples a second, each to come back within half a degree.
  bytes = strides.encode([left, right], Options { rate: 100, tolerance: 50 })
  Console.print("24000 bytes of samples became {bytes.size}.")

  // Opening and comparing unpack no samples.
  session = strides.open(bytes)
  if strides.compare(session.legs[0], session.legs[1]) is some(timing) {
    Console.print("The right leg is {timing.phase.to_fixed(2)} of a stride behind.")
  }

  // Play one second of the left leg, starting 30 seconds in.
  var second = [i16(0); 100]
  count = session.legs[0].play(3000, edit second)
  Console.print("Played {count} samples. The first is {second[0]}, and was {left[3000]}.")
}
```

Then `stet run` prints:

```text
24000 bytes of samples became 1500.
The right leg is 0.50 of a stride behind.
Played 100 samples. The first is 4200, and was 4200.
```

A sample is an `i16`, and legs, joints and samples are numbered from 0.

| Call | What it does |
|-|-|
| `encode(legs, options)` | Compresses a list of angles for each leg. A tolerance of 0 is lossless. |
| `open(bytes)` | Tests the checksum, and returns a *session* with the `rate`, the `tolerance` and the `legs`. |
| `compare(reference, other)` | Gives two legs' mean stride durations, the `phase` by which `other` is behind, as a fraction of a stride, and its `steadiness`, which is 1 if it never varies. It's none if there are no pairs. |
| `pair_strides(reference, other)` | Pairs each stride of `other` with the stride of `reference` during which it starts. A pair has a `lag()` and a `phase()`. |
| `leg.play(start, edit out)` | Fills a buffer from any point, and returns how many samples it wrote. |
| `leg.samples()` | Unpacks the whole leg. |
| `leg.spans` | Lists each span's `kind`, and its `start` and `duration` in samples. |

By default a stride lasts from 0.3 to 4 seconds, and a leg is at rest if its angle varies by less than 500 units in 4 seconds. If yours differ, or your unit isn't a hundredth of a degree, set `shortest_stride`, `longest_stride` and `smallest_swing` in the options.

In this folder, `stet run demo/main.stet` finds a limp in a made-up dog. FORMAT.md describes the bytes, and NOTES.md has the finer rules.

## Several joints, and paw strikes
`encode_joints` takes legs that each have one or more joints of the same length. All of a leg's joints get the same strides and stretches, and each learns its own template. You say what times the leg:
- **`:lead(j)`** makes joint `j` the *lead*, in whose angles the strides are found. Choose one that bends once in a stride, such as the hip. A leg from `encode` has one joint, which leads.
- **`:strikes(samples)`** gives the samples at which the paw landed, each greater than the last, from 0 up to and including the leg's length. From one to the next is a stride just if it lasts from `shortest_stride` to `longest_stride`, both included. The angles have no say.

```stet
import pool/strides { Options, RecordedLeg }

// A hock bends twice in a stride, so alone it would be timed in half strides.
fn hock(i: Int) -> i16 { i16(min(i % 60, 60 - i % 60) * if i % 120 < 60 { 140 } else { 110 }) }

fn hip(i: Int) -> i16 { i16((i % 120 - 60).abs() * 70) }

fn main() {
  options = Options { rate: 100, tolerance: 50 }
  left = [List.filled_by(6000, hock), List.filled_by(6000, hip)]
  right = [List.filled_by(6000, i => hock(i + 60)), List.filled_by(6000, i => hip(i + 60))]

  // Each leg is led by its hip, which is joint 1.
  by_hips = [
    RecordedLeg { joints: left, timed_by: :lead(1) },
    RecordedLeg { joints: right, timed_by: :lead(1) },
  ]

  // Or it's timed by the samples at which its paw landed.
  by_paws = [
    RecordedLeg { joints: left, timed_by: :strikes(List.filled_by(51, i => 120 * i)) },
    RecordedLeg { joints: right, timed_by: :strikes(List.filled_by(50, i => 120 * i + 60)) },
  ]

  for recorded in [by_hips, by_paws] {
    legs = strides.open(strides.encode_joints(recorded, options)).legs
    if strides.compare(legs[0], legs[1]) is some(timing) {
      Console.print("The right leg is {timing.phase.to_fixed(2)} of a stride behind.")
    }

    // Play a second of the left hip, without unpacking its hock.
    var second = [i16(0); 100]
    _ = legs[0].joint(1).play(3000, edit second)
    Console.print("Timed by {legs[0].timed_by}, the left hip is at {second[0]} after 30 seconds.")
  }
}
```

Both ways, it finds the right leg 0.50 of a stride behind. An opened leg says what timed it in `timed_by`. It has `joint_count()` joints, and `leg.joint(j)` has its own `spans`, `play` and `samples`. The leg's are those of its first joint.

## Saving a part
`save_part` writes some of an opened session as a file of its own, called a *part*. It takes a start and a length in samples, and a length of `strides.no_limit` saves the rest.

```stet
import pool/strides { Options }

// Ten minutes of walking, and then five at a trot.
fn hip(i: Int, quarters_behind: Int) -> i16 {
  duration = if i < 60_000 { 120 } else { 60 }
  at = (i - duration * quarters_behind / 4).floor_mod(duration)
  i16((2 * at - duration).abs() * 4200 / duration)
}

fn main() {
  left = List.filled_by(90_000, i => hip(i, 0))
  right = List.filled_by(90_000, i => hip(i, if i < 60_000 { 1 } else { 2 }))
  bytes = strides.encode([left, right], Options { rate: 100, tolerance: 50 })
  session = strides.open(bytes)

  // Save two minutes of the trot, starting 11 minutes in.
  saved = strides.save_part(session, 11 * 60 * session.rate, 2 * 60 * session.rate)
  Console.print("The part takes {saved.size} bytes, and the session {bytes.size}.")

  trot = strides.open(saved)
  if strides.compare(trot.legs[0], trot.legs[1]) is some(timing) {
    Console.print("At the trot, the right leg is {timing.phase.to_fixed(2)} of a stride behind.")
  }
}
```

This part takes 4,166 bytes of the session's 18,649, and has a phase of 0.50. A part's sample 0 is the session's sample at your start. A leg that ends sooner gives what it has, which may be nothing. Whole spans are copied, and only what the edges cut is coded again, without loss. So save a part rather than playing samples and encoding them again, which could double the error.

## Finding missed steps
A very uneven step isn't a stride, so a skipping dog can have the durations, phase and steadiness of a sound one. Look at the comparison's `in_stride`, whose four counts say for how many samples each leg is in a stride, however that's coded. These are for the legs of the first example, with the left one as the reference:

| The dog | `both` | `only_reference` | `only_other` | `neither` |
|-|-:|-:|-:|-:|
| Is sound | 5,820 | 60 | 60 | 60 |
| Holds up its right leg for every fifth step | 3,540 | **2,340** | 60 | 60 |
| Stands for 12 seconds | 4,440 | 120 | 120 | **1,320** |

A rest adds to `neither`. A skip on every fourth step or less often gives the leg that kept striding a far larger count than the other. That's time, and not a number of steps, since one missed step can spoil the strides on both sides of it.

## What's proved
These hold for any recording and options that encoding accepts, through the real calls. Unless a rule mentions `open`'s limits, it assumes that the file is within them, or that you've lifted them.

**Encoding**
- The file opens, with the same rate, tolerance, legs and joints, and each leg says what timed it.
- Every sample comes back within tolerance, from `samples` or from `play` at any point.
- A joint's spans cover each of its samples exactly once, and the tolerance never moves a stride.
- A stride uses the template only if that takes fewer bytes than direct coding. A joint stores a template only if that saves more than its own 258 bytes.
- A leg with a lead has the strides and stretches that `encode` gives that joint alone. A leg with strikes has exactly the strides that they give.
- `encode_joints` refuses a leg that has one of the six faults below, and nothing else. It names the first such leg, and a fault that it has.

**Opening and playing any file**
- `open` accepts every file that's within its limits, has the right checksum and follows the format, apart from its packed samples, and no other. It gives the legs that the file holds, and all joints of a leg have the same strides and stretches.
- `open`'s default limits are the ones given below.
- `play` fails just if you ask for samples from a span that breaks the format. Otherwise it gives the angles that the format defines, wherever you start, and leaves the rest of your buffer alone.

**Comparing**
- `pair_strides` gives every pair, and nothing else. `compare` counts those pairs, and is none only if there aren't any.
- A leg's mean duration is the mean of its strides that overlap a stride of the other leg, whichever is the reference.
- Every moment that both legs recorded is in exactly one of the four counts, the one that their strides say. If there's a comparison both ways, swapping the legs only swaps the one-sided counts.

**Saving a part of an opened session**
- Saving fails just if one of the part's samples wouldn't play.
- The part opens with any limits that its session opened with. It has the same rate, tolerance, legs and joints, and each leg says that it was timed as before.
- It plays exactly the session's samples, so it's still within tolerance of the recording, even as a part of a part.
- Its strides are exactly the session's that lie wholly inside it, even if they touch an edge. Each is at the same moment, with the same duration, kind and size in bytes.

**No crashes**
- `encode`, `encode_joints`, `open`, `play`, `samples`, `pair_strides`, `compare` and `save_part` never crash or loop forever, on any samples or bytes, unless memory runs out. `stet add` still reports over 100 "unproved guards". Those checks stay in the built code, and it's proved that none fails in these calls.

The claims are in proved.stet, proved_joints.stet and proved_parts.stet, and on the functions themselves. To them, "the format" and the size of direct coding are what format/ says. The proofs cover the vector code too, but trust the compiler and the claims of Stet's own libraries.

## What's only tested
**Finding a lead's strides is only tested.** The proofs say that the strides that were found are stored, compared and saved correctly, and not that they're the dog's real steps. An encoder that found none, or never used a template, would pass them all. These are only tested too:
- A file or a part is small, and its template fits well. A part keeps a template only if it uses it.
- The `phase` and `steadiness` of a comparison are right, as are a pair's `lag()` and `phase()`.
- The time between strides, and what's left at a part's edges, is cut into stretches as NOTES.md says.
- A refusal names the right limit, or the right one of several faults, and a failure to save a part is `:malformed`.
- Cutting a file short or flipping a bit spoils its checksum.
- Each call keeps to the memory given below, ordinary spans take the quick code, and a long stride doesn't slow playing elsewhere.
- format/ says what FORMAT.md does. A slow reader written from FORMAT.md has to agree on the samples and the direct sizes, even for files that the encoder would never write.
- Files are byte for byte those of the plain encoder in tests/plain_encoder, and one from the first version still plays the same.
- The built package's vector instructions give the same answers, on an eight-hour session, 1,000 odd ones and 20,000 damaged files.

## Limits and warnings

### Failures and misuse
- `open`, `play`, `samples` and `save_part` fail with `Damaged`. Since `open` doesn't look at the packed samples, a file that opens may still fail to play, and then nothing in your buffer can be trusted. A file that was changed and given a new checksum may play other samples.
- `encode_joints` fails with `Refused`, which has the `leg` and a `reason`: `:no_joints`, `:unequal_lengths`, `:no_such_lead`, `:strike_repeats`, `:strike_goes_backward` or `:strike_outside_leg`. It never sorts or drops anything.
- `leg.joint(j)` panics if there's no such joint, so look at `joint_count()` if the file isn't yours. A negative start or length for a part panics too, in your own code.
- Legs that you compare or save together must come from one session, since their rates aren't checked.
- A part is in version 3 of the format, so whoever opens it needs a copy of this package that has `save_part`.

### What can mislead a comparison
A poor lead or wrong strikes spoil the timing and make the file larger, but nothing here takes a sample out of tolerance. The numbers here were measured on the legs of the examples.

- **A sound dog has a little one-sided time at each start and stop.** The pose that it keeps stopping in can put all of that on one side, so that the counts are lopsided.
- **A part's edge turns the stride that it cuts into a stretch,** so each edge can add up to a stride's time to `neither` or to a one-sided count.
- **There may be no comparison.** A leg that's held up throughout has no strides, and legs whose strides barely overlap may have pairs in only one order. No stride lasts over 65,536 samples, whatever the options say.
- **Legs that are timed in different ways have an offset in their phase,** since a paw doesn't land as its hip rises, and nor do two different joints rise together. The left leg by its paw and the right by its hip have a phase of 0.25 for a true 0.5, so time both the same way.
- **With strikes, a skip shows as a long stride** and not in the counts, if it fits in `longest_stride`. Missing every fifth landing gives a mean duration of 148 against 120. A brief pause, or a landing that wasn't recorded, looks the same.
- **A paw sensor that bounces shortens the strides,** since each then starts at the last bounce.

### What can mislead the search for a lead's strides
A stride begins where the lead's angle rises through the middle of its recent range. A *hold*, in which the leg is kept at one angle, has no say in that range, however far it goes past the *swing* of the leg's ordinary steps. Nor does a sit, or a *wild sample*, such as a sensor's dropout. That's so if the leg takes ordinary steps for longer than `longest_stride` before the next one. So keep `longest_stride` near the slowest real stride. Timing the legs by paw strikes avoids all of the following.

- **A movement that comes back sooner counts as part of the stride.** A leg that's tucked up 20° past its swing for every fourth step has a phase of 0.383 for a true 0.5, and at 22° there's no comparison. Wild samples that come every 4 seconds or sooner can be taken for the strides. A leg that shakes by `smallest_swing` while it sits isn't at rest, and 12-second sits like that left 6 strides of 140. A `longest_stride` of 1.5 seconds gets round the first two, and finds over 130 of those 140.
- **A frequent skip doesn't show in the counts.** One on every second step gives nearly a sound dog's (5,700, 180, 60 and 60), with a mean duration of 240 against 120. One on every third step leaves no strides. So if one mean is twice the other, or a leg that moves has no strides, encode again with a `longest_stride` a little over the sound leg's stride. At 1.5 seconds, a skip on every second step leaves no strides, and one on every third gives a phase of 0.5 and counts of 1,980, 3,900, 60 and 60.
- **A leg that's snatched up to the top of its swing still strides,** so it shows only as a lower steadiness.
- **The step at the edge of a hold or a sit may be lost or mistimed,** since the way in or out can look like a rise. So can a burst of wild samples, or one that's within the leg's swing. A sit after every eight steps gave a phase of 0.483 and a steadiness of 0.95. Strides that last over half of `longest_stride` can be a few samples out near any hold.
- **A hold that goes only a little past the swing counts as a large step.** That's up to 1/32 of the swing if the steps are all alike, which moved the phase by 0.008, and up to 1/6 if they're uneven.
- **A lead that bends deeply twice in a stride is found as two strides,** as a stifle or a hock may be, so its mean duration is halved. If both legs do it, a true phase of 0.5 reads as 0, and if only `other` does, the steadiness can fall to near 0. If either half is too short, as it is under `shortest_stride`, the leg has no strides there, which looks like a skip or leaves no comparison.
- **A short bout between rests may get no strides,** since it's judged against the walking around it. That can happen if it's under five times `longest_stride` at a very different level or swing, or up to seven strides at a very different pace. It's then left out of the pairs, durations and phase, and looks like a rest if both legs lose it, or a skip if one does. The longest that was lost for its level or swing was 19.8 seconds, or 7.2 with a `longest_stride` of 1.5, and a longer one can still lose a few strides.
- **Leads whose sensors count in opposite directions put the phase off by about half a stride,** though the durations and the steadiness look right. Negate one lead's angles before you encode them. The other joints may count either way.

### Large files and memory
`open` refuses a file of over **16 legs** with `:too_many_legs`, and one with over **20,000,000 samples** in a joint with `:too_many_samples`. That's over a day at 200 samples a second. Every joint counts as a leg, so four legs of four joints are at the limit. Give `max_legs` or `max_samples` to change either limit. Encoding has none, so to open anything that was written, lift both:

```stet fragment
session = strides.open(bytes, max_legs: strides.no_limit, max_samples: strides.no_limit)
```

**Lift them only for a file that you trust.** Opening it can then take 200 times its size in memory, and `samples` 65,536 times.

With the defaults, no file takes more than **100 times its size, plus 650 MB, plus 1 MB for each core**, to open it and hold all of its samples and one list of pairs. That goes for a file that's refused too. A file of 20 KB can still unpack to 640 MB, so lower the limits if you have less to spare.

| Call | The most that it takes, with the defaults |
|-|-|
| `open` | 20 times the file's size, plus 1 MB |
| `compare` | 1 MB |
| `pair_strides` | 80 times the file's size, plus 1 MB |
| `play` | 1 MB for each core |
| `samples` | What `play` does, plus 2 bytes a sample, which is up to 40 MB a joint and 640 MB for all 16 |
| `save_part` | What `play` does, plus 50 times the file's size, plus 1 MB for each joint |

### Size and speed
These are from bench/main.stet, for four hours of four legs at 100 samples a second (11.5 MB), on a server with four cores and AVX-512. **The dog is made up, with 0.12° of sensor noise, and no real recording has been tried.**

| Tolerance | Times smaller | With no template | Encode | Play it all |
|-|-:|-:|-:|-:|
| Lossless | 2.4 | 2.2 | 8 ms | 5 ms |
| 0.25° | 11.8 | 7.5 | 6 ms | 2 ms |
| 0.5° | 21.7 | 8.2 | 5 ms | 1 ms |
| 1° | 23.4 | 9.8 | 5 ms | 1 ms |

The template helps most when the tolerance is well above the noise. Opening or comparing takes about half a millisecond, and playing a second from a scattered point takes half a microsecond. Encoding, opening a large file and playing over 32,768 samples all use several cores. A span with errors or a tolerance of over about 80° takes slower code, which gives the same bytes. bench/archive.stet goes through 200 such recordings in about 2.5 seconds, or 4.5 without AVX-512.
