# strides
A Stet package that compresses a dog's leg angles from a treadmill. It finds each leg's strides, learns one typical stride, and stores every step as a duration, five timing knots, a scale, a level and corrections where the step differs. Shakes, stumbles and rests that fit badly are coded directly. Every sample comes back within a tolerance that you choose, and the legs' timing can be compared without unpacking any.

## Using it
Add this folder to your program with `stet add PATH pool/strides`.

```stet
import pool/strides { Options }

fn main() {
  // A minute of two legs, in hundredths of a degree. The right one is half a stride behind.
  left = List.filled_by(6000, i => i16((i % 120 - 60).abs() * 70))
  right = List.filled_by(6000, i => i16(((i + 60) % 120 - 60).abs() * 70))

  // 100 samples a second, each to come back within half a degree.
  bytes = strides.encode([left, right], Options { rate: 100, tolerance: 50 })

  session = strides.open(bytes)
  if strides.compare(session.legs[0], session.legs[1]) is some(timing) {
    Console.print("The right leg is {timing.phase.to_fixed(2)} of a stride behind.")
  }

  // Play one second, starting 30 seconds in.
  var second = [i16(0); 100]
  count = session.legs[0].play(3000, edit second)
  Console.print("{bytes.size} bytes hold it all. Played {count} samples.")
}
```

| Call | What it does |
|-|-|
| `encode(legs, options)` | Compresses a list of `i16` angles for each leg. A tolerance of 0 is lossless |
| `open(bytes)` | Tests the checksum and reads the timing. It returns the `rate`, the `tolerance` and the `legs` |
| `leg.spans` | Each stride and stretch, with its `start` and `duration` in samples, and its `kind` |
| `leg.play(start, edit out)` | Fills a buffer from any point, and returns how many samples it wrote |
| `leg.samples()` | Unpacks the whole leg. A small file can hold a great many, so look at `leg.size` first if you don't trust it |
| `compare(reference, other)` | Gives two legs' mean stride durations, how far one is behind, and how steady that is |
| `pair_strides(reference, other)` | Gives the same stride by stride, with each pair's `lag()` and `phase()` |

`open`, `play` and `samples` fail with `Damaged`, and after `play` fails, nothing in its buffer can be trusted. By default a stride lasts from 0.3 to 4 seconds and swings through at least 500 units. If yours differ, or your unit isn't a hundredth of a degree, set `shortest_stride`, `longest_stride` and `smallest_swing` in the options.

`stet run demo/main.stet` finds a limp in a made-up dog. FORMAT.md describes the bytes, and NOTES.md what counts as a stride.

## Size and speed
These are from bench/main.stet, for four hours of four legs at 100 samples a second (11.5 MB), on a server with four cores and AVX-512. Encoding, opening a large file and playing over 32,768 samples all use several cores. Opening takes half a millisecond or less.

| Tolerance | Times smaller | With no template | Encode | Play it all |
|-|-:|-:|-:|-:|
| Lossless | 2.4 | 2.2 | 8 ms | 5 ms |
| 0.25° | 11.9 | 7.5 | 6 ms | 2 ms |
| 0.5° | 21.7 | 8.2 | 5 ms | 1 ms |
| 1° | 23.4 | 9.8 | 5 ms | 1 ms |

The dog is made up, with 0.12° of sensor noise, and no real recording has been tried. The template helps most when the tolerance is well above the noise.

bench/archive.stet encodes, opens, compares and plays 200 such recordings of noisier dogs. It takes about 2.5 seconds there, or 4.5 without AVX-512. Comparing two legs takes 0.1 ms, and playing a second from a scattered point takes half a microsecond.

Most spans are worked on in 16-bit vector lanes. One with errors or a tolerance of over about 80° takes slower code, which gives the same bytes.

## What's proved
- Whatever was predicted for a sample, its correction brings it within tolerance. So does one that's found in 16 bits, if the error is in their range. That the encoder keeps to that range, and that the file gives back the same predictions and corrections, is only tested.
- The strides and stretches that the encoder finds lie end to end and cover the leg exactly once, and so do those of any leg that opens. That they're the same ones is only tested.
- No bytes can make `open`, `play` or `samples` crash or loop forever, short of running out of memory. If they succeed, `play` reports and `samples` returns the right number of samples.
- The check on a stride that's been written against the template keeps those bytes only if they're fewer than the size that it's given, which is the direct size or a lower bound on it. Working out those two, and recording the choice, are only tested.
- In each pair from `pair_strides`, both are strides, and the other starts during the reference. That no pair is missed is only tested.

## What's only tested
- The whole round trip, on generated samples and walks, and on an eight-hour session. A slow reader written from FORMAT.md has to play the same samples, and works out each stride's direct size for itself.
- That the files are byte for byte those of the plain encoder in tests/plain_encoder, and that the quick reader of a span agrees with the slow one, even on damaged bytes.
- That playing from any point gives the same samples, and that the timing is the same at any tolerance.
- That a file which is cut short or has a bit flipped is refused.
- Where strides are found, how well the template fits, and the averages in `compare`.
- That `encode` doesn't crash. Some of its indexes and sums are checked as it runs.
