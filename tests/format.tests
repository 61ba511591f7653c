import strides { Options }
import ../demo/treadmill { Walk, record }
import ./helpers { cycles, open_any_size, sealed, worst_error }
import ./plain { plain_direct_size, plain_read }

// Checks NOTES.md's rules on tolerance, cover and templates on the bytes themselves, and that the
// package plays what the plain reader does. Returns how many strides use the template.
fn check_file(samples: [i16], options: Options) -> Int {
  bytes = strides.encode([copy samples], options)
  (plain, leg) = (plain_read(bytes)[0], strides.open(bytes).legs[0])
  expect worst_error(plain.samples, samples) <= options.tolerance
  expect leg.samples() == plain.samples and leg.spans.size == plain.spans.size
  for i, span in plain.spans {
    expect leg.spans[i].start == span.start and Int(leg.spans[i].kind) == span.kind
    direct = plain_direct_size(samples[span.start..span.start + span.duration], options.tolerance)
    if span.kind == 2 { expect span.body_size < direct } else { expect span.body_size == direct }
  }

  plain.spans.count(span => span.kind == 2)
}

test "any samples are written as the format says" (samples: List<i16>, tolerance: u16) {
  _ = check_file(samples, Options { rate: 1, tolerance })
}

test "any walk is written as the format says" (seed: u16, tolerance: u8, noise: u8) {
  samples = record(Walk { seconds: 60, rate: 50, seed, noise: F64(noise), mishaps: 0.02 })[seed % 4]
  _ = check_file(samples, Options { rate: 50, tolerance })
}

test "a template stride is always smaller than direct coding, even where the two are close" {
  // At this rate the direct strides are small, and many are within a byte of the fitted ones.
  samples = record(Walk { seconds: 600, rate: 25, mishaps: 0.02 })[1]
  expect check_file(samples, Options { rate: 25, tolerance: each(u16(0), 15, 50, 150) }) > 100
}

test "the longest stride is played as the format says, and a longer one is a stretch" {
  duration = each(65_536, 65_537)
  samples = cycles([duration].repeat(3))[duration / 2..2 * duration + duration / 2]
  options = Options { rate: 10_000, tolerance: 1, longest_stride: 1h }
  expect check_file(samples, options) == Int(duration == 65_536)
}

test "a file that's been changed and sealed again is played or refused" (changes: List<(u16, u8)>) {
  var bytes = copy sample_file[..sample_file.size - 4]
  for (at, byte) in changes.first_items(3) { bytes[5 + Int(at) * 7 % (bytes.size - 5)] = byte }
  session = open_any_size(sealed(bytes)) catch :malformed { return }
  for leg in session.legs {
    samples = leg.samples() catch :malformed { continue }
    expect samples.size == leg.size
  }
}

// Stored sessions have to stay readable. This one was written by the first version of the package.
const sample_file: [u8] = embed "walk.dogs"

test "a stored session is still read the same" {
  (plain, leg) = (plain_read(sample_file)[0], strides.open(sample_file).legs[0])
  expect leg.samples() == plain.samples and leg.size == 6000
  expect plain.samples.sum(sample => Int(sample)) == 72_329_933
  for kind in strides.Kind.all { expect leg.spans.any(span => span.kind == kind) }
}

// This is README.md's first example, with the right leg at -2,000 for every fifth step. The encoder
// of the time began that leg's strides 14 samples early.
const tucked_file: [u8] = embed "tucked.dogs"

test "a stored session and its parts keep their strides, wherever they'd be found today" {
  session = strides.open(tucked_file)
  samples = plain_read(tucked_file)[1].samples
  starts = List.filled_by(30, n => 16 + 600 * (n / 3) + 120 * (n % 3))
  part = strides.open(strides.save_part(session, 600, strides.no_limit))
  for (leg, from) in [(session.legs[1], 0), (part.legs[1], 600)] {
    expect leg.samples() == samples[from..]
    expect leg.spans.filter(span => span.is_stride()).map(span => from + span.start)
      == starts.filter(start => start >= from)
  }
}

test "a leg that's long enough to be played on several cores is played as the format says" {
  samples = record(Walk { seconds: 700, noise: 30.0, mishaps: 0.01 })[0]
  expect check_file(samples, Options { rate: 100, tolerance: each(u16(0), 25) }) > 400
}
