import random
import strides { Leg }
import ../demo/treadmill { Walk, record }
import ./helpers { compared, cycles, options, sealed, stored }

test "a leg that's a quarter of a stride behind" {
  walk = cycles([100].repeat(12))
  (ahead, behind) = (stored(walk[25..], options), stored(walk, options))
  expect strides.pair_strides(ahead, behind).map(pair => pair.lag()) == [25].repeat(10)

  timing = compared(ahead, behind)
  expect timing.pair_count == 10 and timing.reference_duration == 100.0
  expect timing.phase.is_near(0.25, 1e-9) and timing.steadiness.is_near(1.0, 1e-9)
  expect compared(behind, ahead).phase.is_near(0.75, 1e-9)
  expect compared(ahead, ahead).phase == 0.0
}

test "legs that take turns to be just ahead are in step" {
  even = stored(cycles([100].repeat(41)), options)
  uneven = stored(cycles([98] + [104, 96].repeat(20)), options)
  timing = compared(even, uneven)
  expect min(timing.phase, 1.0 - timing.phase) < 0.002 and timing.steadiness > 0.99
}

test "legs that take turns to be just ahead have the same mean duration" {
  even = stored(cycles([100].repeat(42)), options)
  uneven = stored(cycles([98] + [104, 96].repeat(20) + [102]), options)
  for timing in [compared(uneven, even), compared(even, uneven)] {
    expect timing.reference_duration == 100.0 and timing.other_duration == 100.0
  }
}

// Each rise is up to 3 samples from its place in a steady beat.
fn jittery_leg(edit rng: random.Rng, beat: Int, lag: Int) -> Leg {
  rises = [0] + List.filled_by(101, i => (i + 1) * beat + lag + rng.below(7) - 3)
  stored(cycles(List.filled_by(101, i => rises[i + 1] - rises[i])), options)
}

test "legs that keep to one beat have its duration and their own phase" (seed: u32) {
  var rng = random.new(seed)
  beat = 60 + rng.below(60)
  lag = each(0, rng.below(beat))
  timing = compared(jittery_leg(edit rng, beat, 0), jittery_leg(edit rng, beat, lag))

  // Only the jitter of the first and last rises is left in a mean.
  for mean in [timing.reference_duration, timing.other_duration] {
    expect (mean - F64(beat)).abs() < 6.0 / 95.0
  }

  error = timing.phase - F64(lag) / F64(beat)
  expect 0.0 <= timing.phase < 1.0 and (error - error.round()).abs() < 0.025
  expect 0.9 < timing.steadiness < 1.0
}

test "legs with different rhythms aren't steady" {
  slow = stored(cycles([100].repeat(42)), options)
  timing = compared(slow, stored(cycles([70].repeat(60)), options))
  expect timing.steadiness < 0.1
  expect timing.reference_duration == 100.0 and timing.other_duration == 70.0
}

test "a leg that's at rest or empty can't be compared" {
  walking = stored(cycles([100].repeat(12)), options)
  still = stored(List.filled(each(0, 1200), i16(0)), options)
  expect strides.compare(walking, still) is none and strides.compare(still, walking) is none
}

test "a limp shows in the phase, and the pairs are those that a full search finds" {
  limp = each(0.0, 0.06)
  walk = Walk { seconds: 120, limp, mishaps: 0.03 }
  legs = strides.open(strides.encode(record(walk), options)).legs
  expect (compared(legs[1], legs[3]).phase - (0.5 + limp)).abs() < 0.015

  var expected = List<strides.StridePair>()
  for other in legs[3].spans.filter(span => span.kind is not :stretch) {
    for reference in legs[1].spans.filter(span => span.kind is not :stretch) {
      if reference.start <= other.start < reference.start + reference.duration {
        expected.push(strides.StridePair { reference, other })
      }
    }
  }

  // This dog rests a lot, and takes 52 strides. A few beside its rests and shakes have no pair.
  expect 40 <= expected.size <= 52 and strides.pair_strides(legs[1], legs[3]) == expected
}

test "timing is read even if the samples can't be" {
  bytes = strides.encode([cycles([100].repeat(12))], options)
  var spoiled = copy bytes[..bytes.size - 4]
  spoiled.last_items(40).fill(0xff)
  (good, bad) = (strides.open(bytes).legs[0], strides.open(sealed(spoiled)).legs[0])
  expect bad.samples() fails :malformed
  expect compared(bad, bad) == compared(good, good)
}
