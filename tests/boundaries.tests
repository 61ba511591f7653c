import random
import strides { Options, Span }
import ../demo/treadmill { Walk, record }
import ./helpers { cycles, is_covered_once, options, stored, worst_error }

fn strides_in(samples: [i16], chosen: Options = options) -> List<Span> {
  leg = stored(samples, chosen)
  expect is_covered_once(leg, samples.size)
  expect worst_error(leg.samples(), samples) <= chosen.tolerance
  leg.spans.filter(span => span.is_stride())
}

test "each stride is found at its rise, with its own duration" {
  found = strides_in(cycles([100, 100, 90, 130, 75, 100, 100]))

  // The first rise isn't seen from its start, and the last stride isn't seen to end.
  expect found.map(span => span.start) == [100, 200, 290, 420, 495]
  expect found.map(span => span.duration) == [100, 90, 130, 75, 100]
}

test "every stride of a steady walk is found, at any rate or pace" {
  (rate, stride_seconds) = (each(25, 100, 1000), each(0.45, 1.2, 3.0))
  walk = Walk { seconds: 30, rate, stride_seconds, mishaps: 0.0 }
  found = strides_in(record(walk)[1], Options { ..options, rate })
  expect found.size >= (30.0 / stride_seconds / 1.05).to_int_clamped() - 2
  for i in 1..found.size { expect found[i].start == found[i - 1].end() }

  // The dog's pace varies by up to 15%, and a boundary falls on a whole sample.
  usual = stride_seconds * F64(rate)
  for span in found {
    expect (F64(span.duration) - usual).abs() < 0.15 * usual + 1.0
  }
}

test "a dog that stands, trembles or shakes takes no strides" {
  expect strides_in(List.filled(2000, i16(9000))) == []
  expect strides_in(cycles([100].repeat(20), 200.0)) == []
  expect strides_in(cycles([22].repeat(100))) == []
}

test "a violent shake doesn't hide the strides around it" {
  walk = cycles([100].repeat(15))
  found = strides_in(walk + cycles([20].repeat(10), 12_000.0) + walk)

  // Each walk has 15, less the one at the recording's edge and the one that touches the shake.
  expect found.size == 26 and found.all(span => span.duration == 100)
}

test "a step that a shake cuts short isn't a stride" {
  walk = cycles([100].repeat(15))
  found = strides_in(walk[..1480] + cycles([20].repeat(10)) + walk[25..])
  expect found.size == 26 and found.all(span => span.duration == 100)
}

test "a wild sample near either end doesn't make an even walk look uneven" {
  var samples = cycles([100].repeat(20))
  samples[each(25, 1925)] = each(i16(3500), 12_000)
  expect strides_in(samples).map(span => span.duration) == [100].repeat(18)
}

test "a stumble, wherever it is, changes only the strides next to it" (seed: u32) {
  var rng = random.new(seed)
  pace = 50 + rng.below(100)
  walk = cycles([pace].repeat(90))[rng.below(pace)..][..2800 + rng.below(1200)]
  (size, lurch) = (1 + rng.below(100), rng.between(-12_000, 12_000))
  from = each(rng.below(800), rng.below(walk.size - size), walk.size - size - rng.below(800))
  var stumbling = copy walk
  for edit sample in stumbling[from..from + size] { sample += i16(lurch) }

  (before, after) = (from - 2 * pace, from + size + 2 * pace)
  expect timing_outside(stumbling, before, after) == timing_outside(walk, before, after)
}

fn timing_outside(samples: [i16], before: Int, after: Int) -> List<(Size, Int)> {
  starts_and_ends(samples).filter(((start, end)) => end < before or start > after)
}

// Takes the leg away to an angle and back, over `ramp` samples each way.
fn take_away(edit samples: [i16], angle: Int, ramp: Int) {
  (first, last) = (Int(samples[0]), Int(samples[samples.size - 1]))
  for i, edit sample in samples {
    (from, gone) = if 2 * i < samples.size { (first, i + 1) } else { (last, samples.size - i) }
    sample = i16(from + (angle - from) * min(gone, ramp + 1) / (ramp + 1))
  }
}

test "steps between holds, sits or wild samples are found where a sound dog's are" (seed: u32) {
  set_time_limit(120s)
  var rng = random.new(seed)
  longest = 150 + rng.below(300)
  pace = 40 + rng.below([longest / 3, longest * 9 / 10][rng.below(2)] - 40)
  chosen = Options { ..options, longest_stride: Duration.from_ms(10 * longest) }
  walk = cycles([pace].repeat(8000 / pace))[rng.below(pace)..]

  // A shorter bout may have too few cycles to say which are usual, as with a frequent skip.
  bout = max(longest + 1, 4 * pace) + [0, rng.below(100), rng.below(600)][rng.below(3)]
  away = each(1, 1 + rng.below(longest), 1 + rng.below(4 * longest))
  ramp = rng.below(2) * rng.below(min(away / 2, pace) + 1)
  sides = [[-1, -1], [1, 1], [-1, 1]][rng.below(3)]
  first = rng.below(bout)
  var disturbed = copy walk
  for from in first..walk.size by away + bout {
    angle = sides[rng.below(2)] * (3000 + rng.below(1 << rng.below(15)))
    take_away(edit disturbed[from..min(from + away, walk.size)], angle, ramp)
  }

  // A stride's rises have to be in the bout too, and clear of any that's made by leaving it.
  margin = max(pace / 4, 31)
  ordinary = starts_and_ends(walk, chosen).filter(((start, end)) => {
    into_bout = (start - first - away).floor_mod(away + bout)
    start > first and into_bout >= margin and into_bout + end - start + margin <= bout
  })

  // A window may hold only part of a slow stride, and then its range is a little off.
  slack = if 2 * pace > longest { pace / 25 } else { 0 }
  found = starts_and_ends(disturbed, chosen)
  for (start, end) in ordinary {
    expect found.any(
      stride => (stride.0 - start).abs() <= slack and (stride.1 - end).abs() <= slack
    )
  }
}

test "wild samples that are far apart change no stride, wherever they fall" (seed: u32) {
  var rng = random.new(seed)
  pace = 40 + rng.below(160)
  walk = cycles([pace].repeat(4000 / pace))[rng.below(pace)..]

  // The first or last sample may be all that shows of a rise, and then nothing could replace it.
  var wild = copy walk
  for at in 1 + rng.below(400)..walk.size - 1 by 402 + rng.below(1 << rng.below(10)) {
    wild[at] = i16([-1, 1][rng.below(2)] * (3000 + rng.below(1 << rng.below(15))))
  }

  expect starts_and_ends(wild) == starts_and_ends(walk)
}

test "a far movement that comes back within the longest stride is part of the stride" {
  (period, width) = (each(250, 360, 399, 400), each(1, 20))
  var samples = cycles([50].repeat(120), 600.0)
  for from in each(0, 77)..samples.size - width by period { samples[from..from + width].fill(9000) }
  found = strides_in(samples)
  expect found.size >= 6000 / period - 2 and found.all(span => span.duration == period)
}

fn starts_and_ends(samples: [i16], chosen: Options = options) -> List<(Size, Int)> {
  strides_in(samples, chosen).map(span => (span.start, span.end()))
}

test "a rest isn't taken for a long stride" {
  walk = cycles([100].repeat(10))

  // The leg stops halfway up, so a long rest leaves the stride before it with no end.
  (rest, count) = each((150, 17), (2000, 16))
  found = strides_in(walk + List.filled(rest, i16(1)) + walk)
  expect found.size == count and found.all(span => span.duration == 100)
}

test "a leg that settles during a rest doesn't seem to end on a long stride" {
  walk = cycles([100].repeat(8))
  rest = List.filled_by(6000, i => i16(i / 10 - 300))
  found = strides_in(walk[30..798] + rest + walk[3..])
  expect found.map(span => span.duration) == [100].repeat(12)
}

test "no stride takes in part of a rest, wherever the leg stops and however it settles" (
  seed: u32,
) {
  var rng = random.new(seed)
  walk = cycles([100].repeat(16))
  stop = 1400 + each(rng.below(100), rng.between(-4, 4))
  resume = stop % 100 + 100 + rng.between(-3, 3)
  (from, to, size) = (Int(walk[stop]), Int(walk[resume]), 800 + rng.below(1000))
  rest = List.filled_by(size, i => i16(from + (to - from) * i / size + rng.between(-50, 50)))
  found = strides_in(walk[rng.below(400)..stop] + rest + walk[resume..])
  expect found.size >= 20 and found.all(span => span.duration == 100)
}

test "a small second bump doesn't split a stride" {
  stride = cycles([60]) + cycles([50], 600.0)
  expect strides_in(stride.repeat(12)).map(span => span.duration) == [110].repeat(10)
}

test "strides are followed as they grow and the sensor drifts" {
  samples = (cycles([100].repeat(40), 600.0) + cycles([100].repeat(40), 3000.0))
  drifting = List.filled_by(samples.size, i => samples[i] + i16(i / 2))
  expect strides_in(drifting).size == 78
}

test "the options say what counts as a stride" {
  quick = cycles([22].repeat(50))
  expect strides_in(quick, Options { ..options, shortest_stride: 200ms }).size == 48
  slow = cycles([600].repeat(6))
  expect strides_in(slow) == []
  expect strides_in(slow, Options { ..options, longest_stride: 8s }).size == 4
  small = cycles([100].repeat(20), 200.0)
  expect strides_in(small, Options { ..options, smallest_swing: 100 }).size == 18
}

test "any samples are covered once, however short a stride may be" (samples: List<i16>) {
  _ = strides_in(samples, Options { ..options, shortest_stride: 0s, smallest_swing: 0 })
}
