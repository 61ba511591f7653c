import random
import ../demo/even_dog { hip }
import ../tests/helpers { any_recording }
import ../tests/plain_encoder/plain_steps

// Measures each window that's wholly in the recording.
fn extents_in(samples: [i16], longest: SpanSize = 400) -> List<(Int, Int)?> {
  var meter = StepMeter(), found = List<(Int, Int)?>()
  for start in 0..samples.size - longest + 1 by longest {
    found.push(meter.measured(samples, start, longest, 500))
  }

  found
}

fn StepMeter.measured(
  edit self,
  samples: [i16],
  start: Size,
  longest: SpanSize,
  smallest: u16,
) -> (Int, Int)? {
  (low, high) = plain_steps.extent_of(samples[start..].first_items(longest))
  extent =
    try @measure(samples, start, longest, Extent { low: i16(low), high: i16(high) }, smallest)
  (Int(extent.low), Int(extent.high))
}

// Steps from 0 to 4,200, with the leg at `angle` for `away` samples after every `bout` of them.
fn walk(bout: Int, away: Int, angle: i16) -> List<i16> {
  List.filled_by(4000, i => {
    if i % (bout + away) < bout { hip(i) } else { angle }
  })
}

test "a hold or a wild sample is left out, if the steps last longer than the longest stride" {
  found = extents_in(walk(401, each(1, 120), each(i16(-32_768), -500, 4700, 32_767)))
  expect found.all(extent => extent == (0, 4200))
}

test "a movement that comes back sooner is part of the steps" {
  found = extents_in(walk(each(200, 370, 400), 1, -9000))
  expect found[1..9].all(extent => extent == (-9000, 4200))
}

test "a leg that's still, or only goes one way, has no steps" {
  expect extents_in(walk(800, 3200, -3000))[2..].all(extent => extent is none)
  expect extents_in(List.filled_by(4000, i => i16(8 * i))).all(extent => extent is none)
}

test "the steps are those of the plain measure, whichever windows are left out" (seed: u32) {
  var rng = random.new(seed), meter = StepMeter()
  (samples, reach) = any_recording(edit rng, 2000)
  (longest, smallest) = (1 + rng.below(1 << rng.below(10)), u16(rng.below(reach)))
  for start in 0..min(samples.size, 40 * longest) by longest {
    if rng.below(4) == 0 { continue }
    whole = plain_steps.extent_of(samples[start..].first_items(longest))
    expect meter.measured(samples, start, longest, smallest)
      == plain_steps.steps_in(samples, start, longest, whole, smallest)
  }
}
