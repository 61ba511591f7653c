import random
import strides { Leg, Options }
import ../demo/treadmill { Walk, record }
import ./helpers { cycles, is_covered_once, options, stored, worst_error }

fn template_count(leg: Leg) -> Int { leg.spans.count(span => span.kind is :template_stride) }

test "a steady walk uses the template, and takes under half the bytes of direct coding" {
  legs = record(Walk { seconds: 180, mishaps: 0.0 })
  bytes = strides.encode(legs, options)
  for leg in strides.open(bytes).legs { expect template_count(leg) == leg.spans.size - 2 }

  // No swing is this big, so everything is a stretch.
  expect 2 * bytes.size < strides.encode(legs, Options { ..options, smallest_swing: 65_535 }).size
}

test "a walk with mishaps comes back within any tolerance" (seed: u16, tolerance: u8) {
  samples = record(Walk { seconds: 60, seed, mishaps: 0.02 })[seed % 4]
  leg = stored(samples, Options { rate: 100, tolerance })
  expect worst_error(leg.samples(), samples) <= tolerance and is_covered_once(leg, samples.size)
}

test "a step that's uneven by just over the tolerance isn't smoothed away" {
  var samples = cycles([100].repeat(60))
  (at, change) = (each(3000, 3025, 3099), each(i16(51), -51, 700))
  samples[at] += change
  leg = stored(samples, options)
  expect template_count(leg) == 58 and worst_error(leg.samples(), samples) <= 50
}

test "a stride that fits badly is coded directly, and keeps its timing" {
  var samples = cycles([100].repeat(60))
  for i in 3000..3100 {
    samples[i] = if i < 3050 { 1500 } else { -1500 }
  }

  leg = stored(samples, options)
  odd = leg.spans.filter(span => span.kind is :direct_stride)
  expect odd == [strides.Span { start: 3000, duration: 100, kind: :direct_stride }]
  expect worst_error(leg.samples(), samples) <= 50
}

test "a clip that's too short to pay for a template has none" {
  leg = stored(cycles([100].repeat(6)), options)
  expect template_count(leg) == 0 and leg.spans.count(span => span.is_stride()) == 4
}

test "strides that swing from one end of the range to the other come back" {
  var rng = random.new(1)
  samples = cycles([100].repeat(40), 30_000.0).map(sample => {
    i16((Int(sample) * 2 + rng.between(-500, 500) - 20_000).clamp(-32_768, 32_767))
  })

  tolerance = each(u16(0), 600, 20_000, 65_535)
  leg = stored(samples, Options { rate: 100, tolerance })
  expect worst_error(leg.samples(), samples) <= tolerance

  // This wave starts low, so its first rise is seen.
  if tolerance == 0 { expect template_count(leg) == 39 }
}

test "playing from anywhere gives the same samples" {
  leg = stored(record(Walk { seconds: 60, mishaps: 0.02 })[0], options)
  expect template_count(leg) > 20
  all = leg.samples()
  var out = List.filled(each(1, 97, 700), i16(0))
  for start in 0..leg.size by 61 {
    count = leg.play(start, edit out)
    expect out[..count] == all[start..].first_items(out.size)
  }
}

test "the timing is the same at every tolerance" {
  samples = record(Walk { seconds: 60, mishaps: 0.02 })[1]
  exact = stored(samples, Options { rate: 100, tolerance: 0 })
  loose = stored(samples, Options { rate: 100, tolerance: each(u16(50), 65_535) })
  expect loose.spans.map(span => (span.start, span.is_stride()))
    == exact.spans.map(span => (span.start, span.is_stride()))
}
