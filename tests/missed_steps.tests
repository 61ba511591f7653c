import strides { Comparison, Options }
import ./helpers { counts_in, cycles, left_hip, options, right_hip, stored, worst_error }

// README.md gives this as the way round several of its limits.
const lowered = Options { ..options, longest_stride: 1500ms }

// The right leg is held up for every fifth step.
const skipping = held(right_hip, 600, 480, 0)

// Holds a leg at one angle, from `from` to the end of every period.
fn held(samples: [i16], period: Int, from: Int, angle: i16) -> List<i16> {
  List.filled_by(samples.size, i => if i % period >= from { angle } else { samples[i] })
}

fn strides_of(samples: [i16]) -> List<(Size, Int)> {
  stored(samples, options).spans
    .filter(span => span.is_stride())
    .map(span => (span.start, span.end()))
}

fn compare_angles(reference: [i16], other: [i16], chosen: Options = options) -> Comparison? {
  legs = strides.open(strides.encode([copy reference, copy other], chosen)).legs
  strides.compare(legs[0], legs[1])
}

// Expects the timing of an even dog, and returns the count of pairs and the counts of moments.
fn counts_of(reference: [i16], other: [i16], tolerance: u16 = 50) -> (Int, [Int; 4])? {
  timing = try compare_angles(reference, other, Options { ..options, tolerance })
  expect timing.reference_duration == 120.0 and timing.other_duration == 120.0
  expect timing.phase.is_near(0.5, 1e-9) and timing.steadiness.is_near(1.0, 1e-9)
  (timing.pair_count, counts_in(timing))
}

test "a sound dog is on one side only as it starts and stops" {
  for (samples, start, end) in [(left_hip, 90, 5970), (right_hip, 30, 5910)] {
    found = stored(samples, options).spans.filter(span => span.is_stride())
    expect found[0].start == start and found[found.size - 1].end() == end
  }

  expect counts_of(left_hip, right_hip) == (48, [5820, 60, 60, 60])
}

test "a skip is time when only the sound leg strides, at any tolerance" {
  expect counts_of(left_hip, skipping, each(u16(0), 50, 400)) == (29, [3540, 2340, 60, 60])
}

test "a skip looks the same however far the leg is tucked up" {
  tucked = held(right_hip, 600, 480, each(i16(-200), -1000, -2000, -2100, -6000))
  expect strides_of(tucked).size == 30 and strides_of(tucked) == strides_of(skipping)
  expect counts_of(left_hip, tucked, each(u16(0), 50, 400)) == (29, [3540, 2340, 60, 60])
}

test "a leg that's tucked up for an hour is compared throughout" {
  expect counts_of(left_hip.repeat(60), held(right_hip.repeat(60), 600, 480, -2100))
    == (1799, [215_940, 143_940, 60, 60])
}

test "a dog that sits between bouts keeps their strides" {
  (left_sit, right_sit) = each((i16(-3000), i16(-3000)), (7000, 7000), (0, -3000))
  sitting_left = held(left_hip.repeat(8)[..43_200], 2160, 960, left_sit)
  sitting_right = held(right_hip.repeat(8)[..43_200], 2160, 960, right_sit)
  expect strides_of(sitting_left).size >= 140 and strides_of(sitting_right).size >= 140

  counts = (try compare_angles(sitting_left, sitting_right)).in_stride
  expect counts.only_reference <= 1680 and counts.only_other <= 1680
}

test "a sensor's dropouts don't make a sound dog skip" {
  wild = List.filled_by(6000, i => if i % 800 == 77 { i16(-32_768) } else { left_hip[i] })
  (found, sound) = (strides_of(wild), strides_of(left_hip))
  expect found.size >= 45 and found.all(stride => sound.has(stride))
  expect (try compare_angles(wild, right_hip)).phase.is_near(0.5, 1e-9)
  expect worst_error(stored(wild, options).samples(), wild) <= 50
}

test "a dropout just after a rise doesn't make a short stride" {
  wild = List.filled_by(6000, i => if i % 600 == 125 { i16(-32_768) } else { left_hip[i] })
  expect counts_of(wild, right_hip) == (48, [5820, 60, 60, 60])
}

test "swapping the legs swaps the one-sided counts" {
  expect counts_of(skipping, left_hip) == (30, [3540, 60, 2340, 60])
}

test "a rest is time when neither leg strides" {
  var resting_left = copy left_hip, resting_right = copy right_hip
  resting_left[2400..3600].fill(4200)
  resting_right[2400..3600].fill(0)
  expect counts_of(resting_left, resting_right) == (36, [4440, 120, 120, 1320])
}

test "a freeze of just under the longest stride moves no stride" {
  [frozen_left, frozen_right] = [left_hip, right_hip].map(leg => {
    List.filled_by(26_280, i => leg[min(i % 2190, 1800) + 15])
  }) else panic("there are two legs")

  expect strides_of(frozen_left).size == 168 and strides_of(frozen_right).size == 168
  expect counts_of(frozen_left, frozen_right) == (156, [19_440, 720, 720, 5400])
}

test "a sensor that stops early isn't a leg that stops" {
  expect counts_of(left_hip, right_hip[..3000]) == (23, [2820, 90, 60, 30])
  expect (try counts_of(right_hip[..3000], left_hip)).1 == [2820, 60, 90, 30]
}

test "a leg that never strides has no comparison" {
  expect compare_angles(left_hip, List.filled(6000, i16(0))) is none
}

// README.md warns of the rest.

test "a skip on every second step shows only as a long stride" {
  timing = try compare_angles(left_hip, held(right_hip, 240, 120, 0))
  expect timing.reference_duration == 120.0 and timing.other_duration == 240.0
  expect counts_in(timing) == [5700, 180, 60, 60]
}

test "a skip on every third step leaves no comparison, until the longest stride is lowered" {
  skips = held(right_hip, 360, 240, each(i16(0), -2000))
  expect compare_angles(left_hip, skips) is none
  timing = try compare_angles(left_hip, skips, lowered)
  expect timing.phase.is_near(0.5, 1e-9) and counts_in(timing) == [1980, 3900, 60, 60]
}

test "a movement that comes back too soon misleads, until the longest stride is lowered" {
  expect (try compare_angles(left_hip, held(right_hip, 480, 360, -2000))).phase.is_near(
    0.383,
    0.001,
  )
  expect compare_angles(left_hip, held(right_hip, 480, 360, -2200)) is none
  expect (try compare_angles(left_hip, held(right_hip, 480, 360, -2200), lowered)).phase.is_near(
    0.5,
    1e-9,
  )

  wild = held(left_hip, 400, 399, -32_768)
  expect (try compare_angles(wild, right_hip)).reference_duration == 400.0
  expect counts_in(try compare_angles(wild, right_hip, lowered)) == [5820, 60, 60, 60]
}

test "a bout of 19 seconds at another level is lost, until the longest stride is lowered" {
  var sound = left_hip.repeat(3), lifted = right_hip.repeat(3)
  for edit angle in lifted[7240..9160] { angle += 3000 }
  for rest in [6040, 9160] {
    sound[rest..rest + 1200].fill(0)
    lifted[rest..rest + 1200].fill(0)
  }

  expect (try compare_angles(sound, lifted)).in_stride.only_reference == 1920
  expect (try compare_angles(sound, lifted, lowered)).in_stride.only_reference < 600
}

test "a joint that bends twice in a stride is timed in half strides, or not at all" {
  (once, twice) = (cycles([120].repeat(50)), cycles([60].repeat(100)))
  alike = try compare_angles(twice[60..], twice)
  expect alike.reference_duration == 60.0 and alike.phase == 0.0 and alike.pair_count == 97

  unlike = try compare_angles(once, twice)
  expect unlike.other_duration == 60.0 and unlike.steadiness < 0.01
  expect compare_angles(once, cycles([95, 25].repeat(50))) is none
}

test "a short bout at another swing looks like a skip, or like a rest if both legs have it" {
  (walk, rest) = (cycles([120].repeat(50)), List.filled(1200, i16(0)))
  usual = walk + rest + cycles([120].repeat(10)) + rest + walk
  gentle = walk + rest + cycles([120].repeat(10), 500.0) + rest + walk
  expect (try compare_angles(usual, gentle)).in_stride.only_reference == 8 * 120
  expect (try compare_angles(gentle, gentle)).in_stride.neither
    == (try compare_angles(usual, usual)).in_stride.neither + 8 * 120
}

test "a sensor that counts the other way moves the phase by half a stride" {
  timing = try compare_angles(left_hip, right_hip.map(sample => -sample))
  expect min(timing.phase, 1.0 - timing.phase) < 0.01 and timing.steadiness.is_near(1.0, 1e-9)
  expect timing.other_duration == 120.0
}

// Expects 49 strides and 48 pairs, and returns the first six starts and the counts of moments.
fn snatched_to(angle: i16) -> (List<Size>, [Int; 4])? {
  snatched = held(right_hip, 600, 480, angle)
  (found, timing) = (strides_of(snatched), try compare_angles(left_hip, snatched))
  expect found.size == 49 and timing.pair_count == 48
  (found[..6].map(stride => stride.0), counts_in(timing))
}

test "a leg that's snatched up to the top of its swing, or well past it, is only less steady" {
  angle = each(i16(4200), 4332, 9000)
  expect snatched_to(angle) == ([30, 150, 270, 390, 480, 630], [5790, 90, 60, 60])
  timing = try compare_angles(left_hip, held(right_hip, 600, 480, angle))
  expect timing.phase.to_fixed(3) == "0.464" and timing.steadiness.to_fixed(3) == "0.834"
}

test "a hold that's within 1/32 of the swing past it is taken for a large step" {
  expect snatched_to(4331) == ([31, 151, 271, 391, 480, 631], [5790, 90, 59, 61])
}

test "the pose that a sound dog keeps stopping in can make its counts lopsided" {
  (pose, stride_counts, counts) =
    each((30, [580, 560], [67_200, 2400, 0, 26_400]), (0, [580, 580], [68_400, 1200, 1200, 25_200]))

  legs =
    [left_hip, right_hip].map(leg => List.filled_by(96_000, i => leg[min(i % 4800, 3600) + pose]))
  expect legs.map(leg => Int(strides_of(leg).size)) == stride_counts
  timing = try compare_angles(legs[0], legs[1])
  expect timing.phase.is_near(0.5, 1e-9) and counts_in(timing) == counts
}
