import strides { Leg, Options, RecordedLeg, Refused }
import ./helpers {
  cycles, is_covered_once, led_by, left_hip, left_hock, options, outline_of, reopened, right_hip,
  right_hock, size_and_checksum, struck_at, timing_of, worst_error,
}

fn zeros(count: Size) -> List<i16> { List.filled(count, i16(0)) }

test "hocks alone are timed in half strides, and read as in step" {
  legs = strides.open(strides.encode([left_hock, right_hock], options)).legs
  expect legs.map(leg => outline_of(leg.joint(0)).0) == [99, 99]
  expect (try strides.compare(legs[0], legs[1])).phase < 0.01
}

test "a hock that's led by its hip has the hip's strides" {
  (tolerance, sign) = (each(u16(0), 50, 400), each(i16(1), -1))
  right = led_by(1, [right_hock.map(sample => sign * sample), right_hip])
  legs = reopened([led_by(1, [left_hock, left_hip]), right], tolerance).legs
  for j in 0..2 {
    expect outline_of(legs[0].joint(j)) == (49, 90, 5970)
    expect outline_of(legs[1].joint(j)) == (49, 30, 5910)
  }

  expect legs.all(leg => leg.joint_count() == 2 and leg.timed_by == :lead(1))
  expect timing_of(legs, 0.5) == (48, [120.0, 120.0], [5820, 60, 60, 60])
  expect worst_error(legs[0].samples(), left_hock) <= tolerance

  var second = [i16(0); 100]
  expect legs[0].play(3000, edit second) == 100
  expect worst_error(second, left_hock[3000..3100]) <= tolerance
  expect legs[0].joint(1).play(3000, edit second) == 100
  expect worst_error(second, left_hip[3000..3100]) <= tolerance
}

test "each joint is coded its own way, and comes back whichever one leads" {
  wild = List.filled_by(6000, i => i16(if i % 2 == 0 { -32_768 } else { 32_767 }))
  joints: List<List<i16>> = [left_hip, zeros(6000), wild]
  legs = reopened([led_by(0, joints), led_by(1, joints)]).legs
  for j, samples in joints {
    expect outline_of(legs[0].joint(j)) == (49, 90, 5970)
    expect not legs[1].joint(j).spans.any(span => span.is_stride())
    for leg in legs { expect worst_error(leg.joint(j).samples(), samples) <= 50 }
  }

  expect legs[0].joint(0).spans.count(span => span.kind is :template_stride) == 49
  expect legs[0].joint(1).spans.count(span => span.kind is :direct_stride) == 49
  expect legs.all(leg => is_covered_once(leg, 6000))
}

const left_strikes = List.filled_by(51, i => 120 * i)
const right_strikes = List.filled_by(50, i => 120 * i + 60)

// Each span's duration, and whether it's a stride.
fn cuts_of(leg: Leg) -> List<(Int, Bool)> {
  leg.spans.map(span => (Int(span.duration), span.is_stride()))
}

test "hocks that are timed by paw strikes are half a stride apart, and take fewer bytes" {
  recorded = [struck_at(left_strikes, left_hock), struck_at(right_strikes, right_hock)]
  legs = reopened(recorded).legs
  expect legs.all(leg => leg.timed_by == :strikes)
  expect cuts_of(legs[0]) == [(120, true)].repeat(50)
  expect cuts_of(legs[1]) == [(60, false)] + [(120, true)].repeat(49) + [(60, false)]
  expect timing_of(legs, 0.5) == (49, [120.0, 120.0], [5880, 120, 0, 0])
  expect strides.encode_joints(recorded, options).size < 2000
  expect strides.encode([left_hock, right_hock], options).size == 3348
}

test "the phase between legs that are timed in different ways includes their sources' offset" {
  legs = reopened([struck_at(left_strikes, left_hock), led_by(1, [right_hock, right_hip])]).legs
  expect timing_of(legs, 0.25) == (49, [120.0, 120.0], [5880, 120, 0, 0])
}

test "with strikes, a skip is a long stride" {
  skipping = struck_at(right_strikes.filter(strike => strike % 600 != 540), right_hock)
  legs = reopened([struck_at(left_strikes, left_hock), skipping]).legs
  expect cuts_of(legs[1]).count(cut => cut == (120, true)) == 30
  expect cuts_of(legs[1]).count(cut => cut == (240, true)) == 9
  expect timing_of(legs, 0.5) == (39, [120.0, 5760.0 / 39.0], [5760, 240, 0, 0])
}

test "a paw sensor that bounces shortens the strides" {
  bouncing = struck_at(right_strikes.flat_map(strike => [strike, strike + 3]), right_hip)
  legs = reopened([struck_at(left_strikes, left_hip), bouncing]).legs
  expect timing_of(legs, 0.525) == (49, [120.0, 117.0], [5733, 267, 0, 0])
}

test "a lead's sensor that counts the other way still moves the phase, and a struck leg's doesn't" {
  (hock_negated, hip_negated) =
    (right_hock.map(sample => -sample), right_hip.map(sample => -sample))
  led = reopened([led_by(1, [left_hock, left_hip]), led_by(1, [right_hock, hip_negated])]).legs
  phase = (try strides.compare(led[0], led[1])).phase
  expect min(phase, 1.0 - phase) < 0.01

  struck =
    reopened([struck_at(left_strikes, left_hock), struck_at(right_strikes, hock_negated)]).legs
  expect timing_of(struck, 0.5).0 == 49
}

test "a short bout at another swing is lost by a lead, and kept by strikes" {
  (walk, rest) = (cycles([120].repeat(50)), zeros(1200))
  samples = walk + rest + cycles([120].repeat(10), 500.0) + rest + walk
  strikes = List.filled_by(11, i => 7200 + 120 * i)
  legs = reopened([led_by(0, [samples]), struck_at(strikes, samples)]).legs
  expect legs.map(leg => leg.spans.count(span => span.is_stride() and 7200 <= span.start < 8400))
    == [0, 10]
}

fn cuts_at(strikes: [Int], size: Size, chosen: Options = options) -> List<(Int, Bool)> {
  cuts_of(strides.open(strides.encode_joints([struck_at(strikes, zeros(size))], chosen)).legs[0])
}

test "two strikes make a stride just if it lasts from the shortest to the longest" {
  expect cuts_at([10, 39, 69, 469, 870, 1000], 2000)
    == [(39, false), (30, true), (400, true), (401, false), (130, true), (512, false), (488, false)]
}

test "a leg with no strikes or one has no strides" {
  for count in 0..2 {
    expect cuts_at([7].repeat(count), 2000) == [(512, false)].repeat(3) + [(464, false)]
  }

  expect cuts_at([0], 0).is_empty()
}

test "the limits on a stride between strikes are rounded down, even to 0" {
  rounded = Options { ..options, shortest_stride: 29_999us, longest_stride: 39_999us }
  expect cuts_at([0, 1, 3, 6, 10], 10, rounded) == [(1, false), (2, true), (3, true), (4, false)]

  any_short = Options { ..options, shortest_stride: 0s }
  expect cuts_at([0, 1], 1, Options { ..any_short, longest_stride: 10ms }) == [(1, true)]
  expect cuts_at([0, 1], 1, Options { ..any_short, longest_stride: 9ms }) == [(1, false)]
}

test "strikes that are over 65,536 samples apart never make a stride" {
  expect cuts_at([0, 65_536, 131_073], 131_073, Options { ..options, longest_stride: 1h })
    == [(65_536, true)] + [(512, false)].repeat(128) + [(1, false)]
}

// Returns why the leg is refused, when it comes after a good one and before another bad one.
fn fault_of(leg: RecordedLeg) -> strides.Fault? {
  _ = strides.encode_joints([led_by(0, [left_hip]), copy leg, led_by(0, [])], options) catch e {
    return if e.leg == 1 { some(e.reason) } else { none }
  }

  none
}

test "a leg whose joints or lead make no sense is refused" {
  expect fault_of(led_by(0, [])) == :no_joints
  expect fault_of(led_by(0, [zeros(6000), zeros(5999)])) == :unequal_lengths
  expect fault_of(led_by(7, [zeros(5), zeros(5), zeros(6)])) == :unequal_lengths
  for lead in [2, -1, Int.max_value()] {
    expect fault_of(led_by(lead, [left_hock, left_hip])) == :no_such_lead
  }

  expect "{Refused { leg: 1, reason: :no_joints }}" == "leg 1 has no joints"
}

test "strikes that repeat, go backward or lie outside the leg are refused" {
  expect fault_of(struck_at([120, 120], left_hip)) == :strike_repeats
  expect fault_of(struck_at([240, 120], left_hip)) == :strike_goes_backward
  expect fault_of(struck_at([0, 6001], left_hip)) == :strike_outside_leg
  expect fault_of(struck_at([-1], left_hip)) == :strike_outside_leg
  expect fault_of(struck_at([5, Int.min_value()], left_hip)) == :strike_outside_leg
  expect fault_of(struck_at([5, 4, 6001], left_hip)) == :strike_goes_backward
  expect fault_of(RecordedLeg { joints: [], timed_by: :strikes([]) }) == :no_joints
}

test "a refusal of strikes says which leg has them, and what's wrong" {
  (strikes, words) = each(
    ([120, 120], "leg 1 has the same strike twice"),
    ([240, 120], "leg 1 has a strike that's earlier than the one before it"),
  )

  legs = [led_by(0, [left_hip]), struck_at(strikes, right_hip)]
  expect strides.encode_joints(legs, options) fails refused and "{refused}" == words
}

test "there may be no legs, and they may differ in length and in their count of joints" {
  expect reopened([]).legs.is_empty()
  legs = reopened([led_by(2, [zeros(3)].repeat(3)), led_by(0, [[]])]).legs
  expect legs.map(leg => (leg.joint_count(), leg.size)) == [(3, 3), (1, 0)]
}

test "every joint counts toward the limit on legs" {
  var legs = [led_by(0, [zeros(10)].repeat(4))].repeat(4)
  expect reopened(legs).legs.size == 4

  legs[2].joints.push(zeros(10))
  bytes = strides.encode_joints(legs, options)
  expect strides.open(bytes) fails :too_many_legs
  expect "{strides.Damaged.too_many_legs}"
    == "the session has more legs than max_legs allows, counting each joint as one"
  expect strides.open(bytes, max_legs: 17).legs.map(leg => leg.joint_count()) == [4, 4, 5, 4]
}

test "the limit on samples is for each joint" {
  legs = [led_by(1, [left_hock, left_hip]), led_by(1, [right_hock, right_hip])]
  bytes = strides.encode_joints(legs, options)
  expect strides.open(bytes, max_samples: 6000) succeeds
  expect strides.open(bytes, max_samples: 5999) fails :too_many_samples
}

test "one series for each leg is written as before, and opens as a joint that leads" {
  bytes = strides.encode([left_hip, right_hip], options)
  expect size_and_checksum(bytes) == (1500, 1_697_281_443)
  expect strides.open(bytes).legs.map(leg => (leg.joint_count(), leg.timed_by))
    == [(1, :lead(0)), (1, :lead(0))]
}
