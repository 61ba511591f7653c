import strides { Leg, Options, RecordedLeg, Session, no_limit }
import ../demo/even_dog { hip, hock }
import ./helpers {
  compared, is_covered_once, led_by, options, outline_of, reopened, size_and_checksum, struck_at,
  timing_of, worst_error,
}

// A hock and then a hip. Leg 0 is the left.
fn joints_of(leg: Size, size: Size = 6000) -> List<List<i16>> {
  [List.filled_by(size, i => hock(i + 60 * leg)), List.filled_by(size, i => hip(i + 60 * leg))]
}

fn every_from(first: Int, step: Int, last: Int) -> List<Int> {
  List.filled_by((last - first) / step + 1, i => first + step * i)
}

fn by_hips(tolerance: u16 = 0) -> Session {
  reopened([0, 1].map(leg => led_by(1, joints_of(leg))), tolerance)
}

fn part_of(session: Session, start: Size, length: Size) -> Session {
  strides.open(strides.save_part(session, start, length))
}

fn stride_count(leg: Leg) -> Int { leg.spans.count(span => span.is_stride()) }

test "a part has the session's samples, and the strides that lie wholly inside it" {
  saved = part_of(by_hips(), 1000, 2000)
  for n, leg in saved.legs {
    expect leg.timed_by == :lead(1) and leg.joint_count() == 2 and is_covered_once(leg, 2000)
    for j, samples in joints_of(n) { expect leg.joint(j).samples() == samples[1000..3000] }
  }

  expect saved.legs.map(leg => outline_of(leg.joint(0))) == [(16, 50, 1970), (15, 110, 1910)]
  expect timing_of(saved.legs, 0.5) == (15, [120.0, 120.0], [1800, 120, 0, 80])
}

test "a part of a part is a part of the session" {
  for saved in [
    part_of(part_of(by_hips(), 1000, 2000), 500, 1000),
    part_of(by_hips(), 1500, 1000),
  ] {
    expect saved.legs.map(leg => outline_of(leg.joint(0))) == [(8, 30, 990), (7, 90, 930)]
    for n, leg in saved.legs {
      for j, samples in joints_of(n) { expect leg.joint(j).samples() == samples[1500..2500] }
    }
  }
}

test "a stride that begins or ends exactly at an edge is inside" {
  recorded = [0, 1].map(leg => {
    RecordedLeg { joints: joints_of(leg), timed_by: :strikes(every_from(60 * leg, 120, 6000)) }
  })

  session = reopened(recorded, tolerance: 0)
  legs = part_of(session, 120, 120).legs
  expect legs.map(stride_count) == [1, 0] and legs[0].spans.size == 1
  expect strides.compare(legs[0], legs[1]) is none
  for start in [120, 121] {
    expect part_of(session, start, 119).legs.map(stride_count) == [0, 0]
  }

  longer = part_of(session, 120, 180)
  expect longer.legs.map(stride_count) == [1, 1]
  expect timing_of(longer.legs, 0.5) == (1, [120.0, 120.0], [60, 60, 60, 0])
}

test "the trot can be compared apart from the walk" {
  left = every_from(0, 120, 3000) + every_from(3060, 60, 6000)
  right = every_from(30, 120, 2910) + every_from(3030, 60, 5970)
  session =
    reopened([struck_at(left, joints_of(0)[1]), struck_at(right, joints_of(1)[1])], tolerance: 0)
  (walk, trot) = (part_of(session, 0, 3000), part_of(session, 3000, 3000))
  expect timing_of(walk.legs, 0.25) is (24, means, _) and means == [120.0, 120.0]
  expect timing_of(trot.legs, 0.5) is (49, means, _) and means == [60.0, 60.0]
  expect (walk.legs + trot.legs).all(leg => leg.timed_by == :strikes)
}

test "a leg that ends sooner gives what it has, which may be nothing" {
  (left, right) = (joints_of(0)[1], joints_of(1)[1])
  recorded: List<List<i16>> = [copy left, copy right[..1500], copy left[..900]]
  session = strides.open(strides.encode(recorded, Options { rate: 100, tolerance: 0 }))
  for length in [10_000, no_limit] {
    legs = part_of(session, 1000, length).legs
    expect legs.map(leg => (leg.size, stride_count(leg))) == [(5000, 41), (500, 3), (0, 0)]
    expect legs.all(leg => leg.joint_count() == 1 and leg.timed_by == :lead(0))
  }

  for (start, length) in [(6000, 100), (1000, 0), (no_limit, no_limit)] {
    legs = part_of(session, start, length).legs
    expect legs.size == 3 and legs.all(leg => leg.size == 0 and leg.spans.is_empty())
  }
}

test "a minute of an hour is a small file, wherever its edges fall" {
  legs = [0, 1].map(leg => {
    RecordedLeg { joints: joints_of(leg, 360_000), timed_by: :strikes(every_from(0, 120, 360_000)) }
  })

  hour = strides.encode_joints(legs, options)
  expect hour.size == 109_065
  session = strides.open(hour)
  for start in 120_000..120_120 { expect strides.save_part(session, start, 6000).size < 4000 }

  saved = part_of(session, 120_000, 6000)
  expect saved.rate == 100 and saved.tolerance == 50
  expect saved.legs.map(leg => (stride_count(leg), leg.spans.size)) == [(50, 50), (50, 50)]
}

test "samples stay within tolerance of the recording, however often an edge cuts their stride" {
  var saved = by_hips(tolerance: 50)
  for times in 1..=30 {
    saved = part_of(saved, 7, 6000 - 14 * times)
    for n, leg in saved.legs {
      for j, samples in joints_of(n) {
        expect worst_error(leg.joint(j).samples(), samples[7 * times..6000 - 7 * times]) <= 50
      }
    }
  }
}

test "hips with dropouts and a skip lead their hocks, in a file and its part" {
  var left = joints_of(0), right = joints_of(1)
  for i in 0..6000 {
    if i % 800 == 77 { left[1][i] = -32_768 }
    if i % 600 >= 480 { right[1][i] = -2100 }
  }

  legs = [left, right].map(joints => led_by(1, joints))
  file = strides.encode_joints(legs, options)
  session = strides.open(file)
  expect session.legs.map(stride_count) == [49, 30]
  expect timing_of(session.legs, 0.5).2 == [3540, 2340, 60, 60]
  expect size_and_checksum(file) == (4123, 1_681_637_439)

  saved = strides.save_part(session, 1000, 2000)
  expect strides.open(saved).legs.map(stride_count) == [16, 9]
  expect timing_of(strides.open(saved).legs, 0.5).2 == [1080, 840, 0, 80]
  expect size_and_checksum(saved) == (2785, 3_916_624_859)
}

test "a part of legs that are timed in different ways says how each was" {
  legs: List<RecordedLeg> = [
    RecordedLeg { joints: joints_of(0), timed_by: :strikes(every_from(0, 120, 6000)) },
    led_by(1, joints_of(1)),
  ]

  file = strides.save_part(reopened(legs), 1000, 2000)
  saved = strides.open(file)
  expect saved.legs.map(leg => leg.timed_by) == [:strikes, :lead(1)]
  expect saved.legs.map(stride_count) == [16, 15]
  expect timing_of(saved.legs, 0.25).2 == [1800, 120, 0, 80]
  expect size_and_checksum(file) == (1705, 2_987_059_050)
}

// Ten minutes of walking, and then five at a trot.
fn walk_then_trot(quarters_behind: Int, quarters_behind_at_trot: Int) -> List<i16> {
  List.filled_by(90_000, i => {
    if i < 60_000 {
      hip(i + 120 - 30 * quarters_behind)
    } else {
      hip(2 * i - 30 * quarters_behind_at_trot)
    }
  })
}

test "README.md's example of saving a part" {
  file = strides.encode([walk_then_trot(0, 0), walk_then_trot(1, 2)], Options {
    rate: 100,
    tolerance: 50,
  })

  saved = strides.save_part(strides.open(file), 66_000, 12_000)
  expect file.size == 18_649 and saved.size == 4166
  legs = strides.open(saved).legs
  expect compared(legs[0], legs[1]).phase.to_fixed(2) == "0.50"
}
