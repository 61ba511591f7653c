// Runs the largest files that a plain `open` allows through the built package.

import strides { Damaged, Options, RecordedLeg, no_limit }
import ./common/checking { check }

const options = Options { rate: 200, tolerance: 50 }

fn main() {
  one_leg = strides.open(strides.encode([zeros(20_000_000)], options)).legs[0]
  check(one_leg.size == 20_000_000, "a leg at the limit to open")

  legs = strides.open(strides.encode(List.filled(16, zeros(20_000_000)), options)).legs
  check(legs.size == 16, "a file at both limits to open")
  for leg in legs {
    check(leg.samples() == zeros(20_000_000), "each of its legs to play")
  }

  bytes = strides.encode([zeros(20_000_001)], options)
  check(has_too_many_samples(() => strides.open(bytes)), "one more sample to be refused")
  for max_legs in [1, no_limit] {
    check(has_too_many_samples(() => strides.open(bytes, max_legs)), "the other default to stay")
  }

  played = strides.open(bytes, max_samples: no_limit).legs[0].samples()
  check(played == zeros(20_000_001), "it to play once the limit is lifted")

  check_joints()
}

// Two legs of eight joints are at both limits too.
fn check_joints() {
  wave = List.filled_by(20_000_000, i => i16((i % 200 - 100).abs() * 40))
  joints = List.filled_by(8, j => if j == 7 { copy wave } else { zeros(20_000_000) })
  strikes = List.filled_by(100_001, i => 200 * i)
  recorded: List<RecordedLeg> = [
    RecordedLeg { joints: copy joints, timed_by: :lead(7) },
    RecordedLeg { joints, timed_by: :strikes(strikes) },
  ]

  session = strides.open(strides.encode_joints(recorded, options))
  check_part(session)
  for n, leg in session.legs {
    for j, samples in recorded[n].joints {
      stride_count = leg.joint(j).spans.count(span => span.is_stride())
      check(stride_count == [99_999, 100_000][n], "each joint to have its leg's strides")
      if j < 7 {
        check(leg.joint(j).samples() == samples, "each of its joints to play")
      }
    }

    for at, sample in leg.joint(7).samples() {
      check((sample - wave[at]).abs() <= 50, "every sample within tolerance")
    }
  }
}

// All but the first and last samples, so that both edges cut a span.
fn check_part(session: strides.Session) {
  for n, leg in strides.open(strides.save_part(session, 1, 19_999_998)).legs {
    stride_count = leg.spans.count(span => span.is_stride())
    check(stride_count == [99_999, 99_998][n], "a part to have the strides inside it")
    for j in 0..8 {
      whole = session.legs[n].joint(j).samples()
      check(leg.joint(j).samples() == whole[1..19_999_999], "a part to play as its session does")
    }
  }
}

fn zeros(count: Size) -> List<i16> { List.filled(count, i16(0)) }

fn has_too_many_samples(opening: fn() -> strides.Session fails Damaged) -> Bool {
  _ = opening() catch e { return e is :too_many_samples }
  false
}
