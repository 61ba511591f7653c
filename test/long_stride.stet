// Times playing an hour of eight, a sample at a time, with and without an 11-minute stride that's
// elsewhere in the leg.

import strides { Leg, Options, RecordedLeg }
import ../demo/even_dog { hip }
import ./common/checking { check }

fn main() {
  recorded = List.filled_by(2_880_000, hip)
  strikes = List.filled_by(24_001, i => 120 * i)
  even = timed_by(recorded, strikes)
  uneven = timed_by(recorded, strikes.filter(strike => not 360_000 < strike < 425_520))
  check(uneven.spans.any(span => span.is_stride() and span.duration == 65_520), "a long stride")

  // They take turns and the best counts, since the machine may be busy.
  var even_time = 1h, uneven_time = 1h
  for _ in 0..5 {
    even_time = min(even_time, time_to_play(even))
    uneven_time = min(uneven_time, time_to_play(uneven))
  }

  check(uneven_time < even_time * 2, "{uneven_time} to be under twice {even_time}")

  var played = [i16(0); 200]
  for start in 359_900..425_600 by 199 {
    _ = uneven.play(start, edit played)
    for i, sample in played {
      check((sample - recorded[start + i]).abs() <= 50, "the long stride to play within tolerance")
    }
  }
}

fn timed_by(recorded: [i16], strikes: [Int]) -> Leg {
  leg = RecordedLeg { joints: [copy recorded], timed_by: :strikes(copy strikes) }
  options = Options { rate: 100, tolerance: 50, longest_stride: 1h }
  strides.open(strides.encode_joints([leg], options)).legs[0]
}

fn time_to_play(leg: Leg) -> Duration {
  var sample = [i16(0)]
  start = Clock.monotonic()
  for at in 720_000..1_080_000 { _ = leg.play(at, edit sample) }
  Clock.monotonic() - start
}
