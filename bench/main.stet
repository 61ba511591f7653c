// Times a long session of four legs at several tolerances, and checks every sample.

import strides { Options }
import ../demo/treadmill { Walk, record }

const hours = 4

fn main() {
  for rate in [100, 500] {
    recorded = record(Walk { seconds: hours * 3600, rate })
    count = recorded.sum(samples => Int(samples.size))
    Console.print("{hours} hours at {rate} samples a second: {count.with_commas()} samples")
    for tolerance in [u16(0), 25, 50, 100] { measure(recorded, count, Options { rate, tolerance }) }
  }
}

fn measure(recorded: [List<i16>], count: Int, options: Options) {
  var bytes = List<u8>()
  encoding = best_time(() => { bytes = strides.encode(recorded, options) })
  var session = strides.open(bytes)
  opening = best_time(() => { session = strides.open(bytes) })
  var played = recorded.map(samples => List.filled(samples.size, i16(0)))
  playing = best_time(() => {
    for i, leg in session.legs { _ = leg.play(0, edit played[i]) }
  })

  for leg, samples in recorded {
    for i, sample in samples {
      if (Int(sample) - played[leg][i]).abs() > options.tolerance {
        panic("a sample is too far off")
      }
    }
  }

  // No swing is this big, so everything is coded directly.
  direct = strides.encode(recorded, Options { ..options, smallest_swing: 65_535 })
  (ratio, direct_ratio) = (F64(2 * count) / F64(bytes.size), F64(2 * count) / F64(direct.size))
  Console.print(
    "  tolerance {options.tolerance}: {ratio.to_fixed(1)}x smaller ({direct_ratio.to_fixed(1)}x with "
      + "no template), encode {encoding}, open {opening}, play {playing}"
  )
}

fn best_time(work: fn() fails strides.Damaged) -> Text {
  var best = 1h
  for _ in 0..5 {
    start = Clock.monotonic()
    work()
    best = min(best, Clock.monotonic() - start)
  }

  "{(1000.0 * best.float_seconds()).to_fixed(1)} ms"
}
