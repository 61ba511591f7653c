// Runs a whole day's work at the pool through the built package, vector code and all.

import strides { Options }
import ../demo/treadmill { Walk, record }
import ./common/checking { check }

fn main() {
  recorded = record(Walk { seconds: 8 * 3600, limp: 0.05 })
  for (tolerance, least_ratio, checksum) in [(u16(0), 2, 2_312_274_207), (50, 20, 903_040_997)] {
    bytes = strides.encode(recorded, Options { rate: 100, tolerance })
    check(bytes.size * least_ratio <= 2 * 4 * recorded[0].size, "a file that's small enough")
    check(bytes.load_le32(bytes.size - 4) == checksum, "the same file as before")

    legs = strides.open(bytes).legs
    for i, leg in legs {
      check(leg.spans.sum(span => Int(span.duration)) == recorded[i].size, "spans that cover it")
      for at, sample in leg.samples() {
        check((Int(sample) - recorded[i][at]).abs() <= tolerance, "every sample within tolerance")
      }
    }

    timing = strides.compare(legs[1], legs[3]) else panic("expected strides on both forelegs")
    check(timing.pair_count > 20_000 and timing.phase.is_near(0.55, 0.005), "to find the limp")
  }
}
