// Compresses ten minutes of a made-up dog that's late on one foreleg, and finds the limp.

import strides { Options }
import ./treadmill { Walk, leg_names, record }

fn main() {
  recorded = record(Walk { seconds: 600, limp: 0.05 })
  bytes = strides.encode(recorded, Options { rate: 100, tolerance: 50 })
  raw_size = 2 * recorded.sum(samples => Int(samples.size))
  Console.print("{raw_size.with_commas()} bytes became {bytes.size.with_commas()}.")

  session = strides.open(bytes)
  Console.print("\nleg         template  direct  stretches  worst error")
  for i, leg in session.legs {
    (fitted, direct, stretches) =
      (count_of(leg, :template_stride), count_of(leg, :direct_stride), count_of(leg, :stretch))

    var worst = 0
    for at, sample in leg.samples() { worst = max(worst, (Int(sample) - recorded[i][at]).abs()) }
    error = (F64(worst) / 100.0).to_fixed(2)
    Console.print("{leg_names[i].pad_end(10)}{fitted}{direct} {stretches}{error.pad_start(10)}°")
  }

  // This needs only the index, so it would be as quick without the unpacking above.
  Console.print("\nAn even dog's right legs are half a stride behind its left legs.")
  for left in 0..2 {
    timing = strides.compare(session.legs[left], session.legs[left + 2]) else continue
    seconds = timing.other_duration / F64(session.rate)
    Console.print(
      "The {leg_names[left + 2]} is {timing.phase.to_fixed(2)} behind, "
        + "over {timing.pair_count} strides of {seconds.to_fixed(2)} s."
    )
  }
}

fn count_of(leg: strides.Leg, kind: strides.Kind) -> Text {
  "{leg.spans.count(span => span.kind == kind)}".pad_start(9)
}
