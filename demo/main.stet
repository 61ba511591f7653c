// Compresses ten minutes of a made-up dog that's late on one foreleg, and finds the limp. Then it
// shows what a skip would look like, and times a hock by its hip.

import strides { Options, RecordedLeg }
import ./treadmill { Walk, leg_names, record, record_hock }

const options = Options { rate: 100, tolerance: 50 }
const walk = Walk { seconds: 600, limp: 0.05 }

fn main() {
  recorded = record(walk)
  bytes = strides.encode(recorded, options)
  raw_size = 2 * recorded.sum(samples => Int(samples.size))
  Console.print("{raw_size.with_commas()} bytes became {bytes.size.with_commas()}.")

  session = strides.open(bytes)
  Console.print("\nleg         template  direct  stretches  worst error")
  for i, leg in session.legs {
    (fitted, direct, stretches) =
      (count_of(leg, :template_stride), count_of(leg, :direct_stride), count_of(leg, :stretch))

    var worst = 0
    for at, sample in leg.samples() { worst = max(worst, (Int(sample) - recorded[i][at]).abs()) }
    error = (F64(worst) / 100.0).to_fixed(2)
    Console.print("{leg_names[i].pad_end(10)}{fitted}{direct} {stretches}{error.pad_start(10)}°")
  }

  // This needs only the index, so it would be as quick without the unpacking above.
  Console.print("\nAn even dog's right legs are half a stride behind its left legs.")
  for left in 0..2 {
    timing = strides.compare(session.legs[left], session.legs[left + 2]) else continue
    seconds = timing.other_duration / F64(session.rate)
    Console.print(
      "The {leg_names[left + 2]} is {timing.phase.to_fixed(2)} behind, "
        + "over {timing.pair_count} strides of {seconds.to_fixed(2)} s."
    )
  }

  Console.print("\nsamples in a stride        both   only left  only right     neither")
  print_counts("hind legs", session.legs[0], session.legs[2])
  print_counts("forelegs", session.legs[1], session.legs[3])
  skipping = strides.open(strides.encode([recorded[0], with_skips(recorded[2])], options))
  print_counts("if right hind skips", skipping.legs[0], skipping.legs[1])

  Console.print("\nA hock bends twice in a stride, so it should be timed by its hip.")
  print_hocks("By itself", recorded, lead: 0)
  print_hocks("By its hip", recorded, lead: 1)
}

// Gives each hind leg as its hock and then its hip.
fn print_hocks(title: Str, hips: [List<i16>], lead: Int) {
  hind_legs = [0, 2].map(leg => {
    RecordedLeg { joints: [record_hock(walk, leg), hips[leg]], timed_by: :lead(lead) }
  })

  bytes = strides.encode_joints(hind_legs, options)
  legs = strides.open(bytes).legs
  timing = strides.compare(legs[0], legs[1]) else return
  seconds = timing.other_duration / F64(options.rate)
  Console.print(
    "{title}, the right hock is {timing.phase.to_fixed(2)} behind, in strides of "
      + "{seconds.to_fixed(2)} s. The four joints take {bytes.size.with_commas()} bytes."
  )
}

// Holds the leg still for about one step in ten.
fn with_skips(samples: [i16]) -> List<i16> {
  List.filled_by(samples.size, i => samples[if i % 1200 < 120 { i - i % 1200 } else { i }])
}

fn print_counts(title: Str, left: strides.Leg, right: strides.Leg) {
  counts = strides.compare(left, right)?.in_stride else return
  columns = [counts.both, counts.only_reference, counts.only_other, counts.neither]
  Console.print(
    title.pad_end(19) + columns.map(count => count.with_commas().pad_start(12)).join("")
  )
}

fn count_of(leg: strides.Leg, kind: strides.Kind) -> Text {
  "{leg.spans.count(span => span.kind == kind)}".pad_start(9)
}
