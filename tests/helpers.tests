import crc
import math { tau }
import random
import strides { Comparison, Joint, Leg, Options, RecordedLeg, Session, no_limit }
import ../demo/even_dog { hip, hock }

// These are the options and the legs of README.md's examples.
pub const options = Options { rate: 100, tolerance: 50 }
pub const left_hip = List.filled_by(6000, hip)
pub const right_hip = List.filled_by(6000, i => hip(i + 60))
pub const left_hock = List.filled_by(6000, hock)
pub const right_hock = List.filled_by(6000, i => hock(i + 60))

pub fn led_by(lead: Int, joints: [List<i16>]) -> RecordedLeg {
  RecordedLeg { joints: copy joints, timed_by: :lead(lead) }
}

pub fn struck_at(strikes: [Int], samples: [i16]) -> RecordedLeg {
  RecordedLeg { joints: [copy samples], timed_by: :strikes(copy strikes) }
}

pub fn open_any_size(bytes: [u8]) -> Session {
  strides.open(bytes, max_legs: no_limit, max_samples: no_limit)
}

// Compresses one leg, and opens it again.
pub fn stored(samples: [i16], chosen: Options) -> Leg {
  strides.open(strides.encode([copy samples], chosen)).legs[0]
}

// Does that for legs of any joints.
pub fn reopened(legs: [RecordedLeg], tolerance: u16 = 50) -> Session {
  strides.open(strides.encode_joints(legs, Options { ..options, tolerance }))
}

pub fn size_and_checksum(file: [u8]) -> (Int, u32) { (file.size, file.load_le32(file.size - 4)) }

// The count of strides, where the first one starts and where the last one ends.
pub fn outline_of(joint: Joint) -> (Int, Int, Int) {
  found = joint.spans.filter(span => span.is_stride())
  (found.size, found[0].start, found[found.size - 1].end())
}

pub fn compared(reference: Leg, other: Leg) -> Comparison {
  strides.compare(reference, other) else panic("the legs stride together")
}

// They're in the order both, only the reference, only the other, neither.
pub fn counts_in(timing: Comparison) -> [Int; 4] {
  counts = timing.in_stride
  [counts.both, counts.only_reference, counts.only_other, counts.neither]
}

// Expects the phase, and returns the count of pairs, the mean durations and the counts of moments.
pub fn timing_of(legs: [Leg], phase: F64) -> (Int, [F64; 2], [Int; 4]) {
  timing = compared(legs[0], legs[1])
  expect timing.phase.is_near(phase, 1e-9)
  expect strides.pair_strides(legs[0], legs[1]).size == timing.pair_count
  (timing.pair_count, [timing.reference_duration, timing.other_duration], counts_in(timing))
}

pub fn worst_error(played: [i16], recorded: [i16]) -> Int {
  expect played.size == recorded.size
  var worst = 0
  for i, sample in recorded { worst = max(worst, (Int(played[i]) - sample).abs()) }
  worst
}

pub fn is_covered_once(leg: Leg, size: Size) -> Bool {
  var times = List.filled(size, 0)
  for span in leg.spans {
    for i in span.start..span.start + span.duration { times[i] += 1 }
  }

  leg.size == size and times.all(count => count == 1)
}

// Adds a good checksum, so that a test reaches the code behind it.
pub fn sealed(take bytes: List<u8>) -> List<u8> {
  bytes.put_le32(crc.crc32(0, bytes))
  bytes
}

// A sine wave in which each cycle starts with a rise through 0.
pub fn cycles(durations: [Int], reach: F64 = 2000.0) -> List<i16> {
  durations.flat_map(duration => List.filled_by(duration, i => {
    i16((reach * (tau * (F64(i) + 0.5) / F64(duration)).sin()).to_int_clamped())
  }))
}

// Fewer than `limit` samples, which change slope at random. Also returns how far from 0 they may
// go.
pub fn any_recording(edit rng: random.Rng, limit: Size) -> (List<i16>, Int) {
  var angle = 0, slope = 1
  (reach, steps) = (1 << rng.below(17), 1 << rng.below(8))
  samples = List.filled_by(rng.below(limit), _ => {
    if rng.below(steps) == 0 { slope = rng.between(-reach, reach) * 4 / steps }
    angle = (angle + slope).clamp(-reach, reach)
    i16(angle.clamp(-32_768, 32_767))
  })

  (samples, reach)
}
