import crc
import math { tau }
import strides { Leg, Options, Session, no_limit }

pub fn open_any_size(bytes: [u8]) -> Session {
  strides.open(bytes, max_legs: no_limit, max_samples: no_limit)
}

// Compresses one leg, and opens it again.
pub fn stored(samples: [i16], options: Options) -> Leg {
  strides.open(strides.encode([copy samples], options)).legs[0]
}

pub fn worst_error(played: [i16], recorded: [i16]) -> Int {
  expect played.size == recorded.size
  var worst = 0
  for i, sample in recorded { worst = max(worst, (Int(played[i]) - sample).abs()) }
  worst
}

pub fn is_covered_once(leg: Leg, size: Size) -> Bool {
  var times = List.filled(size, 0)
  for span in leg.spans {
    for i in span.start..span.start + span.duration { times[i] += 1 }
  }

  leg.size == size and times.all(count => count == 1)
}

// Adds a good checksum, so that a test reaches the code behind it.
pub fn sealed(take bytes: List<u8>) -> List<u8> {
  bytes.put_le32(crc.crc32(0, bytes))
  bytes
}

// A sine wave in which each cycle starts with a rise through 0.
pub fn cycles(durations: [Int], reach: F64 = 2000.0) -> List<i16> {
  durations.flat_map(duration => List.filled_by(duration, i => {
    i16((reach * (tau * (F64(i) + 0.5) / F64(duration)).sin()).to_int_clamped())
  }))
}
