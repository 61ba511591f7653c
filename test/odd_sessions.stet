// The proofs are about the source. This runs odd recordings and damaged files through the machine's
// real vector instructions, on paths that a steady walk never takes.

import crc
import random
import strides { Options, no_limit }
import ../demo/treadmill { Walk, record }
import ./common/checking { check }

const tolerances: [u16; 10] = [0, 0, 1, 12, 50, 700, 8191, 8192, 20_000, 65_535]

fn main() {
  var rng = random.new(1), files: u32 = 0, outcomes: u32 = 0
  for seed in 0..1000 {
    rate = [10, 30, 100, 500][rng.below(4)]
    (recorded, tolerance) = (odd_leg(edit rng, seed, rate), tolerances[rng.below(tolerances.size)])
    bytes = strides.encode([copy recorded], Options { rate, tolerance })
    check_playing(edit rng, strides.open(bytes).legs[0], recorded, tolerance)
    check_part(seed, strides.open(bytes))
    files = crc.crc32(files, bytes[..bytes.size - 4])
    for _ in 0..20 {
      outcomes = crc.crc32(outcomes, outcome_of(damaged(edit rng, bytes)))
    }
  }

  check(files == 1_923_232_151, "the same files as before")
  check(outcomes == 1_037_422_557, "damaged files to be played or refused as they were before")
}

// A walk that may fill the sensor's range or run into its ends, with a few wild samples.
fn odd_leg(edit rng: random.Rng, seed: Int, rate: Size) -> List<i16> {
  noise = F64((1 << rng.below(11)) - 1)
  walk = Walk { seconds: 3000 / rate + 10, rate, seed, noise, mishaps: 0.03 }
  (gain, level) = [(1, 12_000), (1, -31_000), (3, 0), (-12, 500)][rng.below(4)]
  var samples = record(walk)[seed % 4].map(sample => {
    i16(((Int(sample) - 12_000) * gain + level).clamp(-32_768, 32_767))
  })

  for _ in 0..rng.below(4) {
    samples[rng.below(samples.size)] = i16.wrap(rng.below(65_536))
  }

  samples
}

fn check_playing(edit rng: random.Rng, leg: strides.Leg, recorded: [i16], tolerance: u16) {
  played = leg.samples()
  check(played.size == recorded.size, "every sample to come back")
  for at, sample in played {
    check((Int(sample) - recorded[at]).abs() <= tolerance, "every sample within tolerance")
  }

  start = rng.below(leg.size)
  var out = List.filled(rng.below(700), i16(0))
  count = leg.play(start, edit out)
  check(out[..count] == played[start..].first_items(out.size), "the same samples from anywhere")
}

// This has its own random numbers, so that it can't change the checksums above.
fn check_part(seed: Int, session: strides.Session) {
  var rng = random.new(seed)
  played = session.legs[0].samples()
  (start, length) = (rng.below(played.size), rng.below(1 << rng.below(13)))
  saved = strides.open(strides.save_part(session, start, length)).legs[0].samples()
  check(saved == played[start..].first_items(length), "a part to play as its session does")
}

// Flips a bit, and seals the file again so that it gets past the checksum.
fn damaged(edit rng: random.Rng, bytes: [u8]) -> List<u8> {
  var changed = copy bytes[..bytes.size - 4]
  changed[rng.below(changed.size)] ^= u8(1) << rng.below(8)
  changed.put_le32(crc.crc32(0, changed))
  changed
}

// The samples' bytes, or else why the file was refused. The limit is lifted so that a damaged count
// of legs reaches the code behind it.
fn outcome_of(bytes: [u8]) -> List<u8> {
  played = strides.open(bytes, max_legs: no_limit).legs.flat_map(leg => leg.samples()) catch e {
    return copy "{e}".bytes
  }

  var out = List<u8>()
  for sample in played { out.put_le16(u16.wrap(sample)) }
  out
}
