import crc
import random
import sim
import strides { Options }
import ../demo/treadmill { Walk, record }
import ./helpers { left_hip, right_hip, size_and_checksum, stored }
import ./plain_encoder/plain_writer { plain_encode }

fn check_same(samples: [i16], options: Options) {
  expect strides.encode([copy samples], options) == plain_encode([copy samples], options)
}

// Only a change to how strides are found or fitted should change these.
test "files are the same as before" {
  legs = record(Walk { seconds: 120, noise: 30.0, mishaps: 0.02 })
  checksums = [u16(0), 25, 50, 100].map(tolerance => {
    bytes = strides.encode(legs, Options { rate: 100, tolerance })
    bytes.load_le32(bytes.size - 4)
  })

  expect checksums == [47_003_999, 2_478_503_218, 366_490_036, 2_812_094_695]
}

test "README.md's first example is the same file as before" {
  bytes = strides.encode([left_hip, right_hip], Options { rate: 100, tolerance: 50 })
  expect size_and_checksum(bytes) == (1500, 1_697_281_443)
}

// Not even a change to how strides are found should change these.
test "steady walks have the same strides as before, with or without pauses" {
  var starts = List<u8>()
  for seed in 0..12 {
    (stride_seconds, noise) = (0.5 + F64(seed) / 6.0, F64(5 * (seed * 7 % 12)))
    (bout, pause) = (900 + 173 * seed, [0, 150, 390, 1200][seed % 4])
    for leg in record(Walk { seconds: 100, seed, stride_seconds, noise, mishaps: 0.0 }) {
      var paused = List<i16>()
      for steps in leg.chunks(bout) {
        paused.extend(steps)
        paused.grow_by(pause, steps[steps.size - 1])
      }

      for span in stored(paused, Options { rate: 100, tolerance: 50 }).spans {
        if span.is_stride() { starts.put_le32(u32(span.start)) }
      }
    }
  }

  expect (starts.size / 4, crc.crc32(0, starts)) == (3795, 3_895_874_059)
}

test "any walk is encoded as the plain encoder would" (seed: u16) {
  rate = sim.one_of([10, 30, 100, 250, 500])
  walk = Walk {
    seconds: 3000 / rate + 10,
    rate,
    seed,
    stride_seconds: 0.4 + F64(Sim.below(130)) / 100.0,
    noise: sim.one_of([0.0, 10.0, 30.0, 50.0, 400.0]),
    mishaps: 0.03,
  }

  // Some sensors use all of the range, or run into the end of it.
  (gain, level) = sim.one_of([(1, 12_000), (1, -31_000), (3, 0), (-12, 500)])
  var samples = record(walk)[seed % 4].map(sample => {
    i16(((Int(sample) - 12_000) * gain + level).clamp(-32_768, 32_767))
  })

  for _ in 0..Sim.below(4) {
    samples[Sim.below(samples.size)] = i16.wrap(Sim.below(65_536))
  }

  tolerance = sim.one_of([u16(0), 1, 12, 25, 50, 100, 700, 8191, 8192])
  check_same(samples[Sim.below(100)..], Options { rate, tolerance })
}

test "any samples are encoded as the plain encoder would" (samples: List<i16>, tolerance: u16) {
  check_same(samples, Options { rate: 10, tolerance, shortest_stride: 0s, smallest_swing: 0 })
}

test "noise is encoded as the plain encoder would" (seed: u16, tolerance: u8) {
  var rng = random.new(seed)
  reach = 1 << rng.below(15)
  samples = List.filled_by(600, _ => i16(rng.between(-reach, reach)))
  rate = 1 + rng.below(40)
  check_same(samples, Options { rate, tolerance, shortest_stride: 0s, smallest_swing: 0 })
}

test "thousands of strides are encoded as the plain encoder would" {
  samples = record(Walk { seconds: 1500, rate: 60, stride_seconds: 0.5, noise: 20.0 })[0]
  check_same(samples, Options { rate: 60, tolerance: 25 })
}
