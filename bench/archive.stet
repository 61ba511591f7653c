// Times a pool's archive of 200 recordings, each encoded, opened, compared and played in turn. The
// fingerprint covers the files, the comparisons and some of the samples, so tuning mustn't change
// it.

import parallel
import random
import strides { Leg, Options }
import ../demo/treadmill { Walk, record }

const recording_count = 200
const tolerances: [u16; 10] = [25, 50, 25, 50, 100, 25, 50, 0, 25, 50]

type Job = encode | open | compare | play_whole | play_seconds
type Tally { times: [Duration; 5] = [0s; 5], bytes: Int = 0, fingerprint: u64 = 0 }

fn main() {
  dogs = parallel.filled_by(tolerances.size, dog => record(walk_of(dog)))
  var tally = Tally {}, rng = random.new(1)
  start = Clock.monotonic()
  for i in 0..recording_count {
    dog = i % dogs.size
    archive(dogs[dog], Options { rate: 100, tolerance: tolerances[dog] }, edit rng, edit tally)
  }

  Console.print("all: {(Clock.monotonic() - start).ms()} ms")
  for job in Job.all {
    Console.print("  {job.name}: {tally.times[Int(job)].ms()} ms")
  }

  Console.print("{tally.bytes.with_commas()} bytes, fingerprint {tally.fingerprint.hex(16)}")
}

// The paces go from 0.5 to 1.5 seconds, and the noises from 0.1° to 0.5° in another order.
fn walk_of(dog: Int) -> Walk {
  Walk {
    seconds: 4 * 3600,
    seed: dog + 1,
    stride_seconds: 0.5 + F64(dog) / 9.0,
    noise: 10.0 + 40.0 * F64(dog * 7 % 10) / 9.0,
  }
}

fn archive(recorded: [List<i16>], options: Options, edit rng: random.Rng, edit tally: Tally) {
  var start = Clock.monotonic()
  bytes = strides.encode(recorded, options)
  tally.bytes += bytes.size
  tally.note(bytes.load_le32(bytes.size - 4))
  tally.lap(:encode, edit start)

  legs = strides.open(bytes).legs
  tally.lap(:open, edit start)

  for i, reference in legs {
    for other in legs[i + 1..] {
      timing = strides.compare(reference, other) else panic("the legs stride together")
      for mean in [timing.phase, timing.steadiness, timing.other_duration] {
        tally.note(mean.bits())
      }
    }
  }

  tally.lap(:compare, edit start)

  for leg in legs {
    samples = leg.samples()
    for at in 0..samples.size by 9973 { tally.note(u16.wrap(samples[at])) }
  }

  tally.lap(:play_whole, edit start)

  for leg in legs { play_seconds(leg, edit rng, edit tally) }
  tally.lap(:play_seconds, edit start)
}

fn play_seconds(leg: Leg, edit rng: random.Rng, edit tally: Tally) {
  var second = [i16(0); 100]
  for i in 0..1000 {
    _ = leg.play(rng.below(leg.size - second.size), edit second)
    tally.note(u16.wrap(second[i % second.size]))
  }
}

fn Tally.note(edit self, number: u64) { @fingerprint = (@fingerprint ^ number) *% 0x100_0000_01b3 }

fn Tally.lap(edit self, job: Job, edit start: MonotonicTime) {
  now = Clock.monotonic()
  @times[Int(job)] += now - start
  start = now
}
