// A made-up dog on a treadmill, for the demo, the benchmark and the tests. Its angles are in
// hundredths of a degree.

import math { tau }
import random

pub data Walk {
  seconds: Size,
  rate: Size = 100,
  seed: Int = 1,
  stride_seconds: F64 = 1.2,

  // The standard deviation of the sensor's noise.
  noise: F64 = 12.0,

  // The chance that a stride is a stumble, that it's a shake, and that it's a rest.
  mishaps: F64 = 0.005,

  // How late the last leg is, as a part of a stride.
  limp: F64 = 0.0,
}

pub const leg_names: List<Text> = ["left hind", "left fore", "right hind", "right fore"]

type Motion = walking | stumbling | shaking | resting
type Move { start: F64, seconds: F64, motion: Motion }

// Returns four legs' angles. Each leg is a quarter of a stride behind the one before it.
pub fn record(walk: Walk) -> List<List<i16>> {
  moves = plan_moves(walk)
  List.filled_by(4, leg => record_leg(walk, moves, leg, progress => hip(leg, progress)))
}

// Returns the hock of one of those legs.
pub fn record_hock(walk: Walk, leg: Int) -> List<i16> {
  record_leg(walk, plan_moves(walk), leg, hock)
}

fn plan_moves(walk: Walk) -> List<Move> {
  var rng = random.new(walk.seed), moves = List<Move>(), start = 0.0
  while start < F64(walk.seconds) {
    luck = rng.float()
    pace = 1.0 + 0.08 * (start / 90.0).sin() + 0.025 * rng.normal()
    move = if luck < walk.mishaps {
      Move { start, seconds: walk.stride_seconds * pace * 1.15, motion: :stumbling }
    } else if luck < 2.0 * walk.mishaps {
      Move { start, seconds: 2.0 + rng.float(), motion: :shaking }
    } else if luck < 3.0 * walk.mishaps {
      Move { start, seconds: 6.0 + 10.0 * rng.float(), motion: :resting }
    } else {
      Move { start, seconds: walk.stride_seconds * pace, motion: :walking }
    }

    moves.push(move)
    start += move.seconds
  }

  moves
}

fn record_leg(walk: Walk, moves: [Move], leg: Int, joint: fn(F64) -> F64) -> List<i16> {
  var rng = random.stream(walk.seed, leg), angles = List<i16>(), last_reach = 1.0
  delay = F64(leg) / 4.0 + if leg == 3 { walk.limp } else { 0.0 }
  for move in moves {
    (reach, hurry, lean) = (1.0 + 0.04 * rng.normal(), 0.01 * rng.normal(), 0.004 * rng.normal())
    while angles.size < walk.seconds * walk.rate {
      time = F64(angles.size) / F64(walk.rate)
      part = (time - move.start) / move.seconds
      if part >= 1.0 { break }

      // This is 0 at both ends of a move, so that one move runs smoothly into the next.
      middle = (tau / 2.0 * part).sin().powi(2)
      progress = part + hurry * middle + lean * (tau * part).sin()
      swing = last_reach + (reach - last_reach) * part
      degrees = match move.motion {
        :walking => swing * joint(progress - delay)
        :stumbling => swing * joint(progress - delay) + 9.0 * middle * (23.0 * part).sin()
        :shaking => swing * joint(-delay) + 35.0 * middle * (4.5 * tau * time).sin()
        :resting => swing * joint(-delay)
      }

      posture = 120.0 + 3.0 * (time / 200.0 + F64(leg)).sin()
      angle = 100.0 * (posture + degrees) + walk.noise * rng.normal()
      angles.push(i16(angle.round().to_int_clamped(-32_768, 32_767)))
    }

    last_reach = reach
  }

  angles
}

// A hock bends twice in a stride, and less deeply the second time.
fn hock(progress: F64) -> F64 {
  18.0 * (2.0 * tau * progress).sin() + 5.0 * (tau * progress).sin()
}

// A hip's or a shoulder's angle through one stride: a slow push and a quick swing.
fn hip(leg: Int, progress: F64) -> F64 {
  turn = tau * progress
  if leg % 2 == 0 {
    20.0 * turn.sin() + 7.0 * (2.0 * turn).sin() + 2.5 * (3.0 * turn + 0.4).sin()
  } else {
    24.0 * turn.sin() + 6.0 * (2.0 * turn - 0.5).sin() + 1.5 * (4.0 * turn + 1.0).sin()
  }
}
