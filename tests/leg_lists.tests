// Files in versions 2 and 3, written by hand from FORMAT.md.

import strides { Span }
import ./helpers { sealed }

// A joint with no template, and level spans that each have a kind and a duration.
fn level_joint(angle: u8, spans: [(Int, Int)]) -> List<u8> {
  var bytes: List<u8> = [0, u8(spans.size)], last = 0
  for (kind, duration) in spans {
    change = duration - last
    bytes.extend([u8(4 * max(2 * change, -2 * change - 1) + kind), 2])
    last = duration
  }

  bytes + [angle, 0].repeat(spans.size)
}

fn file_of(joints: [List<u8>], legs: [u8], version: u8 = 2) -> List<u8> {
  sealed(concat(["DOGS", [version, 100, 0, u8(joints.size)], joints.flat_map(each => each), legs]))
}

fn three_joints() -> List<List<u8>> {
  [level_joint(7, [(0, 1), (1, 2)]), level_joint(8, [(0, 1), (1, 2)]), level_joint(9, [(1, 4)])]
}

test "the list of legs shares out the joints, and says what timed each leg" {
  legs = strides.open(file_of(three_joints(), [2, 2, 2, 1, 0], each(u8(2), 3))).legs
  expect legs.map(leg => (leg.joint_count(), leg.size)) == [(2, 3), (1, 4)]
  expect legs[0].timed_by == :lead(1) and legs[1].timed_by == :strikes
  expect legs[0].samples() == [7, 7, 7] and legs[0].joint(1).samples() == [8, 8, 8]
  expect legs[1].samples() == [9, 9, 9, 9]
  expect legs[0].joint(1).spans[1] == Span { start: 1, duration: 2, kind: :direct_stride }
}

test "in version 1, each joint is a leg and leads it" {
  legs = strides.open(file_of(three_joints(), [], version: 1)).legs
  expect legs.size == 3 and legs.all(leg => leg.joint_count() == 1 and leg.timed_by == :lead(0))
}

test "an impossible list of legs is refused" {
  joints = three_joints()
  expect strides.open(file_of(joints, [])) fails :malformed                     // There's none.
  expect strides.open(file_of(joints, [], 3)) fails :malformed                  // Nor in version 3.
  expect strides.open(file_of(joints, [2, 2, 2, 1, 0], 1)) fails :malformed     // It's version 1.
  expect strides.open(file_of(joints, [1, 2, 2])) fails :malformed              // A joint is left.
  expect strides.open(file_of(joints, [2, 2, 2, 2, 0])) fails :malformed        // One is lacking.
  expect strides.open(file_of(joints, [3, 2, 2, 0, 0, 1, 0])) fails :malformed  // A leg has none.
  expect strides.open(file_of(joints, [2, 2, 3, 1, 0])) fails :malformed        // No such lead.
  expect strides.open(file_of(joints, [2, 2, 2, 1])) fails :malformed           // It's cut short.
  expect strides.open(file_of(joints, [2, 2, 2, 1, 0, 0])) fails :malformed     // A byte is left.
}

test "a leg whose joints disagree about its strides is refused" {
  first = level_joint(7, [(0, 1), (1, 2)])
  others: List<List<(Int, Int)>> = [
    [(0, 2), (1, 1)],
    [(1, 1), (1, 2)],
    [(0, 1), (0, 2)],
    [(0, 1)],
    [(0, 1), (1, 2), (0, 1)],
  ]
  for spans in others {
    joints = [copy first, copy first, level_joint(8, spans)]
    expect strides.open(file_of(joints, [1, 3, 0])) fails :malformed
    expect strides.open(file_of(joints, [2, 2, 0, 1, 0])) succeeds
  }
}

test "damage to one joint's samples doesn't stop the others from playing" {
  cut_short: List<u8> = [0, 1, 8, 1, 0]
  leg = strides.open(file_of([cut_short, level_joint(8, [(0, 1)])], [1, 2, 1])).legs[0]
  expect leg.samples() fails :malformed
  expect leg.joint(1).samples() == [8]
}
