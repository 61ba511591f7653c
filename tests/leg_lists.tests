// Files in versions 2 and 3, written by hand from FORMAT.md.

import strides { Span }
import ./handmade { handmade_file, level_joint }

fn three_joints() -> List<List<u8>> {
  [level_joint(7, [(0, 1), (1, 2)]), level_joint(8, [(0, 1), (1, 2)]), level_joint(9, [(1, 4)])]
}

test "the list of legs shares out the joints, and says what timed each leg" {
  legs = strides.open(handmade_file(three_joints(), [2, 2, 2, 1, 0], each(u8(2), 3))).legs
  expect legs.map(leg => (leg.joint_count(), leg.size)) == [(2, 3), (1, 4)]
  expect legs[0].timed_by == :lead(1) and legs[1].timed_by == :strikes
  expect legs[0].samples() == [7, 7, 7] and legs[0].joint(1).samples() == [8, 8, 8]
  expect legs[1].samples() == [9, 9, 9, 9]
  expect legs[0].joint(1).spans[1] == Span { start: 1, duration: 2, kind: :direct_stride }
}

test "in version 1, each joint is a leg and leads it" {
  legs = strides.open(handmade_file(three_joints(), [], version: 1)).legs
  expect legs.size == 3 and legs.all(leg => leg.joint_count() == 1 and leg.timed_by == :lead(0))
}

test "an impossible list of legs is refused" {
  cases: List<(List<Int>, u8)> = [
    ([], 2),                     // There's none.
    ([], 3),                     // Nor in version 3.
    ([2, 2, 2, 1, 0], 1),        // It's version 1.
    ([1, 2, 2], 2),              // A joint is left.
    ([2, 2, 2, 2, 0], 2),        // One is lacking.
    ([3, 2, 2, 0, 0, 1, 0], 2),  // A leg has none.
    ([2, 2, 3, 1, 0], 2),        // No such lead.
    ([2, 2, 2, 1], 2),           // It's cut short.
    ([2, 2, 2, 1, 0, 0], 2),     // A byte is left.
  ]

  (leg_list, version) = each(cases)
  expect strides.open(handmade_file(three_joints(), leg_list, version)) fails :malformed
}

test "a leg whose joints disagree about its strides is refused" {
  first = level_joint(7, [(0, 1), (1, 2)])
  others: List<List<(Int, Int)>> = [
    [(0, 2), (1, 1)],
    [(1, 1), (1, 2)],
    [(0, 1), (0, 2)],
    [(0, 1)],
    [(0, 1), (1, 2), (0, 1)],
  ]
  for spans in others {
    joints = [copy first, copy first, level_joint(8, spans)]
    expect strides.open(handmade_file(joints, [1, 3, 0], version: 2)) fails :malformed
    expect strides.open(handmade_file(joints, [2, 2, 0, 1, 0], version: 2)) succeeds
  }
}

test "damage to one joint's samples doesn't stop the others from playing" {
  cut_short: List<u8> = [0, 1, 8, 1, 0]
  leg = strides.open(
    handmade_file([cut_short, level_joint(8, [(0, 1)])], [1, 2, 1], version: 2)
  ).legs[0]
  expect leg.samples() fails :malformed
  expect leg.joint(1).samples() == [8]
}
