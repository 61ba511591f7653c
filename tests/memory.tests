import random
import strides { Damaged, Options, no_limit }
import tasks
import ./handmade { Entry, handmade_file, handmade_joint, level_joint }
import ./helpers { open_any_size }

// A sound file whose legs each have `span_count` level stretches of 65,536 samples.
fn level_file(leg_count: Size, span_count: Size) -> List<u8> {
  handmade_file([level_joint(1, [(0, 65_536)].repeat(span_count))].repeat(leg_count))
}

fn open_within(memory: Int, bytes: [u8]) -> Int {
  tasks.isolated(limits: tasks.Limits { memory }, () => open_any_size(bytes).legs.size)
}

// Unpacks a file that isn't trusted, in 16 MB. Returns its count of samples, or none if it's
// refused.
fn unpack_warily(bytes: [u8]) -> Int? {
  tasks.isolated(limits: tasks.Limits { memory: 16 << 20 }, () => {
    session = strides.open(bytes, max_legs: 4, max_samples: 3 * 65_536) catch e {
      expect e is :too_many_legs | :too_many_samples
      return none
    }

    some(session.legs.map(leg => leg.samples()).sum(samples => Int(samples.size)))
  })
}

test "a file of empty legs is opened without filling the memory" {
  expect open_within(16 << 20, level_file(40_000, 0)) == 40_000
}

test "a small file with a great many samples can be refused" {
  expect unpack_warily(level_file(1, 1000)) is none
}

test "a plain open refuses a small file that would unpack to 131 MB" {
  bytes = level_file(1, 1000)
  expect bytes.size == 4017
  expect strides.open(bytes) fails :too_many_samples
}

// The sizes are of every order, up to about 200 KB in all.
fn any_counts(seed: u32) -> (Size, Size) {
  var rng = random.new(seed)
  leg_count = rng.below(1 << rng.below(17))
  (leg_count, rng.below(1 + (40_000 >> rng.below(16)) / max(leg_count, 1)))
}

test "opening a file takes memory in proportion to its size" (seed: u32) {
  (leg_count, span_count) = any_counts(seed)
  bytes = level_file(leg_count, span_count)
  expect open_within((1 << 20) + 200 * bytes.size, bytes) == leg_count
}

test "a file that isn't trusted is unpacked just if it's within the limits" (seed: u32) {
  (leg_count, span_count) = each(any_counts(seed), (Size(seed % 7), Size(seed / 7 % 6)))
  is_small = leg_count == 0 or (leg_count <= 4 and span_count <= 3)
  expect unpack_warily(level_file(leg_count, span_count))
    == if is_small { some(leg_count * span_count * 65_536) } else { none }
}

test "a refusal names the limit" {
  expect strides.open(level_file(2, 1), max_legs: 1) fails :too_many_legs
  expect strides.open(level_file(2, 1), max_samples: 65_535) fails :too_many_samples
}

test "a file may have 16 legs, unless that limit is given" {
  options = Options { rate: 100, tolerance: 50 }
  expect strides.open(strides.encode(List.filled(16, List<i16>()), options)).legs.size == 16

  bytes = strides.encode(List.filled(17, List<i16>()), options)
  expect strides.open(bytes) fails :too_many_legs
  expect strides.open(bytes, max_samples: each(0, no_limit)) fails :too_many_legs
  expect strides.open(bytes, max_legs: each(17, no_limit)).legs.size == 17
}

// A joint of strides that all last as long. Without bodies they can't be played, but they open, and
// nothing else fits so many in a file.
fn striding_joint(count: Size, duration: Size, body_size: Size, has_template: Bool) -> List<u8> {
  handmade_joint(
    List.filled(count, Entry { kind: 1, duration, body_size }),
    List.filled(count * body_size, u8(1)),
    List.filled(258 * Int(has_template), u8(0)),
  )
}

// README.md gives each call a megabyte, and then `memory` for what it returns.
fn limited_to(memory: Int) -> tasks.Limits { tasks.Limits { memory: 1_000_000 + memory } }

// Makes each call in the memory that README.md gives it. Returns why the file is refused, if it is.
fn refusal_in_stated_memory(bytes: [u8]) -> Damaged? {
  use_in_stated_memory(bytes) catch Damaged(e) { return e }
  none
}

fn use_in_stated_memory(bytes: [u8]) {
  leg = tasks.isolated(limits: limited_to(20 * bytes.size), () => strides.open(bytes)).legs[0]
  _ = tasks.isolated(limits: limited_to(0), () => strides.compare(leg, leg))
  _ = tasks.isolated(limits: limited_to(80 * bytes.size), () => strides.pair_strides(leg, leg).size)
  _ = tasks.isolated(limits: limited_to(2 * leg.size), () => leg.samples().size)
}

test "any file is read or refused for its limit, in the memory that README.md gives" (seed: u32) {
  var rng = random.new(seed)
  leg_count = 1 + rng.below(1 << rng.below(6))
  count = 1 + rng.below(1 + (100_000 >> rng.below(17)) / leg_count)
  (duration, body_size) = (1 << rng.below(17), each(0, 2))
  joint = striding_joint(count, duration, body_size, rng.below(2) == 0)

  refusal = refusal_in_stated_memory(handmade_file([joint].repeat(leg_count)))
  if leg_count > 16 {
    expect refusal == :too_many_legs
  } else if count * duration > 20_000_000 {
    expect refusal == :too_many_samples
  } else if body_size == 0 {
    expect refusal == :malformed
  } else {
    expect refusal is none
  }
}

test "the file that takes the most memory for its size takes no more than README.md gives" {
  // The list of pairs has only just doubled.
  bytes = handmade_file([striding_joint((1 << 19) + 1, 1, 0, false)])
  expect refusal_in_stated_memory(bytes) == :malformed
}

// Time is hard to test, but room that's set aside takes time to clear.
test "playing takes room only for the spans that it plays, however long the others are" (
  seed: u32,
) {
  var rng = random.new(seed)
  spans = List.filled_by(40, _ => (rng.below(2), 1 + rng.below(1 << rng.below(17))))
  leg = strides.open(handmade_file([level_joint(1, spans)])).legs[0]
  first = rng.below(38)
  played = leg.spans[first..][..1 + rng.below(3)]
  start = played[0].start + rng.below(played[0].duration)
  size = played[played.size - 1].end() - start
  memory = 5000 + 8 * played.sum(span => Int(span.duration))
  expect size == tasks.isolated(limits: tasks.Limits { memory }, () => {
    var out = List.filled(size, i16(0))
    leg.play(start, edit out)
  })
}

// The legs are timed by strikes, and their joints are all alike.
fn file_of_alike_joints(joint: [u8], leg_count: Size, joints_each: Size) -> List<u8> {
  leg_list = [Int(leg_count)] + [joints_each, 0].repeat(leg_count)
  handmade_file([copy joint].repeat(leg_count * joints_each), leg_list, version: 2)
}

test "a file of joints is read or refused in the memory that README.md gives" (seed: u32) {
  var rng = random.new(seed)
  (leg_count, joints_each) = (1 + rng.below(5), 1 + rng.below(1 << rng.below(5)))
  count = 1 + rng.below(1 + (100_000 >> rng.below(17)) / (leg_count * joints_each))
  duration = 1 << rng.below(17)
  joint = striding_joint(count, duration, 2, rng.below(2) == 0)

  refusal = refusal_in_stated_memory(file_of_alike_joints(joint, leg_count, joints_each))
  if leg_count * joints_each > 16 {
    expect refusal == :too_many_legs
  } else if count * duration > 20_000_000 {
    expect refusal == :too_many_samples
  } else {
    expect refusal is none
  }
}

test "the joints that take the most memory for their size take no more than README.md gives" {
  (leg_count, joints_each) = each((1, 1), (1, 2), (1, 16), (4, 4))
  joint = striding_joint((1 << 19) / (leg_count * joints_each) + 1, 1, 0, false)
  expect refusal_in_stated_memory(file_of_alike_joints(joint, leg_count, joints_each)) == :malformed
}

test "a great many empty joints are refused, or opened in proportion to the file's size" {
  (leg_count, joints_each) = each((1, 65_538), (258, 258), (32_769, 2), (65_537, 1))
  bytes = file_of_alike_joints([0, 0], leg_count, joints_each)
  expect refusal_in_stated_memory(bytes) == :too_many_legs
  expect open_within((1 << 20) + 200 * bytes.size, bytes) == leg_count
}

// Returns the size of the part's file.
fn save_in_stated_memory(bytes: [u8], start: Size, length: Size) -> Int {
  session = strides.open(bytes)
  memory = 50 * bytes.size + 1_000_000 * session.legs.sum(leg => leg.joint_count())
  tasks.isolated(limits: limited_to(memory), () => strides.save_part(session, start, length).size)
}

test "a part is saved without holding its samples" {
  bytes = level_file(1, 305)
  expect save_in_stated_memory(bytes, 0, no_limit) == bytes.size + 3
}

test "the most strides for a file's size are saved in the memory that README.md gives" {
  // The lists of spans have only just doubled.
  bytes = handmade_file([striding_joint((1 << 18) + 2, 1, 2, false)])
  expect save_in_stated_memory(bytes, 1, no_limit) == bytes.size - 1
}

test "the most that edges can leave of two strides is saved in the memory that README.md gives" {
  var rng = random.new(1)
  noise = List.filled_by(131_072, _ => i16.wrap(rng.below(65_536)))

  // At this tolerance the file is small, and the part has to keep each large step exactly.
  options = Options { rate: 10_000, tolerance: 16_000, longest_stride: 1h }
  joints = [noise].repeat(each(1, 4))
  leg = strides.RecordedLeg { joints, timed_by: :strikes([0, 65_536, 131_072]) }
  bytes = strides.encode_joints([leg], options)
  expect save_in_stated_memory(bytes, 1, 131_070) < 300_000 * leg.joints.size
}
