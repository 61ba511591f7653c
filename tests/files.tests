import strides { Options, Session }
import ./handmade { handmade_file }
import ./helpers { is_covered_once, open_any_size, sealed, stored, worst_error }
import ./plain { plain_read }

const options = Options { rate: 100, tolerance: 2 }

fn ramp(size: Size) -> List<i16> { List.filled_by(size, i => i16(i * i / 200)) }

// Opens a file of one joint, which has no template.
fn open_joint(joint: [u8]) -> Session { strides.open(handmade_file([[0] + joint], tolerance: 2)) }

test "a file, worked by hand" {
  // One stretch of 3 samples has a body of 4 bytes, for the sample 258 and the corrections 0, 0, 1.
  bytes = handmade_file([[0, 1, 24, 4, 2, 1, 0, 0b100_1_1]], tolerance: 2)
  expect strides.encode([[258, 260, 262]], options) == bytes

  session = strides.open(bytes)
  expect session.rate == 100 and session.tolerance == 2
  expect session.legs[0].samples() == [258, 258, 263]
}

test "an exact stretch, worked by hand" {
  // This is the stretch above with the flag, so its last correction is 1 and not 5.
  expect open_joint([1, 24, 5, 2, 1, 255, 0, 0b100_1_1]).legs[0].samples() == [258, 258, 259]
  expect open_joint([1, 24, 3, 2, 1, 255]).legs[0].samples() == [258, 258, 258]

  // A stride is never exact.
  stride = open_joint([1, 25, 5, 2, 1, 255, 0, 0b100_1_1]).legs[0]
  expect stride.samples() fails :malformed
}

test "any legs come back within tolerance" (legs: List<List<i16>>, any_options: Options) {
  session = open_any_size(strides.encode(legs, any_options))
  expect session.legs.size == legs.size
  for i, leg in session.legs {
    expect worst_error(leg.samples(), legs[i]) <= any_options.tolerance
    expect is_covered_once(leg, legs[i].size)
  }
}

test "a leg may end at any point of a stretch" {
  samples = ramp(each(0, 1, 2, 511, 512, 513, 1024))
  leg = stored(samples, Options { rate: 100, tolerance: 0 })
  expect leg.samples() == samples and is_covered_once(leg, samples.size)
}

test "playing stops where the recording does, and leaves the rest alone" {
  leg = stored(ramp(1100), options)
  all = leg.samples()
  start = each(0, 1, 511, 512, 1099, 1100, 1 << 56)
  var out = List.filled(each(0, 1, 512, 1200), i16(-1))
  count = leg.play(start, edit out)
  expect out[..count] == all[min(start, 1100)..].first_items(out.size)
  expect out[count..].all(sample => sample == -1)
}

test "a file that's cut short or has a bit flipped is refused" {
  bytes = strides.encode([ramp(200), ramp(30)], options)
  for size in 0..bytes.size { expect strides.open(bytes[..size]) fails _ }
  for bit in 0..8 * bytes.size {
    var damaged = copy bytes
    damaged[bit / 8] ^= u8(1) << (bit % 8)
    expect strides.open(damaged) fails _
  }
}

test "a refusal says why" {
  expect strides.open("time,angle") fails :not_a_session
  expect strides.open(sealed(concat(["DOGS", [4, 100, 2, 0]]))) fails :unknown_version(4)
  expect strides.open(strides.encode([], options) + [0]) fails :bad_checksum
  expect strides.open(sealed(concat(["DOGS", [1, 0, 2, 0]]))) fails :malformed  // The rate is 0.
}

test "a refusal can be shown" {
  expect "{strides.Damaged.unknown_version(4)}".contains("version 4")
}

test "an impossible index is refused" {
  expect open_joint([1, 8, 2, 0, 0]) succeeds
  expect open_joint([1, 0, 2, 0, 0]) fails :malformed     // The duration is 0.
  expect open_joint([1, 10, 2, 0, 0]) fails :malformed    // It needs a template.
  expect open_joint([1, 11, 2, 0, 0]) fails :malformed    // The kind is 3.
  expect open_joint([1, 8, 3, 0, 0]) fails :malformed     // The body passes the end.
  expect open_joint([1, 8, 2, 0, 0, 0]) fails :malformed  // A byte is left over.
  expect open_joint([1, 8, 1, 0]).legs[0].samples() fails :malformed
}

test "a large file is opened and refused as a small one is" {
  noise = List.filled_by(20_000, i => i16.wrap(i * i * i))
  bytes = strides.encode([noise, [], noise.reversed()], Options { rate: 1, tolerance: 0 })
  expect bytes.size > 70_000
  expect strides.open(bytes).legs.map(leg => leg.samples()) == [noise, [], noise.reversed()]
  expect strides.open(bytes[..70_000]) fails :bad_checksum
  expect strides.open(sealed(bytes[..70_000])) fails :malformed
}

test "damage stops only the plays that reach it, however many cores they use" {
  // Each stretch of this leg has a body of the same size, and the last one ends at the checksum.
  samples = List.filled_by(200 * 512, i => i16(100 * Int(i % 512 == 7)))
  bytes = strides.encode([copy samples], options)
  (body_size, stretch) = (plain_read(bytes)[0].spans[0].body_size, each(0, 63, 64, 199))
  var spoiled = copy bytes[..bytes.size - 4]
  spoiled[spoiled.size - (200 - stretch) * body_size + 2] |= 3  // No body has an order of 3.

  leg = strides.open(sealed(spoiled)).legs[0]
  var out = List.filled(leg.size, i16(0))
  (start, end) = (512 * stretch, 512 * (stretch + 1))
  expect leg.samples() fails :malformed
  expect leg.play(0, edit out[..start + 1]) fails :malformed
  expect leg.play(end - 1, edit out) fails :malformed
  expect leg.play(0, edit out[..start]) == start and out[..start] == samples[..start]
  expect leg.play(end, edit out) == leg.size - end and out[..leg.size - end] == samples[end..]
}

test "playing a leg, or reading its spans, gives its first joint" {
  leg = stored(ramp(1100), options)
  expect leg.joint_count() == 1 and leg.joint(0).size == 1100
  expect leg.joint(0).spans == leg.spans and leg.joint(0).samples() == leg.samples()
}
