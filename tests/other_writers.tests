// Files that follow FORMAT.md, with fits, orders, layouts and widths that the encoder wouldn't
// choose.

import leb128
import random
import strides
import ./handmade { Entry, handmade_file, handmade_joint }
import ./plain { plain_read }

fn field(number: Int, width: Int) -> List<Int> { List.filled_by(width, k => (number >> k) & 1) }

fn rice(number: Int, width: Int) -> List<Int> {
  List.filled(number >> width, 0) + [1] + field(number, width)
}

// Each end of the range comes up often.
fn any_number(edit rng: random.Rng, low: Int, high: Int) -> Int {
  reach = 1 << rng.below(19)
  rng.between(-reach, reach).clamp(low, high)
}

fn any_corrections(edit rng: random.Rng, count: Size) -> List<u8> {
  (order, reach, period) = (rng.below(3), (1 << rng.below(17)) - 1, 1 << rng.below(6))
  var values =
    List.filled_by(count, _ => Int(rng.below(period) == 0) * any_number(edit rng, -reach, reach))
  for _ in 0..order {
    for i in reverse 1..count { values[i] -= values[i - 1] }
  }

  // A narrower width than this would only make the runs of zeros longer still.
  (width, gap_width) = (max(rng.below(1 + rng.below(20)), reach.bit_width() - 5), rng.below(16))
  codes = values.map(value => Int(leb128.zigzag(value)))
  var bits = field(order + 4 * width, 7), gap = 0
  if rng.below(2) == 0 {
    bits += [0] + codes.flat_map(code => rice(code, width))
  } else {
    bits += [1] + field(gap_width, 4)
    for code in codes {
      if code != 0 { bits += rice(gap, gap_width) + rice(code - 1, width) }
      gap = if code == 0 { gap + 1 } else { 0 }
    }

    bits += rice(gap, gap_width)
  }

  while bits.size % 8 != 0 { bits.push(rng.below(2)) }
  var bytes = List.filled(bits.size / 8, u8(0))
  for at, bit in bits { bytes[at / 8] |= u8(bit << (at % 8)) }
  bytes
}

fn any_body(edit rng: random.Rng, kind: Int, duration: Size) -> List<u8> {
  var body = List<u8>()
  if kind == 2 {
    for (low, high) in [(-255, 255)].repeat(5) + [(-256, 767), (-65_535, 65_535)] {
      leb128.put_zigzag(edit body, any_number(edit rng, low, high))
    }
  } else {
    body.put_le16(u16.wrap(any_number(edit rng, -32_768, 32_767)))
    if kind == 0 and rng.below(3) == 0 { body.push(255) }  // The stretch is exact.
  }

  if rng.below(4) == 0 { body } else { body + any_corrections(edit rng, duration) }
}

test "any file that follows the format is played as the plain reader plays it" (seed: u32) {
  var rng = random.new(seed), template = List<u8>(), entries = List<Entry>(), bodies = List<u8>()
  (tolerance, reach) = (any_number(edit rng, 0, 65_535), 1 << rng.below(16))
  for _ in 0..129 {
    template.put_le16(u16.wrap(any_number(edit rng, -reach, reach - 1)))
  }

  for _ in 0..20 {
    (kind, duration) = (rng.below(3), 1 + rng.below(1 << rng.below(9)))
    body = any_body(edit rng, kind, duration)
    entries.push(Entry { kind, duration, body_size: body.size })
    bodies.extend(body)
  }

  file = handmade_file([handmade_joint(entries, bodies, template)], tolerance: tolerance)
  expect strides.open(file).legs[0].samples() == plain_read(file)[0].samples
}
