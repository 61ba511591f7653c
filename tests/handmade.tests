// Writes files by hand from FORMAT.md, so that a test can have ones that the encoder never would.

import leb128
import ./helpers { sealed }

// A span's entry in a joint's index.
pub data Entry { kind: Int, duration: Int, body_size: Int }

// The template is either empty or all of its 258 bytes.
pub fn handmade_joint(entries: [Entry], bodies: [u8], template: [u8] = []) -> List<u8> {
  var bytes = [u8(Int(template.size > 0))] + template, last_duration = 0
  leb128.put(edit bytes, u64(entries.size))
  for entry in entries {
    leb128.put(edit bytes, 4 * leb128.zigzag(entry.duration - last_duration) + u64(entry.kind))
    leb128.put(edit bytes, u64(entry.body_size))
    last_duration = entry.duration
  }

  bytes + bodies
}

// A joint that stays at one angle, with a kind and a duration for each span.
pub fn level_joint(angle: u8, spans: [(Int, Int)]) -> List<u8> {
  entries = spans.map(((kind, duration)) => Entry { kind, duration, body_size: 2 })
  handmade_joint(entries, [angle, 0].repeat(spans.size))
}

// `leg_list` has the numbers of "The legs". The rate is 100.
pub fn handmade_file(
  joints: [List<u8>],
  leg_list: [Int] = [],
  version: u8 = 1,
  tolerance: Int = 0,
) -> List<u8> {
  var bytes = concat(["DOGS", [version]])
  for number in [100, tolerance, joints.size] { leb128.put(edit bytes, u64(number)) }
  for joint in joints { bytes.extend(joint) }
  for number in leg_list { leb128.put(edit bytes, u64(number)) }
  sealed(bytes)
}
