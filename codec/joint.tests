import random
import ./numbers { put_number }
import ./packing { Packer }
import ./rows { row }
import ./template { Fit }

// Corrections that call for any order and layout, and are sometimes too large for 16 bits.
fn any_corrections(edit rng: random.Rng, count: Size) -> List<Correction> {
  (reach, period) = (1 << rng.below(1 + rng.below(17)), 1 << rng.below(1 + rng.below(9)))
  var values = List.filled_by(count, _ => Int(rng.below(period) == 0) * rng.between(-reach, reach))
  if rng.below(3) == 0 { values[rng.below(count)] = rng.below(100 * reach) }
  for _ in 0..rng.below(3) {
    for i in 1..count { values[i] += values[i - 1] }
  }

  List<Correction>.filled_by(count, i => i32(values[i].clamp(-65_535, 65_535)))
}

fn any_body(edit rng: random.Rng, kind: Kind, duration: SpanSize) -> List<u8> {
  var body = List<u8>(), packer = Packer.new()
  if kind is :template_stride {
    reaches = (1 << rng.below(9), (1 << rng.below(17)) - 1)
    Fit.nearest(row(k => {
      reach = if k < 6 { reaches.0 } else { reaches.1 }
      i32(rng.between(-reach, reach))
    })).write(edit body)
  } else {
    body.put_le16(u16(rng.below(65_536)))
    if rng.below(16) == 0 { body.push(exact_flag) }
  }

  packer.plan(any_corrections(edit rng, duration))
  packer.write(edit body)
  match rng.below(8) {
    0 => body.truncate(rng.below(body.size))
    1 => body.push(u8(rng.below(2)))
    2 => body[rng.below(body.size)] ^= u8(1) << rng.below(8)
    3 => body[body.size - 1] ^= u8(1) << rng.below(8)
    else => {}
  }

  body
}

fn any_joint(edit rng: random.Rng, count: Size) -> OwnedJoint {
  var bytes: List<u8> = [1], bodies = List<u8>(), last_duration = 0
  reach = 1 << rng.below(16)
  Template(i16.wrap(rng.below(65_536)), row(_ => i16(rng.below(2 * reach) - reach)))
    .write(edit bytes)
  put_number(edit bytes, count)
  for _ in 0..count {
    (kind, duration) = (Kind.all[rng.below(3)], 1 + rng.below(1 << rng.below(10)))
    body = any_body(edit rng, kind, duration)
    put_number(edit bytes, 4 * Int(numbers.zigzag(i32(duration - last_duration))) + Int(kind))
    put_number(edit bytes, body.size)
    bodies.extend(body)
    last_duration = duration
  }

  read_joint(bytes + bodies, u16(rng.below(1 << rng.below(17))))
}

test "a span that's played quickly is sound, and has the same samples" (seed: u32) {
  var rng = random.new(seed)
  owned = any_joint(edit rng, 50)
  joint = owned.borrowed()
  var quick = [i16(0); 1024], codes = List<u16>()
  for index, span in joint.spans {
    if not joint.try_span(index, edit quick, edit codes) { continue }
    var plain = List.filled(span.duration, i16(0))
    joint.play_span(index, edit plain)
    expect quick[..span.duration] == plain
  }
}

// Half of the bodies are damaged, and some of the rest are too large for 16 bits.
test "a third of those spans are played quickly" {
  var rng = random.new(1), quick = [i16(0); 1024], codes = List<u16>(), count = 0
  for _ in 0..20 {
    owned = any_joint(edit rng, 50)
    joint = owned.borrowed()
    for index in 0..50 { count += Int(joint.try_span(index, edit quick, edit codes)) }
  }

  expect 3 * count > 20 * 50
}

test "a sample's span is found, however uneven the spans are" (seed: u32, count: u8) {
  var rng = random.new(seed)
  owned = any_joint(edit rng, count)
  joint = owned.borrowed()
  for index, span in joint.spans {
    for sample in [span.start, span.end() - 1] {
      expect joint.find_span(sample, joint.guess_span(sample)) == index
    }
  }
}
