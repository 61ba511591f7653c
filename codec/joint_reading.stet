// Reads one joint's index, as "A joint" in FORMAT.md describes.

part of joint

// The largest that a span's first number can be.
const max_header = 8 * max_duration + 3

// A joint as it's read from a file.
internal type OwnedJoint { size: Size, spans: List<Span>, coding: Coding }
  claim @coding.fits(@spans, @size)

internal inline fn OwnedJoint.borrowed(self) -> Joint { Joint(@size, @spans, @coding) }

internal fn OwnedJoint.into_fields(take self) -> (Size, List<Span>, Coding) {
  (@size, take @spans, take @coding)
}

// Finds where the joint at the start of `bytes` ends, so that the joints can be read side by side.
pub fn measure_joint(bytes: [u8]) -> Size fails Damaged {
  claim if has_joint(bytes) { succeeds }
  claim if succeeds { result == joint_size(bytes) and result <= bytes.size }

  proof if has_joint(bytes) { entry_is_within_the_joint(bytes, 0) }
  var at = 0, body_bytes: Size = 0
  if read_number(bytes, edit at, 1) == 1 { at += template_bytes }
  var left = read_number(bytes, edit at, bytes.size)
  while left > 0 and body_bytes <= bytes.size {
    spec done = span_count(bytes) - left

    invariant done >= 0, at == entry_start(bytes, done), body_bytes == body_offset(bytes, done)
    invariant if has_joint(bytes) { body_bytes <= bytes.size }

    proof if has_joint(bytes) { entry_is_within_the_joint(bytes, done + 1) }

    if left >= 4 and bytes.le64(at) is some(word) and word & 0x8080_8080_8080_8080 == 0 {
      proof four_short_entries(bytes, done, word)

      // These are four spans whose numbers each take a byte.
      for span in 0..4 { body_bytes += Int((word >> (16 * span + 8)) & 127) }
      (at, left) = (at + 8, left - 4)
    } else {
      _ = read_number(bytes, edit at, max_header)
      body_bytes += read_number(bytes, edit at, bytes.size)
      left -= 1
    }
  }

  if at + body_bytes > bytes.size { fail :malformed }
  at + body_bytes
}

// Reads a joint from just its own bytes. It doesn't look inside the bodies.
internal fn read_joint(bytes: [u8], tolerance: u16) -> OwnedJoint fails Damaged {
  claim succeeds == is_joint(bytes)
  claim if succeeds {
    is_opened_from(result.borrowed(), joint_in(bytes), tolerance)
  }

  claim if succeeds { result.borrowed().size == samples_in(bytes) }

  proof if has_joint(bytes) { entry_is_within_the_joint(bytes, 0) }

  var at = 0
  has_template = read_number(bytes, edit at, 1) == 1
  template = if has_template { some(Box.of(read_template(bytes, edit at))) } else { none }
  var spans = List<Span>(), offsets: List<Size> = [0]
  var size: Size = 0, body_end: Size = 0, last_duration = 0
  count = read_number(bytes, edit at, bytes.size / 2)  // Each takes two bytes or more.
  spans.reserve_exact(count)
  offsets.reserve_exact(count)
  for done in 0..count {
    invariant every i in 1..offsets.size { offsets[i - 1] <= offsets[i] <= body_end }
    invariant spans.size == done, offsets.size == done + 1
    invariant at == entry_start(bytes, done), body_end == body_offset(bytes, done)
    invariant size == samples_before(bytes, done), last_duration == duration_of(bytes, done - 1)
    invariant every i, offset in offsets { offset == body_offset(bytes, i) }
    invariant every i, span in spans { is_entry(span, bytes, i) }
    invariant every i in 0..done { has_entry(bytes, i) }

    proof if has_joint(bytes) {
      entry_is_within_the_joint(bytes, done)
      entry_is_within_the_joint(bytes, done + 1)
    }

    header = read_number(bytes, edit at, max_header)
    kind = Kind.all.get(header % 4) else fail :malformed
    if kind is :template_stride and not has_template { fail :malformed }
    duration = SpanSize.of(last_duration + from_zigzag(header / 4)) else fail :malformed
    body_end += read_number(bytes, edit at, bytes.size - body_end)
    spans.push(Span { start: size, duration, kind })
    offsets.push(body_end)
    size = Size.of(size + duration) else fail :malformed
    last_duration = duration
  }

  if at + body_end != bytes.size { fail :malformed }
  var bodies = List<u8>()
  bodies.reserve_exact(body_end + padding)
  bodies.extend(bytes[at..])
  bodies.grow_by(padding, 0)
  marks = List.filled_by(count / mark_spacing + 2, mark => {
    index = min(mark * mark_spacing, spans.size)
    Mark { start: spans.get(index)?.start else size, offset: offsets[index] }
  })

  coding = Coding { tolerance, template, bodies, offsets, marks }
  joint = OwnedJoint { size, spans, coding }
  proof joint_has_what_was_stored(joint.borrowed(), bytes)
  joint
}
