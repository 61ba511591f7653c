part of joints

// In a sound joint, no entry passes the limits that a reader tests as it goes.
pub proof fn entry_is_within_the_joint(bytes: [u8], i: Int) {
  spec count = span_count(bytes)

  require has_joint(bytes), 0 <= i <= count
  decreases count - i

  claim entry_start(bytes, i) + 2 * (count - i) + body_offset(bytes, i) <= bytes.size
  claim samples_before(bytes, i) <= 1 << 56
  claim i == count or (has_entry(bytes, i) and index_number(bytes, 2 * i) <= 8 * 65_536 + 3)

  if i < count { entry_is_within_the_joint(bytes, i + 1) }
}

pub proof fn index_gains_an_entry(spans: [StoredSpan], span: StoredSpan, duration_before: Int) {
  spec first = first_number(span, duration_after(spans, duration_before))

  require span.kind >= 0

  claim index_bytes(spans + [span], duration_before)
    == index_bytes(spans, duration_before)
      + leb128.encoding(first)
      + leb128.encoding(span.body.size)
}

pub proof fn indexes_join(early: [StoredSpan], late: [StoredSpan]) {
  claim index_bytes(early + late, 0)
    == index_bytes(early, 0) + index_bytes(late, duration_after(early, 0))

  index_numbers_join(early, late)
  numbers_join(index_numbers(early, 0), index_numbers(late, duration_after(early, 0)))
}

proof fn index_numbers_join(early: [StoredSpan], late: [StoredSpan]) {
  decreases late.size
  claim index_numbers(early + late, 0)
    == index_numbers(early, 0) + index_numbers(late, duration_after(early, 0))

  if late.size > 0 { index_numbers_join(early, late[..late.size - 1]) }
}

// Whatever follows a joint's bytes, they're read as that joint.
pub proof fn joint_reads_back(bytes: [u8], joint: StoredJoint) {
  require joint.is_storable(), has_bytes(bytes, 0, joint.bytes()), bytes.size <= 1 << 56
  claim has_joint(bytes)
    and joint_in(bytes) == joint
    and 0 < joint_size(bytes) == joint.bytes().size

  (spans, count) = (joint.spans, joint.spans.size)
  (header, index) = (header_bytes(joint.template, count), index_bytes(spans, 0))
  header_reads_back(bytes, joint.template, count)
  spans_read_back(bytes, spans, header.size + index.size)
}

proof fn header_reads_back(bytes: [u8], template: [i16], count: Int) {
  require template.size == 0 or template.size == 129, 0 <= count <= 1 << 56
  require has_bytes(bytes, 0, header_bytes(template, count))
  claim number_end(bytes, 0) > 0, number_at(bytes, 0) == Int(template.size > 0)
  claim template_in(bytes) == template, span_count(bytes) == count
  claim count_start(bytes) < index_start(bytes) == header_bytes(template, count).size
}

spec fn is_read_back(bytes: [u8], i: Int, span: StoredSpan, bodies: Int) -> Bool {
  has_nth_number(bytes, index_start(bytes), 2 * i)
    and has_nth_number(bytes, index_start(bytes), 2 * i + 1)
    and span.start == samples_before(bytes, i)
    and span.duration == duration_of(bytes, i)
    and span.kind == kind_of(bytes, i)
    and span.body.size == index_number(bytes, 2 * i + 1)
    and has_bytes(bytes, bodies + body_offset(bytes, i), span.body)
}

proof fn spans_read_back(bytes: [u8], spans: [StoredSpan], bodies: Int) {
  require has_bytes(bytes, index_start(bytes), index_bytes(spans, 0)), bytes.size <= 1 << 56
  require has_bytes(bytes, bodies, body_bytes(spans))
  require every i, span in spans {
    span.start == end_before(spans, i) and 0 <= span.kind <= 2 and 1 <= span.duration <= 65_536
  }

  decreases spans.size
  claim every i, span in spans { is_read_back(bytes, i, span, bodies) }
  claim entry_start(bytes, spans.size) == index_start(bytes) + index_bytes(spans, 0).size
  claim body_offset(bytes, spans.size) == body_bytes(spans).size
  claim samples_before(bytes, spans.size) == end_before(spans, spans.size)
  claim duration_of(bytes, spans.size - 1) == duration_after(spans, 0)

  if spans.size == 0 { return }
  (i, earlier, span) = (spans.size - 1, spans[..spans.size - 1], spans[spans.size - 1])
  (first, before) = (first_number(span, duration_after(earlier, 0)), index_bytes(earlier, 0))
  index_gains_an_entry(earlier, span, 0)
  bytes_split(
    bytes,
    index_start(bytes),
    before + leb128.encoding(first),
    leb128.encoding(span.body.size),
  )
  spans_read_back(bytes, earlier, bodies)
  number_reads_back(bytes, entry_start(bytes, i), first)
  prove is_read_back(bytes, i, span, bodies)
}

pub proof fn joint_ignores_what_follows(own: [u8], bytes: [u8]) {
  require bytes.starts_with(own), has_joint(own)
  claim has_joint(bytes)

  number_ignores_what_follows(own, bytes, 0)
  number_ignores_what_follows(own, bytes, count_start(own))
  entries_ignore_what_follows(own, bytes, span_count(own))
}

proof fn entries_ignore_what_follows(own: [u8], bytes: [u8], end: Int) {
  require bytes.starts_with(own), 0 <= end, every i in 0..end { has_entry(own, i) }
  require index_start(bytes) == index_start(own), number_at(bytes, 0) == number_at(own, 0)
  decreases end
  claim entry_start(bytes, end) == entry_start(own, end)
  claim duration_of(bytes, end - 1) == duration_of(own, end - 1)
  claim samples_before(bytes, end) == samples_before(own, end)
  claim body_offset(bytes, end) == body_offset(own, end)
  claim every i in 0..end { has_entry(bytes, i) }

  if end == 0 { return }
  entries_ignore_what_follows(own, bytes, end - 1)
  number_ignores_what_follows(own, bytes, entry_start(own, end - 1))
  number_ignores_what_follows(own, bytes, number_end(own, entry_start(own, end - 1)))
}
