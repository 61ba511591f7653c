// The spans that a joint's bytes hold, from "A joint" in FORMAT.md.

import leb128
import ./body { StoredSpan }
import ./templates { template_at, template_to_bytes }
import ./varints {
  bytes_split, from_code, has_bytes, has_nth_number, nth_number, number_at, number_bytes,
  number_end, number_ignores_what_follows, number_reads_back, numbers_end, numbers_join, to_code,
}

part proofs/joints

// The template is empty if there's none.
pub spec data StoredJoint { template: List<i16>, spans: List<StoredSpan> }

pub spec fn StoredJoint.bytes(self) -> [u8] {
  opaque
  header_bytes(@template, @spans.size) + index_bytes(@spans, 0) + body_bytes(@spans)
}

// Whether an index can say just where its spans are and what kind they are.
pub spec fn StoredJoint.is_storable(self) -> Bool {
  opaque
  (@template.size == 0 or @template.size == 129)
    and end_before(@spans, @spans.size) <= 1 << 56
    and every i, span in @spans {
      span.start == end_before(@spans, i)
        and 1 <= span.duration <= 65_536
        and 0 <= span.kind <= if @template.size > 0 { 2 } else { 1 }
    }
}

// Whether its spans lie end to end over the samples, and each one codes its own.
pub spec fn StoredJoint.codes(self, samples: [i16], tolerance: u16) -> Bool {
  opaque

  claim if result { @is_storable() }

  (@template.size == 0 or @template.size == 129)
    and end_before(@spans, @spans.size) == samples.size <= 1 << 56
    and every i, span in @spans {
      span.start == end_before(@spans, i) and span.codes(samples, @template, tolerance)
    }
}

pub spec fn end_before(spans: [StoredSpan], i: Int) -> Int {
  if spans.get(i - 1) is some(span) { span.start + span.duration } else { 0 }
}

pub spec fn header_bytes(template: [i16], count: Int) -> [u8] {
  opaque
  leb128.encoding(Int(template.size > 0))
    + template_to_bytes(template)
    + leb128.encoding(max(count, 0))
}

pub spec fn index_bytes(spans: [StoredSpan], duration_before: Int) -> [u8] {
  opaque

  claim if spans.size == 0 { result.size == 0 } else { result.size >= 2 * spans.size }

  number_bytes(index_numbers(spans, duration_before))
}

spec fn index_numbers(spans: [StoredSpan], duration_before: Int) -> [Int] {
  decreases spans.size
  claim result.size == 2 * spans.size

  span = spans.last() else return []
  earlier = spans[..spans.size - 1]
  index_numbers(earlier, duration_before)
    + [first_number(span, duration_after(earlier, duration_before)), span.body.size]
}

pub spec fn first_number(span: StoredSpan, duration_before: Int) -> Int {
  4 * to_code(span.duration - duration_before) + span.kind
}

pub spec fn duration_after(spans: [StoredSpan], duration_before: Int) -> Int {
  if spans.last() is some(span) { span.duration } else { duration_before }
}

pub spec fn body_bytes(spans: [StoredSpan]) -> [u8] { spans.flat_map(span => span.body) }

// Whether the bytes start with a joint. This doesn't look inside its bodies.
pub spec fn has_joint(bytes: [u8]) -> Bool {
  opaque
  number_end(bytes, 0) > 0
    and number_at(bytes, 0) <= 1
    and index_start(bytes) > count_start(bytes)
    and (every i in 0..span_count(bytes) { has_entry(bytes, i) })
    and joint_size(bytes) <= bytes.size
    and samples_before(bytes, span_count(bytes)) <= 1 << 56
}

// Whether they're a joint and nothing more.
pub spec fn is_joint(bytes: [u8]) -> Bool { has_joint(bytes) and joint_size(bytes) == bytes.size }

pub spec fn samples_in(bytes: [u8]) -> Int { samples_before(bytes, span_count(bytes)) }

pub spec fn has_entry(bytes: [u8], i: Int) -> Bool {
  has_nth_number(bytes, index_start(bytes), 2 * i)
    and has_nth_number(bytes, index_start(bytes), 2 * i + 1)
    and kind_of(bytes, i) <= 1 + number_at(bytes, 0)
    and 1 <= duration_of(bytes, i) <= 65_536
}

pub spec fn joint_in(bytes: [u8]) -> StoredJoint {
  opaque

  claim result.template == template_in(bytes), result.spans.size == span_count(bytes)
  claim every i, span in result.spans { span == span_in(bytes, i) }

  StoredJoint {
    template: template_in(bytes),
    spans: range_list(0, span_count(bytes)).map(i => span_in(bytes, i)),
  }
}

pub spec fn template_in(bytes: [u8]) -> [i16] {
  if number_at(bytes, 0) == 1 { template_at(bytes, number_end(bytes, 0)) } else { [] }
}

pub spec fn span_in(bytes: [u8], i: Int) -> StoredSpan {
  (from, end) =
    (bodies_start(bytes) + body_offset(bytes, i), bodies_start(bytes) + body_offset(bytes, i + 1))
  StoredSpan {
    start: samples_before(bytes, i),
    duration: duration_of(bytes, i),
    kind: kind_of(bytes, i),
    body: if 0 <= from <= end <= bytes.size { bytes[from..end] } else { [] },
  }
}

pub spec fn joint_size(bytes: [u8]) -> Int {
  bodies_start(bytes) + body_offset(bytes, span_count(bytes))
}

pub spec fn count_start(bytes: [u8]) -> Int { number_end(bytes, 0) + 258 * number_at(bytes, 0) }

pub spec fn span_count(bytes: [u8]) -> Int { number_at(bytes, count_start(bytes)) }

pub spec fn index_start(bytes: [u8]) -> Int { number_end(bytes, count_start(bytes)) }

pub spec fn entry_start(bytes: [u8], i: Int) -> Int {
  numbers_end(bytes, index_start(bytes), 2 * i)
}

pub spec fn bodies_start(bytes: [u8]) -> Int { entry_start(bytes, span_count(bytes)) }

pub spec fn index_number(bytes: [u8], n: Int) -> Int { nth_number(bytes, index_start(bytes), n) }

pub spec fn kind_of(bytes: [u8], i: Int) -> Int { index_number(bytes, 2 * i) % 4 }

pub spec fn duration_of(bytes: [u8], i: Int) -> Int {
  decreases i + 1

  if i < 0 {
    0
  } else {
    duration_of(bytes, i - 1) + from_code(index_number(bytes, 2 * i) / 4)
  }
}

pub spec fn samples_before(bytes: [u8], i: Int) -> Int {
  decreases i

  if i <= 0 { 0 } else { samples_before(bytes, i - 1) + duration_of(bytes, i - 1) }
}

pub spec fn body_offset(bytes: [u8], i: Int) -> Int {
  decreases i
  claim result >= 0

  if i <= 0 { 0 } else { body_offset(bytes, i - 1) + index_number(bytes, 2 * i - 1) }
}
