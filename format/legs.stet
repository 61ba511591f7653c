// The spans that a leg's bytes hold, from "A leg" in FORMAT.md.

import ./body { StoredSpan }
import ./templates { template_at }
import ./varints { from_code, has_nth_number, nth_number, number_at, number_end, numbers_end }

part proofs/legs

// The template is empty if there's none.
pub spec data StoredLeg { template: List<i16>, spans: List<StoredSpan> }

// Whether the bytes start with a leg. This doesn't look inside its bodies.
pub spec fn has_leg(bytes: [u8]) -> Bool {
  opaque
  number_end(bytes, 0) > 0
    and number_at(bytes, 0) <= 1
    and index_start(bytes) > count_start(bytes)
    and (every i in 0..span_count(bytes) { has_entry(bytes, i) })
    and leg_size(bytes) <= bytes.size
    and samples_before(bytes, span_count(bytes)) <= 1 << 56
}

pub spec fn has_entry(bytes: [u8], i: Int) -> Bool {
  has_nth_number(bytes, index_start(bytes), 2 * i)
    and has_nth_number(bytes, index_start(bytes), 2 * i + 1)
    and kind_of(bytes, i) <= 1 + number_at(bytes, 0)
    and 1 <= duration_of(bytes, i) <= 65_536
}

pub spec fn leg_in(bytes: [u8]) -> StoredLeg {
  opaque

  claim result.template == template_in(bytes), result.spans.size == span_count(bytes)
  claim every i, span in result.spans { span == span_in(bytes, i) }

  StoredLeg {
    template: template_in(bytes),
    spans: range_list(0, span_count(bytes)).map(i => span_in(bytes, i)),
  }
}

pub spec fn template_in(bytes: [u8]) -> [i16] {
  if number_at(bytes, 0) == 1 { template_at(bytes, number_end(bytes, 0)) } else { [] }
}

pub spec fn span_in(bytes: [u8], i: Int) -> StoredSpan {
  (from, end) =
    (bodies_start(bytes) + body_offset(bytes, i), bodies_start(bytes) + body_offset(bytes, i + 1))
  StoredSpan {
    start: samples_before(bytes, i),
    duration: duration_of(bytes, i),
    kind: kind_of(bytes, i),
    body: if 0 <= from <= end <= bytes.size { bytes[from..end] } else { [] },
  }
}

pub spec fn leg_size(bytes: [u8]) -> Int {
  bodies_start(bytes) + body_offset(bytes, span_count(bytes))
}

pub spec fn count_start(bytes: [u8]) -> Int { number_end(bytes, 0) + 258 * number_at(bytes, 0) }

pub spec fn span_count(bytes: [u8]) -> Int { number_at(bytes, count_start(bytes)) }

pub spec fn index_start(bytes: [u8]) -> Int { number_end(bytes, count_start(bytes)) }

pub spec fn entry_start(bytes: [u8], i: Int) -> Int {
  numbers_end(bytes, index_start(bytes), 2 * i)
}

pub spec fn bodies_start(bytes: [u8]) -> Int { entry_start(bytes, span_count(bytes)) }

pub spec fn index_number(bytes: [u8], n: Int) -> Int { nth_number(bytes, index_start(bytes), n) }

pub spec fn kind_of(bytes: [u8], i: Int) -> Int { index_number(bytes, 2 * i) % 4 }

pub spec fn duration_of(bytes: [u8], i: Int) -> Int {
  decreases i + 1

  if i < 0 {
    0
  } else {
    duration_of(bytes, i - 1) + from_code(index_number(bytes, 2 * i) / 4)
  }
}

pub spec fn samples_before(bytes: [u8], i: Int) -> Int {
  decreases i

  if i <= 0 { 0 } else { samples_before(bytes, i - 1) + duration_of(bytes, i - 1) }
}

pub spec fn body_offset(bytes: [u8], i: Int) -> Int {
  decreases i
  claim result >= 0

  if i <= 0 { 0 } else { body_offset(bytes, i - 1) + index_number(bytes, 2 * i - 1) }
}
