// An opened joint, whose samples are still packed. joint_reading.stet makes one from a file's
// bytes, and joint_playing.stet unpacks its samples on demand.

import parallel
import ../format/body {
  StoredSpan, coded_span_is_within_tolerance, direct_size_of, exact_span_has_its_samples,
  is_exact_body,
}
import ../format/joints {
  StoredJoint, bodies_start, body_offset, duration_of, entry_is_within_the_joint, entry_start,
  has_entry, has_joint, kind_of, is_joint, samples_in, joint_in, joint_size, samples_before,
  span_count, end_before,
}
import ../format/templates { has_fit }
import ../format/unpacking { no_bytes_mean_no_corrections }
import ../format/varints { short_number }
import ./damage { Damaged }
import ./narrow_unpacking { are_corrected, padding, try_corrections }
import ./numbers { from_zigzag, read_number }
import ./packing { unpack }
import ./rows { fill_rows, make_room, row_size }
import ./span {
  Kind, Span, SpanSize, are_in_order, cover, cover_has_every_sample, exact_flag, max_duration,
}
import ./template {
  Template, list_of, read_fit, read_short_fit, read_template, short_fit_is_the_bodys,
  template_bytes,
}
import ./tolerance { Correction, apply_corrections }

part joint_reading, joint_playing, proofs/joint

// Where a span and its body start. There are few enough of these to stay in the cache.
type Mark { start: Size, offset: Size }

const mark_spacing = 32

// One joint of an opened leg, which it borrows from.
pub type Joint {
  // The count of samples.
  pub readonly size: Size,
  pub readonly spans: [Span],
  coding: read Coding,
}
  claim @coding.fits(@spans, @size)

// All that it takes to play a joint, but for its spans. Those are kept apart because a leg has to
// own its first joint's, and a second copy of them would take more memory than README.md gives.
internal type Coding {
  tolerance: u16,

  // A template takes a kilobyte, and a joint that has none may take only two bytes of a file.
  template: Box<Template>?,

  // These are followed by padding.
  bodies: List<u8>,

  // Where each span's body starts, and then where the last one ends.
  offsets: List<Size>,

  // One for every `mark_spacing` spans, and one for the end.
  marks: List<Mark>,
}
  claim every i in 1..@offsets.size { @offsets[i - 1] <= @offsets[i] <= @bodies.size - padding }

internal spec fn Coding.fits(self, spans: [Span], size: Int) -> Bool {
  cover(spans, size)
    and are_in_order(spans)
    and @offsets.size == spans.size + 1
    and (every span in spans { span.kind is not :template_stride or @template is not none })
    and @marks.size >= 2
    and @marks[0].start == 0
    and @marks[@marks.size - 1].start == size
}

internal inline fn Joint.new(size: Size, spans: [Span], coding: Coding) -> Joint {
  proved require coding.fits(spans, size)

  Joint { size, spans, coding }
}

internal fn Joint.tolerance(self) -> u16 { @coding.tolerance }

internal fn Joint.template(self) -> Template? {
  claim list_of(result) == @template_list()

  if @coding.template is some(template) { some(template) } else { none }
}

internal fn Joint.body(self, index: Size) -> [u8] {
  require index < @spans.size

  @coding.bodies[@coding.offsets[index]..@coding.offsets[index + 1]]
}

// The angle that FORMAT.md gives a sample.
pub spec fn Joint.angle_at(self, sample: Int) -> i16 {
  opaque
  index = @spans.find_where(span => span.start <= sample < span.end()) else return 0
  @angle_in(index, sample - @spans[index].start)
}

spec fn Joint.angle_in(self, index: Int, i: Int) -> i16 {
  @stored_span(index).angle(i, @template_list(), @coding.tolerance)
}

// Whether every span that has some of these samples follows the format.
pub spec fn Joint.is_sound(self, start: Int, end: Int) -> Bool {
  every index, span in @spans {
    if max(start, span.start) < min(end, span.end()) { @stored_span(index).is_sound() }
  }
}

spec fn Joint.stored_span(self, index: Int) -> StoredSpan {
  span = @spans.get(index) else return StoredSpan { start: 0, duration: 0, kind: 0, body: [] }
  body = @coding.bodies[@coding.offsets[index]..@coding.offsets[index + 1]]
  StoredSpan { start: span.start, duration: span.duration, kind: Int(span.kind), body }
}

internal spec fn Joint.template_list(self) -> [i16] {
  if @coding.template is some(template) { template.list() } else { [] }
}

pub spec fn body_size(joint: Joint, index: Int) -> Int { joint.stored_span(index).body.size }

// Whether an opened joint has just what was stored.
pub spec fn is_opened_from(joint: Joint, stored: StoredJoint, tolerance: Int) -> Bool {
  opaque
  joint.coding.tolerance == tolerance
    and joint.template_list() == stored.template
    and joint.spans.size == stored.spans.size
    and every index, span in stored.spans { joint.stored_span(index) == span }
}
