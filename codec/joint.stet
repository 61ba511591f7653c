// Reads one joint's index, and plays its samples on demand.

import parallel
import ../format/body {
  StoredSpan, coded_span_is_within_tolerance, direct_size_of, exact_span_has_its_samples,
  is_exact_body,
}
import ../format/joints {
  StoredJoint, bodies_start, body_offset, duration_of, entry_is_within_the_joint, entry_start,
  has_entry, has_joint, kind_of, is_joint, samples_in, joint_in, joint_size, samples_before,
  span_count, end_before,
}
import ../format/templates { has_fit }
import ../format/unpacking { no_bytes_mean_no_corrections }
import ../format/varints { short_number }
import ./damage { Damaged }
import ./narrow_unpacking { are_corrected, padding, spare, try_corrections }
import ./numbers { from_zigzag, read_number }
import ./packing { unpack }
import ./rows { fill_rows, row_size }
import ./span { Kind, Span, SpanSize, are_in_order, cover, cover_has_every_sample, max_duration }
import ./template {
  Template, list_of, read_fit, read_short_fit, read_template, short_fit_is_the_bodys,
  template_bytes,
}
import ./tolerance { Correction, apply_corrections }

part proofs/joint

// How many samples a core is given at a time.
const samples_per_share = 1 << 15

// Where a span and its body start. There are few enough of these to stay in the cache.
type Mark { start: Size, offset: Size }

const mark_spacing = 32

// This follows a stretch's first sample if the rest are coded without loss.
pub const exact_flag: u8 = 255

// One joint of an opened leg, which it borrows from.
pub type Joint {
  // The count of samples.
  pub readonly size: Size,
  pub readonly spans: [Span],
  coding: read Coding,
}
  claim @coding.fits(@spans, @size)

// All that it takes to play a joint, but for its spans. Those are kept apart because a leg has to
// own its first joint's, and a second copy of them would take more memory than README.md gives.
internal type Coding {
  tolerance: u16,

  // A template takes a kilobyte, and a joint that has none may take only two bytes of a file.
  template: Box<Template>?,
  longest: SpanSize,

  // These are followed by padding.
  bodies: List<u8>,

  // Where each span's body starts, and then where the last one ends.
  offsets: List<Size>,

  // One for every `mark_spacing` spans, and one for the end.
  marks: List<Mark>,
}
  claim every i in 1..@offsets.size { @offsets[i - 1] <= @offsets[i] <= @bodies.size - padding }

internal spec fn Coding.fits(self, spans: [Span], size: Int) -> Bool {
  cover(spans, size)
    and are_in_order(spans)
    and @offsets.size == spans.size + 1
    and (every span in spans { span.duration <= @longest })
    and (every span in spans { span.kind is not :template_stride or @template is not none })
    and @marks.size >= 2
    and @marks[0].start == 0
    and @marks[@marks.size - 1].start == size
}

internal inline fn Joint.new(size: Size, spans: [Span], coding: Coding) -> Joint {
  proved require coding.fits(spans, size)

  Joint { size, spans, coding }
}

// A joint as it's read from a file.
internal type OwnedJoint { size: Size, spans: List<Span>, coding: Coding }
  claim @coding.fits(@spans, @size)

internal inline fn OwnedJoint.borrowed(self) -> Joint { Joint(@size, @spans, @coding) }

internal fn OwnedJoint.into_fields(take self) -> (Size, List<Span>, Coding) {
  (@size, take @spans, take @coding)
}

internal fn Joint.tolerance(self) -> u16 { @coding.tolerance }

internal fn Joint.template(self) -> Template? {
  claim list_of(result) == @template_list()

  if @coding.template is some(template) { some(template) } else { none }
}

internal fn Joint.body(self, index: Size) -> [u8] {
  require index < @spans.size

  @coding.bodies[@coding.offsets[index]..@coding.offsets[index + 1]]
}

// The angle that FORMAT.md gives a sample.
pub spec fn Joint.angle_at(self, sample: Int) -> i16 {
  opaque
  index = @spans.find_where(span => span.start <= sample < span.end()) else return 0
  @angle_in(index, sample - @spans[index].start)
}

spec fn Joint.angle_in(self, index: Int, i: Int) -> i16 {
  @stored_span(index).angle(i, @template_list(), @coding.tolerance)
}

// Whether every span that has some of these samples follows the format.
pub spec fn Joint.is_sound(self, start: Int, end: Int) -> Bool {
  every index, span in @spans {
    if max(start, span.start) < min(end, span.end()) { @stored_span(index).is_sound() }
  }
}

spec fn Joint.stored_span(self, index: Int) -> StoredSpan {
  span = @spans.get(index) else return StoredSpan { start: 0, duration: 0, kind: 0, body: [] }
  body = @coding.bodies[@coding.offsets[index]..@coding.offsets[index + 1]]
  StoredSpan { start: span.start, duration: span.duration, kind: Int(span.kind), body }
}

internal spec fn Joint.template_list(self) -> [i16] {
  if @coding.template is some(template) { template.list() } else { [] }
}

pub spec fn body_size(joint: Joint, index: Int) -> Int { joint.stored_span(index).body.size }

// Whether an opened joint has just what was stored.
pub spec fn is_opened_from(joint: Joint, stored: StoredJoint, tolerance: Int) -> Bool {
  opaque
  joint.coding.tolerance == tolerance
    and joint.template_list() == stored.template
    and joint.spans.size == stored.spans.size
    and every index, span in stored.spans { joint.stored_span(index) == span }
}

// Finds where the joint at the start of `bytes` ends, so that the joints can be read side by side.
pub fn measure_joint(bytes: [u8]) -> Size fails Damaged {
  claim if has_joint(bytes) { succeeds }
  claim if succeeds { result == joint_size(bytes) and result <= bytes.size }

  proof if has_joint(bytes) { entry_is_within_the_joint(bytes, 0) }
  var at = 0, body_bytes: Size = 0
  if read_number(bytes, edit at, 1) == 1 { at += template_bytes }
  var left = read_number(bytes, edit at, bytes.size)
  while left > 0 and body_bytes <= bytes.size {
    spec done = span_count(bytes) - left

    invariant done >= 0, at == entry_start(bytes, done), body_bytes == body_offset(bytes, done)
    invariant if has_joint(bytes) { body_bytes <= bytes.size }

    proof if has_joint(bytes) { entry_is_within_the_joint(bytes, done + 1) }

    if left >= 4 and bytes.le64(at) is some(word) and word & 0x8080_8080_8080_8080 == 0 {
      proof four_short_entries(bytes, done, word)

      // These are four spans whose numbers each take a byte.
      for span in 0..4 { body_bytes += Int((word >> (16 * span + 8)) & 127) }
      (at, left) = (at + 8, left - 4)
    } else {
      _ = read_number(bytes, edit at, max_header)
      body_bytes += read_number(bytes, edit at, bytes.size)
      left -= 1
    }
  }

  if at + body_bytes > bytes.size { fail :malformed }
  at + body_bytes
}

const max_header = 8 * max_duration + 3

// Reads a joint from just its own bytes. It doesn't look inside the bodies.
internal fn read_joint(bytes: [u8], tolerance: u16) -> OwnedJoint fails Damaged {
  claim succeeds == is_joint(bytes)
  claim if succeeds {
    is_opened_from(result.borrowed(), joint_in(bytes), tolerance)
  }

  claim if succeeds { result.borrowed().size == samples_in(bytes) }

  proof if has_joint(bytes) { entry_is_within_the_joint(bytes, 0) }

  var at = 0
  has_template = read_number(bytes, edit at, 1) == 1
  template = if has_template { some(Box.of(read_template(bytes, edit at))) } else { none }
  var spans = List<Span>(), offsets: List<Size> = [0]
  var size: Size = 0, body_end: Size = 0, last_duration = 0, longest: SpanSize = 1
  count = read_number(bytes, edit at, bytes.size / 2)  // Each takes two bytes or more.
  spans.reserve_exact(count)
  offsets.reserve_exact(count)
  for done in 0..count {
    invariant every i in 1..offsets.size { offsets[i - 1] <= offsets[i] <= body_end }
    invariant spans.size == done, offsets.size == done + 1
    invariant at == entry_start(bytes, done), body_end == body_offset(bytes, done)
    invariant size == samples_before(bytes, done), last_duration == duration_of(bytes, done - 1)
    invariant every i, offset in offsets { offset == body_offset(bytes, i) }
    invariant every i, span in spans { is_entry(span, bytes, i) }
    invariant every i in 0..done { has_entry(bytes, i) }

    proof if has_joint(bytes) {
      entry_is_within_the_joint(bytes, done)
      entry_is_within_the_joint(bytes, done + 1)
    }

    header = read_number(bytes, edit at, max_header)
    kind = Kind.all.get(header % 4) else fail :malformed
    if kind is :template_stride and not has_template { fail :malformed }
    duration = SpanSize.of(last_duration + from_zigzag(header / 4)) else fail :malformed
    body_end += read_number(bytes, edit at, bytes.size - body_end)
    spans.push(Span { start: size, duration, kind })
    offsets.push(body_end)
    size = Size.of(size + duration) else fail :malformed
    last_duration = duration
    longest = max(longest, duration)
  }

  if at + body_end != bytes.size { fail :malformed }
  var bodies = List<u8>()
  bodies.reserve_exact(body_end + padding)
  bodies.extend(bytes[at..])
  bodies.grow_by(padding, 0)
  marks = List.filled_by(count / mark_spacing + 2, mark => {
    index = min(mark * mark_spacing, spans.size)
    Mark { start: spans.get(index)?.start else size, offset: offsets[index] }
  })

  coding = Coding { tolerance, template, longest, bodies, offsets, marks }
  joint = OwnedJoint { size, spans, coding }
  proof joint_has_what_was_stored(joint.borrowed(), bytes)
  joint
}

// Unpacks the whole joint.
pub fn Joint.samples(self) -> List<i16> fails Damaged {
  claim succeeds == @is_sound(0, @size)
  claim if succeeds {
    every i, angle in result { angle == @angle_at(i) }
  }

  claim never panics
  claim terminates
  claim if succeeds { result.size == @size }

  var samples = List.filled(@size, i16(0))
  _ = @play(0, edit samples)
  samples
}

// Fills `out` with the samples from `start` on, and unpacks only the spans that hold them. Returns
// how many it wrote, which is fewer than `out.size` only if the recording ends first.
pub fn Joint.play(self, start: Size, edit out: [i16]) -> Size fails Damaged {
  claim succeeds == @is_sound(start, start + out.size)
  claim if succeeds {
    every i, angle in out {
      angle == if i < result { @angle_at(start + i) } else { (old out)[i] }
    }
  }

  claim never panics
  claim terminates
  claim if succeeds { result == max(min(out.size, @size - start), 0) }

  end = min(start + out.size, @size)
  if start >= end { return 0 }

  if end - start <= samples_per_share {
    @play_on_one_core(start, edit out[..end - start])
  } else {
    @play_in_shares(start, edit out[..end - start])
  }

  end - start
}

// A pass notes damage and doesn't fail, since a proof can't follow a parallel pass that may.
fn Joint.play_in_shares(self, start: Size, edit out: [i16]) fails Damaged {
  require out.size <= @size - start
  claim succeeds == @is_sound(start, start + out.size)
  claim if succeeds {
    every i, angle in out { angle == @angle_at(start + i) }
  }

  var is_sound = List.filled(out.size.ceil_div(samples_per_share), true)
  parallel.each_index(is_sound.size, share => {
    spec done = min(share * samples_per_share, out.size)

    invariant @is_sound(start, start + done) == every each in 0..share { is_sound[each] }
    invariant if @is_sound(start, start + done) {
      every i in 0..done { out[i] == @angle_at(start + i) }
    }

    is_sound[share] =
      @try_share(start, share * samples_per_share, edit out.chunk_up_to(share, samples_per_share))
  })

  if is_sound.has(false) { fail :malformed }
}

fn Joint.try_share(self, start: Size, at: Size, edit out: [i16]) -> Bool {
  require start + at < @size
  proved require 0 < out.size <= @size - start - at
  claim @is_sound(start, start + at + out.size) == (@is_sound(start, start + at) and result)
  claim if result {
    every i, angle in out { angle == @angle_at(start + at + i) }
  }

  @play_on_one_core(start + at, edit out) catch _ { return false }
  true
}

simd fn Joint.play_on_one_core(self, start: Size, edit out: [i16]) fails Damaged {
  require start < @size
  proved require 0 < out.size <= @size - start
  claim succeeds == @is_sound(start, start + out.size)
  claim if succeeds {
    every i, angle in out { angle == @angle_at(start + i) }
  }

  end = start + out.size
  guess = @guess_span(start)
  room = @room_to_play(start, end, guess)
  var whole = List.filled(room + row_size, i16(0))
  var codes = List.filled(room + spare, u16(0))
  for index in @find_span(start, guess)..@spans.size {
    spec done = if index < @spans.size { min(@spans[index].start, end) } else { end }

    invariant @is_sound(start, done)
      and every i in 0..done - start { out[i] == @angle_at(start + i) }

    proof span_has_its_samples(self, index)
    span = @spans[index]
    if span.start >= end { break }
    has_room = start <= span.start and span.end() + row_size <= end
    edit place = if has_room { out[span.start - start..] } else { whole[..] }
    if not @try_span(index, edit place, edit codes) {
      @play_span(index, edit place[..span.duration])
    }

    if not has_room {
      (from, to) = (max(start, span.start), min(end, span.end()))
      out[from - start..to - start].copy_from(whole[from - span.start..to - span.start])
    }
  }
}

// Room for a span of this many samples is cleared sooner than the spans could be looked at.
const little_room = 1024

// How long a span there has to be room for. A long one that isn't played has no say.
inline fn Joint.room_to_play(self, start: Size, end: Size, guess: Size) -> SpanSize {
  require guess < @spans.size, start < @size
  claim every span in @spans {
    span.end() <= start or span.start >= end or span.duration <= result
  }

  if @coding.longest <= little_room { return @coding.longest }
  var longest: SpanSize = 1
  for span in @spans[@find_span(start, guess)..] {
    if span.start >= end { break }
    longest = max(longest, span.duration)
  }

  longest
}

// Guesses from the marks on each side, so that a span, its offset and its body can all be fetched
// from memory at once.
inline fn Joint.guess_span(self, sample: Size) -> Size {
  require sample < @size
  claim result < @spans.size

  mark = @coding.marks[1..@coding.marks.size - 1].partition_point(each => each.start <= sample)
  (before, after) = (@coding.marks[mark], @coding.marks[mark + 1])
  steps = (sample - before.start) * mark_spacing / (after.start - before.start)
  index = min(mark * mark_spacing + steps, @spans.size - 1)
  body = before.offset + (after.offset - before.offset) / mark_spacing * steps
  for line in 0..3 {
    @spans.prefetch(index + 3 * line - 2)
    @coding.offsets.prefetch(index + 8 * line - 7)
    @coding.bodies.prefetch(body + 128 * line - 128)
    @coding.bodies.prefetch(body + 128 * line - 64)
  }

  index
}

inline fn Joint.find_span(self, sample: Size, guess: Size) -> Size {
  require guess < @spans.size, sample < @size
  claim result < @spans.size and @spans[result].start <= sample < @spans[result].end()

  var index = guess
  while @spans[index].start > sample { index -= 1 }
  while @spans[index].end() <= sample { index += 1 }
  index
}

// Plays an ordinary span quickly, or returns false. It may spoil the rest of the span's last row.
// An exact stretch isn't ordinary, since `try_corrections` refuses its flag.
inline fn Joint.try_span(self, index: Size, edit out: [i16], edit codes: [u16]) -> Bool {
  require index < @spans.size
  claim if result { @is_played(index, out) }

  duration = @spans[index].duration
  (body, size) =
    (@coding.bodies[@coding.offsets[index]..], @coding.offsets[index + 1] - @coding.offsets[index])
  var at = 2
  spec stored = @stored_span(index)
  prove stored.body == body[..size]
  if @spans[index].kind is :template_stride and @coding.template is some(template) {
    at = 0
    short = read_short_fit(body.load_le64(0), edit at)
    proof if short is some(known) and at <= size {
      short_fit_is_the_bodys(body[..size], body.load_le64(0), known, at)
    }

    fit = short else (read_fit(body[..size], edit at) catch _ { return false })
    template.predict_rows(fit, duration, edit out)
  } else {
    fill_rows(edit out, duration, i16.wrap(body.load_le16(0)))
  }

  if at > size { return false }
  spec predicted = out[..]
  prove predicted[..duration] == stored.predicted(@template_list())
    and (stored.is_exact() or stored.rest() == body[at..][..size - at])
  if at < size
      and not try_corrections(
        body[at..],
        size - at,
        @coding.tolerance,
        duration,
        edit out,
        edit codes,
      ) {
    return false
  }

  proof if at == size { no_bytes_mean_no_corrections(stored.rest(), duration) }
  proof corrected_span_is_played(self, index, out, predicted)
  true
}

// This is the one that decides whether a body is damaged.
fn Joint.play_span(self, index: Size, edit out: [i16]) fails Damaged {
  require index < @spans.size
  proved require out.size == @spans[index].duration
  claim succeeds == @stored_span(index).is_sound()
  claim if succeeds { @is_played(index, out) }

  spec stored = @stored_span(index)

  body = @body(index)
  var at = 0, tolerance = @coding.tolerance
  if @spans[index].kind is :template_stride and @coding.template is some(template) {
    template.predict(read_fit(body, edit at), edit out)
  } else {
    out.fill(i16.wrap(body.le16(0) else fail :malformed))
    at = 2
    if @spans[index].kind is :stretch and body.get(2) == exact_flag { (at, tolerance) = (3, 0) }
  }

  spec predicted = out[..]
  if at < body.size {
    var corrections = List<Correction>.filled(out.size, 0)
    unpack(body[at..], edit corrections)
    apply_corrections(edit out, corrections, tolerance)
  }

  proof if at == body.size { no_bytes_mean_no_corrections(stored.rest(), out.size) }
  proof corrected_span_is_played(self, index, out, predicted)
}
