// Plays an opened joint's samples.

part of joint

// How many samples a core is given at a time.
const samples_per_share = 1 << 15

// Unpacks the whole joint.
pub fn Joint.samples(self) -> List<i16> fails Damaged {
  claim succeeds == @is_sound(0, @size)
  claim if succeeds {
    every i, angle in result { angle == @angle_at(i) }
  }

  claim never panics
  claim terminates
  claim if succeeds { result.size == @size }

  var samples = List.filled(@size, i16(0))
  _ = @play(0, edit samples)
  samples
}

// Fills `out` with the samples from `start` on, and unpacks only the spans that hold them. Returns
// how many it wrote, which is fewer than `out.size` only if the recording ends first.
pub fn Joint.play(self, start: Size, edit out: [i16]) -> Size fails Damaged {
  claim succeeds == @is_sound(start, start + out.size)
  claim if succeeds {
    every i, angle in out {
      angle == if i < result { @angle_at(start + i) } else { (old out)[i] }
    }
  }

  claim never panics
  claim terminates
  claim if succeeds { result == max(min(out.size, @size - start), 0) }

  end = min(start + out.size, @size)
  if start >= end { return 0 }

  if end - start <= samples_per_share {
    @play_on_one_core(start, edit out[..end - start])
  } else {
    @play_in_shares(start, edit out[..end - start])
  }

  end - start
}

// A pass notes damage and doesn't fail, since a proof can't follow a parallel pass that may.
fn Joint.play_in_shares(self, start: Size, edit out: [i16]) fails Damaged {
  require out.size <= @size - start
  claim succeeds == @is_sound(start, start + out.size)
  claim if succeeds {
    every i, angle in out { angle == @angle_at(start + i) }
  }

  var is_sound = List.filled(out.size.ceil_div(samples_per_share), true)
  parallel.each_index(is_sound.size, share => {
    spec done = min(share * samples_per_share, out.size)

    invariant @is_sound(start, start + done) == every each in 0..share { is_sound[each] }
    invariant if @is_sound(start, start + done) {
      every i in 0..done { out[i] == @angle_at(start + i) }
    }

    is_sound[share] =
      @try_share(start, share * samples_per_share, edit out.chunk_up_to(share, samples_per_share))
  })

  if is_sound.has(false) { fail :malformed }
}

fn Joint.try_share(self, start: Size, at: Size, edit out: [i16]) -> Bool {
  require start + at < @size
  proved require 0 < out.size <= @size - start - at
  claim @is_sound(start, start + at + out.size) == (@is_sound(start, start + at) and result)
  claim if result {
    every i, angle in out { angle == @angle_at(start + at + i) }
  }

  @play_on_one_core(start + at, edit out) catch _ { return false }
  true
}

simd fn Joint.play_on_one_core(self, start: Size, edit out: [i16]) fails Damaged {
  require start < @size
  proved require 0 < out.size <= @size - start
  claim succeeds == @is_sound(start, start + out.size)
  claim if succeeds {
    every i, angle in out { angle == @angle_at(start + i) }
  }

  end = start + out.size

  // These get room only as a span needs it, so a long one that isn't played costs nothing.
  var whole = List<i16>(), codes = List<u16>()
  for index in @find_span(start, @guess_span(start))..@spans.size {
    spec done = if index < @spans.size { min(@spans[index].start, end) } else { end }

    invariant @is_sound(start, done)
      and every i in 0..done - start { out[i] == @angle_at(start + i) }

    proof span_has_its_samples(self, index)
    span = @spans[index]
    if span.start >= end { break }
    has_room = start <= span.start and span.end() + row_size <= end
    if not has_room { make_room(edit whole, span.duration + row_size, 0) }
    edit place = if has_room { out[span.start - start..] } else { whole[..] }
    if not @try_span(index, edit place, edit codes) {
      @play_span(index, edit place[..span.duration])
    }

    if not has_room {
      (from, to) = (max(start, span.start), min(end, span.end()))
      out[from - start..to - start].copy_from(whole[from - span.start..to - span.start])
    }
  }
}

// Guesses from the marks on each side, so that a span, its offset and its body can all be fetched
// from memory at once.
inline fn Joint.guess_span(self, sample: Size) -> Size {
  require sample < @size
  claim result < @spans.size

  mark = @coding.marks[1..@coding.marks.size - 1].partition_point(each => each.start <= sample)
  (before, after) = (@coding.marks[mark], @coding.marks[mark + 1])
  steps = (sample - before.start) * mark_spacing / (after.start - before.start)
  index = min(mark * mark_spacing + steps, @spans.size - 1)
  body = before.offset + (after.offset - before.offset) / mark_spacing * steps
  for line in 0..3 {
    @spans.prefetch(index + 3 * line - 2)
    @coding.offsets.prefetch(index + 8 * line - 7)
    @coding.bodies.prefetch(body + 128 * line - 128)
    @coding.bodies.prefetch(body + 128 * line - 64)
  }

  index
}

inline fn Joint.find_span(self, sample: Size, guess: Size) -> Size {
  require guess < @spans.size, sample < @size
  claim result < @spans.size and @spans[result].start <= sample < @spans[result].end()

  var index = guess
  while @spans[index].start > sample { index -= 1 }
  while @spans[index].end() <= sample { index += 1 }
  index
}

// Plays an ordinary span quickly, or returns false. It may spoil the rest of the span's last row.
// An exact stretch isn't ordinary. Its flag goes to `try_corrections`, which claims to refuse it.
inline fn Joint.try_span(self, index: Size, edit out: [i16], edit codes: List<u16>) -> Bool {
  require index < @spans.size
  claim if result { @is_played(index, out) }

  duration = @spans[index].duration
  (body, size) =
    (@coding.bodies[@coding.offsets[index]..], @coding.offsets[index + 1] - @coding.offsets[index])
  var at = 2
  spec stored = @stored_span(index)
  prove stored.body == body[..size]
  if @spans[index].kind is :template_stride and @coding.template is some(template) {
    at = 0
    short = read_short_fit(body.load_le64(0), edit at)
    proof if short is some(known) and at <= size {
      short_fit_is_the_bodys(body[..size], body.load_le64(0), known, at)
    }

    fit = short else (read_fit(body[..size], edit at) catch _ { return false })
    template.predict_rows(fit, duration, edit out)
  } else {
    fill_rows(edit out, duration, i16.wrap(body.load_le16(0)))
  }

  if at > size { return false }
  spec predicted = out[..]
  prove predicted[..duration] == stored.predicted(@template_list())
    and (stored.is_exact() or stored.rest() == body[at..][..size - at])
  if at < size
      and not try_corrections(
        body[at..],
        size - at,
        @coding.tolerance,
        duration,
        edit out,
        edit codes,
      ) {
    return false
  }

  proof if at == size { no_bytes_mean_no_corrections(stored.rest(), duration) }
  proof corrected_span_is_played(self, index, out, predicted)
  true
}

// This is the one that decides whether a body is damaged.
fn Joint.play_span(self, index: Size, edit out: [i16]) fails Damaged {
  require index < @spans.size
  proved require out.size == @spans[index].duration
  claim succeeds == @stored_span(index).is_sound()
  claim if succeeds { @is_played(index, out) }

  spec stored = @stored_span(index)

  body = @body(index)
  var at = 0, tolerance = @coding.tolerance
  if @spans[index].kind is :template_stride and @coding.template is some(template) {
    template.predict(read_fit(body, edit at), edit out)
  } else {
    out.fill(i16.wrap(body.le16(0) else fail :malformed))
    at = 2
    if @spans[index].kind is :stretch and body.get(2) == exact_flag { (at, tolerance) = (3, 0) }
  }

  spec predicted = out[..]
  if at < body.size {
    var corrections = List<Correction>.filled(out.size, 0)
    unpack(body[at..], edit corrections)
    apply_corrections(edit out, corrections, tolerance)
  }

  proof if at == body.size { no_bytes_mean_no_corrections(stored.rest(), out.size) }
  proof corrected_span_is_played(self, index, out, predicted)
}
