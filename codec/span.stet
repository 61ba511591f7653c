pub const max_duration = 1 << 16

// A span's length in samples.
pub type SpanSize = Int where 1 <= it <= max_duration

// A stretch has no stride in it, as when the dog stands or shakes, and is always coded directly.
// A stride that fits the template badly is coded directly too, but keeps its place in the timing.
// A kind's position here is its number in a file.
pub type Kind = stretch | direct_stride | template_stride

// This follows a stretch's first sample if the rest are coded without loss.
pub const exact_flag: u8 = 255

// A stride or a stretch of one joint's recording. `start` and `duration` count samples.
pub data Span { start: Size, duration: SpanSize, kind: Kind }

pub fn Span.end(self) -> Int { @start + @duration }

pub fn Span.is_stride(self) -> Bool { @kind is not :stretch }

// Whether the spans lie end to end, from the first of `size` samples to the last.
pub spec fn cover(spans: [Span], size: Int) -> Bool {
  if spans.size == 0 { return size == 0 }
  spans[0].start == 0
    and spans[spans.size - 1].end() == size
    and every i in 1..spans.size { spans[i].start == spans[i - 1].end() }
}

pub spec fn end_of(spans: [Span]) -> Int { spans.last()?.end() else 0 }

// Whether each span ends before any later one starts.
pub spec fn are_in_order(spans: [Span]) -> Bool {
  every j in 0..spans.size {
    every i in 0..j { spans[i].end() <= spans[j].start }
  }
}

// Whether these are all the spans of some leg.
pub spec fn are_a_leg(spans: [Span]) -> Bool {
  are_in_order(spans) and cover(spans, end_of(spans)) and end_of(spans) <= Size.largest()
}

// Spans are cut alike if they're the same strides and stretches, however each stride is coded.
pub spec fn spans_are_cut_alike(spans: [Span], others: [Span]) -> Bool {
  spans.size == others.size and every i, span in spans {
    others[i].start == span.start
      and others[i].duration == span.duration
      and (others[i].kind is :stretch) == (span.kind is :stretch)
  }
}

// Tests that at run time, for two joints of a leg that's being opened.
pub fn opened_spans_are_cut_alike(spans: [Span], others: [Span]) -> Bool {
  claim result == spans_are_cut_alike(spans, others)

  if spans.size != others.size { return false }
  for i, span in spans {
    other = others[i]
    if other.start != span.start or other.duration != span.duration { return false }
    if other.is_stride() != span.is_stride() { return false }
  }

  true
}

// Where each stride starts and ends.
pub spec fn strides_in(spans: [Span]) -> [(Int, Int)] {
  decreases spans.size

  last = spans.last() else return []
  earlier = strides_in(spans[..spans.size - 1])
  if last.kind is :stretch { earlier } else { earlier + [(last.start, last.start + last.duration)] }
}

pub proof fn strides_follow_the_timing(spans: [Span], others: [Span]) {
  require spans_are_cut_alike(spans, others)
  decreases spans.size
  claim strides_in(spans) == strides_in(others)

  if spans.size > 0 {
    strides_follow_the_timing(spans[..spans.size - 1], others[..spans.size - 1])
  }
}

// Whether no span goes past the last of `size` samples.
pub spec fn are_within(spans: [Span], size: Int) -> Bool {
  every span in spans { span.end() <= size }
}

pub proof fn cover_has_every_sample(spans: [Span], size: Int, sample: Size) {
  require cover(spans, size)
  decreases spans.size
  claim spans.count(span => span.start <= sample < span.start + span.duration) == Int(sample < size)

  if spans.last() is some(last) {
    cover_has_every_sample(spans[..spans.size - 1], last.start, sample)
  }
}

// Stretches are kept short, so that playback can start anywhere without decoding much before it.
const stretch_size = 512

// Adds stretches from where the spans end up to `end`.
pub fn add_stretches(edit spans: List<Span>, from: Size, end: Size) {
  proved require cover(spans, from), from <= end
  claim cover(spans, end), strides_in(spans) == strides_in(old spans)
  claim spans.starts_with(old spans)
  claim every i in old spans.size..spans.size { spans[i].kind is :stretch }

  var start = from
  while start < end {
    duration = min(stretch_size, end - start)
    spans.push(Span { start, duration, kind: :stretch })
    start += duration
  }
}
