// Decides which strides and stretches a part of a leg has. It's given no angles and no tolerance,
// so they can't have a say.

import ./span { Span, add_stretches, are_in_order, are_within, cover, strides_in }

pub data Cut {
  // The part's spans, counting from its own sample 0.
  spans: List<Span>,

  // Which of the leg's spans each one is, or none if it's left over from one that an edge cuts.
  origins: List<Size?>,
}

// Whether each span is either a stretch, or just the one of the leg's that it's said to be.
pub spec fn Cut.is_from(self, spans: [Span], start: Int) -> Bool {
  @origins.size == @spans.size
    and every i, span in @spans { has_origin(span, @origins[i], spans, start) }
}

pub spec fn has_origin(span: Span, origin: Size?, spans: [Span], start: Int) -> Bool {
  index = origin else return span.kind is :stretch
  index < spans.size
    and spans[index].start == start + span.start
    and spans[index].duration == span.duration
    and spans[index].is_stride() == span.is_stride()
}

// Where each stride that lies wholly from `start` to `end` starts and ends, counting from `start`.
pub spec fn strides_inside(spans: [Span], start: Int, end: Int) -> [(Int, Int)] {
  strides_in(spans)
    .filter(stride => start <= stride.0 and stride.1 <= end)
    .map(stride => (stride.0 - start, stride.1 - start))
}

pub fn cut_spans(spans: [Span], start: Size, size: Size) -> Cut {
  proved require are_in_order(spans)
  claim cover(result.spans, size), are_within(result.spans, size), result.is_from(spans, start)
  claim strides_in(result.spans) == strides_inside(spans, start, start + size)
  claim never panics
  claim terminates

  var kept = List<Span>(), origins = List<Size?>(), covered: Size = 0
  for index, span in spans {
    invariant covered == 0 or (index > 0 and start + covered <= spans[index - 1].end())
    invariant strides_in(kept) == strides_inside(spans[..index], start, start + size)

    if span.start < start or span.end() > start + size { continue }
    add_stretches(edit kept, covered, span.start - start)
    origins.grow_to(kept.size, none)
    kept.push(Span { ..span, start: span.start - start })
    origins.push(index)
    covered = span.end() - start
  }

  add_stretches(edit kept, covered, size)
  origins.grow_to(kept.size, none)
  Cut { spans: kept, origins }
}

pub proof fn no_stride_is_past_the_end(spans: [Span], size: Int, start: Size, length: Size) {
  require are_within(spans, size)
  decreases spans.size
  claim strides_inside(spans, start, start + max(min(length, size - start), 0))
    == strides_inside(spans, start, start + length)

  if spans.size > 0 {
    no_stride_is_past_the_end(spans[..spans.size - 1], size, start, length)
  }
}
