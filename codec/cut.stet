// Decides which strides and stretches a part of a leg has. It's given no angles and no tolerance,
// so they can't have a say.

import ./span { Span, add_stretches, are_in_order, cover }

pub data Cut {
  // The part's spans, counting from its own sample 0.
  spans: List<Span>,

  // Which of the leg's spans each one is, or none if it's left over from one that an edge cuts.
  origins: List<Size?>,
}

pub fn cut_spans(spans: [Span], start: Size, size: Size) -> Cut {
  var kept = List<Span>(), origins = List<Size?>(), covered: Size = 0
  for index, span in spans {
    if span.end() > start + size { break }
    if span.start < start { continue }
    add_stretches(edit kept, covered, span.start - start)
    origins.grow_to(kept.size, none)
    kept.push(Span { ..span, start: span.start - start })
    origins.push(index)
    covered = span.end() - start
  }

  add_stretches(edit kept, covered, size)
  origins.grow_to(kept.size, none)
  Cut { spans: kept, origins }
}
