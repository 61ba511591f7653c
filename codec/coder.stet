// Writes spans' bodies, and chooses each stride's coding.

import ./direct_bound { least_direct_size }
import ./narrow_packing { NarrowPacker, overrun }
import ./packing { Packer }
import ./rows { row_size, store }
import ./span { SpanSize }
import ./template { Fit, Template }
import ./tolerance { Correction, Divider, NarrowTolerance, find_corrections }

// It keeps its working memory from one span to the next. Each method is given the samples from a
// span's start to the end of the leg, since rows are read past the span's end.
pub type Coder {
  tolerance: u16,
  divider: Divider?,

  // The bodies are the first `size` bytes, and the rest are room for the next.
  bytes: List<u8>,
  pub readonly size: Size = 0,

  // The template has saved at least this many bytes.
  pub readonly least_saved: Int = 0,
  predicted: List<i16>,
  corrections: List<Correction> = [],
  narrow: NarrowPacker,
  wide: Packer = Packer.new(),
}

// Which packer has the last corrections that were planned.
type Plan = narrow | wide

pub fn Coder.new(tolerance: u16, longest: SpanSize, expected_bytes: Size = 0) -> Coder {
  var bytes = List<u8>()
  bytes.reserve(expected_bytes)
  Coder {
    bytes,
    tolerance,
    divider: NarrowTolerance.of(tolerance).map(narrow => Divider(narrow)),
    predicted: List.filled(longest + row_size, 0),
    narrow: NarrowPacker(longest),
  }
}

pub fn Coder.take_bodies(edit self) -> List<u8> {
  @bytes.truncate(replace(edit @size, 0))
  @bytes.shrink_to_fit()
  @bytes.take()
}

pub simd fn Coder.add_direct(edit self, samples: [i16], duration: SpanSize) {
  @make_room(duration)
  plan = @plan_direct(samples, duration)
  @bytes.store_le16(@size, u16.wrap(samples[0]))
  @size += 2
  @write(plan)
}

// Writes the stride against the template, and takes that back unless it beats the direct coding.
pub inline fn Coder.try_template(
  edit self,
  samples: [i16],
  duration: SpanSize,
  template: Template,
  fit: Fit,
) -> Bool {
  @make_room(duration)
  start = @size
  template.predict_rows(fit, duration, edit @predicted)
  @size += fit.store(edit @bytes[start..])
  var direct_size = 0
  if @divider is some(divider) and duration + overrun <= samples.size {
    direct_size = least_direct_size(samples, duration, divider)
  }

  @write(@plan(samples, duration))
  if direct_size <= @size - start { direct_size = @direct_size(samples, duration) }
  @keep_if_smaller(start, direct_size)
}

inline fn Coder.keep_if_smaller(edit self, start: Size, direct_size: Int) -> Bool {
  claim if result { @size - start < direct_size } else { @size == start }

  if @size - start >= direct_size {
    @size = start
    return false
  }

  @least_saved += direct_size - (@size - start)
  true
}

simd fn Coder.direct_size(edit self, samples: [i16], duration: SpanSize) -> Int {
  2 + match @plan_direct(samples, duration) {
    :narrow => @narrow.byte_count()
    :wide => @wide.byte_count
  }
}

inline fn Coder.plan_direct(edit self, samples: [i16], duration: SpanSize) -> Plan {
  for at in 0..duration by row_size { store(edit @predicted, at, [samples[0]; row_size]) }
  @plan(samples, duration)
}

inline fn Coder.plan(edit self, samples: [i16], duration: SpanSize) -> Plan {
  if @divider is some(divider)
      and duration + overrun <= samples.size
      and @narrow.plan(samples, @predicted, duration, divider) {
    return :narrow
  }

  @corrections.grow_to(duration, 0)
  find_corrections(
    samples[..duration],
    @predicted[..duration],
    @tolerance,
    edit @corrections[..duration],
  )
  @wide.plan(@corrections[..duration])
  :wide
}

inline fn Coder.write(edit self, plan: Plan) {
  match plan {
    :narrow => @size += @narrow.write(edit @bytes[@size..])
    :wide => {
      @bytes.truncate(@size)
      @wide.write(edit @bytes)
      @size = @bytes.size
    }
  }
}

// A Rice code's width is at most 19, and its one and its zeros take under 3 more bits on average.
inline fn Coder.make_room(edit self, duration: SpanSize) {
  needed = @size + 3 * duration + 64
  if @bytes.size < needed { @bytes.grow_to(needed + 1024, 0) }
}
