// Writes spans' bodies, and chooses each stride's coding.

import ../format/body {
  corrections_for, direct_corrections, direct_size_of, fitted_corrections, fitted_size_of,
  is_direct_body, is_template_body,
}
import ../format/corrections {
  are_corrections, is_packing, packed_bits, packed_size, packing_is_small,
}
import ../format/templates { fit_reads_back }
import ./direct_bound { least_direct_size }
import ./narrow_packing { NarrowPacker, overrun }
import ./packing { Packer }
import ./rows { fill_rows, row_size }
import ./span { SpanSize }
import ./template { Fit, Template }
import ./tolerance { Correction, Divider, NarrowTolerance, find_corrections }

// No direct body is as large as this.
pub const max_saving = 1 << 18

// It keeps its working memory from one span to the next. Each method is given the samples from a
// span's start to the end of the joint, since rows are read past the span's end.
pub type Coder {
  pub readonly tolerance: u16,
  pub readonly longest: SpanSize,
  divider: Divider?,

  // The bodies are the first `size` bytes, and the rest are room for the next.
  bytes: List<u8>,
  pub readonly size: Size = 0,

  // The template has saved at least this many bytes.
  pub readonly least_saved: Int = 0,
  predicted: List<i16>,
  corrections: List<Correction> = [],
  narrow: NarrowPacker,
  wide: Packer = Packer.new(),
}
  claim @size <= @bytes.size
  claim @narrow.has_room_for(@longest), @predicted.size == @longest + row_size
  claim if @divider is some(divider) { divider.tolerance == @tolerance }

pub spec fn Coder.bodies(self) -> [u8] { @bytes[..@size] }

// Which packer has the last corrections that were planned.
type Plan = narrow | wide

pub fn Coder.new(tolerance: u16, longest: SpanSize, expected_bytes: Size = 0) -> Coder {
  claim result.size == 0, result.tolerance == tolerance, result.longest == longest
  claim result.least_saved == 0

  var bytes = List<u8>()
  bytes.reserve(expected_bytes)
  Coder {
    bytes,
    tolerance,
    longest,
    divider: NarrowTolerance.of(tolerance).map(narrow => Divider(narrow)),
    predicted: List.filled(longest + row_size, 0),
    narrow: NarrowPacker(longest),
  }
}

pub fn Coder.take_bodies(edit self) -> List<u8> {
  claim result == (old self).bodies()

  @bytes.truncate(replace(edit @size, 0))
  @bytes.shrink_to_fit()
  @bytes.take()
}

pub simd fn Coder.add_direct(edit self, samples: [i16], duration: SpanSize) {
  proved require duration <= min(@longest, samples.size)
  claim @bodies().starts_with((old self).bodies())
  claim is_direct_body(@bodies()[old @size..], samples[..duration], @tolerance)
  claim @size - old @size == direct_size_of(samples[..duration], @tolerance)
  claim never panics

  @make_room(duration)
  plan = @plan_direct(samples, duration)
  @bytes.store_le16(@size, u16.wrap(samples[0]))
  @size += 2
  spec values = direct_corrections(samples[..duration], @tolerance)
  @write(plan, proof_only(values))
}

// Writes the stride against the template, and takes that back unless it beats the direct coding.
pub inline fn Coder.try_template(
  edit self,
  samples: [i16],
  duration: SpanSize,
  template: Template,
  fit: Fit,
) -> Bool {
  spec stride = samples[..duration]
  spec direct = direct_size_of(stride, old @tolerance)

  proved require duration <= min(@longest, samples.size), @least_saved < 1 << 40
  claim result == (fitted_size_of(stride, template.list(), fit.list(), @tolerance) < direct)
  claim @bodies().starts_with((old self).bodies())
  claim if result {
    is_template_body(@bodies()[old @size..], stride, template.list(), @tolerance)
      and 0 < @least_saved - old @least_saved <= direct - (@size - old @size)
  } else {
    @size == old @size and @least_saved == old @least_saved
  }

  claim @least_saved <= old @least_saved + max_saving
  claim never panics

  start = @size
  var direct_size = 0
  if @divider is some(divider) and duration + overrun <= samples.size {
    direct_size = least_direct_size(samples, duration, divider)
  }

  @add_fitted(samples, duration, template, fit)
  if direct_size <= @size - start { direct_size = @direct_size(samples, duration) }
  if @size - start >= direct_size {
    @size = start
    return false
  }

  proof packing_is_small(direct_corrections(stride, @tolerance))
  @least_saved += direct_size - (@size - start)
  true
}

inline fn Coder.add_fitted(
  edit self,
  samples: [i16],
  duration: SpanSize,
  template: Template,
  fit: Fit,
) {
  spec stride = samples[..duration]

  proved require duration <= min(@longest, samples.size)
  claim @bodies().starts_with((old self).bodies())
  claim is_template_body(@bodies()[old @size..], stride, template.list(), @tolerance)
  claim @size - old @size == fitted_size_of(stride, template.list(), fit.list(), @tolerance)
  claim never panics

  @make_room(duration)
  template.predict_rows(fit, duration, edit @predicted)
  @size += fit.store(edit @bytes[@size..])
  plan = @plan(samples, duration)
  @write(plan, proof_only(fitted_corrections(stride, template.list(), fit.list(), @tolerance)))
  proof fit_reads_back(@bodies()[old @size..], fit.list())
}

simd fn Coder.direct_size(edit self, samples: [i16], duration: SpanSize) -> Int {
  proved require duration <= min(@longest, samples.size)
  claim result == direct_size_of(samples[..duration], @tolerance)
  claim never panics

  proof packing_is_small(direct_corrections(samples[..duration], @tolerance))

  2 + match @plan_direct(samples, duration) {
    :narrow => @narrow.byte_count()
    :wide => @wide.byte_count
  }
}

inline fn Coder.plan_direct(edit self, samples: [i16], duration: SpanSize) -> Plan {
  proved require duration <= min(@longest, samples.size)
  claim @has_planned(result, direct_corrections(samples[..duration], @tolerance))
  claim never panics

  fill_rows(edit @predicted, duration, samples[0])
  @plan(samples, duration)
}

inline fn Coder.plan(edit self, samples: [i16], duration: SpanSize) -> Plan {
  spec values = corrections_for(samples[..duration], (old @predicted)[..duration], old @tolerance)

  proved require duration <= min(@longest, samples.size)
  claim @has_planned(result, values)
  claim never panics

  if @divider is some(divider)
      and duration + overrun <= samples.size
      and @narrow.plan(samples, @predicted, duration, divider) {
    return :narrow
  }

  @corrections.grow_to(duration, 0)
  find_corrections(
    samples[..duration],
    @predicted[..duration],
    @tolerance,
    edit @corrections[..duration],
  )
  @wide.plan(@corrections[..duration])
  :wide
}

spec fn Coder.has_planned(self, plan: Plan, values: [Int]) -> Bool {
  match plan {
    :narrow => @narrow.has_plan() and @narrow.planned() == packed_bits(values)
    :wide => @wide.planned() == packed_bits(values) and @wide.byte_count == packed_size(values)
  }
}

inline fn Coder.write(edit self, plan: Plan, values: ProofOnly<List<Int>>) {
  proved require @has_planned(plan, values), are_corrections(values)
  proved require @size + 3 * values.size + 12 <= @bytes.size
  claim @bodies().starts_with((old self).bodies()) and is_packing(@bodies()[old @size..], values)
  claim never panics

  proof packing_is_small(values)
  match plan {
    :narrow => @size += @narrow.write(edit @bytes[@size..])
    :wide => {
      @bytes.truncate(@size)
      @wide.write(edit @bytes)
      @size = @bytes.size
    }
  }
}

// A Rice code's width is at most 19, and its one and its zeros take under 3 more bits on average.
inline fn Coder.make_room(edit self, duration: SpanSize) {
  claim @size + 3 * duration + 64 <= @bytes.size and @bodies() == (old self).bodies()

  needed = @size + 3 * duration + 64
  if @bytes.size < needed { @bytes.grow_to(needed + 1024, 0) }
}
