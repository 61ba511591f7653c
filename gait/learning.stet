// Learns a joint's typical stride from a few of its strides, taken evenly from the whole session.

import cpu/simd512
import ../codec/rows { row, row_size }
import ../codec/span { Span, are_within, max_duration }
import ../codec/template { Fit, Template, point_count, time_step, unit_scale }
import ./fitting { Fitter }

// With this many, the template has under a tenth of the sensor's noise.
const max_examples = 128
const rounds = 3

// Returns none if there are no strides.
pub fn learn_template(samples: [i16], spans: [Span]) -> Template? {
  proved require are_within(spans, samples.size)
  claim never panics
  claim terminates

  examples = choose_examples(spans)
  if examples.is_empty() { return none }
  var template = median_stride(examples.map(stride => samples[stride.start..stride.end()]))
  for _ in 0..rounds { template = sharpened(template, samples, examples) }
  template
}

fn choose_examples(spans: [Span]) -> List<Span> {
  claim result.size <= max_examples and every example in result { spans.has(example) }
  claim never panics

  stride_count = spans.count(span => span.is_stride())
  count = min(stride_count, max_examples)
  var examples = List<Span>(), passed = 0, next = 0
  for done, span in spans {
    invariant passed == spans[..done].count(each => each.is_stride())
    invariant examples.size < count or (examples.size == count and next == stride_count)

    if passed == next and span.is_stride() {
      examples.push(span)
      next = examples.size * stride_count / count
    }

    passed += Int(span.is_stride())
  }

  examples
}

// The difference between two angles.
type Error = i32 where -65_535 <= it <= 65_535

// A first guess, which a few stumbles can't spoil. It's a little blurred, since the strides don't
// all reach the same point at the same time.
simd fn median_stride(examples: [[i16]]) -> Template {
  proved require 1 <= examples.size <= max_examples
  proved require every stride in examples { 1 <= stride.size <= max_duration }
  claim never panics

  simd512.enable()
  means = examples.map(stride => mean_of(stride))
  shapes = List.filled_by(examples.size, i => resampled(examples[i], means[i]))

  // A median is the largest number that has at most half of them below it. That's found a bit at a
  // time, for all of the points at once.
  var medians = [i32(-65_536); point_count]
  for bit in reverse 0..17 {
    invariant every k in 0..point_count { medians[k] <= 65_536 * (17 - bit) }

    tries: [i32; point_count] = row(k => medians[k] + (i32(1) << bit))
    var below = [i32(0); point_count]
    for done, shape in shapes {
      invariant every k in 0..point_count { 0 <= below[k] <= done }

      below = row(k => below[k] + i32(Int(shape[k] < tries[k])))
    }

    medians = row(k => if below[k] <= i32(shapes.size / 2) { tries[k] } else { medians[k] })
  }

  Template(mean_of(means), rounded(row(k => F64(medians[k]))))
}

inline fn mean_of(angles: [i16]) -> i16 {
  require 1 <= angles.size <= max_duration
  claim never panics

  i16(angles.sum(angle => Int(angle)) / angles.size)
}

inline fn resampled(stride: [i16], mean: i16) -> [Error; point_count] {
  require 1 <= stride.size <= max_duration

  var shape: [Error; point_count] = [0; point_count]
  for point in 0..point_count {
    (at, part) = (point * stride.size / point_count, point * stride.size % point_count)
    (before, after) = (Int(stride[at]), Int(stride[if at + 1 < stride.size { at + 1 } else { 0 }]))
    shape[point] = i32(before + (after - before) * part / point_count - mean)
  }

  shape
}

// How one stride differs from the template that has been fitted to it.
type Misfit { fit: Fit, errors: List<Error>, mean_error: Int }
  claim 1 <= @errors.size <= max_duration, 0 <= @mean_error <= 65_535

// Lines each stride up with the template, and moves each point by the mean error around it.
simd fn sharpened(template: Template, samples: [i16], examples: [Span]) -> Template {
  proved require are_within(examples, samples.size), examples.size > 0
  claim never panics

  misfits = misfits_of(template, samples, examples)
  var mean_errors = misfits.map(misfit => misfit.mean_error)
  usual_error = median(edit mean_errors)

  // Each point has a pull and a weight.
  var sums = [[0.0; 2]; point_count]
  for misfit in misfits {
    if 2 * misfit.mean_error > 3 * usual_error { continue }  // This one isn't typical.
    scale = F64(misfit.fit.scale()) / F64(unit_scale)
    step = time_step(misfit.errors.size)

    // These products are exact, so only the order of the additions can change the template.
    for i, error in misfit.errors {
      phase = Int(misfit.fit.phase_at(i32(i) * step))
      (terms, late_share) = ([F64(error), scale], F64(phase & 65_535) * (scale / 65_536.0))
      for (offset, share) in [(0, scale - late_share), (1, late_share)] {
        edit sum = sums[((phase >> 16) + offset) & (point_count - 1)]
        for k in 0..2 { sum[k] += share * terms[k] }
      }
    }
  }

  // The added weight holds back a point that hardly any sample came near.
  var points = [0.0; point_count]
  for i in 0..point_count {
    points[i] = F64(template.points[i]) + sums[i][0] / (sums[i][1] + 0.5)
  }

  Template(template.center, rounded(points))
}

fn misfits_of(template: Template, samples: [i16], strides: [Span]) -> List<Misfit> {
  proved require are_within(strides, samples.size)
  claim result.size == strides.size
  claim never panics

  fits = Fitter(template).fit_all(samples, strides)
  List.filled_by(
    strides.size,
    i => misfit_of(template, fits[i], samples[strides[i].start..strides[i].end()]),
  )
}

simd fn misfit_of(template: Template, fit: Fit, stride: [i16]) -> Misfit {
  require 1 <= stride.size <= max_duration
  claim never panics

  var predicted = List.filled(stride.size + row_size, i16(0))
  template.predict_rows(fit, stride.size, edit predicted)
  errors = List<Error>.filled_by(stride.size, i => i32(stride[i]) - predicted[i])
  Misfit { fit, mean_error: errors.sum(error => Int(error.abs())).ceil_div(errors.size), errors }
}

// A point that's too far from the center to store is left to the corrections.
fn rounded(points: [F64; point_count]) -> [i16; point_count] {
  var whole = [i16(0); point_count]
  for i, point in points {
    whole[i] = i16(point.round().to_int_clamped(-32_768, 32_767))
  }

  whole
}

fn median(edit values: [Int]) -> Int {
  require values.size > 0

  values.sort()
  values[values.size / 2]
}
