// Learns a leg's typical stride from a few of its strides, taken evenly from the whole session.

import ../codec/span { Span }
import ../codec/template { Fit, Template, point_count, time_step, unit_scale }
import ./fitting { Fitter }

// With this many, the template has under a tenth of the sensor's noise.
const max_examples = 128
const rounds = 3

// Returns none if there are no strides.
pub fn learn_template(samples: [i16], spans: [Span]) -> Template? {
  strides = spans.filter(span => span.is_stride())
  if strides.is_empty() { return none }
  count = min(strides.size, max_examples)
  examples = List.filled_by(count, i => strides[i * strides.size / count])
  var template = median_stride(examples.map(stride => samples[stride.start..stride.end()]))
  for _ in 0..rounds { template = sharpened(template, samples, examples) }
  template
}

// A first guess, which a few stumbles can't spoil. It's a little blurred, since the strides don't
// all reach the same point at the same time.
fn median_stride(examples: [[i16]]) -> Template {
  means = examples.map(stride => stride.sum(sample => Int(sample)) / stride.size)
  var points = [0.0; point_count], column = List.filled(examples.size, 0)
  for point in 0..point_count {
    for i, stride in examples { column[i] = resampled(stride, point) - means[i] }
    points[point] = F64(median(edit column))
  }

  Template(i16(means.sum() / means.size), rounded(points))
}

fn resampled(stride: [i16], point: Size) -> Int {
  (at, part) = (point * stride.size / point_count, point * stride.size % point_count)
  (before, after) = (Int(stride[at]), Int(stride[(at + 1) % stride.size]))
  before + (after - before) * part / point_count
}

// How one stride differs from the template that has been fitted to it.
type Misfit { fit: Fit, errors: List<Int>, mean_error: Int }

// Lines each stride up with the template, and moves each point by the mean error around it.
fn sharpened(template: Template, samples: [i16], examples: [Span]) -> Template {
  misfits = misfits_of(template, samples, examples)
  var mean_errors = misfits.map(misfit => misfit.mean_error)
  usual_error = median(edit mean_errors)

  var pulls = [0.0; point_count], weights = [0.0; point_count]
  for misfit in misfits {
    if 2 * misfit.mean_error > 3 * usual_error { continue }  // This one isn't typical.
    scale = F64(misfit.fit.scale()) / F64(unit_scale)
    step = time_step(misfit.errors.size)
    for i, error in misfit.errors {
      phase = Int(misfit.fit.phase_at(i32(i) * step))
      part = F64(phase & 65_535) / 65_536.0
      for (offset, share) in [(0, 1.0 - part), (1, part)] {
        point = ((phase >> 16) + offset) & (point_count - 1)
        pulls[point] += share * scale * F64(error)
        weights[point] += share * scale * scale
      }
    }
  }

  // The added weight holds back a point that hardly any sample came near.
  var points = [0.0; point_count]
  for i in 0..point_count {
    points[i] = F64(template.points[i]) + pulls[i] / (weights[i] + 0.5)
  }

  Template(template.center, rounded(points))
}

fn misfits_of(template: Template, samples: [i16], strides: [Span]) -> List<Misfit> {
  fits = Fitter(template).fit_all(samples, strides)
  List.filled_by(
    strides.size,
    i => misfit_of(template, fits[i], samples[strides[i].start..strides[i].end()]),
  )
}

fn misfit_of(template: Template, fit: Fit, stride: [i16]) -> Misfit {
  var predicted = List.filled(stride.size, i16(0))
  template.predict(fit, edit predicted)
  errors = List.filled_by(stride.size, i => Int(stride[i]) - predicted[i])
  Misfit { fit, mean_error: errors.sum(error => error.abs()).ceil_div(errors.size), errors }
}

// A point that's too far from the center to store is left to the corrections.
fn rounded(points: [F64; point_count]) -> [i16; point_count] {
  var whole = [i16(0); point_count]
  for i, point in points {
    whole[i] = i16(point.round().to_int_clamped(-32_768, 32_767))
  }

  whole
}

fn median(edit values: [Int]) -> Int {
  require values.size > 0

  values.sort()
  values[values.size / 2]
}
