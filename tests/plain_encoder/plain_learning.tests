// The plain version of gait/learning.stet, which explains it. The two must give the same answers.

import ../../codec/span { Span }
import ../../codec/template { Fit, Template, point_count, time_step, unit_scale }
import ./plain_fitting { Fitter }

const max_examples = 128
const rounds = 3

pub fn learn_template(samples: [i16], spans: [Span]) -> Template? {
  strides = spans.filter(span => span.is_stride())
  if strides.is_empty() { return none }
  count = min(strides.size, max_examples)
  var examples = List<[i16]>()
  for i in 0..count {
    stride = strides[i * strides.size / count]
    examples.push(samples[stride.start..stride.end()])
  }

  var template = median_stride(examples)
  for _ in 0..rounds { template = sharpened(template, examples) }
  template
}

fn median_stride(examples: [[i16]]) -> Template {
  means = examples.map(stride => stride.sum(sample => Int(sample)) / stride.size)
  var points = [0.0; point_count], column = List.filled(examples.size, 0)
  for point in 0..point_count {
    for i, stride in examples { column[i] = resampled(stride, point) - means[i] }
    points[point] = F64(median(edit column))
  }

  Template(i16(means.sum() / means.size), rounded(points))
}

fn resampled(stride: [i16], point: Size) -> Int {
  (at, part) = (point * stride.size / point_count, point * stride.size % point_count)
  (before, after) = (Int(stride[at]), Int(stride[(at + 1) % stride.size]))
  before + (after - before) * part / point_count
}

type Misfit { fit: Fit, errors: List<Int>, mean_error: Int }

fn sharpened(template: Template, examples: [[i16]]) -> Template {
  fitter = Fitter(template)
  misfits = examples.map(stride => misfit_of(fitter, stride))
  var mean_errors = misfits.map(misfit => misfit.mean_error)
  usual_error = median(edit mean_errors)

  var pulls = [0.0; point_count], weights = [0.0; point_count]
  for misfit in misfits {
    if 2 * misfit.mean_error > 3 * usual_error { continue }
    scale = F64(misfit.fit.scale()) / F64(unit_scale)
    step = time_step(misfit.errors.size)
    for i, error in misfit.errors {
      phase = Int(misfit.fit.phase_at(i32(i) * step))
      part = F64(phase & 65_535) / 65_536.0
      for (offset, share) in [(0, 1.0 - part), (1, part)] {
        point = ((phase >> 16) + offset) & (point_count - 1)
        pulls[point] += share * scale * F64(error)
        weights[point] += share * scale * scale
      }
    }
  }

  var points = [0.0; point_count]
  for i in 0..point_count {
    points[i] = F64(template.points[i]) + pulls[i] / (weights[i] + 0.5)
  }

  Template(template.center, rounded(points))
}

fn misfit_of(fitter: Fitter, stride: [i16]) -> Misfit {
  fit = fitter.fit(stride)
  var predicted = List.filled(stride.size, i16(0))
  fitter.template.predict(fit, edit predicted)
  errors = List.filled_by(stride.size, i => Int(stride[i]) - predicted[i])
  Misfit { fit, mean_error: errors.sum(error => error.abs()).ceil_div(errors.size), errors }
}

fn rounded(points: [F64; point_count]) -> [i16; point_count] {
  var whole = [i16(0); point_count]
  for i, point in points {
    whole[i] = i16(point.round().to_int_clamped(-32_768, 32_767))
  }

  whole
}

fn median(edit values: [Int]) -> Int {
  require values.size > 0

  values.sort()
  values[values.size / 2]
}
