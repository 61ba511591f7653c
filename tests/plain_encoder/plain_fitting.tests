// The plain version of gait/fitting.stet, which explains it. The two must give the same answers.

import ../../codec/span { max_duration }
import ../../codec/template {
  Fit, Template, knot_count, knot_units, max_knot, max_level, max_scale, point_count, unit_scale,
}

const probe_count = 64
const max_steps = 8
const damping = 0.5

const scale_unknown = knot_count
const level_unknown = knot_count + 1
const unknown_count = knot_count + 2

type Row = [F64; probe_count]

pub type Fitter { pub readonly template: Template, weights: [[F32; probe_count]; unknown_count] }

pub fn Fitter.new(template: Template) -> Fitter {
  var weights = [[F32(0); probe_count]; unknown_count]
  for unknown, row in pseudo_inverse(slopes(template)) {
    for probe, weight in row { weights[unknown][probe] = F32(weight) }
  }

  Fitter { template, weights }
}

pub fn Fitter.fit(self, stride: [i16]) -> Fit {
  require 1 <= stride.size <= max_duration

  var fit = Fit(), errors = [F32(0); probe_count], predicted = List.filled(stride.size, i16(0))
  for _ in 0..max_steps {
    @template.predict(fit, edit predicted)
    for probe in 0..probe_count {
      at = (2 * probe + 1) * stride.size / (2 * probe_count)
      errors[probe] = F32(i32(stride[at]) - predicted[at])
    }

    scale = moved(fit.scale(), dot(@weights[scale_unknown], errors), 0, max_scale)
    level = moved(fit.level(), dot(@weights[level_unknown], errors), -max_level, max_level)

    steepness = F32(max(scale, unit_scale / 4)) / F32(unit_scale)
    var knots = fit.knots(), largest_move = (scale - fit.scale()).abs()
    for k, edit knot in knots {
      knot = moved(knot, dot(@weights[k], errors) / steepness, -max_knot, max_knot)
      largest_move = max(largest_move, (knot - fit.knots()[k]).abs())
    }

    fit = Fit(knots, scale, level)
    if largest_move <= 3 { break }
  }

  fit
}

fn moved(value: i32, change: F32, low: i32, high: i32) -> i32 {
  require low <= high

  i32((F32(value) + change).round_half_even().to_int_clamped(low, high))
}

fn dot(a: [F32; probe_count], b: [F32; probe_count]) -> F32 {
  var sums = [F32(0); 8]
  for at in 0..probe_count by 8 {
    for k in 0..8 { sums[k] += a[at + k] * b[at + k] }
  }

  ((sums[0] + sums[4]) + (sums[2] + sums[6])) + ((sums[1] + sums[5]) + (sums[3] + sums[7]))
}

fn slopes(template: Template) -> [Row; unknown_count] {
  var rows = [[0.0; probe_count]; unknown_count]
  for probe in 0..probe_count {
    point = (2 * probe + 1) * point_count / (2 * probe_count)
    rise = F64(template.points[(point + 1) % point_count]) - F64(template.points[point - 1])
    slope = rise / 2.0 * F64(point_count) / F64(knot_units)
    quarters = F64(point * (knot_count - 1)) / F64(point_count)
    for k in 0..knot_count {
      rows[k][probe] = slope * max(1.0 - (quarters - F64(k)).abs(), 0.0)
    }

    rows[scale_unknown][probe] = F64(template.points[point]) / F64(unit_scale)
    rows[level_unknown][probe] = 1.0
  }

  rows
}

fn pseudo_inverse(take rows: [Row; unknown_count]) -> [Row; unknown_count] {
  var normal = [[0.0; unknown_count]; unknown_count]
  for i in 0..unknown_count {
    for j in 0..unknown_count {
      for probe in 0..probe_count { normal[i][j] += rows[i][probe] * rows[j][probe] }
    }

    normal[i][i] += damping
  }

  for pivot in 0..unknown_count {
    for i in 0..unknown_count {
      if i == pivot { continue }
      factor = normal[i][pivot] / normal[pivot][pivot]
      for j in 0..unknown_count { normal[i][j] -= factor * normal[pivot][j] }
      for probe in 0..probe_count { rows[i][probe] -= factor * rows[pivot][probe] }
    }
  }

  for i in 0..unknown_count {
    for edit weight in rows[i] { weight /= normal[i][i] }
  }

  rows
}
