// Finds the knots, scale and level that bring a template closest to a stride, by least squares.
//
// It takes Gauss-Newton steps, but always with the slopes of the unstretched template. So the
// equations are solved once for a leg, and a step is only seven dot products. A poor fit costs
// bytes and never accuracy, since the corrections are found afterward.

import cpu/simd
import ../codec/span { max_duration }
import ../codec/template {
  Fit, Template, Time, knot_count, knot_units, lanes, max_knot, max_level, max_scale, point_count,
  time_step, unit_scale,
}

// A stride is fitted on this many of its samples, however long it is.
const probe_count = 64
const max_steps = 8
const damping = 0.5

// The unknowns are the knots, and then these two.
const scale_unknown = knot_count
const level_unknown = knot_count + 1
const unknown_count = knot_count + 2

type Row = [F64; probe_count]

pub type Fitter {
  pub readonly template: Template,

  // How far to move each unknown for an error of 1 at each probe.
  weights: [[F32; probe_count]; unknown_count],
}

pub fn Fitter.new(template: Template) -> Fitter {
  var weights = [[F32(0); probe_count]; unknown_count]
  for unknown, row in pseudo_inverse(slopes(template)) {
    for probe, weight in row { weights[unknown][probe] = F32(weight) }
  }

  Fitter { template, weights }
}

pub simd fn Fitter.fit(self, stride: [i16]) -> Fit {
  require 1 <= stride.size <= max_duration

  simd.enable_gathers()
  step = time_step(stride.size)
  var times: [Time; probe_count] = [0; probe_count], targets = [i32(0); probe_count]
  for probe in 0..probe_count {
    at = (2 * probe + 1) * stride.size / (2 * probe_count)
    (times[probe], targets[probe]) = (i32(at) * step, i32(stride[at]))
  }

  var fit = Fit {}, errors = [F32(0); probe_count]
  for _ in 0..max_steps {
    for start in 0..probe_count by lanes {
      var block: [Time; lanes] = [0; lanes]
      for k in 0..lanes { block[k] = times[start + k] }
      angles = @template.angles_at(fit, block)
      for k in 0..lanes { errors[start + k] = F32(targets[start + k] - angles[k]) }
    }

    before = fit
    fit.scale = moved(fit.scale, dot(@weights[scale_unknown], errors), 0, max_scale)
    fit.level = moved(fit.level, dot(@weights[level_unknown], errors), -max_level, max_level)

    // A bigger stride has steeper slopes, so its knots have less far to move.
    steepness = F32(max(fit.scale, unit_scale / 4)) / F32(unit_scale)
    var largest_move = (fit.scale - before.scale).abs()
    for k, edit knot in fit.knots {
      knot = moved(knot, dot(@weights[k], errors) / steepness, -max_knot, max_knot)
      largest_move = max(largest_move, (knot - before.knots[k]).abs())
    }

    // Each step is a small part of the last, so the next would round to nothing.
    if largest_move <= 3 { break }
  }

  fit
}

// Stops at the end of the format's range.
inline fn moved(value: i32, change: F32, low: i32, high: i32) -> i32 {
  require low <= high
  claim low <= result <= high

  i32((F32(value) + change).round_half_even().to_int_clamped(low, high))
}

inline fn dot(a: [F32; probe_count], b: [F32; probe_count]) -> F32 {
  var sums = [F32(0); 8]
  for at in 0..probe_count by 8 {
    for k in 0..8 { sums[k] += a[at + k] * b[at + k] }
  }

  ((sums[0] + sums[4]) + (sums[2] + sums[6])) + ((sums[1] + sums[5]) + (sums[3] + sums[7]))
}

// How much the prediction at each probe changes when each unknown goes up by 1.
fn slopes(template: Template) -> [Row; unknown_count] {
  var rows = [[0.0; probe_count]; unknown_count]
  for probe in 0..probe_count {
    point = (2 * probe + 1) * point_count / (2 * probe_count)
    rise = F64(template.points[(point + 1) % point_count]) - F64(template.points[point - 1])
    slope = rise / 2.0 * F64(point_count) / F64(knot_units)
    quarters = F64(point * (knot_count - 1)) / F64(point_count)
    for k in 0..knot_count {
      rows[k][probe] = slope * max(1.0 - (quarters - F64(k)).abs(), 0.0)
    }

    rows[scale_unknown][probe] = F64(template.points[point]) / F64(unit_scale)
    rows[level_unknown][probe] = 1.0
  }

  rows
}

// Solves the normal equations by Gauss-Jordan elimination. The damping makes them positive
// definite, so there's no need to pivot, and a knot on a flat part of the template stays put.
fn pseudo_inverse(take rows: [Row; unknown_count]) -> [Row; unknown_count] {
  var normal = [[0.0; unknown_count]; unknown_count]
  for i in 0..unknown_count {
    for j in 0..unknown_count {
      for probe in 0..probe_count { normal[i][j] += rows[i][probe] * rows[j][probe] }
    }

    normal[i][i] += damping
  }

  for pivot in 0..unknown_count {
    for i in 0..unknown_count {
      if i == pivot { continue }
      factor = normal[i][pivot] / normal[pivot][pivot]
      for j in 0..unknown_count { normal[i][j] -= factor * normal[pivot][j] }
      for probe in 0..probe_count { rows[i][probe] -= factor * rows[pivot][probe] }
    }
  }

  for i in 0..unknown_count {
    for edit weight in rows[i] { weight /= normal[i][i] }
  }

  rows
}
