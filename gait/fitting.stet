// Finds the knots, scale and level that bring a template closest to a stride, by least squares.
//
// It takes Gauss-Newton steps, but always with the slopes of the unstretched template. So the
// equations are solved once for a joint, and a step is only seven dot products. A poor fit costs
// bytes and never accuracy, since the corrections are found afterward.

import masks
import cpu/simd
import cpu/simd512
import ../codec/rows { Row, folded, halves, load, pair_products, row, row_size, store }
import ../codec/span { Span, SpanSize, are_within }
import ../codec/template {
  Fit, Level, Template, Time, Times, knot_count, knot_units, lanes, level_lane, max_level,
  max_scale, point_count, scale_lane, time_step, unit_scale,
}

// A stride is fitted on this many of its samples, however long it is.
const probe_count = 64
const max_steps = 8
const damping = 0.5

// The unknowns are the knots, the scale and the level.
const unknown_count = knot_count + 2

type Slopes = [F64; probe_count]

// A batch takes each step together, so that the processor always has another stride to work on.
const batch_size = 32

pub type Fitter {
  pub readonly template: Template,

  // How far to move each unknown for an error of 1 at each probe. A vector has eight probes of one
  // unknown, and then the same probes of the next.
  weights: [[[F32; lanes]; 4]; probe_count / 8],
}

pub fn Fitter.new(template: Template) -> Fitter {
  var weights = [[[F32(0); lanes]; 4]; probe_count / 8]
  for unknown, by_probe in pseudo_inverse(slopes(template)) {
    for probe, weight in by_probe {
      weights[probe / 8][unknown / 2][unknown % 2 * 8 + probe % 8] = F32(weight)
    }
  }

  Fitter { template, weights }
}

// Something for each probe. A row has 16 of them in its even lanes, and the next 16 in its odd
// ones.
type ProbeRows = [Row; 2]
type ProbeTimes = [[Time; lanes]; 4]

// What all strides of one duration have in common.
type Probes {
  duration: Size = 0,
  times: ProbeTimes = [[0; lanes]; 4],

  // Which samples they are, counting from the stride's start in one row and its middle in the
  // other.
  places: [[u16; row_size]; 2] = [[0; row_size]; 2],
  unstretched: ProbeRows = [[0; row_size]; 2],
}

// Whether every probe is one of the stride's own samples.
spec fn Probes.are_inside(self) -> Bool {
  opaque
  @duration == 0 or every half in 0..2 {
    every k in 0..row_size { half * (@duration / 2) + @places[half][k] < @duration }
  }
}

// A stride that's being fitted.
type Trial {
  times: ProbeTimes = [[0; lanes]; 4],
  targets: [[Angle; lanes]; 4] = [[0; lanes]; 4],
  errors: [F32; probe_count] = [0.0; probe_count],
  moves: [F32; 8] = [0.0; 8],
  fit: Fit = Fit(),
}

type Angle = i32 where -32_768 <= it <= 32_767
type Slot = Int where 0 <= it < batch_size

// Returns a fit for each span. A stretch's means nothing.
pub simd fn Fitter.fit_all(self, samples: [i16], spans: [Span]) -> List<Fit> {
  proved require are_within(spans, samples.size)
  claim result.size == spans.size
  claim never panics
  claim terminates

  simd512.enable()
  var fits = List<Fit>(), recent = [Probes {}; 32]
  var trials = [Trial {}; batch_size]
  fits.reserve(spans.size)
  for first in 0..spans.size by batch_size {
    invariant fits.size == min(first, spans.size)
    invariant every probes in recent { probes.are_inside() }

    batch = spans[first..min(first + batch_size, spans.size)]
    var unsettled: u32 = 0, fetched = batch[batch.size - 1].end()
    for slot, span in batch {
      invariant every each in recent { each.are_inside() }

      if not span.is_stride() { continue }
      edit probes = recent[span.duration % 32]
      if probes.duration != span.duration { @place_probes(edit probes, span.duration) }
      trials[slot].start(probes, samples[span.start..])
      unsettled |= u32(1) << slot
    }

    for _ in 0..max_steps {
      each_slot(unsettled, slot => {
        store(edit trials[slot].moves, 0, @moves_for(trials[slot].errors))

        // The next batch's samples are fetched from memory in the meantime.
        samples.prefetch(fetched)
        samples.prefetch(fetched + row_size)
        fetched += 2 * row_size
      })

      unsettled = take_steps(edit trials, unsettled)
      if unsettled == 0 { break }
      each_slot(
        unsettled,
        slot => trials[slot].measure(@angles_at(trials[slot].fit, trials[slot].times)),
      )
    }

    for trial in trials[..batch.size] { fits.push(trial.fit) }
  }

  fits
}

inline fn each_slot(slots: u32, visit: fn(Slot)) {
  var left = slots
  while left != 0 {
    visit(left.trailing_zeros())
    left &= left - 1
  }
}

inline fn Fitter.place_probes(self, edit probes: Probes, duration: SpanSize) {
  claim probes.duration == duration and probes.are_inside()

  step = time_step(duration)
  probes.duration = duration
  for half in 0..2 {
    (even, odd) = (places_of(2 * half, duration), places_of(2 * half + 1, duration))
    for k in 0..lanes { probes.times[2 * half][k] = even[k] * step }
    for k in 0..lanes { probes.times[2 * half + 1][k] = odd[k] * step }
    probes.places[half] = in_turn(even, odd, i32(half * (duration / 2)))
  }

  probes.unstretched = @angles_at(Fit(), probes.times)
}

inline fn in_turn(even: [i32; lanes], odd: [i32; lanes], skipped: i32) -> [u16; row_size] {
  proved require every k in 0..lanes {
    0 <= skipped <= min(even[k], odd[k]) and max(even[k], odd[k]) < 65_536
  }

  claim every k in 0..row_size {
    skipped + result[k] == if k % 2 == 0 { even[k / 2] } else { odd[k / 2] }
  }

  both = halves(row(k => u32(even[k] - skipped) | (u32(odd[k] - skipped) << 16)))
  prove every k in 0..lanes {
    u16.wrap(both[2 * k]) == even[k] - skipped and u16.wrap(both[2 * k + 1]) == odd[k] - skipped
  }

  row(k => u16.wrap(both[k]))
}

inline fn places_of(block: Size, duration: SpanSize) -> [i32; lanes] {
  require block < 4
  claim every k in 0..lanes { block / 2 * (duration / 2) <= result[k] < duration }

  row(k => i32(2 * (block * lanes + k) + 1) * i32(duration) / (2 * probe_count))
}

inline fn Fitter.angles_at(self, fit: Fit, times: ProbeTimes) -> ProbeRows {
  if not @template.is_narrow_for(fit) { return @wide_angles_at(fit, times) }
  narrow = @template.narrow_fit(fit)
  [
    @template.narrow_angles_at(narrow, unsigned(times[0]), unsigned(times[1])),
    @template.narrow_angles_at(narrow, unsigned(times[2]), unsigned(times[3])),
  ]
}

inline fn unsigned(times: [Time; lanes]) -> Times { row(k => u32(times[k])) }

simd fn Fitter.wide_angles_at(self, fit: Fit, times: ProbeTimes) -> ProbeRows {
  simd.enable_gathers()
  var angles = [[i16(0); row_size]; 2]
  for half in 0..2 {
    even = @template.angles_at(fit, times[2 * half])
    odd = @template.angles_at(fit, times[2 * half + 1])
    angles[half] = halves(row(k => u32.wrap((even[k] & 0xffff) | (odd[k] <<% 16))))
  }

  angles
}

// `samples` begins with the stride, and goes on to the end of the joint.
inline fn Trial.start(edit self, probes: Probes, samples: [i16]) {
  proved require probes.are_inside(), 1 <= probes.duration <= samples.size
  claim never panics

  proof unfold probes.are_inside()

  for block in 0..4 { @times[block] = probes.times[block] }
  @fit = Fit()
  for half in 0..2 {
    targets =
      pick(samples[half * (probes.duration / 2)..], probes.places[half], probes.duration / 2)
    for side in 0..2 {
      angles = lanes_on(side, targets)
      for k in 0..lanes { @targets[2 * half + side][k] = angles[k] }
    }
  }

  @measure(probes.unstretched)
}

// No place is past `last`. Picking from among 64 samples is a shuffle.
inline fn pick(samples: [i16], places: [u16; row_size], last: Size) -> Row {
  proved require every k in 0..row_size { places[k] < samples.size }
  claim never panics

  if last >= 128 or samples.size < 128 { return row(k => samples[Int(places[k])]) }
  near: [i16; 64] = load(samples, 0)
  from_near: Row = row(k => near[Int(places[k] & 63)])
  if last < 64 { return from_near }
  far: [i16; 64] = load(samples, 64)
  from_far: Row = row(k => far[Int(places[k] & 63)])
  row(k => if places[k] < 64 { from_near[k] } else { from_far[k] })
}

inline fn Trial.measure(edit self, angles: ProbeRows) {
  for half in 0..2 {
    for side in 0..2 {
      (block, guesses) = (2 * half + side, lanes_on(side, angles[half]))
      for k in 0..lanes {
        @errors[block * lanes + k] = F32(@targets[block][k] - guesses[k])
      }
    }
  }
}

// Widens a row's even lanes if `side` is 0, or else its odd ones.
inline fn lanes_on(side: Int, angles: Row) -> [Angle; lanes] {
  picked: Row = row(k => i16(Int(k % 2 == side)))
  wide = pair_products(angles, picked)
  row(k => wide[k])
}

// Each unknown's dot product. The order of the additions decides how a fit is rounded.
inline fn Fitter.moves_for(self, errors: [F32; probe_count]) -> [F32; 8] {
  var sums = [[F32(0); lanes]; 4]
  for block in 0..probe_count / 8 {
    twice: [F32; lanes] = row(k => errors[8 * block + k % 8])
    for pair in 0..4 {
      products: [F32; lanes] = row(k => @weights[block][pair][k] * twice[k])
      sums[pair] = if block == 0 { products } else { row(k => sums[pair][k] + products[k]) }
    }
  }

  twos = folded(folded(sums[0], sums[1], 4, add), folded(sums[2], sums[3], 4, add), 2, add)
  ones = folded(twos, twos, 1, add)
  row(k => ones[k])
}

inline fn add(a: F32, b: F32) -> F32 { a + b }

// Moves two fits at a time, one in each half of a vector. Returns those that need another step.
inline fn take_steps(edit trials: [Trial; batch_size], slots: u32) -> u32 {
  var left = slots, unsettled: u32 = 0
  while left != 0 {
    (first, last) = (left.trailing_zeros(), left.bit_width() - 1)
    before = side_by_side(trials[first].fit.numbers, trials[last].fit.numbers)
    moves = side_by_side(trials[first].moves, trials[last].moves)

    // A bigger stride has steeper slopes, so its knots have less far to move.
    scales: [i32; lanes] = row(k => moved(before[k], moves[k], unit_scale / 4, max_scale))
    steepness: [i32; lanes] =
      row(k => if k % 8 < knot_count { scales[k - k % 8 + scale_lane] } else { unit_scale })
    changes: [F32; lanes] = row(k => moves[k] / (F32(steepness[k]) / F32(unit_scale)))
    wanted: [Level; lanes] = row(k => moved(before[k], changes[k], -max_level, max_level))
    (first_fit, last_fit) = (Fit.nearest(row(k => wanted[k])), Fit.nearest(row(k => wanted[k + 8])))
    trials[first].fit = first_fit
    trials[last].fit = last_fit

    // Each step is a small part of the last, so after a move of 3 the next would round to nothing.
    after = side_by_side(first_fit.numbers, last_fit.numbers)
    far = masks.bitmask_x16(k => (after[k] - before[k]).abs() > 3)
    unsettled |= u32(Int(far % (1 << level_lane) != 0)) << first
    unsettled |= u32(Int((far >> 8) % (1 << level_lane) != 0)) << last
    left &= (left - 1) & ~(u32(1) << last)
  }

  unsettled
}

inline fn side_by_side<T: Plain>(a: [T; 8], b: [T; 8]) -> [T; lanes] {
  low: [T; 8] = load(a, 0)
  high: [T; 8] = load(b, 0)
  row(k => if k < 8 { low[k] } else { high[k - 8] })
}

inline fn moved(value: i32, change: F32, low: i32, high: i32) -> i32 {
  require low <= high
  claim low <= result <= high

  i32((F32(value) + change).round_half_even().to_int_clamped(low, high))
}

// How much the prediction at each probe changes when each unknown goes up by 1.
fn slopes(template: Template) -> [Slopes; unknown_count] {
  var rows = [[0.0; probe_count]; unknown_count]
  for probe in 0..probe_count {
    point = (2 * probe + 1) * point_count / (2 * probe_count)
    rise = F64(template.points[(point + 1) % point_count]) - F64(template.points[point - 1])
    slope = rise / 2.0 * F64(point_count) / F64(knot_units)
    quarters = F64(point * (knot_count - 1)) / F64(point_count)
    for k in 0..knot_count {
      rows[k][probe] = slope * max(1.0 - (quarters - F64(k)).abs(), 0.0)
    }

    rows[scale_lane][probe] = F64(template.points[point]) / F64(unit_scale)
    rows[level_lane][probe] = 1.0
  }

  rows
}

// Solves the normal equations by Gauss-Jordan elimination. The damping makes them positive
// definite, so there's no need to pivot, and a knot on a flat part of the template stays put.
fn pseudo_inverse(take rows: [Slopes; unknown_count]) -> [Slopes; unknown_count] {
  var normal = [[0.0; unknown_count]; unknown_count]
  for i in 0..unknown_count {
    for j in 0..unknown_count {
      for probe in 0..probe_count { normal[i][j] += rows[i][probe] * rows[j][probe] }
    }

    normal[i][i] += damping
  }

  for pivot in 0..unknown_count {
    for i in 0..unknown_count {
      if i == pivot { continue }
      factor = normal[i][pivot] / normal[pivot][pivot]
      for j in 0..unknown_count { normal[i][j] -= factor * normal[pivot][j] }
      for probe in 0..probe_count { rows[i][probe] -= factor * rows[pivot][probe] }
    }
  }

  for i in 0..unknown_count {
    for edit weight in rows[i] { weight /= normal[i][i] }
  }

  rows
}
