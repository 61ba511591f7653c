// A leg's typical stride, and how it's stretched over one step. "Templates" in FORMAT.md has the
// arithmetic, which is all in integers so that every machine plays the same samples.

import cpu/simd
import ./damage { Damaged }
import ./numbers { from_zigzag, put_number, read_number, zigzag }
import ./span { SpanSize }

pub const point_count = 128
pub const template_bytes = 2 + 2 * point_count

// How many samples are predicted at once.
pub const lanes = 16

pub const knot_count = 5
pub const knot_units = 2048  // In a whole stride.
pub const max_knot = 255     // Knots are 512 units apart, so the template never runs backward.
pub const unit_scale = 256
pub const max_scale = 1023
pub const max_level = 65_535

pub type Knot = i32 where -max_knot <= it <= max_knot
pub type Scale = i32 where 0 <= it <= max_scale
pub type Level = i32 where -max_level <= it <= max_level

pub data Fit { knots: [Knot; knot_count] = [0; knot_count], scale: Scale = 256, level: Level = 0 }

// How much of a stride has passed, out of 2^30.
pub type Time = i32 where 0 <= it < 1 << 30

// A place in the template. Its points are 2^16 apart, and it repeats.
pub type Phase = i32 where -(1 << 24) <= it <= 1 << 24

pub type Template {
  pub readonly center: i16,
  pub readonly points: [i16; point_count],

  // Each point with the next in its high half, so that one load fetches both.
  pairs: [i32; point_count],
}

pub fn Template.new(center: i16, points: [i16; point_count]) -> Template {
  var pairs = [i32(0); point_count]
  for i in 0..point_count {
    pairs[i] = i32(Int(points[(i + 1) % point_count]) * 65_536 + Int(u16.wrap(points[i])))
  }

  Template { center, points, pairs }
}

pub fn time_step(duration: SpanSize) -> i32 { i32((1 << 30) / duration) }

pub fn Fit.phase_at(self, time: Time) -> Phase {
  quarter = Int(time >> 28)
  phase_between(@knots[quarter], @knots[quarter + 1], time)
}

inline fn phase_between(before: Knot, after: Knot, time: Time) -> Phase {
  (time >> 7) + before * 4096 + (after - before) * ((time >> 16) & 4095)
}

// Predicts the angles at several times, one in each lane of a vector.
pub inline fn Template.angles_at(self, fit: Fit, times: [Time; lanes]) -> [i32; lanes] {
  var phases: [Phase; lanes] = [0; lanes], pairs = [i32(0); lanes], angles = [i32(0); lanes]
  [a, b, c, d, e] = fit.knots
  (befores, afters) = ([a, b, c, d], [b, c, d, e])
  for k in 0..lanes {
    quarter = Int(times[k] >> 28)
    phases[k] = phase_between(befores[quarter], afters[quarter], times[k])
  }

  for k in 0..lanes {
    pairs[k] = @pairs[Int((phases[k] >> 16) & (point_count - 1))]
  }

  for k in 0..lanes {
    (before, after) = (i32(i16.wrap(pairs[k])), pairs[k] >> 16)
    shape = before + (((after - before) * ((phases[k] >> 4) & 4095) + 2048) >> 12)
    angles[k] = (i32(@center) + fit.level + ((shape * fit.scale + 128) >> 8)).clamp(-32_768, 32_767)
  }

  angles
}

// Fills `out` with the prediction for a stride of that many samples.
pub simd fn Template.predict(self, fit: Fit, edit out: [i16]) {
  require 1 <= out.size <= 1 << 16

  simd.enable_gathers()
  step = time_step(out.size)
  if out.size < lanes {
    angles = @angles_at(fit, times_from(0, step))
    for i in 0..out.size { out[i] = i16.wrap(angles[i]) }
    return
  }

  for block in 0..out.size by lanes {
    start = min(block, out.size - lanes)  // The last block overlaps the one before it.
    angles = @angles_at(fit, times_from(start, step))
    for k in 0..lanes { out[start + k] = i16.wrap(angles[k]) }
  }
}

// A lane that's past the end of the stride wraps around to its start.
inline fn times_from(start: Size, step: i32) -> [Time; lanes] {
  var times: [Time; lanes] = [0; lanes]
  for k in 0..lanes {
    times[k] = (i32.wrap(start) *% step +% i32(k) *% step) & ((1 << 30) - 1)
  }

  times
}

pub fn Template.write(self, edit out: List<u8>) {
  out.put_le16(u16.wrap(@center))
  for point in @points { out.put_le16(u16.wrap(point)) }
}

pub fn read_template(bytes: [u8], edit at: Int) -> Template fails Damaged {
  if at < 0 or at > bytes.size - template_bytes { fail :malformed }
  var points = [i16(0); point_count]
  for i in 0..point_count { points[i] = i16.wrap(bytes.load_le16(at + 2 + 2 * i)) }
  center = i16.wrap(bytes.load_le16(at))
  at += template_bytes
  Template(center, points)
}

pub fn Fit.write(self, edit out: List<u8>) {
  for knot in @knots { put_number(edit out, zigzag(knot)) }
  put_number(edit out, zigzag(@scale - unit_scale))
  put_number(edit out, zigzag(@level))
}

pub fn read_fit(bytes: [u8], edit at: Int) -> Fit fails Damaged {
  claim if succeeds { 0 <= at <= bytes.size }

  var fit = Fit {}
  for edit knot in fit.knots {
    knot = i32(from_zigzag(read_number(bytes, edit at, 2 * max_knot)))
  }

  scale = unit_scale + from_zigzag(read_number(bytes, edit at, 2 * (max_scale - unit_scale)))
  if scale < 0 { fail :malformed }
  fit.scale = i32(scale)
  fit.level = i32(from_zigzag(read_number(bytes, edit at, 2 * max_level)))
  fit
}
