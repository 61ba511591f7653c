// A joint's typical stride, and how it's stretched over one step. "Templates" in FORMAT.md has the
// arithmetic, which is all in integers so that every machine plays the same samples.

import cpu/simd
import cpu/simd512
import ../format/templates {
  fit_bytes, fit_codes, fit_in, fit_size, has_fit, is_fit, limited, phase_of, point_of,
  prediction_at, predictions, shape_at, template_at, template_to_bytes,
}
import ../format/varints {
  from_code, has_nth_number, number_bytes, numbers_end, short_number, short_numbers,
}
import ./damage { Damaged }
import ./numbers { from_zigzag, put_number, read_number, zigzag }
import ./rows { Row, halves, load, pair_products, row, row_size, store }
import ./span { SpanSize }

part proofs/template

pub const point_count = 128
pub const template_bytes = 2 + 2 * point_count

// How many samples are predicted at once.
pub const lanes = 16

pub const knot_count = 5
pub const knot_units = 2048  // In a whole stride.
pub const max_knot = 255     // Knots are 512 units apart, so the template never runs backward.
pub const unit_scale = 256
pub const max_scale = 1023
pub const max_level = 65_535

pub type Knot = i32 where -max_knot <= it <= max_knot
pub type Scale = i32 where 0 <= it <= max_scale
pub type Level = i32 where -max_level <= it <= max_level

// A fit is one vector, which has the knots, then these two, and then a 0.
pub const scale_lane = knot_count
pub const level_lane = knot_count + 1

pub type FitNumbers = [Level; 8]

const unstretched: FitNumbers = [0, 0, 0, 0, 0, unit_scale, 0, 0]
const lowest: FitNumbers = [-max_knot, -max_knot, -max_knot, -max_knot, -max_knot, 0, -max_level, 0]

const highest: FitNumbers = [
  max_knot,
  max_knot,
  max_knot,
  max_knot,
  max_knot,
  max_scale,
  max_level,
  0,
]

pub type Fit { pub readonly numbers: FitNumbers }
  where every k in 0..8 { lowest[k] <= numbers[k] <= highest[k] }

pub inline fn Fit.new(
  knots: [Knot; knot_count] = [0; knot_count],
  scale: Scale = unit_scale,
  level: Level = 0,
) -> Fit {
  [a, b, c, d, e] = knots
  Fit { numbers: [a, b, c, d, e, scale, level, 0] }
}

// Stops each number at the end of the format's range.
pub inline fn Fit.nearest(numbers: FitNumbers) -> Fit {
  var kept = numbers
  for k in 0..8 {
    invariant every j in 0..k { lowest[j] <= kept[j] <= highest[j] }

    kept[k] = min(max(numbers[k], lowest[k]), highest[k])
  }

  Fit { numbers: kept }
}

pub spec fn Fit.list(self) -> [Int] { @numbers[..7] }

pub inline fn Fit.knots(self) -> [Knot; knot_count] {
  [@numbers[0], @numbers[1], @numbers[2], @numbers[3], @numbers[4]]
}

pub inline fn Fit.scale(self) -> Scale { @numbers[scale_lane] }

pub inline fn Fit.level(self) -> Level { @numbers[level_lane] }

// How much of a stride has passed, out of 2^30.
pub type Time = i32 where 0 <= it <= last_time

const last_time = (1 << 30) - 1

// A place in the template. Its points are 2^16 apart, and it repeats.
pub type Phase = i32 where -(1 << 24) <= it <= 1 << 24

// The difference between two of these fits in 16 bits, and so does one that's doubled.
type NarrowPoint = i16 where -16_383 <= it <= 16_383

pub type Template {
  pub readonly center: i16,
  pub readonly points: [i16; point_count],

  // Each point with the next in its high half, so that one load fetches both.
  pairs: [i32; point_count],

  // If every point is narrow, these are the even ones and the odd ones.
  is_narrow: Bool,
  narrow_points: [[NarrowPoint; point_count / 2]; 2],
}
  claim every i in 0..point_count {
    i16.wrap(@pairs[i]) == @points[i] and @pairs[i] >> 16 == @points[(i + 1) % point_count]
  }
  claim if @is_narrow {
    every i in 0..point_count { @narrow_points[i % 2][i / 2] == @points[i] }
  }

pub spec fn Template.list(self) -> [i16] { [@center] + @points }

pub fn Template.new(center: i16, points: [i16; point_count]) -> Template {
  claim result.center == center and result.points == points

  var pairs = [i32(0); point_count]
  for i in 0..point_count {
    pairs[i] = i32(Int(points[(i + 1) % point_count]) * 65_536 + Int(u16.wrap(points[i])))
  }

  var is_narrow = true
  var narrow_points: [[NarrowPoint; point_count / 2]; 2] = [[0; point_count / 2]; 2]
  for i, point in points {
    invariant if is_narrow {
      every j in 0..i { narrow_points[j % 2][j / 2] == points[j] }
    }

    if NarrowPoint.of(point) is some(narrow) {
      narrow_points[i % 2][i / 2] = narrow
    } else {
      is_narrow = false
    }
  }

  Template { center, points, pairs, is_narrow, narrow_points }
}

pub fn time_step(duration: SpanSize) -> i32 { i32((1 << 30) / duration) }

pub fn Fit.phase_at(self, time: Time) -> Phase {
  quarter = Int(time >> 28)
  phase_between(@numbers[quarter], @numbers[quarter + 1], time)
}

inline fn phase_between(before: Knot, after: Knot, time: Time) -> Phase {
  (time >> 7) + before * 4096 + (after - before) * ((time >> 16) & 4095)
}

// Predicts the angles at several times, one in each lane of a vector.
pub inline fn Template.angles_at(self, fit: Fit, times: [Time; lanes]) -> [i32; lanes] {
  claim every k in 0..lanes { result[k] == prediction_at(@list(), fit.list(), times[k]) }

  var phases: [Phase; lanes] = [0; lanes], pairs = [i32(0); lanes], angles = [i32(0); lanes]
  [a, b, c, d, e] = fit.knots()
  (befores, afters) = ([a, b, c, d], [b, c, d, e])
  for k in 0..lanes {
    invariant every j in 0..k { phases[j] == phase_of(fit.list(), times[j]) }

    quarter = Int(times[k] >> 28)
    phases[k] = phase_between(befores[quarter], afters[quarter], times[k])
    prove phases[k] == phase_of(fit.list(), times[k]) by {
      unfold phase_of(fit.list(), times[k])
      cases quarter
    }
  }

  for k in 0..lanes {
    pairs[k] = @pairs[Int((phases[k] >> 16) & (point_count - 1))]
  }

  for k in 0..lanes {
    invariant every j in 0..k { angles[j] == prediction_at(@list(), fit.list(), times[j]) }

    (before, after) = (i32(i16.wrap(pairs[k])), pairs[k] >> 16)
    shape = before + (((after - before) * ((phases[k] >> 4) & 4095) + 2048) >> 12)
    prove before == point_of(@list(), phases[k] >> 16)
      and after == point_of(@list(), (phases[k] >> 16) + 1)
    prove shape == shape_at(@list(), phases[k]) by { unfold shape_at(@list(), phases[k]) }
    proof unfold prediction_at(@list(), fit.list(), times[k])
    angles[k] =
      (i32(@center) + fit.level() + ((shape * fit.scale() + 128) >> 8)).clamp(-32_768, 32_767)
  }

  angles
}

// Fills `out` with the prediction for a stride of that many samples.
pub simd fn Template.predict(self, fit: Fit, edit out: [i16]) {
  require 1 <= out.size <= 1 << 16
  claim out == predictions(@list(), fit.list(), out.size)

  simd.enable_gathers()
  step = time_step(out.size)
  spec wanted = predictions(@list(), fit.list(), out.size)
  if out.size < lanes {
    angles = @angles_at(fit, times_from(0, step))
    for i in 0..out.size { out[i] = i16.wrap(angles[i]) }
    return
  }

  for block in 0..out.size by lanes {
    invariant every i in 0..min(block, out.size) { out[i] == wanted[i] }

    start = min(block, out.size - lanes)  // The last block overlaps the one before it.
    angles = @angles_at(fit, times_from(start, step))
    prove every k in 0..lanes { angles[k] == wanted[start + k] }
    for k in 0..lanes { out[start + k] = i16.wrap(angles[k]) }
  }
}

// A lane that's past the end of the stride wraps around to its start.
inline fn times_from(start: Size, step: i32) -> [Time; lanes] {
  claim every k in 0..lanes {
    if start <= 1 << 16 and step >= 0 and (start + k) * step <= last_time {
      result[k] == (start + k) * step
    }
  }

  var times: [Time; lanes] = [0; lanes]
  for k in 0..lanes {
    times[k] = (i32.wrap(start) *% step +% i32(k) *% step) & last_time
  }

  times
}

// Whether the prediction can be worked out in 16-bit lanes, as it nearly always can.
pub inline fn Template.is_narrow_for(self, fit: Fit) -> Bool {
  @is_narrow and fit.scale() < 2 * unit_scale and -32_768 <= i32(@center) + fit.level() <= 32_767
}

// Times that may run on past the end of a stride, and then count from its start again.
pub type Times = [u32; lanes]

// A fit, laid out for vectors.
pub type NarrowFit {
  // Each quarter's first knot, with the distance to its second in the high half.
  quarters: [u32; lanes],

  // The scale less 1, in 32,768ths.
  gains: Row,
  levels: Row,
  original: ProofOnly<Fit>,
}

pub spec fn NarrowFit.stands_for(self, template: Template) -> Bool {
  fit = @original
  template.is_narrow_for(fit)
    and (every q in 0..4 {
      i16.wrap(@quarters[q]) == fit.numbers[q]
        and i16.wrap(@quarters[q] >> 16) == fit.numbers[q + 1] - fit.numbers[q]
    })
    and every k in 0..row_size {
      @gains[k] == (fit.scale() - unit_scale) * 128 and @levels[k] == template.center + fit.level()
    }
}

pub inline fn Template.narrow_fit(self, fit: Fit) -> NarrowFit {
  require @is_narrow_for(fit)
  claim result.stands_for(self) and result.original == fit

  numbers: FitNumbers = load(fit.numbers, 0)
  next: FitNumbers = row(k => numbers[(k + 1) % 8])
  pairs: [u32; 8] = row(k => side_by_side(numbers[k], next[k] - numbers[k]))
  NarrowFit {
    quarters: row(k => pairs[k % 4]),
    gains: [i16((fit.scale() - unit_scale) * 128); row_size],
    levels: [i16(i32(@center) + fit.level()); row_size],
    original: proof_only(fit),
  }
}

inline fn side_by_side(low: i32, high: i32) -> u32 {
  claim i16.wrap(result) == i16.wrap(low) and i16.wrap(result >> 16) == i16.wrap(high)

  u32.wrap((high <<% 16) | (low & 0xffff))
}

// Does the work of two calls of `angles_at`, one for the even lanes and one for the odd.
pub inline fn Template.narrow_angles_at(
  self,
  fit: NarrowFit,
  even_times: Times,
  odd_times: Times,
) -> Row {
  claim every k in 0..row_size {
    time = in_turn(even_times, odd_times, k)
    if fit.stands_for(self) and time <= last_time {
      result[k] == prediction_at(@list(), fit.original.list(), time)
    }
  }

  (even, odd) = (fit.phases_at(even_times), fit.phases_at(odd_times))
  (lows, highs) = halves_in_turn(even, odd)
  shapes = @narrow_shapes(lows, highs)
  angles = fit.scaled(shapes)
  prove every k in 0..row_size {
    time = in_turn(even_times, odd_times, k)
    if fit.stands_for(self) and time <= last_time {
      angles[k] == prediction_at(@list(), fit.original.list(), time)
    }
  } by {
    prove in_turn(even, odd, k) == fit.half_phase(in_turn(even_times, odd_times, k))
    narrow_lane_is_exact(self, fit, in_turn(even_times, odd_times, k), k)
  }

  angles
}

// The low half of each word, and its high half.
inline fn halves_in_turn(even_words: [u32; lanes], odd_words: [u32; lanes]) -> (Row, Row) {
  claim every k in 0..row_size {
    word = in_turn(even_words, odd_words, k)
    result.0[k] == i16.wrap(word) and result.1[k] == i16.wrap(word >> 16)
  }

  (even, odd) = (halves(even_words), halves(odd_words))
  (even_swapped, odd_swapped) = (swapped(even), swapped(odd))
  lows: Row = row(k => if k % 2 == 0 { even[k] } else { odd_swapped[k] })
  highs: Row = row(k => if k % 2 == 0 { even_swapped[k] } else { odd[k] })
  (lows, highs)
}

// A phase lies between an even point and an odd one, so each is found among only 64. The offset
// is from the even one, in 32,768ths of a point.
inline fn Template.narrow_shapes(self, lows: Row, odd_places: Row) -> [NarrowPoint; row_size] {
  claim every k in 0..row_size { result[k] == @narrow_shape(lows[k], odd_places[k]) }

  offsets: Row = row(k => lows[k] & -8)
  even_places: Row = row(k => odd_places[k] -% (offsets[k] >> 15))
  from = points_at(@narrow_points[0], even_places)
  to = points_at(@narrow_points[1], odd_places)
  row(k => between(from[k], to[k], offsets[k]))
}

inline fn NarrowFit.scaled(self, shapes: [NarrowPoint; row_size]) -> Row {
  claim every k in 0..row_size { result[k] == narrow_angle(shapes[k], @gains[k], @levels[k]) }

  scaled: Row = row(k => shapes[k] + fraction_of(shapes[k], @gains[k]))
  row(k => scaled[k].saturating_add(@levels[k]))
}

// These are halved, so that a pair of points takes 16 bits. They may wrap, as the template does.
inline fn NarrowFit.phases_at(self, times: Times) -> [u32; lanes] {
  claim every k in 0..lanes {
    if times[k] <= last_time { result[k] == @half_phase(times[k]) }
  }

  knots = halves(row(k => @quarters[Int(times[k] >> 28)]))
  parts = halves(row(k => (times[k] & 0x0fff_0000) | 4096))
  prove every k in 0..lanes {
    parts[2 * k] == 4096 and parts[2 * k + 1] == times[k] / 65_536 % 4096
  }

  leads = pair_products(knots, parts)
  prove every k in 0..lanes { leads[k] == @lead(times[k]) }
  row(k => ((times[k] >> 7) +% u32.wrap(leads[k])) >> 1)
}

inline fn swapped(pairs: Row) -> Row { row(k => pairs[k ^ 1]) }

inline fn points_at(points: [NarrowPoint; 64], places: Row) -> [NarrowPoint; row_size] {
  claim every k in 0..row_size { result[k] == points[Int(places[k]).floor_mod(64)] }

  early: [NarrowPoint; 32] = load(points, 0)
  late: [NarrowPoint; 32] = load(points, 32)
  row(k => if places[k] & 32 == 0 { early[Int(places[k] & 31)] } else { late[Int(places[k] & 31)] })
}

// The distance is made negative, since 32,768 has no other form in 16 bits.
inline fn between(from: NarrowPoint, to: NarrowPoint, offset: i16) -> NarrowPoint {
  from + fraction_of(from - to, min(offset, 0 -% offset))
}

inline fn fraction_of(whole: i16, fraction: i16) -> i16 {
  require whole > -32_768

  i16((i32(whole) * i32(fraction) + 16_384) >> 15)
}

// Predicts a stride as `predict` does, and may spoil the rest of its last row.
pub inline fn Template.predict_rows(self, fit: Fit, duration: SpanSize, edit out: [i16]) {
  require duration + row_size <= out.size
  claim out[..duration] == predictions(@list(), fit.list(), duration)

  simd512.enable()
  if not @is_narrow_for(fit) {
    @predict(fit, edit out[..duration])
    return
  }

  narrow = @narrow_fit(fit)
  step = u32(time_step(duration))
  var times: Times = row(k => u32(2 * k) *% step)
  spec wanted = predictions(@list(), fit.list(), duration)
  for at in 0..duration by row_size {
    invariant every k in 0..lanes { times[k] == time_at(at + 2 * k, step) }

    odd_times: Times = row(k => times[k] +% step)
    angles = @narrow_angles_at(narrow, times, odd_times)
    prove every k in 0..min(row_size, duration - at) { angles[k] == wanted[at + k] } by {
      prove in_turn(times, odd_times, k) == time_at(at + k, step)
      time_has_not_wrapped(at + k, duration, step)
    }

    store(edit out, at, angles)
    times = row(k => times[k] +% step *% row_size)
  }
}

// This is empty if there's no template.
pub spec fn list_of(template: Template?) -> [i16] {
  if template is some(known) { known.list() } else { [] }
}

pub fn Template.write(self, edit out: List<u8>) {
  claim out == old out + template_to_bytes(@list())

  out.put_le16(u16.wrap(@center))
  for done, point in @points {
    invariant out == old out + template_to_bytes(@list()[..done + 1])

    out.put_le16(u16.wrap(point))
  }
}

pub fn read_template(bytes: [u8], edit at: Int) -> Template fails Damaged {
  claim succeeds == (0 <= old at <= bytes.size - template_bytes)
  claim if succeeds {
    result.list() == template_at(bytes, old at) and at == old at + template_bytes
  }

  if at < 0 or at > bytes.size - template_bytes { fail :malformed }
  var points = [i16(0); point_count]
  for i in 0..point_count { points[i] = i16.wrap(bytes.load_le16(at + 2 + 2 * i)) }
  center = i16.wrap(bytes.load_le16(at))
  at += template_bytes
  Template(center, points)
}

const max_fit_bytes = 21

pub fn Fit.write(self, edit out: List<u8>) {
  claim out == old out + fit_bytes(@list()) and out.size <= old out.size + max_fit_bytes

  spec codes = fit_codes(@list())
  for k in 0..7 {
    invariant out == old out + number_bytes(codes[..k]) and out.size <= old out.size + 3 * k

    put_number(edit out, zigzag(@numbers[k] - unstretched[k]))
  }
}

// Does the same at the start of `out`, which needs room for the longest fit. Returns the size.
pub inline fn Fit.store(self, edit out: [u8]) -> Size {
  require out.size >= max_fit_bytes
  claim result <= max_fit_bytes and out[..result] == fit_bytes(@list())
  claim never panics

  codes = @codes()

  // Nearly always, the level takes one or two bytes and the others take one.
  limits: [i32; 8] = row(k => if k == level_lane { 128 * 128 } else { 128 })
  var long: u32 = 0
  for k in 0..8 {
    invariant if long == 0 {
      every j in 0..k { codes[j] < limits[j] }
    }

    long |= if codes[k] >= limits[k] { u32(1) << k } else { 0 }
  }

  if long == 0 {
    proof short_fit_bytes(fit_codes(@list()))
    low_bytes: [u8; 8] = row(k => u8.wrap(codes[k]))
    store(edit out, 0, low_bytes)
    (high, has_high) = (codes[level_lane] >> 7, Int(codes[level_lane] >= 128))
    out.store_le16(level_lane, u16((codes[level_lane] & 127) + 128 * has_high + 256 * high))
    return 7 + has_high
  }

  var bytes = List<u8>()
  @write(edit bytes)
  out[..bytes.size].copy_from(bytes)
  bytes.size
}

inline fn Fit.codes(self) -> [i32; 8] {
  claim every k in 0..7 { result[k] == fit_codes(@list())[k] and result[k] >= 0 }

  signed: [i32; 8] = row(k => @numbers[k] - unstretched[k])
  row(k => (2 * signed[k]) ^ (signed[k] >> 31))
}

pub fn read_fit(bytes: [u8], edit at: Int) -> Fit fails Damaged {
  claim if old at == 0 { succeeds == has_fit(bytes) }
  claim if old at == 0 and succeeds { result.list() == fit_in(bytes) and at == fit_size(bytes) }
  claim if succeeds { 0 <= at <= bytes.size }

  var knots: [Knot; knot_count] = [0; knot_count]
  for k in 0..knot_count {
    invariant if old at == 0 {
      at == numbers_end(bytes, 0, k)
        and every j in 0..k { has_nth_number(bytes, 0, j) and knots[j] == fit_in(bytes)[j] }
    }

    knots[k] = i32(from_zigzag(read_number(bytes, edit at, 2 * max_knot)))
  }

  scale = unit_scale + from_zigzag(read_number(bytes, edit at, 2 * (max_scale - unit_scale)))
  if scale < 0 { fail :malformed }
  Fit(knots, i32(scale), i32(from_zigzag(read_number(bytes, edit at, 2 * max_level))))
}

// Does the same from a body's first 8 bytes. Returns none if the level takes over two of them, or
// another number takes over one.
pub inline fn read_short_fit(word: u64, edit at: Int) -> Fit? {
  claim if result is some(fit) {
    is_short_fit(word, fit, at) and 7 <= at <= 8
  } else {
    at == old at
  }

  has_high = (word >> 55) & 1
  high = (word >> 56) * has_high
  if word & 0x8080_8080_8080 != 0 or high >= 128 { return none }
  at = 7 + Int(has_high)
  level = u32(((word >> 48) & 127) + 128 * high)
  (early, late) = (u32.wrap(word), (u32(word >> 32) & 0xffff) | (level << 16))
  shifts: [u32; 8] = [0, 8, 16, 24, 0, 8, 16, 0]
  limits: [u32; 8] = [127, 127, 127, 127, 127, 127, 16_383, 0]
  spread: [u32; 8] = row(k => if k < 4 { early } else { late })
  codes: [i32; 8] = row(k => i32((spread[k] >> Int(shifts[k])) & limits[k]))
  prove every k in 0..6 { codes[k] == byte_of(word, k) and codes[k] < 128 }
  prove codes[6] == level and level < 128 * 128
  signed: [i32; 8] = row(k => (codes[k] >> 1) ^ -(codes[k] & 1))
  prove every k in 0..7 { signed[k] == from_code(codes[k]) }
  fit = Fit.nearest(row(k => signed[k] + unstretched[k]))
  prove every k in 0..7 { fit.numbers[k] == signed[k] + unstretched[k] }
  fit
}
