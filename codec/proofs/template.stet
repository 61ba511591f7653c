part of template

spec fn time_at(sample: Int, step: u32) -> u32 {
  opaque
  u32((sample * step).floor_mod(1 << 32))
}

proof fn times_go_on(sample: Int, step: u32) {
  about time_at(sample, step)
  claim time_at(sample, step) +% step == time_at(sample + 1, step)
  claim time_at(sample, step) +% step *% row_size == time_at(sample + row_size, step)
  claim if 0 <= sample < row_size { time_at(sample, step) == u32(sample) *% step }
}

proof fn time_has_not_wrapped(sample: Int, duration: SpanSize, step: u32) {
  require 0 <= sample < duration, step == (1 << 30) / duration
  claim time_at(sample, step) == sample * ((1 << 30) / duration) <= last_time
}

spec fn in_turn(even: [u32; lanes], odd: [u32; lanes], k: Int) -> u32 {
  require 0 <= k < row_size

  if k % 2 == 0 { even[k / 2] } else { odd[k / 2] }
}

// The next four are what each lane of `narrow_angles_at` works out.
spec fn NarrowFit.lead(self, time: u32) -> Int {
  knots = @quarters[Int(time >> 28)]
  i16.wrap(knots) * 4096 + i16.wrap(knots >> 16) * (Int(time) / 65_536 % 4096)
}

spec fn NarrowFit.half_phase(self, time: u32) -> u32 {
  u32((Int(time) / 128 + @lead(time)).floor_mod(1 << 32) / 2)
}

spec fn Template.narrow_shape(self, low: i16, high: i16) -> Int {
  from = @narrow_points[0][Int(high -% ((low & -8) >> 15)).floor_mod(64)]
  between(from, @narrow_points[1][Int(high).floor_mod(64)], low & -8)
}

spec fn narrow_angle(shape: Int, gain: Int, level: Int) -> i16 {
  limited(shape + (shape * gain + 16_384).floor_div(32_768) + level)
}

proof fn narrow_lane_is_exact(template: Template, fit: NarrowFit, time: u32, k: Int) {
  spec half = fit.half_phase(time)
  spec shape = template.narrow_shape(i16.wrap(half), i16.wrap(half >> 16))

  require fit.stands_for(template), time <= last_time, 0 <= k < row_size

  claim narrow_angle(shape, fit.gains[k], fit.levels[k])
    == prediction_at(template.list(), fit.original.list(), time)

  phase = phase_of(fit.original.list(), time)
  prove phase == Int(time) / 128 + fit.lead(time)

  narrow_shape_is_exact(template, phase, half)
}

proof fn narrow_shape_is_exact(template: Template, phase: Int, half: u32) {
  require template.is_narrow, half == phase.floor_mod(1 << 32) / 2
  claim template.narrow_shape(i16.wrap(half), i16.wrap(half >> 16))
    == shape_at(template.list(), phase)

  (place, part) = (phase.floor_div(65_536).floor_mod(128), phase.floor_div(16).floor_mod(4096))
  prove place == half / 32_768 % 128 and part == half / 8 % 4096
  half_phase_has_both(half)
}

proof fn half_phase_has_both(half: u32) {
  spec place = Int(half) / 32_768 % 128
  spec offset = i16.wrap(half) & -8

  claim offset == 8 * (Int(half) / 8 % 4096) - 32_768 * (place % 2)
  claim Int(i16.wrap(half >> 16)).floor_mod(64) == place / 2
  claim Int(i16.wrap(half >> 16) -% (offset >> 15)).floor_mod(64) == (place + 1) % 128 / 2
}

proof fn fit_is_in_range(fit: Fit) {
  about fit.list()
  claim is_fit(fit.list())
}

proof fn short_fit_bytes(codes: [Int]) {
  require codes.size == 7, 0 <= codes[6] < 128 * 128, every k in 0..6 { 0 <= codes[k] < 128 }
  claim number_bytes(codes)
    == codes[..6] + if codes[6] < 128 { [codes[6]] } else { [128 + codes[6] % 128, codes[6] / 128] }
}

// Whether this is the fit in a word's bytes, and takes that many of them.
spec fn is_short_fit(word: u64, fit: Fit, size: Int) -> Bool {
  opaque
  level = if size == 7 {
    Int(byte_of(word, 6))
  } else {
    byte_of(word, 6) - 128 + 128 * byte_of(word, 7)
  }

  (if byte_of(word, 6) < 128 { size == 7 } else { size == 8 and byte_of(word, 7) < 128 })
    and fit.numbers[6] == from_code(level)
    and every k in 0..6 {
      byte_of(word, k) < 128 and fit.numbers[k] == from_code(byte_of(word, k)) + unstretched[k]
    }
}

pub proof fn short_fit_is_the_bodys(body: [u8], word: u64, fit: Fit, size: Int) {
  require is_short_fit(word, fit, size), size <= body.size
  require every k in 0..min(body.size, 8) { body[k] == byte_of(word, k) }
  claim has_fit(body) and fit_in(body) == fit.list() and fit_size(body) == size

  short_numbers(body, 0, 6)
  short_number(body, 6)
}
