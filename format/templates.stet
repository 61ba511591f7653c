// What a template predicts, and how it and a fit are stored, from "Templates" in FORMAT.md.

import ./varints {
  from_code, has_bytes, has_nth_number, nth_number, number_bytes, numbers_end, numbers_read_back,
  to_code, two_bytes,
}

// A template is a list of its center and its 128 points. A fit is a list of its five knots, its
// scale and its level.
pub spec fn predictions(template: [i16], fit: [Int], duration: Int) -> [i16] {
  opaque

  claim result.size == max(duration, 0)
  claim every i in 0..duration {
    result[i] == prediction_at(template, fit, i * ((1 << 30) / duration))
  }

  range_list(0, duration).map(i => prediction_at(template, fit, i * ((1 << 30) / max(duration, 1))))
}

pub spec fn prediction_at(template: [i16], fit: [Int], time: Int) -> i16 {
  opaque
  (center, scale, level) = (template.first() else 0, fit.get(5) else 0, fit.get(6) else 0)
  limited(center + level + (shape_at(template, phase_of(fit, time)) * scale + 128).floor_div(256))
}

pub spec fn phase_of(fit: [Int], time: Int) -> Int {
  opaque
  (knot, next) = (fit.get(time / (1 << 28)) else 0, fit.get(time / (1 << 28) + 1) else 0)
  time / 128 + knot * 4096 + (next - knot) * (time / 65_536 % 4096)
}

pub spec fn shape_at(template: [i16], phase: Int) -> Int {
  opaque
  (before, after) =
    (point_of(template, phase.floor_div(65_536)), point_of(template, phase.floor_div(65_536) + 1))
  before + ((after - before) * phase.floor_div(16).floor_mod(4096) + 2048).floor_div(4096)
}

pub spec fn point_of(template: [i16], place: Int) -> Int {
  template.get(1 + place.floor_mod(128)) else 0
}

pub spec fn limited(angle: Int) -> i16 { i16(max(-32_768, min(angle, 32_767))) }

pub spec fn template_at(bytes: [u8], at: Int) -> [i16] {
  opaque

  claim result.size == 129 and every i in 0..129 { result[i] == two_bytes(bytes, at + 2 * i) }

  range_list(0, 129).map(i => two_bytes(bytes, at + 2 * i))
}

pub spec fn template_to_bytes(template: [i16]) -> [u8] {
  decreases template.size
  claim result.size == 2 * template.size
  claim every i in 0..template.size {
    i16.wrap(result[2 * i] + 256 * result[2 * i + 1]) == template[i]
  }

  last = template.last() else return []
  template_to_bytes(template[..template.size - 1]) + [u8.wrap(last), u8.wrap(last >> 8)]
}

pub spec fn is_fit(fit: [Int]) -> Bool {
  fit.size == 7
    and (every k in 0..5 { -255 <= fit[k] <= 255 })
    and 0 <= fit[5] <= 1023
    and -65_535 <= fit[6] <= 65_535
}

pub spec fn fit_bytes(fit: [Int]) -> [u8] { number_bytes(fit_codes(fit)) }

pub spec fn fit_codes(fit: [Int]) -> [Int] {
  opaque

  claim result.size == fit.size
  claim every k in 0..fit.size {
    result[k] == to_code(fit[k] - if k == 5 { 256 } else { 0 })
  }

  range_list(0, fit.size).map(k => to_code((fit.get(k) else 0) - if k == 5 { 256 } else { 0 }))
}

// The fit that a body starts with, if it has one.
pub spec fn fit_in(body: [u8]) -> [Int] {
  opaque

  claim result.size == 7
  claim every k in 0..7 {
    result[k] == from_code(nth_number(body, 0, k)) + if k == 5 { 256 } else { 0 }
  }

  range_list(0, 7).map(k => from_code(nth_number(body, 0, k)) + if k == 5 { 256 } else { 0 })
}

pub spec fn has_fit(body: [u8]) -> Bool {
  is_fit(fit_in(body)) and every k in 0..7 { has_nth_number(body, 0, k) }
}

pub spec fn fit_size(body: [u8]) -> Int { numbers_end(body, 0, 7) }

pub proof fn fit_reads_back(body: [u8], fit: [Int]) {
  require is_fit(fit), has_bytes(body, 0, fit_bytes(fit))
  claim has_fit(body) and fit_in(body) == fit and fit_size(body) == fit_bytes(fit).size

  numbers_read_back(body, 0, fit_codes(fit))
}
