// What a span's body holds, from "A joint" and "Corrections" in FORMAT.md.

import ./corrections { is_packing, packed_size }
import ./templates { fit_bytes, fit_in, fit_size, has_fit, limited, predictions }
import ./unpacking { correction_in, has_corrections, packing_reads_back }
import ./varints { two_bytes }

part proofs/body

// A span's entry in the index, with its body. The kind is 2 if it uses the template.
pub spec data StoredSpan { start: Int, duration: Int, kind: Int, body: List<u8> }

// Whether its body follows the format.
pub spec fn StoredSpan.is_sound(self) -> Bool {
  opaque
  (@kind != 2 or has_fit(@body))
    and @head_size() <= @body.size
    and has_corrections(@rest(), @duration)
}

// The angle that it has for one of its samples.
pub spec fn StoredSpan.angle(self, i: Int, template: [i16], tolerance: u16) -> i16 {
  opaque
  angle_after(@predicted(template).get(i) else 0, correction_in(@rest(), i), @tolerance(tolerance))
}

pub spec fn StoredSpan.is_exact(self) -> Bool { @kind == 0 and @body.get(2) == 255 }

// Its own tolerance, given the session's.
pub spec fn StoredSpan.tolerance(self, tolerance: u16) -> u16 {
  if @is_exact() { 0 } else { tolerance }
}

pub spec fn StoredSpan.predicted(self, template: [i16]) -> [i16] {
  if @kind == 2 { return predictions(template, fit_in(@body), @duration) }
  flat(two_bytes(@body, 0), @duration)
}

// How many bytes come before the corrections.
pub spec fn StoredSpan.head_size(self) -> Int {
  if @kind == 2 { fit_size(@body) } else if @is_exact() { 3 } else { 2 }
}

pub spec fn StoredSpan.rest(self) -> [u8] { @body[min(@head_size(), @body.size)..] }

// Whether it codes its own samples of a joint, and uses the template only if that's smaller.
pub spec fn StoredSpan.codes(self, joint: [i16], template: [i16], tolerance: u16) -> Bool {
  opaque

  claim if result {
    1 <= @duration <= 65_536 and 0 <= @kind <= if template.size > 0 { 2 } else { 1 }
  }

  if not 1 <= @duration <= 65_536 or not 0 <= @start <= joint.size - @duration { return false }
  if @kind != 2 {
    return 0 <= @kind <= 1 and is_direct_body(@body, @own_samples(joint), tolerance)
  }

  template.size > 0
    and is_template_body(@body, @own_samples(joint), template, tolerance)
    and @saving(joint, tolerance) > 0
}

// How many bytes smaller it is than the direct coding.
pub spec fn StoredSpan.saving(self, joint: [i16], tolerance: u16) -> Int {
  direct_size_of(@own_samples(joint), tolerance) - @body.size
}

pub spec fn StoredSpan.own_samples(self, joint: [i16]) -> [i16] {
  if 0 <= @start <= @start + @duration <= joint.size {
    joint[@start..@start + @duration]
  } else {
    []
  }
}

// Whether this is the direct coding of the samples.
pub spec fn is_direct_body(body: [u8], samples: [i16], tolerance: u16) -> Bool {
  opaque
  body.size >= 2
    and samples.first() == two_bytes(body, 0)
    and is_packing(body[2..], direct_corrections(samples, tolerance))
}

// Whether this is the exact coding of the samples.
pub spec fn is_exact_body(body: [u8], samples: [i16]) -> Bool {
  body.get(2) == 255 and is_direct_body(body[..2] + body[3..], samples, 0)
}

// How many bytes their direct coding takes.
pub spec fn direct_size_of(samples: [i16], tolerance: u16) -> Int {
  2 + packed_size(direct_corrections(samples, tolerance))
}

pub spec fn direct_corrections(samples: [i16], tolerance: u16) -> [Int] {
  corrections_for(samples, flat(samples.first() else 0, samples.size), tolerance)
}

// Whether this is a fit, and then the corrections that the samples need after it.
pub spec fn is_template_body(body: [u8], samples: [i16], template: [i16], tolerance: u16) -> Bool {
  opaque
  has_fit(body)
    and fit_size(body) <= body.size
    and is_packing(
      body[fit_size(body)..],
      fitted_corrections(samples, template, fit_in(body), tolerance),
    )
}

pub spec fn fitted_size_of(samples: [i16], template: [i16], fit: [Int], tolerance: u16) -> Int {
  fit_bytes(fit).size + packed_size(fitted_corrections(samples, template, fit, tolerance))
}

pub spec fn fitted_corrections(
  samples: [i16],
  template: [i16],
  fit: [Int],
  tolerance: u16,
) -> [Int] {
  corrections_for(samples, predictions(template, fit, samples.size), tolerance)
}

// A prediction that never changes.
pub spec fn flat(angle: i16, count: Int) -> [i16] {
  opaque

  claim result.size == max(count, 0) and every each in result { each == angle }

  range_list(0, count).map(_ => angle)
}

// The whole number of steps that takes a prediction nearest to a sample.
pub spec fn steps_to(sample: Int, predicted: Int, tolerance: u16) -> Int {
  opaque
  (sample - predicted + tolerance).floor_div(2 * tolerance + 1)
}

pub spec fn angle_after(predicted: Int, steps: Int, tolerance: u16) -> i16 {
  opaque

  claim if steps == 0 { result == limited(predicted) }

  limited(predicted + steps * (2 * tolerance + 1))
}

pub spec fn corrections_for(samples: [i16], predicted: [i16], tolerance: u16) -> [Int] {
  opaque

  require samples.size == predicted.size
  claim result.size == samples.size
  claim every i in 0..result.size { result[i] == steps_to(samples[i], predicted[i], tolerance) }
  claim every steps in result { -65_535 <= steps <= 65_535 }

  range_list(0, samples.size)
    .map(i => steps_to(samples.get(i) else 0, predicted.get(i) else 0, tolerance))
}
