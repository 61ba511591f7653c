// The one place where precision is lost. However a sample was predicted, its correction is a whole
// number of steps that brings the prediction within tolerance of it.

must not panic

import ../format/body { angle_after, steps_to }

part proofs/tolerance

// The most steps that can lie between two samples.
pub const max_correction = 65_535

pub type Correction = i32 where -max_correction <= it <= max_correction

// This is the widest step that leaves no sample out of reach.
pub fn step_size(tolerance: u16) -> Int { 2 * Int(tolerance) + 1 }

pub fn correction(sample: i16, predicted: i16, tolerance: u16) -> Correction {
  claim result == steps_to(sample, predicted, tolerance)
  claim (Int(corrected(predicted, result, tolerance)) - sample).abs() <= tolerance
  claim (result == 0) == ((Int(sample) - predicted).abs() <= tolerance)

  error = Int(sample) - predicted
  steps = (error.abs() + tolerance) / step_size(tolerance)
  i32(if error < 0 { -steps } else { steps })
}

// The last step may pass the end of a sample's range. Stopping there only brings it closer.
pub fn corrected(predicted: i16, steps: Correction, tolerance: u16) -> i16 {
  claim result == angle_after(predicted, steps, tolerance)

  i16((predicted + steps * step_size(tolerance)).clamp(-32_768, 32_767))
}

pub simd fn find_corrections(
  samples: [i16],
  predicted: [i16],
  tolerance: u16,
  edit corrections: [Correction],
) {
  require predicted.size == samples.size, corrections.size == samples.size
  claim every i in 0..samples.size {
    corrections[i] == steps_to(samples[i], predicted[i], tolerance)
  }

  claim every i in 0..samples.size {
    (Int(corrected(predicted[i], corrections[i], tolerance)) - samples[i]).abs() <= tolerance
  }

  for i in 0..samples.size {
    corrections[i] = correction(samples[i], predicted[i], tolerance)
  }
}

pub simd fn apply_corrections(edit predicted: [i16], corrections: [Correction], tolerance: u16) {
  require corrections.size == predicted.size
  claim every i in 0..predicted.size {
    predicted[i] == corrected((old predicted)[i], corrections[i], tolerance)
  }

  for i in 0..predicted.size {
    predicted[i] = corrected(predicted[i], corrections[i], tolerance)
  }
}

// Finds corrections in 16 bits, by multiplying. A bias makes the error positive, and the answer is
// right if that's then under this limit. It is for an error of up to about 80° either way.
pub const narrow_limit = 1 << 14

pub type NarrowTolerance = u16 where it < narrow_limit / 2

pub type Divider {
  pub readonly tolerance: NarrowTolerance,
  bias: i16,
  bias_steps: i16,
  reciprocal: u16,
  shift: Int where 0 <= it <= 14,
}
  claim 0 <= @bias_steps,
    @bias == @bias_steps * step_size(@tolerance) + @tolerance,
    @bias < narrow_limit / 2 <= @bias + step_size(@tolerance)
  claim 0 <= @reciprocal * step_size(@tolerance) - (Int(32_768) << @shift) < Int(1) << @shift

pub fn Divider.new(tolerance: NarrowTolerance) -> Divider {
  claim result.tolerance == tolerance

  step = step_size(tolerance)
  bias_steps = (narrow_limit / 2 - 1 - Int(tolerance)) / step
  shift = (step - 1).bit_width()
  Divider {
    tolerance,
    bias: i16(bias_steps * step + tolerance),
    bias_steps: i16(bias_steps),
    reciprocal: u16((Int(32_768) << shift).ceil_div(step)),
    shift,
  }
}

// The correction that a biased error stands for.
pub spec fn Divider.steps_for(self, biased: u16) -> Int {
  opaque
  biased / step_size(@tolerance) - @bias_steps
}

// An error that's too low wraps around to one that's too high.
inline fn Divider.biased_error(self, sample: i16, predicted: i16) -> u16 {
  claim if result < narrow_limit {
    @steps_for(result) == steps_to(sample, predicted, @tolerance)
  }

  biased = u16.wrap(sample.saturating_sub(predicted) +% @bias)
  proof if biased < narrow_limit {
    bias_is_whole_steps(sample - predicted + @tolerance, step_size(@tolerance), @bias_steps)
  }

  biased
}

pub inline fn Divider.biased_errors<n>(self, samples: [i16; n], predicted: [i16; n]) -> [u16; n] {
  claim every k in 0..n {
    if result[k] < narrow_limit {
      @steps_for(result[k]) == steps_to(samples[k], predicted[k], @tolerance)
    }
  }

  var errors = [u16(0); n]
  for k in 0..n { errors[k] = @biased_error(samples[k], predicted[k]) }
  errors
}

// A lane that isn't under `narrow_limit` gets a meaningless answer.
pub inline fn Divider.corrections<n>(self, biased: [u16; n]) -> [i16; n] {
  claim every k in 0..n {
    if biased[k] < narrow_limit {
      result[k] == @steps_for(biased[k]) and -8191 <= result[k] <= 8192
    }
  }

  reciprocals = [@reciprocal; n]
  var steps = [i16(0); n]
  for k in 0..n { steps[k] = @correction(biased[k], reciprocals[k]) }
  steps
}

// The multiplication is only one instruction if the reciprocal comes from a row.
inline fn Divider.correction(self, biased: u16, reciprocal: u16) -> i16 {
  claim if biased < narrow_limit and reciprocal == @reciprocal {
    result == @steps_for(biased) and -8191 <= result <= 8192
  }

  proof if biased < narrow_limit { multiplying_divides(self, biased) }
  high = u16((u32(biased +% biased) * u32(reciprocal)) >> 16)
  i16.wrap(high >> @shift) -% @bias_steps
}
