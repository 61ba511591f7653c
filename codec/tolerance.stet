// The one place where precision is lost. However a sample was predicted, its correction is a whole
// number of steps that brings the prediction within tolerance of it.

must not panic

// The most steps that can lie between two samples.
pub const max_correction = 65_535

pub type Correction = i32 where -max_correction <= it <= max_correction

// This is the widest step that leaves no sample out of reach.
fn step_size(tolerance: u16) -> Int { 2 * Int(tolerance) + 1 }

pub fn correction(sample: i16, predicted: i16, tolerance: u16) -> Correction {
  claim (Int(corrected(predicted, result, tolerance)) - sample).abs() <= tolerance
  claim (result == 0) == ((Int(sample) - predicted).abs() <= tolerance)

  error = Int(sample) - predicted
  steps = (error.abs() + tolerance) / step_size(tolerance)
  i32(if error < 0 { -steps } else { steps })
}

// The last step may pass the end of a sample's range. Stopping there only brings it closer.
pub fn corrected(predicted: i16, steps: Correction, tolerance: u16) -> i16 {
  i16((predicted + steps * step_size(tolerance)).clamp(-32_768, 32_767))
}

pub simd fn find_corrections(
  samples: [i16],
  predicted: [i16],
  tolerance: u16,
  edit corrections: [Correction],
) {
  require predicted.size == samples.size, corrections.size == samples.size
  claim every i in 0..samples.size {
    (Int(corrected(predicted[i], corrections[i], tolerance)) - samples[i]).abs() <= tolerance
  }

  for i in 0..samples.size {
    corrections[i] = correction(samples[i], predicted[i], tolerance)
  }
}

pub simd fn apply_corrections(edit predicted: [i16], corrections: [Correction], tolerance: u16) {
  require corrections.size == predicted.size
  claim every i in 0..predicted.size {
    predicted[i] == corrected((old predicted)[i], corrections[i], tolerance)
  }

  for i in 0..predicted.size {
    predicted[i] = corrected(predicted[i], corrections[i], tolerance)
  }
}
