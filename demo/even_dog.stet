// The legs of README.md's examples, for the tests and scripts. A stride lasts 120 samples, and the
// right leg's angles are those of 60 samples later.

// It goes from 4,200 down to 0 and back.
pub fn hip(i: Int) -> i16 { i16((i % 120 - 60).abs() * 70) }

// A hock bends twice in each stride.
pub fn hock(i: Int) -> i16 {
  i16(min(i % 60, 60 - i % 60) * if i % 120 < 60 { 140 } else { 110 })
}
