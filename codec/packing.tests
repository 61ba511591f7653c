fn packed(corrections: [Correction]) -> List<u8> {
  var packer = Packer.new(), bytes = List<u8>()
  packer.plan([9, 0, 0, 0, 0, 0, 0])  // Nothing may be left over from an earlier plan.
  packer.plan(corrections)
  packer.write(edit bytes)
  expect bytes.size == packer.byte_count
  bytes
}

fn unpacked(bytes: [u8], count: Size) -> List<Correction> {
  var corrections = List<Correction>.filled(count, 7)
  unpack(bytes, edit corrections)
  corrections
}

test "the layouts, worked by hand" {
  expect packed([0, 0, 0]) == []

  // Dense, with order 0 and width 0. The codes 2, 0 and 2 are 001, 1 and 001.
  expect packed([1, 0, 1]) == [0, 0b100_1_100]

  // Sparse, with gaps of width 1. The gap of 3 is 011, the code is 1, and the gap of 2 is 010.
  expect packed([0, 0, 0, -1, 0, 0]) == [128, 0b1_110_0001, 0b010]
}

test "a long ramp takes only a few bytes" {
  ramp = List<Correction>.filled_by(1000, i => i32(3 * i))
  expect packed(ramp).size <= 6 and unpacked(packed(ramp), 1000) == ramp
}

test "dense corrections come back" (corrections: List<Correction>) {
  expect unpacked(packed(corrections), corrections.size) == corrections
}

test "runs of corrections come back" (runs: List<(u8, Correction)>) {
  corrections = runs.flat_map(((size, value)) => List.filled(size, value) + [0])
  for start in 0..=corrections.size by max_duration {
    in_span = corrections[start..].first_items(max_duration)
    expect unpacked(packed(in_span), in_span.size) == in_span
  }
}

test "the longest span comes back, with one correction at either end or none" {
  var corrections = List<Correction>.filled(max_duration, 0)
  corrections[each(0, max_duration - 1)] = each(i32(0), -max_correction)
  expect unpacked(packed(corrections), max_duration) == corrections
}

test "a huge outlier comes back from among small corrections" {
  period = each(2, 50)
  var corrections = List<Correction>.filled_by(3000, i => i32(Int(i % period == 0)))
  corrections[1500] = max_correction
  corrections[1501] = -max_correction
  expect unpacked(packed(corrections), 3000) == corrections
}

test "bytes that are cut short, too long or impossible are refused" {
  bytes = packed([5, -300, 7, 2000, 0, 1])
  for size in 1..bytes.size { expect unpacked(bytes[..size], 6) fails :malformed }
  expect unpacked(bytes + [0], 6) fails :malformed
  expect unpacked([128], 1) fails :malformed  // It's sparse, and has no width for its gaps.
  expect unpacked([3, 1], 1) fails :malformed  // The order is 3.
  expect unpacked([20 << 2, 1, 0, 0], 1) fails :malformed  // The width is 20.
  expect unpacked([19 << 2, 1, 0, 8], 1) fails :malformed  // The correction is 131,072.
  expect unpacked([128, 0b1_110_0001, 0b010], 5) fails :malformed  // The gap passes the end.
}
