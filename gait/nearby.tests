test "the median is the middle of the sorted values" (first: i16, rest: List<i16>) {
  values = [first] + rest.first_items(15)
  expect median(values, value => value) == values.sorted()[values.size / 2]
}

// A network that's right for all zeros and ones is right for any numbers.
test "the median of seven" {
  for bits in 0..128 {
    values = List.filled_by(7, i => (bits >> i) & 1)
    expect median(values, value => value) == Int(bits.count_ones() >= 4)
  }
}
