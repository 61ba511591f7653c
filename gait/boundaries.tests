test "the median is the middle of the sorted values" (first: i16, rest: List<i16>) {
  values = [first] + rest.first_items(15)
  expect median(values, value => value) == values.sorted()[values.size / 2]
}
