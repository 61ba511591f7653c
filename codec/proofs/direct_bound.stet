part of direct_bound

// A code's bit width, up to 3.
spec fn width_of(code: Int) -> Int {
  if code <= 0 { 0 } else if code == 1 { 1 } else if code <= 3 { 2 } else { 3 }
}

spec fn widths_in(codes: [Int], end: Int) -> Int {
  decreases end
  claim 0 <= result <= 3 * hits_in(codes, end)

  if end <= 0 {
    0
  } else {
    widths_in(codes, end - 1) + width_of(value_at(codes, end - 1))
  }
}

proof fn layouts_are_wider_than_their_codes(codes: [Int], end: Int) {
  require are_codes(codes), 0 <= end <= codes.size
  decreases end
  claim dense_bits(codes, dense_width(codes), end).size >= widths_in(codes, end) + end
  claim sparse_bits(codes, hit_width(codes), gaps_width(codes), end).size
    >= widths_in(codes, end) + hits_in(codes, end)

  if end == 0 { return }
  layouts_are_wider_than_their_codes(codes, end - 1)
}

proof fn widths_bound_the_size(values: [Int], widths: Int) {
  spec codes = codes_of(values, order_for(values))

  require are_corrections(values), 0 < widths <= widths_in(codes, codes.size)

  claim packed_bits(values).size
    >= 8 + widths + if widths >= codes.size { Int(codes.size) } else { widths / 3 }

  layouts_are_wider_than_their_codes(codes, codes.size)
}

// Whether a row has the low bytes of the values from `at` on, as far as those go.
spec fn has_low_bytes(lanes: ByteRow, values: [Int], at: Int) -> Bool {
  every k in 0..64 {
    if at + k < values.size { lanes[k] == value_at(values, at + k).floor_mod(256) }
  }
}

// Whether these lanes add up to no more than the widths of the first `at` codes.
spec fn are_under_the_widths(sums: ByteRow, values: [Int], order: Int, at: Int) -> Bool {
  opaque
  total_of(sums, 64) <= widths_in(codes_of(values, order), min(at, values.size))
}

proof fn table_is_never_too_wide(change: Int) {
  claim code_widths[change.floor_mod(64)] <= width_of(to_code(change))
}

proof fn row_adds_its_widths(
  sums: ByteRow,
  before: ByteRow,
  lanes: ByteRow,
  values: [Int],
  order: Int,
  at: Size,
) {
  spec changes = differences(before, lanes)[order]
  spec after = plus_widths(sums, changes, values.size - at)

  require 0 <= order <= 2, at < values.size <= 65_536
  require has_low_bytes(before, values, at - 64), has_low_bytes(lanes, values, at)
  require are_under_the_widths(sums, values, order, at)

  claim are_under_the_widths(after, values, order, at + 64)

  codes = codes_of(values, order)
  prove every k in 0..64 { after[k] <= sums[k] + width_of(value_at(codes, at + k)) } by {
    if at + k < values.size {
      prove changes[k] == difference(values, order, at + k).floor_mod(256) by { cases order }
      table_is_never_too_wide(difference(values, order, at + k))
    }
  }

  widths_add_up(after, sums, codes, at, 64)
}

proof fn widths_add_up(sums: [Int], before: [Int], codes: [Int], at: Int, end: Int) {
  require 0 <= at, 0 <= end <= min(sums.size, before.size)
  require every k in 0..end { sums[k] <= before[k] + width_of(value_at(codes, at + k)) }
  decreases end
  claim total_of(sums, end) - total_of(before, end)
    <= widths_in(codes, min(at + end, codes.size)) - widths_in(codes, min(at, codes.size))

  if end > 0 { widths_add_up(sums, before, codes, at, end - 1) }
}
