part of narrow_packing

// Whether a row has the values from `at` on. Its lanes past their end may have anything.
pub spec fn is_row_of(lanes: Row, values: [Int], at: Int) -> Bool {
  every k in 0..row_size {
    if at + k < values.size {
      lanes[k] == value_at(values, at + k) and -8191 <= lanes[k] <= 8192
    }
  }
}

proof fn row_has_the_differences(before: Row, lanes: Row, values: [Int], order: Order, at: Int) {
  spec changes = differences(before, lanes, order)

  require is_row_of(before, values, at - row_size), is_row_of(lanes, values, at)

  claim every k in 0..row_size {
    if at + k < values.size {
      changes[k] == difference(values, order, at + k) and -32_766 <= changes[k] <= 32_766
    }
  }
}

spec fn size_at(values: [Int], order: Int, at: Int) -> Int {
  if 2 <= at < values.size { difference(values, order, at).abs() } else { 0 }
}

// Whether these lanes add up to the roughness of the first `at` values.
spec fn add_up_to_roughness(sums: [i32; 16], values: [Int], order: Int, at: Int) -> Bool {
  opaque
  total_of(sums, 16) == roughness(values, order, min(at, values.size))
    and every k in 0..16 { 0 <= 16 * sums[k] <= 32_766 * at }
}

proof fn row_adds_its_roughness(
  sums: [i32; 16],
  before: Row,
  lanes: Row,
  weights: Row,
  values: [Int],
  order: Order,
  at: Int,
) {
  spec changes = differences(before, lanes, order)
  spec after = plus_sizes(sums, changes, weights)

  require is_row_of(before, values, at - row_size), is_row_of(lanes, values, at)
  require 0 <= at < 65_536, every k in 0..row_size { weights[k] == Int(2 <= at + k < values.size) }
  require add_up_to_roughness(sums, values, order, at)

  claim add_up_to_roughness(after, values, order, at + row_size)

  sizes = range_list(0, row_size).map(k => counted_size(changes, weights, k))
  prove every k in 0..row_size {
    sizes[k] == size_at(values, order, at + k) and 0 <= sizes[k] <= 32_766
  }

  sizes_add_up(values, order, at, sizes, row_size)
  pairs_add_up(after, sums, sizes, 16)
}

proof fn sums_are_small(sums: [i32; 16], values: [Int], order: Int, at: Int) {
  require add_up_to_roughness(sums, values, order, at), values.size <= at <= 65_536
  claim are_small(sums) and total_of(sums, 16) == roughness(values, order, values.size)
}

spec fn are_small(sums: [i32; 16]) -> Bool {
  every k in 0..16 { 0 <= sums[k] < 1 << 27 }
}

proof fn sizes_add_up(values: [Int], order: Int, at: Int, sizes: [Int], end: Int) {
  require 0 <= at, 0 <= end <= sizes.size
  require every k in 0..end { sizes[k] == size_at(values, order, at + k) }
  decreases end
  claim roughness(values, order, min(at + end, values.size))
    == roughness(values, order, min(at, values.size)) + total_of(sizes, end)

  if end > 0 { sizes_add_up(values, order, at, sizes, end - 1) }
}

proof fn pairs_add_up(sums: [Int], before: [Int], terms: [Int], end: Int) {
  require 0 <= end <= min(sums.size, before.size), 2 * end <= terms.size
  require every k in 0..end { sums[k] == before[k] + terms[2 * k] + terms[2 * k + 1] }
  decreases end
  claim total_of(sums, end) == total_of(before, end) + total_of(terms, 2 * end)

  if end > 0 { pairs_add_up(sums, before, terms, end - 1) }
}

proof fn row_adds_up(codes: [Int], at: Int, lanes: [Int], width: Int, end: Int) {
  require 0 <= at, 0 <= end <= lanes.size, every k in 0..end { lanes[k] == value_at(codes, at + k) }
  decreases end
  claim total_of(codes, at + end) == total_of(codes, at) + total_of(lanes, end)
  claim dense_bits(codes, width, at + end)
    == dense_bits(codes, width, at) + dense_bits(lanes, width, end)

  if end > 0 { row_adds_up(codes, at, lanes, width, end - 1) }
}

proof fn nothing_follows_the_end(codes: [Int], end: Int) {
  require codes.size <= end
  decreases end
  claim total_of(codes, end) == total_of(codes, codes.size)
  claim hit_places(codes, end) == hit_places(codes, codes.size)

  if codes.size < end { nothing_follows_the_end(codes, end - 1) }
}

proof fn narrow_codes_have_narrow_widths(codes: [u16]) {
  spec total = total_of(codes, codes.size)

  require 1 <= codes.size <= 65_536

  claim hits_in(codes, codes.size) <= total
  claim dense_width(codes) == width_for(total, codes.size, 15)
  claim hits_in(codes, codes.size) == 0 or hit_width(codes) <= 15

  total_is_bounded(codes, 65_535, codes.size)
}
