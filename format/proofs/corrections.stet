part of corrections

pub proof fn total_is_bounded(codes: [Int], most: Int, end: Int) {
  require 0 <= end <= codes.size, every code in codes { 0 <= code <= most }
  decreases end
  claim hits_in(codes, end) <= total_of(codes, end) <= most * hits_in(codes, end)

  if end > 0 { total_is_bounded(codes, most, end - 1) }
}

pub proof fn width_is_near_the_mean(total: Int, count: Int, limit: Int) {
  spec width = width_for(total, count, limit)

  require 0 <= limit <= 19
  decreases limit

  claim width == 0 or count << width <= total
  claim width == limit or total < count << (width + 1)

  if limit > 0 { width_is_near_the_mean(total, count, limit - 1) }
}

// However the corrections fall, they take under 3 bytes each, apart from the header.
pub proof fn packing_is_small(values: [Int]) {
  require are_corrections(values)
  claim packed_size(values) <= 3 * values.size + 4

  layout_is_small(codes_of(values, order_for(values)), order_for(values))
}

pub proof fn layout_is_small(codes: [Int], order: Int) {
  require are_codes(codes)
  claim layout(codes, order).size <= 24 * codes.size + 32

  (count, hits, total) = (codes.size, hits_in(codes, codes.size), total_of(codes, codes.size))
  total_is_bounded(codes, 1 << 19, count)
  if hits == 0 { return }
  if 3 * hits >= count {
    dense_size(codes, dense_width(codes), count)
  } else {
    sparse_size(codes, hit_width(codes), gaps_width(codes), count)
    zeros_are_few(total - hits, hits, 19, hit_zeros(codes, hit_width(codes), count))
  }
}

proof fn zeros_are_few(total: Int, count: Int, limit: Int, zeros: Int) {
  spec width = width_for(total, count, limit)

  require 0 <= limit <= 19, 0 < count, total <= count << (limit + 1), zeros << width <= total

  claim zeros + count * (1 + width) <= count * (3 + limit)

  width_is_near_the_mean(total, count, limit)
}

// How many zeros start the Rice codes of each kind.
pub spec fn dense_zeros(codes: [Int], width: Int, end: Int) -> Int {
  decreases end

  if end <= 0 { return 0 }
  dense_zeros(codes, width, end - 1) + zero_count(value_at(codes, end - 1), width)
}

spec fn hit_zeros(codes: [Int], width: Int, end: Int) -> Int {
  decreases end

  if end <= 0 { return 0 }
  hit_zeros(codes, width, end - 1) + zero_count(value_at(codes, end - 1) - 1, width)
}

spec fn gap_zeros(codes: [Int], width: Int, end: Int) -> Int {
  decreases end

  if end <= 0 { return 0 }
  gap = if value_at(codes, end - 1) == 0 { 0 } else { gap_before(codes, end - 1) }
  gap_zeros(codes, width, end - 1) + zero_count(gap, width)
}

pub proof fn dense_size(codes: [Int], width: Int, end: Int) {
  require are_codes(codes), 0 <= width <= 19, 0 <= end
  decreases end
  claim dense_bits(codes, width, end).size == dense_zeros(codes, width, end) + end * (1 + width)
  claim dense_zeros(codes, width, end) << width <= total_of(codes, end)

  if end > 0 { dense_size(codes, width, end - 1) }
}

proof fn sparse_size(codes: [Int], width: Int, gap_width: Int, end: Int) {
  spec hits = hits_in(codes, end)

  require are_codes(codes), 0 <= width <= 19, 0 <= gap_width <= 19, 0 <= end
  decreases end

  claim sparse_bits(codes, width, gap_width, end).size
    == hit_zeros(codes, width, end)
      + hits * (1 + width)
      + gap_zeros(codes, gap_width, end)
      + hits * (1 + gap_width)
  claim hit_zeros(codes, width, end) << width <= total_of(codes, end) - hits
  claim gap_zeros(codes, gap_width, end) << gap_width <= end - hits - gap_before(codes, end)

  if end > 0 { sparse_size(codes, width, gap_width, end - 1) }
}

pub proof fn bits_only_grow(codes: [Int], width: Int, gap_width: Int, at: Int, end: Int) {
  require at <= end
  decreases end - at
  claim dense_bits(codes, width, at).size <= dense_bits(codes, width, end).size
  claim sparse_bits(codes, width, gap_width, at).size
    <= sparse_bits(codes, width, gap_width, end).size

  if at < end { bits_only_grow(codes, width, gap_width, at, end - 1) }
}

// A run of zeros only makes the next gap longer.
pub proof fn zeros_are_skipped(codes: [Int], width: Int, gap_width: Int, end: Int) {
  decreases end
  claim sparse_bits(codes, width, gap_width, end)
    == sparse_bits(codes, width, gap_width, end - gap_before(codes, end))

  if end > 0 { zeros_are_skipped(codes, width, gap_width, end - 1) }
}

// Where the gap before a hit starts.
pub spec fn gap_start(places: [Int], hit: Int) -> Int {
  if hit == 0 { 0 } else { value_at(places, hit - 1) + 1 }
}

pub proof fn gaps_lie_between_hits(codes: [Int], end: Int, hit: Int) {
  spec places = hit_places(codes, end)

  require 0 <= end
  decreases end

  claim gap_before(codes, end) == end - gap_start(places, places.size)
  claim if 0 <= hit < places.size {
    0 <= places[hit] < end
      and value_at(codes, places[hit]) != 0
      and gap_before(codes, places[hit]) == places[hit] - gap_start(places, hit)
  }

  if end > 0 { gaps_lie_between_hits(codes, end - 1, hit) }
}
