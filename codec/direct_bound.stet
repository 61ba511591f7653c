// Most strides are so much smaller against the template that a rough bound on their direct size is
// enough to show it.

import masks
import cpu/simd
import ../format/body { direct_corrections, direct_size_of }
import ../format/corrections {
  are_codes, are_corrections, codes_of, dense_bits, dense_width, difference, gaps_width, hit_width,
  hits_in, order_for, packed_bits, sparse_bits, total_of, value_at,
}
import ../format/varints { to_code }
import ./narrow_packing { overrun }
import ./rows { Row, delayed, load, row, row_size }
import ./span { SpanSize }
import ./tolerance { Divider, narrow_limit }

part proofs/direct_bound

type ByteRow = [u8; 64]

// The bit width of a difference's code, up to 3, by the difference modulo 64. That's never too
// much, since the smallest difference with that remainder has the smallest code.
const code_widths: ByteRow = row(k => match k {
  0 => 0
  63 => 1
  1 | 62 => 2
  else => 3
})

// The direct body of the first `count` samples takes at least this many bytes. The sums stop at
// the most that a byte holds, which only loosens the bound on a very long stride.
pub inline fn least_direct_size(samples: [i16], count: SpanSize, divider: Divider) -> Int {
  require count + overrun <= samples.size
  claim 2 <= result <= direct_size_of(samples[..count], divider.tolerance)
  claim never panics

  firsts = [samples[0]; row_size]
  var all_errors = [u16(0); row_size], before = [u8(0); 64], sums = [[u8(0); 64]; 3]
  spec exact = direct_corrections(samples[..count], divider.tolerance)
  spec var is_narrow = true
  spec var done = 0

  for at in 0..count by 64 {
    invariant done == at
    invariant is_narrow or any k in 0..row_size { all_errors[k] >= narrow_limit }
    invariant if is_narrow { has_low_bytes(before, exact, done - 64) }
    invariant if is_narrow {
      every order in 0..3 { are_under_the_widths(sums[order], exact, order, done) }
    }

    early = divider.biased_errors(load<i16, row_size>(samples, at), firsts)
    late = divider.biased_errors(load<i16, row_size>(samples, at + row_size), firsts)
    all_errors = either(either(all_errors, early), late)
    spec is_narrow = is_narrow and every k in 0..row_size { max(early[k], late[k]) < narrow_limit }
    values = low_bytes(divider.corrections(early), divider.corrections(late))

    // Low bytes are enough, since a difference is only looked up modulo 64.
    prove if is_narrow { has_low_bytes(values, exact, at) }
    orders = differences(before, values)
    for order in 0..3 {
      invariant if is_narrow {
        every each in 0..3 {
          are_under_the_widths(sums[each], exact, each, if each < order { at + 64 } else { at })
        }
      }

      proof if is_narrow {
        row_adds_its_widths(sums[order], before, values, exact, order, at)
      }

      sums[order] = plus_widths(sums[order], orders[order], count - at)
    }

    before = values
    spec done += 64
  }

  if masks.bitmask_x32(k => all_errors[k] >= narrow_limit) != 0 { return 2 }
  widths = least_total(sums)
  if widths == 0 { return 2 }
  prove are_under_the_widths(sums[order_for(exact)], exact, order_for(exact), done)
  proof widths_bound_the_size(exact, widths)

  // Whatever the order and the Rice width, a code that's written takes a bit more than its own
  // width. At least `widths / 3` aren't 0, and if that's a third of them, they're all written.
  written = if widths >= count { count } else { widths / 3 }
  3 + (widths + written + 7) / 8
}

inline fn either(a: [u16; row_size], b: [u16; row_size]) -> [u16; row_size] {
  claim every k in 0..row_size { result[k] >= max(a[k], b[k]) }

  row(k => a[k] | b[k])
}

// The differences of each order, modulo 256.
inline fn differences(before: ByteRow, values: ByteRow) -> [ByteRow; 3] {
  claim every k in 0..64 {
    last = if k < 1 { before[63] } else { values[k - 1] }
    before_last = if k < 2 { before[62 + k] } else { values[k - 2] }
    result[0][k] == values[k]
      and result[1][k] == (Int(values[k]) - last).floor_mod(256)
      and result[2][k] == (Int(values[k]) - 2 * last + before_last).floor_mod(256)
  }

  (last, before_last) = (delayed(before, values, 1), delayed(before, values, 2))
  changes: ByteRow = row(k => values[k] -% last[k])
  [values, changes, row(k => changes[k] -% (last[k] -% before_last[k]))]
}

// Adds the widths of the first `count` differences.
inline fn plus_widths(sums: ByteRow, changes: ByteRow, count: Size) -> ByteRow {
  claim every k in 0..64 {
    result[k] <= sums[k] + if k < count { code_widths[changes[k] % 64] } else { 0 }
  }

  inside: ByteRow = load(ones_then_zeros, 64 - min(count, 64))
  prove every k in 0..64 {
    inside[k] == if k < count { 255 } else { 0 }
  }

  widths: ByteRow = row(k => code_widths[Int(changes[k] & inside[k] & 63)])
  row(k => sums[k].saturating_add(widths[k]))
}

const ones_then_zeros: [u8; 128] = row(k => if k < 64 { 255 } else { 0 })

inline fn low_bytes(early: Row, late: Row) -> ByteRow {
  claim every k in 0..64 {
    result[k] == Int(if k < row_size { early[k] } else { late[k - row_size] }).floor_mod(256)
  }

  both: [i16; 64] = row(k => if k < row_size { early[k] } else { late[k - row_size] })
  row(k => u8.wrap(both[k]))
}

// Adds up the three rows at once, each in 16 bits of a word.
inline fn least_total(sums: [ByteRow; 3]) -> Int {
  claim result >= 0, every order in 0..3 { result <= total_of(sums[order], 64) }
  claim never panics

  (plain, first, second) = (in_quarters(sums[0]), in_quarters(sums[1]), in_quarters(sums[2]))
  packed: [u64; 4] = row(k => plain[k] | (first[k] << 16) | (second[k] << 32))
  prove every k in 0..4 { packed[k] == plain[k] + (first[k] << 16) + (second[k] << 32) }
  var totals: u64 = 0
  for k in 0..4 { totals += packed[k] }
  min(u16.wrap(totals), min(u16.wrap(totals >> 16), u16.wrap(totals >> 32)))
}

inline fn in_quarters(sums: ByteRow) -> [u64; 4] {
  claim result[0] + result[1] + result[2] + result[3] <= min(total_of(sums, 64), 32 * 255)

  twos: [u8; 32] = row(k => sums[k].saturating_add(sums[k + 32]))
  sum_by_eights(twos)
}

inline fn sum_by_eights(bytes: [u8; 32]) -> [u64; 4] {
  claim result[0] + result[1] + result[2] + result[3] == total_of(bytes, 32),
    total_of(bytes, 32) <= 32 * 255

  simd.sum_abs_diff_u8x32(bytes, [0; 32])
}
