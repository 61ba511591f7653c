// Most strides are so much smaller against the template that a rough bound on their direct size is
// enough to show it.

import masks
import cpu/simd
import ./narrow_packing { overrun }
import ./rows { Row, delayed, load, row, row_size }
import ./span { SpanSize }
import ./tolerance { Divider, narrow_limit }

type ByteRow = [u8; 64]

// The bit width of a difference's code, up to 3, by the difference modulo 64. That's never too
// much, since the smallest difference with that remainder has the smallest code.
const code_widths: ByteRow = row(k => match k {
  0 => 0
  63 => 1
  1 | 62 => 2
  else => 3
})

// The direct body of the first `count` samples takes at least this many bytes. The sums stop at
// the most that a byte holds, which only loosens the bound on a very long stride.
pub inline fn least_direct_size(samples: [i16], count: SpanSize, divider: Divider) -> Int {
  require count + overrun <= samples.size

  firsts = [samples[0]; row_size]
  var all_errors = [u16(0); row_size], before = [u8(0); 64], sums = [[u8(0); 64]; 3]
  for at in 0..count by 64 {
    early = divider.biased_errors(load<i16, row_size>(samples, at), firsts)
    late = divider.biased_errors(load<i16, row_size>(samples, at + row_size), firsts)
    all_errors = row(k => all_errors[k] | early[k] | late[k])
    values = low_bytes(divider.corrections(early), divider.corrections(late))
    (last, before_last) = (delayed(before, values, 1), delayed(before, values, 2))
    changes: ByteRow = row(k => values[k] -% last[k])
    orders: [ByteRow; 3] = [values, changes, row(k => changes[k] -% (last[k] -% before_last[k]))]
    inside: ByteRow = load(ones_then_zeros, 64 - min(count - at, 64))
    for order in 0..3 {
      widths: ByteRow = row(k => code_widths[Int(orders[order][k] & inside[k] & 63)])
      sums[order] = row(k => sums[order][k].saturating_add(widths[k]))
    }

    before = values
  }

  if masks.bitmask_x32(k => all_errors[k] >= narrow_limit) != 0 { return 2 }
  widths = least_total(sums)
  if widths == 0 { return 2 }

  // Whatever the order and the Rice width, a code that's written takes a bit more than its own
  // width. At least `widths / 3` aren't 0, and if that's a third of them, they're all written.
  written = if widths >= count { count } else { widths / 3 }
  3 + (widths + written + 7) / 8
}

const ones_then_zeros: [u8; 128] = row(k => if k < 64 { 255 } else { 0 })

inline fn low_bytes(early: Row, late: Row) -> ByteRow {
  both: [i16; 64] = row(k => if k < row_size { early[k] } else { late[k - row_size] })
  row(k => u8.wrap(both[k]))
}

// Adds up the three rows at once, each in 16 bits of a word.
inline fn least_total(sums: [ByteRow; 3]) -> Int {
  var packed = [u64(0); 4]
  for order in 0..3 {
    twos: [u8; 32] = row(k => sums[order][k].saturating_add(sums[order][k + 32]))
    sixteens = simd.sum_abs_diff_u8x32(twos, [0; 32])
    packed = row(k => packed[k] | (sixteens[k] << (16 * order)))
  }

  var totals: u64 = 0
  for k in 0..4 { totals += packed[k] }
  min(u16.wrap(totals), min(u16.wrap(totals >> 16), u16.wrap(totals >> 32)))
}
