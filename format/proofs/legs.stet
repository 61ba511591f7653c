part of legs

// In a sound leg, no entry passes the limits that a reader tests as it goes.
pub proof fn entry_is_within_the_leg(bytes: [u8], i: Int) {
  spec count = span_count(bytes)

  require has_leg(bytes), 0 <= i <= count
  decreases count - i

  claim entry_start(bytes, i) + 2 * (count - i) + body_offset(bytes, i) <= bytes.size
  claim samples_before(bytes, i) <= 1 << 56
  claim i == count or (has_entry(bytes, i) and index_number(bytes, 2 * i) <= 8 * 65_536 + 3)

  unfold has_leg(bytes)
  if i < count {
    entry_is_within_the_leg(bytes, i + 1)
    prove has_entry(bytes, i) and (i == 0 or has_entry(bytes, i - 1))
  }
}
