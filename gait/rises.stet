// Finds where an angle rises. A rise has to go from the bottom third of the recent range to the top
// third, so that noise or a small second bump doesn't split a stride.

import masks
import ../codec/rows { fetch_ahead, load, row_size }
import ../codec/span { SpanSize }
import ./windows { Range, Window, recent_range }

// Returns the last crossing of the range's middle in each rise.
pub inline fn find_rises(samples: [i16], windows: [Window], longest: SpanSize) -> List<Size> {
  proved require every window in windows { window.start < samples.size }
  claim result.is_sorted() and every rise in result { rise <= samples.size }

  var search = Search {}
  for index, window in windows {
    // There's no telling when a leg rose if it rested on the way up.
    if index > 0 and window.start - windows[index - 1].start > longest { search.was_low = false }

    var from = window.start
    (end, range) = (min(from + longest, samples.size), recent_range(windows, index))
    if find_wild_sample(samples, window, end) is some(wild) {
      search.scan(samples, from, wild.at, range)
      search.step_over(wild, range)
      from = wild.at + 1
    }

    search.scan(samples, from, end, range)
  }

  search.rises.truncate(search.count)
  take search.rises
}

// A sample that's far from those on both sides of it. The leg was likely halfway between them.
type WildSample { at: Size, likely_angle: Int }

// Looks at the furthest of a window's samples, if that's what it was trimmed for.
inline fn find_wild_sample(samples: [i16], window: Window, end: Size) -> WildSample? {
  if not window.is_trimmed() { return none }
  below = Int(window.trimmed.low) - window.whole.low
  above = Int(window.whole.high) - window.trimmed.high
  angle = if below > above { window.whole.low } else { window.whole.high }
  at = window.start + try samples[window.start..end].find(angle)
  before = try (samples.get(at - 1) else samples.get(at + 1))
  after = samples.get(at + 1) else before
  jump = min((Int(before) - angle).abs(), (Int(after) - angle).abs())
  if 2 * jump <= max(below, above) { return none }
  WildSample { at, likely_angle: (Int(before) + after) / 2 }
}

type Search {
  // The first `count` of these have been found, and the rest are room for more.
  rises: List<Size> = [],
  count: Size = 0,
  was_low: Bool = false,

  // Just after the last sample that was below the middle.
  crossing: Size = 0,
}

spec fn Search.is_within(self, size: Size) -> Bool {
  @count <= @rises.size and @crossing <= size and every i in 0..@count {
    @rises[i] <= @crossing and (i == 0 or @rises[i - 1] <= @rises[i])
  }
}

inline fn Search.scan(edit self, samples: [i16], start: Size, end: Size, range: Range) {
  require end <= samples.size
  proved require @is_within(samples.size)
  claim @is_within(samples.size)

  for at in start..end by 64 {
    invariant @is_within(samples.size)

    samples.prefetch(at + fetch_ahead)
    samples.prefetch(at + fetch_ahead + row_size)
    block: [i16; 64] = if at + 64 <= samples.size {
      load(samples, at)
    } else {
      padded(samples[at..])
    }

    inside = u64.max_value() >> max(at + 64 - end, 0)
    low = masks.bitmask_x64(k => block[k] < range.bottom) & inside
    below = masks.bitmask_x64(k => block[k] < range.middle) & inside
    high = masks.bitmask_x64(k => block[k] > range.top) & inside

    // A low sample starts a carry, which runs up to the next high one or out of the block.
    carried = ~high +% low +% u64(Int(@was_low))
    @was_low = (low | ~(high | carried)) >> 63 == 1
    var tops = carried & high

    // No processor can guess whether a block has a rise, so the first is noted with no branch.
    loop {
      @move_crossing(at, end, below & (tops ^ (tops -% 1)))
      if @count == @rises.size { @rises.grow_by(256, 0) }
      @rises[@count] = @crossing
      @count += Int(tops != 0)
      tops = masks.clear_first_set_bit(tops)
      if tops == 0 { break }
    }

    @move_crossing(at, end, below)
  }
}

// The way to a wild sample or back is no rise, but a real one may cross the middle just there.
inline fn Search.step_over(edit self, wild: WildSample, range: Range) {
  if wild.likely_angle < range.middle { @crossing = max(@crossing, wild.at + 1) }
}

// `below` has a bit set for each sample from `at` on that's below the middle.
inline fn Search.move_crossing(edit self, at: Size, end: Size, below: u64) {
  @crossing = max(@crossing, min(at * Int(below != 0) + below.bit_width(), end))
}

fn padded(samples: [i16]) -> [i16; 64] {
  var block = [i16(0); 64]
  block[..samples.size].copy_from(samples)
  block
}
