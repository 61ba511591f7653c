// Finds where an angle rises. A rise has to go from the bottom third of the recent range to the top
// third, so that noise or a small second bump doesn't split a stride.

import masks
import ../codec/rows { fetch_ahead, load, row_size }
import ../codec/span { SpanSize }
import ./windows { Range, Window, recent_range }

// Returns the last crossing of the range's middle in each rise.
pub inline fn find_rises(samples: [i16], windows: [Window], longest: SpanSize) -> List<Size> {
  proved require every window in windows { window.start < samples.size }
  claim result.is_sorted() and every rise in result { rise <= samples.size }

  var search = Search {}
  for index, window in windows {
    // There's no telling when a leg rose if it rested on the way up.
    if index > 0 and window.start - windows[index - 1].start > longest { search.was_low = false }

    // The way to a wild sample or back is no rise.
    var from = window.start
    (end, range) = (min(from + longest, samples.size), recent_range(windows, index))
    if wild_sample(samples, window, end) is some((wild, likely_angle)) {
      search.scan(samples, from, wild, range)
      search.pass(wild, end, u64(Int(likely_angle < range.middle)))
      from = wild + 1
    }

    search.scan(samples, from, end, range)
  }

  search.rises.truncate(search.count)
  take search.rises
}

// If a window was trimmed for a sample that's far from those on both sides of it, returns where
// that is, and the angle between theirs.
inline fn wild_sample(samples: [i16], window: Window, end: Size) -> (Size, Int)? {
  if not window.is_trimmed() { return none }
  (start, own, steps) = (window.start, window.whole, window.trimmed)
  (below, above) = (Int(steps.low) - own.low, Int(own.high) - steps.high)
  wild = if below > above { own.low } else { own.high }
  at = start + try samples[start..end].find(wild)
  before = try (samples.get(at - 1) else samples.get(at + 1))
  after = samples.get(at + 1) else before
  jump = min((Int(before) - wild).abs(), (Int(after) - wild).abs())
  if 2 * jump > max(below, above) { some((at, (Int(before) + after) / 2)) } else { none }
}

type Search {
  // The first `count` of these have been found, and the rest are room for more.
  rises: List<Size> = [],
  count: Size = 0,
  was_low: Bool = false,

  // Just after the last sample that was below the middle.
  crossing: Size = 0,
}

spec fn Search.is_within(self, size: Size) -> Bool {
  @count <= @rises.size and @crossing <= size and every i in 0..@count {
    @rises[i] <= @crossing and (i == 0 or @rises[i - 1] <= @rises[i])
  }
}

inline fn Search.scan(edit self, samples: [i16], start: Size, end: Size, range: Range) {
  require end <= samples.size
  proved require @is_within(samples.size)
  claim @is_within(samples.size)

  for at in start..end by 64 {
    invariant @is_within(samples.size)

    samples.prefetch(at + fetch_ahead)
    samples.prefetch(at + fetch_ahead + row_size)
    block: [i16; 64] = if at + 64 <= samples.size {
      load(samples, at)
    } else {
      padded(samples[at..])
    }

    inside = u64.max_value() >> max(at + 64 - end, 0)
    low = masks.bitmask_x64(k => block[k] < range.bottom) & inside
    below = masks.bitmask_x64(k => block[k] < range.middle) & inside
    high = masks.bitmask_x64(k => block[k] > range.top) & inside

    // A low sample starts a carry, which runs up to the next high one or out of the block.
    carried = ~high +% low +% u64(Int(@was_low))
    @was_low = (low | ~(high | carried)) >> 63 == 1
    var tops = carried & high

    // No processor can guess whether a block has a rise, so the first is noted with no branch.
    loop {
      @pass(at, end, below & (tops ^ (tops -% 1)))
      if @count == @rises.size { @rises.grow_by(256, 0) }
      @rises[@count] = @crossing
      @count += Int(tops != 0)
      tops = masks.clear_first_set_bit(tops)
      if tops == 0 { break }
    }

    @pass(at, end, below)
  }
}

inline fn Search.pass(edit self, at: Size, end: Size, below: u64) {
  @crossing = max(@crossing, min(at * Int(below != 0) + below.bit_width(), end))
}

fn padded(samples: [i16]) -> [i16; 64] {
  var block = [i16(0); 64]
  block[..samples.size].copy_from(samples)
  block
}
