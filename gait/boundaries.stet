// Finds where a leg's strides begin. A stride begins where the angle rises through the middle of
// its recent range. The angle changes fastest near there, so noise hardly moves that moment.

import masks
import cpu/simd512
import ../codec/rows { delayed, load, row_size }
import ../codec/span { Span, SpanSize, add_stretches, cover, max_duration }
import ./extent { Extent, extremes }
import ./nearby { even_reach, median, nearest, neighbors }
import ./steps { StepMeter }

// What counts as a stride. The durations are in samples.
pub data Limits { shortest: Size, longest: SpanSize, smallest_swing: u16 }

// How many windows or cycles on each side have a say in what's usual.
const window_reach = 3
const cycle_reach = 7

// How many samples ahead of the search to fetch from memory.
const fetch_ahead = 4096

// Divides the samples into strides, with stretches wherever there are none.
pub simd fn find_spans(samples: [i16], limits: Limits) -> List<Span> {
  claim cover(result, samples.size)
  claim never panics
  claim terminates

  var spans = List<Span>(), covered: Size = 0
  cycles = cycles_between(find_rises(samples, limits), limits)
  spans.reserve_exact(cycles.size + cycles.size / 8)
  var around = Around(cycles)
  for index, cycle in cycles {
    around.pass(cycles.get(index + cycle_reach)?.duration)
    if not around.finds_usual(cycle.duration, neighbors(cycles, index, cycle_reach).size) {
      continue
    }

    add_stretches(edit spans, covered, cycle.start)
    spans.push(Span { start: cycle.start, duration: cycle.duration, kind: :direct_stride })
    covered = cycle.end()
  }

  add_stretches(edit spans, covered, samples.size)
  spans
}

// Some samples in which the leg moves, and the range of its angle there.
type Window { start: Size, extent: extent.Extent }

// What's known so far of the windows in which the leg moves.
type Survey {
  windows: List<Window> = [],

  // Just those that have steps in them, each with the extent of its steps.
  steps: List<Window> = [],

  // The first so many of `windows`, with no say for a hold, a sit or a wild sample.
  trimmed: List<Window> = [],

  // How many of them that changed, before each and in all.
  changes: List<Size> = [0],

  // The first of `steps` that starts after all that are trimmed.
  next_steps: Size = 0,
}

spec fn Survey.is_sound(self) -> Bool {
  @trimmed.size <= @windows.size
    and @changes.size == @trimmed.size + 1
    and @changes[@trimmed.size] <= @trimmed.size
}

// A rise has to go from the bottom third of the range to the top third, so that noise or a small
// second bump doesn't split a stride. Returns the last crossing of the middle in each.
simd fn find_rises(samples: [i16], limits: Limits) -> List<Size> {
  claim result.is_sorted() and every rise in result { rise <= samples.size }

  simd512.enable()

  // No cycle could be a stride, and windows that short would be slow to measure.
  if limits.longest < limits.shortest { return [] }
  var survey = Survey {}, meter = StepMeter(), search = Search {}, searched: Size = 0
  for start in 0..samples.size by limits.longest {
    invariant survey.is_sound()
    invariant every window in survey.windows { window.start < samples.size }

    // The last window looks back, since it may be too short to hold a stride.
    end = min(start + limits.longest, samples.size)
    extent = extremes(samples, max(end - limits.longest, 0), end)
    is_last = end == samples.size
    if extent.swing() >= limits.smallest_swing {
      survey.windows.push(Window { start, extent })
      steps = meter.measure(samples, start, limits.longest, extent, limits.smallest_swing)
      if steps is some(found) { survey.steps.push(Window { start, extent: found }) }
    } else if not is_last {
      continue
    }

    // A window is searched as soon as its neighbors are known, while it's still in the cache.
    survey.trim(is_last)
    while searched < survey.trimmed.size {
      if not is_last and not has_neighbors(survey.trimmed, searched) { break }
      var from = survey.windows[searched].start
      to = min(from + limits.longest, samples.size)

      // There's no telling when a leg rose if it rested on the way up.
      if searched > 0 and from - survey.windows[searched - 1].start > limits.longest {
        search.was_low = false
      }

      // The way to a wild sample or back is no rise.
      range = range_at(survey.voters(searched), searched)
      if survey.wild_sample(samples, searched, to) is some((wild, likely_angle)) {
        search.scan(samples, from, wild, range)
        search.pass(wild, to, u64(Int(likely_angle < range.middle)))
        from = wild + 1
      }

      search.scan(samples, from, to, range)
      searched += 1
    }
  }

  search.rises.truncate(search.count)
  take search.rises
}

// Trims each window that the steps around it are known for.
inline fn Survey.trim(edit self, is_last: Bool) {
  proved require @is_sound()
  claim @is_sound()

  while @trimmed.size < @windows.size and (is_last or has_neighbors(@steps, @next_steps)) {
    index = @trimmed.size
    window = @windows[index]
    @trimmed.push(Window { ..window, extent: @trimmed_extent(index) })
    @changes.push(@changes[index] + Int(@trimmed[index] != window))
    if @steps.get(@next_steps)?.start == window.start { @next_steps += 1 }
  }
}

// A window that goes further than the steps beside it takes the extent of the widest of those.
inline fn Survey.trimmed_extent(self, index: Size) -> extent.Extent {
  require index < @windows.size

  own = @windows[index].extent
  if @steps.get(@next_steps)?.extent == own { return own }
  beside = nearest(@steps, @next_steps, 1)
  var widest = (beside.first() else return own).extent, low = widest.low, high = widest.high
  for each in beside {
    (low, high) = (min(low, each.extent.low), max(high, each.extent.high))
    if each.extent.swing() > widest.swing() { widest = each.extent }
  }

  // At either end of a recording, a drifting leg is beyond all of the steps beside it.
  var drift = 0
  for each in beside { drift = max(drift, widest.drift_to(each.extent)) }
  excess = max(Int(low) - own.low, Int(own.high) - high) - drift
  if excess <= widest.leeway() { return own }

  // No two steps are quite alike, and a large one mustn't move the strides of a steady walk.
  if excess <= widest.swing() / 6
      and excess <= 8 * scatter(nearest(@steps, @next_steps, window_reach)) {
    return own
  }

  // Steps that are out of reach say nothing of this window.
  around = neighbors(@windows, index, window_reach)
  (first, last) = (around[0].start, around[around.size - 1].start)
  if beside.any(each => first <= each.start <= last) { widest } else { own }
}

// How far these extents usually are from their median, at whichever end is further.
fn scatter(windows: [Window]) -> Int {
  require windows.size > 0

  low = Int(median(windows, each => each.extent.low))
  high = Int(median(windows, each => each.extent.high))
  median(windows, each => max((each.extent.low - low).abs(), (each.extent.high - high).abs()))
}

// The windows to take a range from. Its medians outvote a few anyway, so the trimmed ones are only
// used where over a third differ. That way, the odd large step doesn't move the strides around it.
inline fn Survey.voters(self, index: Size) -> [Window] {
  proved require @is_sound(), index < @trimmed.size
  claim index < result.size

  reach = even_reach(@trimmed, index, window_reach)
  is_needed = @are_often_trimmed(index, window_reach)
    or (reach < window_reach and @are_often_trimmed(index, reach))
  if is_needed { @trimmed } else { @windows }
}

inline fn Survey.are_often_trimmed(self, index: Size, reach: Size) -> Bool {
  proved require @is_sound()

  end = min(max(index, reach) + reach + 1, @trimmed.size)
  count = min(2 * reach + 1, end)
  3 * (@changes[end] - @changes[end - count]) > count
}

// If a window was trimmed for a sample that's far from those on both sides of it, returns where
// that is, and the angle between theirs.
inline fn Survey.wild_sample(self, samples: [i16], index: Size, end: Size) -> (Size, Int)? {
  (start, own, steps) = (@windows[index].start, @windows[index].extent, @trimmed[index].extent)
  if own == steps { return none }
  (below, above) = (Int(steps.low) - own.low, Int(own.high) - steps.high)
  wild = if below > above { own.low } else { own.high }
  at = start + try samples[start..end].find(wild)
  before = try (samples.get(at - 1) else samples.get(at + 1))
  after = samples.get(at + 1) else before
  jump = min((Int(before) - wild).abs(), (Int(after) - wild).abs())
  if 2 * jump > max(below, above) { some((at, (Int(before) + after) / 2)) } else { none }
}

// The middle third of the angle's recent range.
type Range { bottom: i16, middle: i16, top: i16 }

// Medians keep a violent shake from hiding the strides around it. The middle's reaches equally far
// each way, or it would lag behind a drifting sensor. Near an end that leaves too few windows to
// outvote a stumble, so each is first steadied by what's usual further in.
inline fn range_at(windows: [Window], index: Size) -> Range {
  require index < windows.size

  around = nearest(windows, index, window_reach)
  usual_middle = median(around, each => each.extent.middle())
  usual_swing = median(around, each => each.extent.swing())

  // With the full reach, steadying wouldn't move the median.
  reach = even_reach(windows, index, window_reach)
  middle = if reach == window_reach {
    Int(usual_middle)
  } else {
    median(
      neighbors(windows, index, reach),
      each => each.steadied_middle(usual_middle, usual_swing),
    )
  }

  margin = usual_swing / 6
  Range {
    bottom: i16(max(middle - margin, i16.min_value())),
    middle: i16(middle),
    top: i16(min(middle + margin, i16.max_value())),
  }
}

// Whatever moves one end of the range changes the swing by twice as much as the middle. A drift or
// a change of posture moves both ends, and is left alone.
inline fn Window.steadied_middle(self, usual_middle: i16, usual_swing: u16) -> Int {
  doubt = (Int(@extent.swing()) - usual_swing).abs().ceil_div(2)
  Int(usual_middle).clamp(@extent.middle() - doubt, @extent.middle() + doubt)
}

type Search {
  // The first `count` of these have been found, and the rest are room for more.
  rises: List<Size> = [],
  count: Size = 0,
  was_low: Bool = false,

  // Just after the last sample that was below the middle.
  crossing: Size = 0,
}

spec fn Search.is_within(self, size: Size) -> Bool {
  @count <= @rises.size and @crossing <= size and every i in 0..@count {
    @rises[i] <= @crossing and (i == 0 or @rises[i - 1] <= @rises[i])
  }
}

inline fn Search.scan(edit self, samples: [i16], start: Size, end: Size, range: Range) {
  require end <= samples.size
  proved require @is_within(samples.size)
  claim @is_within(samples.size)

  for at in start..end by 64 {
    invariant @is_within(samples.size)

    samples.prefetch(at + fetch_ahead)
    samples.prefetch(at + fetch_ahead + row_size)
    block: [i16; 64] = if at + 64 <= samples.size {
      load(samples, at)
    } else {
      padded(samples[at..])
    }

    inside = u64.max_value() >> max(at + 64 - end, 0)
    low = masks.bitmask_x64(k => block[k] < range.bottom) & inside
    below = masks.bitmask_x64(k => block[k] < range.middle) & inside
    high = masks.bitmask_x64(k => block[k] > range.top) & inside

    // A low sample starts a carry, which runs up to the next high one or out of the block.
    carried = ~high +% low +% u64(Int(@was_low))
    @was_low = (low | ~(high | carried)) >> 63 == 1
    var tops = carried & high

    // No processor can guess whether a block has a rise, so the first is noted with no branch.
    loop {
      @pass(at, end, below & (tops ^ (tops -% 1)))
      if @count == @rises.size { @rises.grow_by(256, 0) }
      @rises[@count] = @crossing
      @count += Int(tops != 0)
      tops = masks.clear_first_set_bit(tops)
      if tops == 0 { break }
    }

    @pass(at, end, below)
  }
}

inline fn Search.pass(edit self, at: Size, end: Size, below: u64) {
  @crossing = max(@crossing, min(at * Int(below != 0) + below.bit_width(), end))
}

fn padded(samples: [i16]) -> [i16; 64] {
  var block = [i16(0); 64]
  block[..samples.size].copy_from(samples)
  block
}

// The time from one rise to the next.
type Cycle { start: Size, duration: SpanSize }

fn Cycle.end(self) -> Int { @start + @duration }

spec fn are_in_order(cycles: [Cycle]) -> Bool {
  every j in 0..cycles.size {
    every i in 0..j { cycles[i].end() <= cycles[j].start }
  }
}

// Rises that come too quickly are part of a shake, so no stride starts or ends at one of them.
fn cycles_between(rises: [Size], limits: Limits) -> List<Cycle> {
  proved require rises.is_sorted()
  claim are_in_order(result)
  claim every cycle in result { cycle.end() <= rises[rises.size - 1] }

  var cycles = List<Cycle>()
  cycles.reserve_exact(rises.size)
  for i in 1..rises.size {
    duration = rises[i] - rises[i - 1]
    follows_shake = i >= 2 and rises[i - 1] - rises[i - 2] < limits.shortest
    meets_shake = i + 1 < rises.size and rises[i + 1] - rises[i] < limits.shortest
    if follows_shake or meets_shake { continue }
    if max(limits.shortest, 1) <= duration <= limits.longest {
      cycles.push(Cycle { start: rises[i - 1], duration })
    }
  }

  cycles
}

// The durations of a cycle and its neighbors, which are in all but the first lane.
type Around { durations: [i32; 16] }

// This is too long to be counted beside any cycle.
const absent = 2 * max_duration

// It starts just before the first cycle.
inline fn Around.new(cycles: [Cycle]) -> Around {
  var around = Around { durations: [absent; 16] }
  for i in 0..cycle_reach { around.pass(cycles.get(i)?.duration) }
  around
}

inline fn Around.pass(edit self, next: SpanSize?) {
  @durations =
    delayed(@durations, [i32(if next is some(duration) { Int(duration) } else { absent }); 16], 15)
}

// A cycle that's nearer to half or double the median than any step would be is a scrap of a shake,
// or two strides that ran together. The median is in range if at most half are on each side.
inline fn Around.finds_usual(self, duration: SpanSize, count: Size) -> Bool {
  (least, most) = ((3 * i32(duration) + 4) / 5, 5 * i32(duration) / 3)
  too_short = masks.bitmask_x16(k => @durations[k] < least) >> 1
  not_too_long = masks.bitmask_x16(k => @durations[k] <= most) >> 1
  too_short.count_ones() <= count / 2 < not_too_long.count_ones()
}

// Whether more windows would leave those nearest to this one as they are.
inline fn has_neighbors(windows: [Window], index: Size) -> Bool {
  max(index, window_reach) + window_reach < windows.size
}
