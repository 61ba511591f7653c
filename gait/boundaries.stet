// Finds where a leg's strides begin. A stride begins where the angle rises through the middle of
// its recent range. The angle changes fastest near there, so noise hardly moves that moment.

import ../codec/span { Span, SpanSize, add_stretches, cover }

// What counts as a stride. The durations are in samples.
pub data Limits { shortest: Size, longest: SpanSize, smallest_swing: u16 }

// How many windows or cycles on each side have a say in what's usual.
const window_reach = 3
const cycle_reach = 7

// Divides the samples into strides, with stretches wherever there are none.
pub fn find_spans(samples: [i16], limits: Limits) -> List<Span> {
  claim cover(result, samples.size)

  var spans = List<Span>(), covered: Size = 0
  cycles = usual_cycles(cycles_between(find_rises(samples, limits), limits))
  for cycle in cycles {
    add_stretches(edit spans, covered, cycle.start)
    spans.push(Span { start: cycle.start, duration: cycle.duration, kind: :direct_stride })
    covered = cycle.end()
  }

  add_stretches(edit spans, covered, samples.size)
  spans
}

// Some samples in which the leg moves, and the range of its angle there.
type Window { start: Size, end: Size, middle: Int, swing: Int }

simd fn moving_windows(samples: [i16], limits: Limits) -> List<Window> {
  claim every window in result { window.end <= samples.size }
  claim every i in 1..result.size { result[i - 1].end <= result[i].start }
  claim every window in result { window.start <= window.end and 0 <= window.swing }

  var windows = List<Window>()
  for start in 0..samples.size by limits.longest {
    end = min(start + limits.longest, samples.size)
    var low = i16.max_value(), high = i16.min_value()

    // The last window looks back, since it may be too short to hold a stride.
    for sample in samples[..end].last_items(limits.longest) {
      (low, high) = (min(low, sample), max(high, sample))
    }

    (middle, swing) = ((Int(low) + high) / 2, Int(high) - low)
    if swing >= limits.smallest_swing { windows.push(Window { start, end, middle, swing }) }
  }

  windows
}

// A rise has to go from the bottom third of the range to the top third, so that noise or a small
// second bump doesn't split a stride. Returns the last crossing of the middle in each.
fn find_rises(samples: [i16], limits: Limits) -> List<Size> {
  claim result.is_sorted() and every rise in result { rise <= samples.size }

  windows = moving_windows(samples, limits)
  var rises = List<Size>(), was_low = false, crossing: Size = 0
  for index, window in windows {
    invariant crossing <= if index == 0 { 0 } else { windows[index - 1].end }
    invariant rises.is_sorted() and every rise in rises { rise <= crossing }

    // Medians keep a violent shake from hiding the strides around it. The middle's reaches equally
    // far each way, or it would lag behind a drifting sensor.
    even_reach = min(window_reach, min(index, windows.size - 1 - index))
    middle = median(neighbors(windows, index, even_reach), each => each.middle)
    margin = median(neighbors(windows, index, window_reach), each => each.swing) / 6
    var at = window.start
    while at < window.end {
      invariant crossing <= at <= window.end
      invariant rises.is_sorted() and every rise in rises { rise <= crossing }

      if not was_low {
        while at < window.end and samples[at] >= middle - margin { at += 1 }
        was_low = at < window.end
      }

      while at < window.end and samples[at] <= middle + margin {
        if samples[at] < middle { crossing = at + 1 }
        at += 1
      }

      if at < window.end {
        rises.push(crossing)
        was_low = false
      }
    }
  }

  rises
}

// The time from one rise to the next.
type Cycle { start: Size, duration: SpanSize }

fn Cycle.end(self) -> Int { @start + @duration }

spec fn are_in_order(cycles: [Cycle]) -> Bool {
  every j in 0..cycles.size {
    every i in 0..j { cycles[i].end() <= cycles[j].start }
  }
}

// Rises that come too quickly are part of a shake, so no stride starts or ends at one of them.
fn cycles_between(rises: [Size], limits: Limits) -> List<Cycle> {
  proved require rises.is_sorted()
  claim are_in_order(result)
  claim every cycle in result { cycle.end() <= rises[rises.size - 1] }

  var cycles = List<Cycle>()
  for i in 1..rises.size {
    duration = rises[i] - rises[i - 1]
    follows_shake = i >= 2 and rises[i - 1] - rises[i - 2] < limits.shortest
    meets_shake = i + 1 < rises.size and rises[i + 1] - rises[i] < limits.shortest
    if follows_shake or meets_shake { continue }
    if max(limits.shortest, 1) <= duration <= limits.longest {
      cycles.push(Cycle { start: rises[i - 1], duration })
    }
  }

  cycles
}

// Drops the cycles that are nearer to half or double the usual duration than any step would be.
// Those are scraps of a shake, or two strides that ran together.
fn usual_cycles(cycles: [Cycle]) -> List<Cycle> {
  proved require are_in_order(cycles)
  claim are_in_order(result) and every cycle in result { cycles.has(cycle) }

  var kept = List<Cycle>()
  for index, cycle in cycles {
    usual = median(neighbors(cycles, index, cycle_reach), each => each.duration)
    if 3 * usual <= 5 * cycle.duration and 3 * cycle.duration <= 5 * usual { kept.push(cycle) }
  }

  kept
}

fn neighbors<T>(items: [T], index: Size, reach: Size) -> [T] {
  require index < items.size

  items[max(index - reach, 0)..min(index + reach + 1, items.size)]
}

// The upper median is the largest value that has at most half of the others below it. Counting
// those in a vector is several times as fast as sorting, whose branches can't be predicted.
simd fn median<T>(items: [T], value_of: fn(T) -> Int) -> Int {
  require 0 < items.size <= 16

  var values = [i32.max_value(); 16], ranks = [i32(0); 16]
  for i, item in items { values[i] = i32(value_of(item)) }
  for value in values[..items.size] {
    for k in 0..16 { ranks[k] +%= i32(Int(value < values[k])) }
  }

  var best = i32.min_value()
  for k in 0..16 {
    best = max(best, if ranks[k] <= i32(items.size / 2) { values[k] } else { i32.min_value() })
  }

  best
}
