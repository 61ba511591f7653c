// Finds where a leg's strides begin. A stride begins where the angle rises through the middle of
// its recent range. The angle changes fastest near there, so noise hardly moves that moment.
//
// windows.stet measures that range, with the help of steps.stet and holds.stet, and rises.stet
// finds the rises. This file decides which of the cycles between them are strides.

import masks
import cpu/simd512
import ../codec/rows { delayed }
import ../codec/span { Span, SpanSize, add_stretches, cover, max_duration }
import ./nearby { cycle_reach, neighbors }
import ./rises { find_rises }
import ./windows { moving_windows }

// What counts as a stride. The durations are in samples.
pub data Limits { shortest: Size, longest: SpanSize, smallest_swing: u16 }

// Divides the samples into strides, with stretches wherever there are none.
pub simd fn find_spans(samples: [i16], limits: Limits) -> List<Span> {
  claim cover(result, samples.size)
  claim never panics
  claim terminates

  var spans = List<Span>(), covered: Size = 0
  cycles = find_cycles(samples, limits)
  spans.reserve_exact(cycles.size + cycles.size / 8)
  var around = Around(cycles)
  for index, cycle in cycles {
    around.pass(cycles.get(index + cycle_reach)?.duration)
    if not around.finds_usual(cycle.duration, neighbors(cycles, index, cycle_reach).size) {
      continue
    }

    add_stretches(edit spans, covered, cycle.start)
    spans.push(Span { start: cycle.start, duration: cycle.duration, kind: :direct_stride })
    covered = cycle.end()
  }

  add_stretches(edit spans, covered, samples.size)
  spans
}

// The time from one rise to the next.
type Cycle { start: Size, duration: SpanSize }

fn Cycle.end(self) -> Int { @start + @duration }

spec fn are_in_order(cycles: [Cycle]) -> Bool {
  every j in 0..cycles.size {
    every i in 0..j { cycles[i].end() <= cycles[j].start }
  }
}

simd fn find_cycles(samples: [i16], limits: Limits) -> List<Cycle> {
  claim are_in_order(result) and every cycle in result { cycle.end() <= samples.size }

  simd512.enable()

  // No cycle could be a stride, and windows that short would be slow to measure.
  if limits.longest < limits.shortest { return [] }
  windows = moving_windows(samples, limits.longest, limits.smallest_swing)
  cycles_between(find_rises(samples, windows, limits.longest), limits)
}

// Rises that come too quickly are part of a shake, so no stride starts or ends at one of them.
fn cycles_between(rises: [Size], limits: Limits) -> List<Cycle> {
  proved require rises.is_sorted()
  claim are_in_order(result)
  claim every cycle in result { cycle.end() <= rises[rises.size - 1] }

  var cycles = List<Cycle>()
  cycles.reserve_exact(rises.size)
  for i in 1..rises.size {
    duration = rises[i] - rises[i - 1]
    follows_shake = i >= 2 and rises[i - 1] - rises[i - 2] < limits.shortest
    meets_shake = i + 1 < rises.size and rises[i + 1] - rises[i] < limits.shortest
    if follows_shake or meets_shake { continue }
    if max(limits.shortest, 1) <= duration <= limits.longest {
      cycles.push(Cycle { start: rises[i - 1], duration })
    }
  }

  cycles
}

// The durations of a cycle and its neighbors, which are in all but the first lane.
type Around { durations: [i32; 16] }

// This is too long to be counted beside any cycle.
const absent = 2 * max_duration

// It starts just before the first cycle.
inline fn Around.new(cycles: [Cycle]) -> Around {
  var around = Around { durations: [absent; 16] }
  for i in 0..cycle_reach { around.pass(cycles.get(i)?.duration) }
  around
}

inline fn Around.pass(edit self, next: SpanSize?) {
  @durations =
    delayed(@durations, [i32(if next is some(duration) { Int(duration) } else { absent }); 16], 15)
}

// A cycle that's nearer to half or double the median than any step would be is a scrap of a shake,
// or two strides that ran together. The median is in range if at most half are on each side.
inline fn Around.finds_usual(self, duration: SpanSize, count: Size) -> Bool {
  (least, most) = ((3 * i32(duration) + 4) / 5, 5 * i32(duration) / 3)
  too_short = masks.bitmask_x16(k => @durations[k] < least) >> 1
  not_too_long = masks.bitmask_x16(k => @durations[k] <= most) >> 1
  too_short.count_ones() <= count / 2 < not_too_long.count_ones()
}
