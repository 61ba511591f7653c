// The plain version of gait/boundaries.stet, which explains it. The two must give the same answers.

import ../../codec/span { Span, SpanSize, add_stretches }
import ../../gait/boundaries { Limits }

const window_reach = 3
const cycle_reach = 7

pub fn find_spans(samples: [i16], limits: Limits) -> List<Span> {
  var spans = List<Span>(), covered: Size = 0
  cycles = usual_cycles(cycles_between(find_rises(samples, limits), limits))
  for cycle in cycles {
    add_stretches(edit spans, covered, cycle.start)
    spans.push(Span { start: cycle.start, duration: cycle.duration, kind: :direct_stride })
    covered = cycle.end()
  }

  add_stretches(edit spans, covered, samples.size)
  spans
}

type Window { start: Size, end: Size, middle: Int, swing: Int }

fn moving_windows(samples: [i16], limits: Limits) -> List<Window> {
  var windows = List<Window>()
  for start in 0..samples.size by limits.longest {
    end = min(start + limits.longest, samples.size)
    var low = i16.max_value(), high = i16.min_value()

    for sample in samples[..end].last_items(limits.longest) {
      (low, high) = (min(low, sample), max(high, sample))
    }

    (middle, swing) = ((Int(low) + high) / 2, Int(high) - low)
    if swing >= limits.smallest_swing { windows.push(Window { start, end, middle, swing }) }
  }

  windows
}

fn find_rises(samples: [i16], limits: Limits) -> List<Size> {
  windows = moving_windows(samples, limits)
  var rises = List<Size>(), was_low = false, crossing: Size = 0
  for index, window in windows {
    even_reach = min(window_reach, min(index, windows.size - 1 - index))
    first = max(min(index - window_reach, windows.size - 2 * window_reach - 1), 0)
    nearest = windows[first..].first_items(2 * window_reach + 1)
    usual_swing = median(nearest, each => each.swing)
    usual_middle = median(nearest, each => each.middle)
    middle = median(neighbors(windows, index, even_reach), each => {
      doubt = ((each.swing - usual_swing).abs() + 1) / 2
      each.middle + (usual_middle - each.middle).clamp(-doubt, doubt)
    })

    margin = usual_swing / 6
    if index > 0 and windows[index - 1].end != window.start { was_low = false }
    var at = window.start
    while at < window.end {
      if not was_low {
        while at < window.end and samples[at] >= middle - margin { at += 1 }
        was_low = at < window.end
      }

      while at < window.end and samples[at] <= middle + margin {
        if samples[at] < middle { crossing = at + 1 }
        at += 1
      }

      if at < window.end {
        rises.push(crossing)
        was_low = false
      }
    }
  }

  rises
}

type Cycle { start: Size, duration: SpanSize }

fn Cycle.end(self) -> Int { @start + @duration }

fn cycles_between(rises: [Size], limits: Limits) -> List<Cycle> {
  var cycles = List<Cycle>()
  for i in 1..rises.size {
    duration = rises[i] - rises[i - 1]
    follows_shake = i >= 2 and rises[i - 1] - rises[i - 2] < limits.shortest
    meets_shake = i + 1 < rises.size and rises[i + 1] - rises[i] < limits.shortest
    if follows_shake or meets_shake { continue }
    if max(limits.shortest, 1) <= duration <= limits.longest {
      cycles.push(Cycle { start: rises[i - 1], duration })
    }
  }

  cycles
}

fn usual_cycles(cycles: [Cycle]) -> List<Cycle> {
  var kept = List<Cycle>()
  for index, cycle in cycles {
    usual = median(neighbors(cycles, index, cycle_reach), each => each.duration)
    if 3 * usual <= 5 * cycle.duration and 3 * cycle.duration <= 5 * usual { kept.push(cycle) }
  }

  kept
}

fn neighbors<T>(items: [T], index: Size, reach: Size) -> [T] {
  require index < items.size

  items[max(index - reach, 0)..min(index + reach + 1, items.size)]
}

fn median<T>(items: [T], value_of: fn(T) -> Int) -> Int {
  items.map(value_of).sorted()[items.size / 2]
}
