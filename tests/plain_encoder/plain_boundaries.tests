// The plain version of gait/boundaries.stet and the modules that it uses, which explain it. The two
// must give the same answers.

import ../../codec/span { Span, SpanSize, add_stretches }
import ../../gait/boundaries { Limits }
import ./plain_steps { Extent, extent_of, steps_in, swing, union }

const window_reach = 3
const cycle_reach = 7

pub fn find_spans(samples: [i16], limits: Limits) -> List<Span> {
  var spans = List<Span>(), covered: Size = 0
  cycles = usual_cycles(cycles_between(find_rises(samples, limits), limits))
  for cycle in cycles {
    add_stretches(edit spans, covered, cycle.start)
    spans.push(Span { start: cycle.start, duration: cycle.duration, kind: :direct_stride })
    covered = cycle.end()
  }

  add_stretches(edit spans, covered, samples.size)
  spans
}

type Window { start: Size, end: Size, extent: Extent }

fn middle_of(extent: Extent) -> Int { (extent.0 + extent.1) / 2 }

fn moving_windows(samples: [i16], limits: Limits) -> List<Window> {
  var windows = List<Window>()
  for start in 0..samples.size by limits.longest {
    end = min(start + limits.longest, samples.size)
    extent = extent_of(samples[..end].last_items(limits.longest))
    if swing(extent) >= limits.smallest_swing { windows.push(Window { start, end, extent }) }
  }

  windows
}

fn trimmed_extents(samples: [i16], windows: [Window], limits: Limits) -> List<Extent> {
  var places = List<Int>(), steps = List<Extent>()
  for index, window in windows {
    found = steps_in(samples, window.start, limits.longest, window.extent, limits.smallest_swing)
    if found is some(extent) {
      places.push(index)
      steps.push(extent)
    }
  }

  List.filled_by(windows.size, index => {
    own = windows[index].extent
    if places.all(place => (place - index).abs() > window_reach) { return own }
    next = places.count(place => place < index)
    beside = nearest(steps, next, 1)
    widest = beside.sorted_by(extent => -swing(extent))[0]
    drift = beside.map(each => drift_between(widest, each)).max() else 0
    excess = max(union(beside).0 - own.0, own.1 - union(beside).1) - drift

    around = nearest(steps, next, window_reach)
    (low, high) = (median(around, each => each.0), median(around, each => each.1))
    scatter = median(around, each => max((each.0 - low).abs(), (each.1 - high).abs()))
    if excess > (8 * scatter).clamp(swing(widest) / 32, swing(widest) / 6) { widest } else { own }
  })
}

fn drift_between(one: Extent, other: Extent) -> Int {
  (low, high) = (other.0 - one.0, other.1 - one.1)
  if low.sign() == high.sign() { min(low.abs(), high.abs()) } else { 0 }
}

fn find_rises(samples: [i16], limits: Limits) -> List<Size> {
  windows = moving_windows(samples, limits)
  (whole, trimmed) = (windows.map(each => each.extent), trimmed_extents(samples, windows, limits))
  differs = List.filled_by(windows.size, index => whole[index] != trimmed[index])
  var rises = List<Size>(), was_low = false, crossing: Size = 0
  for index, window in windows {
    even_reach = min(window_reach, min(index, windows.size - 1 - index))
    uses_trimmed = [window_reach, even_reach].any(reach => {
      3 * nearest(differs, index, reach).count(each => each) > nearest(differs, index, reach).size
    })

    extents: [Extent] = if uses_trimmed { trimmed } else { whole }
    usual_swing = median(nearest(extents, index, window_reach), swing)
    usual_middle = median(nearest(extents, index, window_reach), middle_of)
    middle = median(neighbors(extents, index, even_reach), each => {
      doubt = ((swing(each) - usual_swing).abs() + 1) / 2
      middle_of(each) + (usual_middle - middle_of(each)).clamp(-doubt, doubt)
    })

    margin = usual_swing / 6
    if index > 0 and windows[index - 1].end != window.start { was_low = false }
    wild = wild_sample(samples, window, trimmed[index])
    for at in window.start..window.end {
      if at == wild {
        if angles_beside(samples, at).sum() / 2 < middle { crossing = at + 1 }
        continue
      }

      if samples[at] < middle - margin { was_low = true }
      if samples[at] < middle { crossing = at + 1 }
      if was_low and samples[at] > middle + margin {
        rises.push(crossing)
        was_low = false
      }
    }
  }

  rises
}

fn wild_sample(samples: [i16], window: Window, trimmed: Extent) -> Int? {
  if window.extent == trimmed or samples.size == 1 { return none }
  (below, above) = (trimmed.0 - window.extent.0, window.extent.1 - trimmed.1)
  angle = if below > above { window.extent.0 } else { window.extent.1 }
  at = window.start + try samples[window.start..window.end].find(i16(angle))
  is_alone = angles_beside(samples, at).all(each => 2 * (each - angle).abs() > max(below, above))
  if is_alone { some(at) } else { none }
}

// At an end, the one that there is counts twice.
fn angles_beside(samples: [i16], at: Int) -> List<Int> {
  [-1, 1].map(step => Int(samples.get(at + step) else samples[at - step]))
}

type Cycle { start: Size, duration: SpanSize }

fn Cycle.end(self) -> Int { @start + @duration }

fn cycles_between(rises: [Size], limits: Limits) -> List<Cycle> {
  var cycles = List<Cycle>()
  for i in 1..rises.size {
    duration = rises[i] - rises[i - 1]
    follows_shake = i >= 2 and rises[i - 1] - rises[i - 2] < limits.shortest
    meets_shake = i + 1 < rises.size and rises[i + 1] - rises[i] < limits.shortest
    if follows_shake or meets_shake { continue }
    if max(limits.shortest, 1) <= duration <= limits.longest {
      cycles.push(Cycle { start: rises[i - 1], duration })
    }
  }

  cycles
}

fn usual_cycles(cycles: [Cycle]) -> List<Cycle> {
  var kept = List<Cycle>()
  for index, cycle in cycles {
    usual = median(neighbors(cycles, index, cycle_reach), each => each.duration)
    if 3 * usual <= 5 * cycle.duration and 3 * cycle.duration <= 5 * usual { kept.push(cycle) }
  }

  kept
}

fn neighbors<T>(items: [T], index: Size, reach: Size) -> [T] {
  require index < items.size

  items[max(index - reach, 0)..min(index + reach + 1, items.size)]
}

fn nearest<T>(items: [T], index: Size, reach: Size) -> [T] {
  items[max(min(index - reach, items.size - 2 * reach - 1), 0)..].first_items(2 * reach + 1)
}

fn median<T>(items: [T], value_of: fn(T) -> Int) -> Int {
  items.map(value_of).sorted()[items.size / 2]
}
