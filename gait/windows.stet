// Cuts a recording into windows of the longest stride, and finds the angle's recent range in each.

import ../codec/span { SpanSize }
import ./extent { Extent, extremes }
import ./holds { Steps, trimmed_extent }
import ./nearby { even_reach, median, nearest, neighbors, window_reach }
import ./steps { StepMeter }

// Some samples in which the leg moves.
pub data Window {
  start: Size,

  // The extent of all of its samples.
  whole: Extent,

  // The same, but with no say for a hold, a sit or a wild sample.
  trimmed: Extent,
}

// This has no branch, since no processor could guess it for a dog that skips.
pub inline fn Window.is_trimmed(self) -> Bool {
  ((@trimmed.low ^ @whole.low) | (@trimmed.high ^ @whole.high)) != 0
}

// Leaves out the windows in which the leg is at rest.
pub inline fn moving_windows(
  samples: [i16],
  longest: SpanSize,
  smallest_swing: u16,
) -> List<Window> {
  claim every window in result { window.start < samples.size }

  var windows = List<Window>(), steps = List<Steps>(), meter = StepMeter()
  for start in 0..samples.size by longest {
    // The last window looks back, since it may be too short to hold a stride.
    end = min(start + longest, samples.size)
    whole = extremes(samples, max(end - longest, 0), end)
    if whole.swing() < smallest_swing { continue }
    if meter.measure(samples, start, longest, whole, smallest_swing) is some(extent) {
      steps.push(Steps { window: windows.size, extent })
    }

    windows.push(Window { start, whole, trimmed: whole })
  }

  trim(edit windows, steps)
  windows
}

inline fn trim(edit windows: [Window], steps: [Steps]) {
  var next: Size = 0
  for index, edit window in windows {
    window.trimmed = trimmed_extent(index, window.whole, steps, next)
    if steps.get(next)?.window == index { next += 1 }
  }
}

// The middle third of the angle's recent range.
pub data Range { bottom: i16, middle: i16, top: i16 }

// Its medians outvote a few holds anyway, so the trimmed extents are only used where over a third
// differ. That way, the odd large step doesn't move the strides around it.
pub inline fn recent_range(windows: [Window], index: Size) -> Range {
  require index < windows.size

  reach = even_reach(windows, index, window_reach)
  if are_often_trimmed(nearest(windows, index, window_reach))
      or (reach < window_reach and are_often_trimmed(neighbors(windows, index, reach))) {
    range_of(windows, index, each => each.trimmed)
  } else {
    range_of(windows, index, each => each.whole)
  }
}

inline fn are_often_trimmed(windows: [Window]) -> Bool {
  3 * windows.count(each => each.is_trimmed()) > windows.size
}

// Medians keep a violent shake from hiding the strides around it. The middle's reaches equally far
// each way, or it would lag behind a drifting sensor. Near an end that leaves too few windows to
// outvote a stumble, so each is first steadied by what's usual further in.
inline fn range_of(windows: [Window], index: Size, extent_of: fn(Window) -> Extent) -> Range {
  require index < windows.size

  around = nearest(windows, index, window_reach)
  usual_middle = median(around, each => extent_of(each).middle())
  usual_swing = median(around, each => extent_of(each).swing())

  // With the full reach, steadying wouldn't move the median.
  reach = even_reach(windows, index, window_reach)
  middle = if reach == window_reach {
    Int(usual_middle)
  } else {
    median(
      neighbors(windows, index, reach),
      each => steadied_middle(extent_of(each), usual_middle, usual_swing),
    )
  }

  margin = usual_swing / 6
  Range {
    bottom: i16(max(middle - margin, i16.min_value())),
    middle: i16(middle),
    top: i16(min(middle + margin, i16.max_value())),
  }
}

// Whatever moves one end of the range changes the swing by twice as much as the middle. A drift or
// a change of posture moves both ends, and is left alone.
inline fn steadied_middle(extent: Extent, usual_middle: i16, usual_swing: u16) -> Int {
  doubt = (Int(extent.swing()) - usual_swing).abs().ceil_div(2)
  Int(usual_middle).clamp(extent.middle() - doubt, extent.middle() + doubt)
}
