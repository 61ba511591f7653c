// Tells a hold, a sit or a wild sample from a large step, by how far it goes past the steps beside
// it. No two steps are quite alike, and a large one mustn't move the strides of a steady walk.

import ./extent { Extent }
import ./nearby { median, nearest, window_reach }

// A large step may go this many times as far past the others as they usually differ. That's its
// leeway, which is kept between the two limits below.
const scatters_of_leeway = 8

// To go this little further than a leg's steps hardly moves their middle.
pub inline fn least_leeway(steps: Extent) -> Int { steps.swing() / 32 }

// To go further than this is no step, however uneven the others are.
inline fn most_leeway(steps: Extent) -> Int { steps.swing() / 6 }

// How far the ordinary steps reach in one of the windows. Not every window has any.
pub data Steps { window: Size, extent: Extent }

// A window with a hold takes the extent of the widest steps beside it, and any other keeps `whole`.
// `steps[next]` are the window's own, or else the first after it.
pub inline fn trimmed_extent(window: Size, whole: Extent, steps: [Steps], next: Size) -> Extent {
  if steps.get(next)?.extent == whole { return whole }
  beside = nearest(steps, next, 1)
  widest = (beside.max_by(each => each.extent.swing()) else return whole).extent
  excess = excess_over(beside, widest, whole)
  if is_within_leeway(excess, widest, nearest(steps, next, window_reach)) { return whole }

  // Steps that are out of reach say nothing of this window.
  if beside.any(each => (each.window - window).abs() <= window_reach) { widest } else { whole }
}

// How far `whole` goes past all of these steps. At either end of a recording a drifting leg is past
// them all, so their drift is taken off.
inline fn excess_over(steps: [Steps], widest: Extent, whole: Extent) -> Int {
  var low = widest.low, high = widest.high, drift = 0
  for each in steps {
    (low, high) = (min(low, each.extent.low), max(high, each.extent.high))
    drift = max(drift, widest.drift_to(each.extent))
  }

  max(Int(low) - whole.low, Int(whole.high) - high) - drift
}

// The scatter is slow to work out, so it's left until the limits haven't decided.
inline fn is_within_leeway(excess: Int, widest: Extent, around: [Steps]) -> Bool {
  require around.size > 0

  excess <= least_leeway(widest)
    or (excess <= most_leeway(widest) and excess <= scatters_of_leeway * scatter(around))
}

// How far these extents usually are from their median, at whichever end is further.
fn scatter(steps: [Steps]) -> Int {
  require steps.size > 0

  low = Int(median(steps, each => each.extent.low))
  high = Int(median(steps, each => each.extent.high))
  median(steps, each => max((each.extent.low - low).abs(), (each.extent.high - high).abs()))
}
