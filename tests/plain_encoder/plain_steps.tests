// The plain version of gait/steps.stet, which explains it. The two must give the same answers.

import ../../codec/span { SpanSize }

// A lowest and a highest angle.
pub type Extent = (Int, Int)

pub fn extent_of(samples: [i16]) -> Extent {
  (Int(samples.min() else i16.max_value()), Int(samples.max() else i16.min_value()))
}

pub fn swing(extent: Extent) -> Int { extent.1 - extent.0 }

// The lowest and the highest of them all.
pub fn union(extents: [Extent]) -> Extent {
  var all = extents[0]
  for (low, high) in extents { all = (min(all.0, low), max(all.1, high)) }
  all
}

pub fn steps_in(
  samples: [i16],
  start: Size,
  longest: SpanSize,
  whole: Extent,
  smallest_swing: Int,
) -> Extent? {
  // These are the blocks of three windows, so the window's own are from 8 up to 16.
  edges = List.filled_by(25, block => start - longest + block * longest / 8)
  blocks = edges.map(at => {
    extent_of(if 0 <= at < samples.size { samples[at..].first_items(longest / 8 + 1) } else { [] })
  })

  var found: (Int, Extent)? = none
  for block in 8..16 {
    var low = -32_768, high = 32_767
    for first in block - 7..=block + 1 {
      run = union(blocks[first..first + 7])
      (low, high) = (max(low, run.0), min(high, run.1))
    }

    is_in_step = blocks[block].0 <= (low + high).floor_div(2) <= blocks[block].1
    least = found.map(((_, widest)) => swing(widest)) else smallest_swing
    if is_in_step and high - low >= least { found = (block, (low, high)) }
  }

  (block, (low, high)) = try found
  ends = edges[block..block + 2].map(at => min(at, samples.size))
  keeps_low = low - whole.0 > (high - low) / 32
    and ends.all(at => comes_back(samples, at, longest, angle => 2 * angle <= low + whole.0))
  keeps_high = whole.1 - high > (high - low) / 32
    and ends.all(at => comes_back(samples, at, longest, angle => 2 * angle > high + whole.1))
  (if keeps_low { whole.0 } else { low }, if keeps_high { whole.1 } else { high })
}

fn comes_back(samples: [i16], at: Int, longest: Int, is_far: fn(Int) -> Bool) -> Bool {
  last = samples[..at].find_last_where(angle => is_far(angle)) else return false
  next = at + (samples[at..].find_where(angle => is_far(angle)) else return false)
  next - last - 1 <= longest
}
