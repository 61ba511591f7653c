// Measures how far a leg's ordinary steps reach in a window, whatever else it does there.
//
// A step's highest and lowest angles come back within the longest stride, and those of a hold, a
// sit or a wild sample don't. So from the middle of a step, every run of about that long reaches
// as high and as low as the steps do, and if the steps last that long, some run reaches no further.

import ../codec/rows { delayed, folded, load, row }
import ../codec/span { SpanSize }
import ./extent { Extent }
import ./holds { least_leeway }

// A window is cut into this many blocks. A run has one fewer, so that one fits in any samples that
// last as long as a window, wherever they start.
const block_count = 8

// Has two lanes for each of a window's blocks: its highest angle, and then its highest `~angle`.
// That stands for its lowest, so that the same code serves both.
type Blocks = [i16; 2 * block_count]

const no_blocks: Blocks = [i16.min_value(); 2 * block_count]

// How many samples of a block are read at once.
const piece_size = 16

// To join some blocks with those so many earlier takes in that many more. So these joins, which
// keep the higher, turn each block into the 2, then the 4 and then the 7 that end with it: a run.
const block_joins = [1, 2, 3]

// These keep the lower, and take in 2, 4, 8 and then 9 runs. That's the seven that have a certain
// block, and the one on each side of it.
const run_joins = [1, 2, 4, 1]

// Counting from the window that's measured, its runs start in the one before it, and end in the one
// after it. One more is read, so that the processor doesn't have to wait for that next time.
const first_window = -1
const last_window = 2

// Measures a leg's windows in order, and remembers what it has read of those that come next.
pub type StepMeter {
  // Of the window that was last measured.
  start: Size? = none,

  // The blocks of the window after that, and what their runs reach.
  own: Blocks = no_blocks,
  reach: Blocks = no_blocks,

  // The last window that was read, before each of the joins and after them all.
  before_block_joins: [Blocks; 3] = [no_blocks; 3],
  before_run_joins: [Blocks; 4] = [no_blocks; 4],
  after_joins: Blocks = no_blocks,
}

pub fn StepMeter.new() -> StepMeter { StepMeter {} }

// `whole` is the extent of all of the window's samples. Returns none if it has no step.
pub inline fn StepMeter.measure(
  edit self,
  samples: [i16],
  start: Size,
  longest: SpanSize,
  whole: Extent,
  smallest_swing: u16,
) -> Extent? {
  require start < samples.size

  // Measuring the window before this one read all but the last. After a rest, they're all new.
  follows_on = @start is some(last) and last + longest == start
  first_unread = if follows_on { last_window } else { first_window }
  var own = no_blocks, reach = no_blocks
  for i in first_unread..last_window + 1 {
    (own, reach) = (@own, @reach)
    @own = @before_block_joins[0]
    @reach = @read(blocks_at(samples, start + i * longest, longest))
  }

  @start = start

  // A block that crosses the middle is in a step. At the edge of a bout it may see only part of
  // one, so the widest is chosen, and then the last.
  ranks: [i32; block_count] = row(k => {
    (low, high) = (i32(~reach[2 * k + 1]), i32(reach[2 * k]))
    is_in_step = i32(~own[2 * k + 1]) <= (low + high) >> 1 <= i32(own[2 * k])
    if is_in_step { (high - low) * block_count + i32(k) } else { -1 }
  })

  var best = ranks[0]
  for k in 0..block_count { best = max(best, ranks[k]) }
  if best < 0 { return none }
  block = Int(best) % block_count
  var low = ~reach[2 * block + 1], high = reach[2 * block]
  if Int(high) - low < smallest_swing { return none }

  // A run is a little shorter than the longest stride, so it may have missed part of a slow one.
  leeway = least_leeway(Extent { low, high })
  (from, to) = (start + block * longest / block_count, start + (block + 1) * longest / block_count)
  if Int(low) - whole.low > leeway {
    halfway = i16((Int(low) + whole.low) >> 1)
    if comes_back(samples, from, to, longest, angle => angle <= halfway) { low = whole.low }
  }

  if Int(whole.high) - high > leeway {
    halfway = i16((Int(high) + whole.high) >> 1)
    if comes_back(samples, from, to, longest, angle => angle > halfway) { high = whole.high }
  }

  Extent { low, high }
}

// Each block goes up to about the first sample of the next.
inline fn blocks_at(samples: [i16], start: Int, longest: SpanSize) -> Blocks {
  size = longest / block_count + 1
  if not 0 <= start <= samples.size - longest - piece_size {
    return blocks_at_an_end(samples, start, longest)
  }

  var rows = [no_blocks; 2 * block_count]
  for block in 0..block_count {
    angles: Blocks = load(samples, start + block * longest / block_count)
    rows[2 * block] = row(k => if i16(k) < i16(size) { angles[k] } else { i16.min_value() })
    rows[2 * block + 1] = row(k => if i16(k) < i16(size) { angles[k] } else { i16.max_value() })
  }

  for piece in 1..size.ceil_div(piece_size) {
    from = start + min(piece * piece_size, size - piece_size)
    for block in 0..block_count {
      angles: Blocks = load(samples, from + block * longest / block_count)
      rows[2 * block] = row(k => max(rows[2 * block][k], angles[k]))
      rows[2 * block + 1] = row(k => min(rows[2 * block + 1][k], angles[k]))
    }
  }

  for block in 0..block_count { rows[2 * block + 1] = row(k => ~rows[2 * block + 1][k]) }
  for i in 0..8 { rows[i] = folded(rows[2 * i], rows[2 * i + 1], 8, higher) }
  for i in 0..4 { rows[i] = folded(rows[2 * i], rows[2 * i + 1], 4, higher) }
  for i in 0..2 { rows[i] = folded(rows[2 * i], rows[2 * i + 1], 2, higher) }
  folded(rows[0], rows[1], 1, higher)
}

inline fn higher(a: i16, b: i16) -> i16 { max(a, b) }

inline fn lower(a: i16, b: i16) -> i16 { min(a, b) }

// Whatever is outside the recording reaches nowhere.
fn blocks_at_an_end(samples: [i16], start: Int, longest: SpanSize) -> Blocks {
  require start <= samples.size + 2 * longest

  var blocks = no_blocks
  for block in 0..block_count {
    at = start + block * longest / block_count
    if not 0 <= at < samples.size { continue }
    for angle in samples[at..].first_items(longest / block_count + 1) {
      blocks[2 * block] = max(blocks[2 * block], angle)
      blocks[2 * block + 1] = max(blocks[2 * block + 1], ~angle)
    }
  }

  blocks
}

// Returns what's reached in every run that has a block or is next to it, for each block of the
// window before this one.
inline fn StepMeter.read(edit self, blocks: Blocks) -> Blocks {
  runs = joined(blocks, block_joins, edit @before_block_joins, higher)
  reach = joined(runs, run_joins, edit @before_run_joins, lower)

  // The last of a block's runs ends seven blocks after it, so one more makes a whole window.
  delayed(replace(edit @after_joins, reach), reach, 2)
}

// A window's first blocks are joined with the last ones of the window before, which `before` has as
// they were at each join.
inline fn joined<n>(
  blocks: Blocks,
  joins: [Int; n],
  edit before: [Blocks; n],
  keep: fn(i16, i16) -> i16,
) -> Blocks {
  var so_far = blocks
  for i, count in joins {
    earlier = delayed(replace(edit before[i], so_far), so_far, 2 * count)
    so_far = row(k => keep(so_far[k], earlier[k]))
  }

  so_far
}

// Whether both ends of a block have a far angle on each side, with no more than `longest` samples
// between those.
inline fn comes_back(
  samples: [i16],
  from: Size,
  to: Size,
  longest: SpanSize,
  is_far: fn(i16) -> Bool,
) -> Bool {
  for edge in [from, to] {
    at = min(edge, samples.size)
    next = at + (samples[at..].first_items(longest + 1).find_where(is_far) else return false)
    if not samples[max(next - longest - 1, 0)..at].any(is_far) { return false }
  }

  true
}
