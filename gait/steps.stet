// Measures how far a leg's ordinary steps reach in a window, whatever else it does there.
//
// A step's highest and lowest angles come back within the longest stride, and those of a hold, a
// sit or a wild sample don't. So from the middle of a step, every run of about that long reaches
// as high and as low as the steps do, and if the steps last that long, some run reaches no further.

import ../codec/rows { delayed, folded, load, row }
import ../codec/span { SpanSize }

// The lowest and highest angles of some samples.
pub data Extent { low: i16, high: i16 } where low <= high

pub inline fn Extent.middle(self) -> Int { (Int(@low) + @high) / 2 }

pub inline fn Extent.swing(self) -> Int { Int(@high) - @low }

// How far both ends have moved the same way.
pub inline fn Extent.drift_to(self, other: Extent) -> Int {
  (low, high) = (Int(other.low) - @low, Int(other.high) - @high)
  max(0, max(min(low, high), -max(low, high)))
}

// To go this little further than a leg's steps hardly moves their middle.
pub inline fn Extent.leeway(self) -> Int { @swing() / 32 }

// A window is cut into this many blocks. A run has one fewer, so that one fits in any samples that
// last as long as a window, wherever they start.
const block_count = 8

// Has two lanes for each of a window's blocks: its highest angle, and then its highest `~angle`.
// That stands for its lowest, so that the same code serves both.
type Blocks = [i16; 2 * block_count]

const no_blocks: Blocks = [i16.min_value(); 2 * block_count]

// How many samples of a block are read at once.
const piece_size = 16

// The blocks of the window at `start`, and of those on each side, which the next window needs too.
pub type StepMeter {
  start: Size? = none,
  before: Blocks = no_blocks,
  own: Blocks = no_blocks,
  after: Blocks = no_blocks,
}

pub fn StepMeter.new() -> StepMeter { StepMeter {} }

// `whole` is the extent of all of the window's samples. Returns none if it has no step.
pub inline fn StepMeter.measure(
  edit self,
  samples: [i16],
  start: Size,
  longest: SpanSize,
  whole: Extent,
  smallest_swing: u16,
) -> Extent? {
  require start < samples.size

  new_windows = if @start is some(last) and last + longest == start { 1 } else { 3 }
  for i in 2 - new_windows..2 {
    (@before, @own) = (@own, @after)
    @after = blocks_at(samples, start + i * longest, longest)
  }

  @start = start
  reach = least_reach([@before, @own, @after])

  // A block that crosses the middle is in a step. At the edge of a bout it may see only part of
  // one, so the widest is chosen, and then the last.
  ranks: [i32; block_count] = row(k => {
    (low, high) = (i32(~reach[2 * k + 1]), i32(reach[2 * k]))
    is_in_step = i32(~@own[2 * k + 1]) <= (low + high) >> 1 <= i32(@own[2 * k])
    if is_in_step { (high - low) * block_count + i32(k) } else { -1 }
  })

  var best = ranks[0]
  for k in 0..block_count { best = max(best, ranks[k]) }
  if best < 0 { return none }
  block = Int(best) % block_count
  var low = ~reach[2 * block + 1], high = reach[2 * block]
  if Int(high) - low < smallest_swing { return none }

  // A run is a little shorter than the longest stride, so it may have missed part of a slow one.
  leeway = Extent { low, high }.leeway()
  (from, to) = (start + block * longest / block_count, start + (block + 1) * longest / block_count)
  if Int(low) - whole.low > leeway {
    halfway = i16((Int(low) + whole.low) >> 1)
    if comes_back(samples, from, to, longest, angle => angle <= halfway) { low = whole.low }
  }

  if Int(whole.high) - high > leeway {
    halfway = i16((Int(high) + whole.high) >> 1)
    if comes_back(samples, from, to, longest, angle => angle > halfway) { high = whole.high }
  }

  Extent { low, high }
}

// Each block goes up to about the first sample of the next.
inline fn blocks_at(samples: [i16], start: Int, longest: SpanSize) -> Blocks {
  size = longest / block_count + 1
  if not 0 <= start <= samples.size - longest - piece_size {
    return blocks_at_an_end(samples, start, longest)
  }

  var rows = [no_blocks; 2 * block_count]
  for block in 0..block_count {
    angles: Blocks = load(samples, start + block * longest / block_count)
    rows[2 * block] = row(k => if i16(k) < i16(size) { angles[k] } else { i16.min_value() })
    rows[2 * block + 1] = row(k => if i16(k) < i16(size) { angles[k] } else { i16.max_value() })
  }

  for piece in 1..size.ceil_div(piece_size) {
    from = start + min(piece * piece_size, size - piece_size)
    for block in 0..block_count {
      angles: Blocks = load(samples, from + block * longest / block_count)
      rows[2 * block] = row(k => max(rows[2 * block][k], angles[k]))
      rows[2 * block + 1] = row(k => min(rows[2 * block + 1][k], angles[k]))
    }
  }

  for block in 0..block_count { rows[2 * block + 1] = row(k => ~rows[2 * block + 1][k]) }
  for i in 0..8 { rows[i] = folded(rows[2 * i], rows[2 * i + 1], 8, higher) }
  for i in 0..4 { rows[i] = folded(rows[2 * i], rows[2 * i + 1], 4, higher) }
  for i in 0..2 { rows[i] = folded(rows[2 * i], rows[2 * i + 1], 2, higher) }
  folded(rows[0], rows[1], 1, higher)
}

inline fn higher(a: i16, b: i16) -> i16 { max(a, b) }

inline fn lower(a: i16, b: i16) -> i16 { min(a, b) }

// Whatever is outside the recording reaches nowhere.
fn blocks_at_an_end(samples: [i16], start: Int, longest: SpanSize) -> Blocks {
  var blocks = no_blocks
  for block in 0..block_count {
    at = start + block * longest / block_count
    if not 0 <= at < samples.size { continue }
    for angle in samples[at..].first_items(longest / block_count + 1) {
      blocks[2 * block] = max(blocks[2 * block], angle)
      blocks[2 * block + 1] = max(blocks[2 * block + 1], ~angle)
    }
  }

  blocks
}

// For each block of the middle window, what's reached in every run that has it or is next to it.
inline fn least_reach(windows: [Blocks; 3]) -> Blocks {
  // These are the runs of seven that end at each block.
  var joined = widened(widened(widened(windows, 1, higher), 2, higher), 3, higher)

  // A block has nine such runs, and the last of them ends seven blocks after it.
  joined = widened(widened(widened(widened(joined, 1, lower), 2, lower), 4, lower), 1, lower)
  delayed(joined[1], joined[2], 2)
}

// Joins each block with the one that's `count` before it.
inline fn widened(windows: [Blocks; 3], count: Size, pick: fn(i16, i16) -> i16) -> [Blocks; 3] {
  require count <= block_count

  var joined = windows
  for i in 0..3 {
    earlier = delayed(if i == 0 { no_blocks } else { windows[i - 1] }, windows[i], 2 * count)
    joined[i] = row(k => pick(windows[i][k], earlier[k]))
  }

  joined
}

// Whether both ends of a block have a far angle on each side, with no more than `longest` samples
// between those.
inline fn comes_back(
  samples: [i16],
  from: Size,
  to: Size,
  longest: SpanSize,
  is_far: fn(i16) -> Bool,
) -> Bool {
  for edge in [from, to] {
    at = min(edge, samples.size)
    next = at + (samples[at..].first_items(longest + 1).find_where(is_far) else return false)
    if not samples[max(next - longest - 1, 0)..at].any(is_far) { return false }
  }

  true
}
