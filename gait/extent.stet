import ../codec/rows { Row, fetch_ahead, load, row, row_size }

// The lowest and highest angles of some samples.
pub data Extent { low: i16, high: i16 } where low <= high

pub inline fn Extent.middle(self) -> i16 { i16((Int(@low) + @high) / 2) }

pub inline fn Extent.swing(self) -> u16 { u16(Int(@high) - @low) }

// How far both ends have moved the same way.
pub inline fn Extent.drift_to(self, other: Extent) -> Int {
  (low, high) = (Int(other.low) - @low, Int(other.high) - @high)
  max(0, max(min(low, high), -max(low, high)))
}

pub inline fn extremes(samples: [i16], start: Size, end: Size) -> Extent {
  require start < end <= samples.size
  claim result.low <= samples[end - 1] <= result.high

  var low = samples[end - 1], high = low
  if end - start < row_size {
    for sample in samples[start..end] { (low, high) = (min(low, sample), max(high, sample)) }
    return Extent { low, high }
  }

  var lows: Row = load(samples, end - row_size), highs = lows
  for at in start..end - row_size by row_size {
    samples.prefetch(at + fetch_ahead)
    angles: Row = load(samples, at)
    lows = row(k => min(lows[k], angles[k]))
    highs = row(k => max(highs[k], angles[k]))
  }

  for k in 0..row_size { low = min(low, lows[k]) }
  for k in 0..row_size { high = max(high, highs[k]) }
  Extent { low, high }
}
