// A slow reader, and the size of a direct body, written from FORMAT.md alone. It must share no code
// with the package, or one slip could change both.

pub data PlainSpan { start: Int, duration: Int, kind: Int, body_size: Int }
pub data PlainJoint { spans: List<PlainSpan>, samples: List<i16> }

// There's no lead if paw strikes timed it.
pub data PlainLeg { joints: List<PlainJoint>, lead: Int? }

type Bits { bytes: [u8], at: Int }

fn Bits.fixed(edit self, width: Int) -> Int {
  var value = 0
  for i in 0..width {
    value += Int((@bytes[@at / 8] >> (@at % 8)) & 1) << i
    @at += 1
  }

  value
}

fn Bits.number(edit self) -> Int {
  byte = @fixed(8)
  if byte < 128 { byte } else { byte - 128 + 128 * @number() }
}

fn Bits.signed(edit self) -> Int { to_signed(@number()) }

fn Bits.two_bytes(edit self) -> Int { (@fixed(16) + 32_768) % 65_536 - 32_768 }

fn Bits.rice(edit self, width: Int) -> Int {
  var zeros = 0
  while @fixed(1) == 0 { zeros += 1 }
  (zeros << width) + @fixed(width)
}

fn to_signed(code: Int) -> Int {
  if code % 2 == 1 { -(code + 1) / 2 } else { code / 2 }
}

fn limited(angle: Int) -> Int { max(-32_768, min(angle, 32_767)) }

// Every joint of every leg.
pub fn plain_read(bytes: [u8]) -> List<PlainJoint> { plain_legs(bytes).flat_map(leg => leg.joints) }

pub fn plain_legs(bytes: [u8]) -> List<PlainLeg> {
  var bits = Bits { bytes, at: 8 * 5 }, joints = Deque<PlainJoint>(), legs = List<PlainLeg>()
  _ = bits.number()
  tolerance = bits.number()
  for _ in 0..bits.number() { joints.push_back(bits.joint(tolerance)) }
  leg_count = if bytes[4] == 1 { joints.size } else { bits.number() }
  for _ in 0..leg_count {
    (count, source) = if bytes[4] == 1 { (1, 1) } else { (bits.number(), bits.number()) }
    own = List.filled_by(count, _ => joints.pop_front() else panic("a leg has too many joints"))
    legs.push(PlainLeg { joints: own, lead: if source == 0 { none } else { some(source - 1) } })
  }

  expect joints.is_empty() and bits.at == 8 * (bytes.size - 4)
  legs
}

fn Bits.joint(edit self, tolerance: Int) -> PlainJoint {
  template = List.filled_by(129 * @number(), _ => @two_bytes())
  var spans = List<PlainSpan>(), start = 0, duration = 0
  for _ in 0..@number() {
    first = @number()
    duration += to_signed(first / 4)
    spans.push(PlainSpan { start, duration, kind: first % 4, body_size: @number() })
    start += duration
  }

  var samples = List<i16>()
  for span in spans {
    end = @at + 8 * span.body_size
    predictions = if span.kind == 2 {
      fit = List.filled_by(7, _ => @signed())
      List.filled_by(span.duration, i => prediction(template, fit, span.duration, i))
    } else {
      List.filled(span.duration, @two_bytes())
    }

    is_exact = span.kind == 0 and @at < end and @bytes[@at / 8] == 255
    if is_exact { @at += 8 }
    step_size = if is_exact { 1 } else { 2 * tolerance + 1 }
    steps = if @at == end { List.filled(span.duration, 0) } else { @corrections(span.duration) }
    expect @at.round_up(8) == end
    @at = end
    for i, guess in predictions { samples.push(i16(limited(guess + steps[i] * step_size))) }
  }

  PlainJoint { spans, samples }
}

fn prediction(template: [Int], fit: [Int], duration: Int, i: Int) -> Int {
  (center, point, scale, level) = (template[0], template[1..], fit[5] + 256, fit[6])
  time = i * ((1 << 30) / duration)
  q = time / (1 << 28)
  phase = time / 128 + fit[q] * 4096 + (fit[q + 1] - fit[q]) * (time / 65_536 % 4096)
  p = phase.floor_div(65_536).floor_mod(128)
  rise = (point[(p + 1) % 128] - point[p]) * phase.floor_div(16).floor_mod(4096)
  shape = point[p] + (rise + 2048).floor_div(4096)
  limited(center + level + (shape * scale + 128).floor_div(256))
}

fn Bits.corrections(edit self, count: Int) -> List<Int> {
  (order, width, is_sparse) = (@fixed(2), @fixed(5), @fixed(1) == 1)
  var codes = List<Int>()
  if is_sparse {
    gap_width = @fixed(4)
    codes.grow_by(@rice(gap_width), 0)
    while codes.size < count {
      codes.push(@rice(width) + 1)
      codes.grow_by(@rice(gap_width), 0)
    }
  } else {
    codes = List.filled_by(count, _ => @rice(width))
  }

  var values = codes.map(to_signed)
  for _ in 0..order {
    for i in 1..count { values[i] += values[i - 1] }
  }

  values
}

pub fn plain_direct_size(samples: [i16], tolerance: Int) -> Int {
  steps = samples.map(sample => (Int(sample) - samples[0] + tolerance).floor_div(2 * tolerance + 1))
  if steps.all(step => step == 0) { return 2 }
  orders = [steps, differences(steps), differences(differences(steps))]
  sums = orders.map(values => values[min(2, values.size)..].sum(value => value.abs()))
  order = sums.find(sums.min() else panic("there are three")) else panic("it's one of them")
  codes = orders[order].map(value => if value < 0 { -2 * value - 1 } else { 2 * value })
  hits = codes.filter(code => code != 0).map(code => code - 1)
  if 3 * hits.size >= codes.size { return 2 + (8 + rice_bits(codes, 19)).ceil_div(8) }

  var gaps: List<Int> = [0]
  for code in codes {
    if code == 0 { gaps[gaps.size - 1] += 1 } else { gaps.push(0) }
  }

  2 + (12 + rice_bits(hits, 19) + rice_bits(gaps, 15)).ceil_div(8)
}

fn differences(values: [Int]) -> List<Int> {
  List.filled_by(values.size, i => if i == 0 { values[0] } else { values[i] - values[i - 1] })
}

fn rice_bits(numbers: [Int], limit: Int) -> Int {
  var width = 0
  while width < limit and 2.pow(width + 1) * numbers.size <= numbers.sum() { width += 1 }
  numbers.sum(number => number / 2.pow(width) + 1 + width)
}
