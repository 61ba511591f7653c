import random
import ../tests/plain { plain_direct_size }
import ./tolerance { correction }

// A ramp or a curve, with noise and spikes of any size, so that every order and layout comes up.
fn any_samples(edit rng: random.Rng, count: Size) -> List<i16> {
  (slope, bend) = (rng.between(-30, 30) * rng.below(2), rng.between(-9, 9) * rng.below(2))
  (noise, spike) = ((1 << rng.below(14)) * rng.below(2), 1 << rng.below(17))
  (level, period) = (rng.between(-32_768, 32_767), 1 + rng.below(100))
  List.filled_by(count, i => {
    reach = if rng.below(period) == 0 { spike } else { noise }
    i16((level + slope * i + bend * i * i / 64 + rng.between(-reach, reach)).clamp(-32_768, 32_767))
  })
}

test "a direct body has the wide packer's bytes, and is no smaller than its bound" (seed: u32) {
  var rng = random.new(seed)
  for _ in 0..20 {
    (duration, tolerance) = (1 + rng.below(300), u16(rng.below(1 << rng.below(14))))
    samples = any_samples(edit rng, duration + overrun)
    var coder = Coder(tolerance, duration), packer = Packer.new(), expected = List<u8>()
    packer.plan(samples[..duration].map(sample => correction(sample, samples[0], tolerance)))
    expected.put_le16(u16.wrap(samples[0]))
    packer.write(edit expected)

    coder.add_direct(samples, duration)
    size = plain_direct_size(samples[..duration], tolerance)
    expect coder.take_bodies() == expected and coder.direct_size(samples, duration) == size
    expect least_direct_size(samples, duration, Divider(tolerance)) <= size
  }
}

test "the longest span with the largest narrow errors doesn't overflow a sum" {
  var samples = List.filled_by(65_536 + overrun, i => if i % 2 == 0 { i16(-8191) } else { 8192 })
  samples[0] = 0
  var coder = Coder(0, 65_536)
  expect coder.plan_direct(samples, 65_536) is :narrow
  coder.add_direct(samples, 65_536)
  expect coder.size == plain_direct_size(samples[..65_536], 0)
  expect least_direct_size(samples, 65_536, Divider(0)) <= coder.size
}
