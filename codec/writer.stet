// Writes one leg, as "A leg" in FORMAT.md describes.

import ./numbers { put_number, zigzag }
import ./packing { Packer }
import ./span { Span }
import ./tolerance { Correction, find_corrections }

pub fn write_leg(samples: [i16], spans: [Span], tolerance: u16) -> List<u8> {
  var coder = Coder { tolerance }, out = List<u8>(), bodies = List<u8>()
  put_number(edit out, spans.size)
  var last_duration = 0
  for span in spans {
    body_start = bodies.size
    coder.write_direct(samples[span.start..span.end()], edit bodies)
    put_number(edit out, 4 * Int(zigzag(i32(span.duration - last_duration))) + Int(span.kind))
    put_number(edit out, bodies.size - body_start)
    last_duration = span.duration
  }

  out + bodies
}

// Keeps its working memory from one span to the next.
type Coder {
  tolerance: u16,
  predicted: List<i16> = [],
  corrections: List<Correction> = [],
  direct: Packer = Packer.new(),
}

fn Coder.write_direct(edit self, samples: [i16], edit out: List<u8>) {
  size = samples.size
  @predicted.grow_to(size, 0)
  @corrections.grow_to(size, 0)
  @predicted[..size].fill(samples[0])
  find_corrections(samples, @predicted[..size], @tolerance, edit @corrections[..size])
  @direct.plan(@corrections[..size])
  out.put_le16(u16.wrap(samples[0]))
  @direct.write(edit out)
}
