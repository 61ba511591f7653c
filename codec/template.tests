// It rises by 100 a point to 6,400 halfway, and falls again.
fn triangle() -> Template {
  var points = [i16(0); point_count]
  for i in 0..point_count { points[i] = i16(100 * min(i, point_count - i)) }
  Template(1000, points)
}

fn predicted(template: Template, fit: Fit, duration: SpanSize) -> List<i16> {
  var out = List.filled(duration, i16(0))
  template.predict(fit, edit out)
  out
}

test "a template is stretched to any duration" {
  expect predicted(triangle(), Fit(), 1) == [1000]
  expect predicted(triangle(), Fit(), 4) == [1000, 4200, 7400, 4200]
  expect predicted(triangle(), Fit(), 256)[..4] == [1000, 1050, 1100, 1150]
  expect predicted(triangle(), Fit(), 256)[255] == 1050  // It's on its way back to point 0.
}

test "the scale is about the center, and the level moves it" {
  expect predicted(triangle(), Fit(scale: 128, level: -10), 4) == [990, 2590, 4190, 2590]
  expect predicted(triangle(), Fit(scale: 1023, level: 10_000), 4)[2] == 32_767
}

test "a knot moves only the quarters beside it" {
  // 16 units are one point.
  moved = predicted(triangle(), Fit(knots: [0, 32, 0, 0, 0]), 8)
  expect moved == [1000, 2700, 4400, 5900, 7400, 5800, 4200, 2600]
  expect predicted(triangle(), Fit(knots: [-16, 0, 0, 0, 0]), 8)[0] == 1100
}

test "a template and a fit are read as they were written" (
  center: i16,
  points: [i16; point_count],
  fit: Fit,
) {
  var bytes = List<u8>(), at = 0
  Template(center, points).write(edit bytes)
  expect bytes.size == template_bytes
  fit.write(edit bytes)
  expect read_template(bytes, edit at) == Template(center, points)
  expect read_fit(bytes, edit at) == fit and at == bytes.size
}

test "a fit that's out of range is refused" {
  var at = 0
  bytes: [u8] = each([0xff, 3, 0, 0, 0, 0, 0, 0], [0, 0, 0, 0, 0, 0x81, 4, 0])
  expect read_fit(bytes, edit at) fails :malformed
}

test "a template that's cut short is refused" {
  var at = 0
  expect read_template(List.filled(template_bytes - 1, u8(0)), edit at) fails :malformed
}

test "whole rows are predicted as single samples are" (
  center: i16,
  any_points: [i16; point_count],
  any_fit: Fit,
  size: u8,
) {
  (divisor, duration) = (each(i16(1), 2, 3), each(Int(size) + 1, 9 * Int(size) + 1))
  template = Template(center / divisor, row(i => any_points[i] / divisor))
  fit = Fit(any_fit.knots(), any_fit.scale() / divisor, any_fit.level() / divisor)
  var out = List.filled(duration + row_size, i16(0))
  template.predict_rows(fit, duration, edit out)
  expect out[..duration] == predicted(template, fit, duration)
}
