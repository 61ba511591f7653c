import math { tau }
import ../tests/plain_encoder/plain_fitting

fn wave() -> Template {
  var points = [i16(0); point_count]
  for i, edit point in points {
    turn = tau * F64(i) / F64(point_count)
    point = i16((2000.0 * turn.sin() + 700.0 * (2.0 * turn).sin()).to_int_clamped())
  }

  Template(12_000, points)
}

fn Fitter.fit(self, stride: [i16]) -> Fit {
  @fit_all(stride, [Span { start: 0, duration: stride.size, kind: :direct_stride }])[0]
}

fn predicted(template: Template, fit: Fit, duration: Size) -> List<i16> {
  var out = List.filled(duration, i16(0))
  template.predict(fit, edit out)
  out
}

test "the template itself needs no stretching" {
  expect Fitter(wave()).fit(predicted(wave(), Fit(), each(20, 100, 65_536))) == Fit()
}

// The knots move by up to 3% of a stride, the scale by up to 50% and the level by up to 13°.
test "a stretched template is matched to a quarter of a degree" (
  nudges: [i8; unknown_count],
  extra: u8,
) {
  truth = Fit(row(k => i32(nudges[k]) / 2), 256 + i32(nudges[5]), 10 * i32(nudges[6]))
  stride = predicted(wave(), truth, 40 + Int(extra))
  matched = predicted(wave(), Fitter(wave()).fit(stride), stride.size)
  for i, sample in stride { expect (sample - matched[i]).abs() <= 25 }
}

test "a flat template moves only its level" {
  fit = Fitter(Template(100, [0; point_count])).fit(List.filled(50, i16(130)))
  expect fit == Fit(level: 30)
}

test "any template can be fitted to any samples" (
  center: i16,
  points: [i16; point_count],
  first: i16,
  rest: List<i16>,
) {
  fit = Fitter(Template(center, points)).fit([first] + rest)
  expect 0 <= fit.scale() <= max_scale
  expect fit == plain_fitting.Fitter(Template(center, points)).fit([first] + rest)
}
