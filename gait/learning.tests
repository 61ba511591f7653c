import ../demo/treadmill { Walk, record }
import ./boundaries { Limits, find_spans }

const limits = Limits { shortest: 30, longest: 400, smallest_swing: 500 }

// The median error of a template on each stride of a walk.
fn usual_error(template: Template, samples: [i16]) -> Int {
  strides = find_spans(samples, limits).filter(span => span.is_stride())
  var errors = misfits_of(template, samples, strides).map(misfit => misfit.mean_error)
  median(edit errors)
}

fn learned(samples: [i16]) -> Template {
  learn_template(samples, find_spans(samples, limits)) else panic("the walk has strides")
}

test "a leg with no strides has no template" {
  still = List.filled(1000, i16(5))
  expect learn_template(still, find_spans(still, limits)) is none
}

test "a template fits strides that it wasn't learned from, despite stumbles and shakes" {
  leg = each(0, 1)
  template = learned(record(Walk { seconds: 120, mishaps: each(0.0, 0.05) })[leg])

  // The noise alone has a mean error of 10.
  expect usual_error(template, record(Walk { seconds: 60, seed: 2, mishaps: 0.0 })[leg]) <= 16
}

test "identical strides are learned all but exactly" {
  walk = record(Walk { seconds: 5, noise: 0.0, mishaps: 0.0 })[0]
  stride = find_spans(walk, limits)[1]
  samples = walk[stride.start..stride.end()].repeat(10)
  expect usual_error(learned(samples), samples) <= 2
}
