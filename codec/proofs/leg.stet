part of leg

// Whether a span is sound, and `out` starts with its angles.
spec fn Leg.is_played(self, index: Int, out: [i16]) -> Bool {
  stored = @stored_span(index)
  stored.is_sound()
    and stored.duration <= out.size
    and every i in 0..stored.duration { out[i] == @angle_in(index, i) }
}

proof fn corrected_span_is_played(leg: Leg, index: Size, out: [i16], predicted: [i16]) {
  spec stored = leg.stored_span(index)

  require are_corrected(out, predicted, stored.rest(), leg.tolerance, stored.duration)
  require predicted[..stored.duration] == stored.predicted(leg.template_list())
  require stored.kind != 2 or has_fit(stored.body), stored.head_size() <= stored.body.size

  claim leg.is_played(index, out)

  unfold stored.is_sound()
  prove every i in 0..stored.duration { out[i] == leg.angle_in(index, i) } by {
    unfold stored.angle(i, leg.template_list(), leg.tolerance)
  }
}

proof fn span_has_its_samples(leg: Leg, index: Size) {
  require index < leg.spans.size
  claim every sample in leg.spans[index].start..leg.spans[index].end() {
    leg.angle_at(sample) == leg.angle_in(index, sample - leg.spans[index].start)
  } by {
    unfold leg.angle_at(sample)
  }
}
