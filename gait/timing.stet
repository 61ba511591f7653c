// Compares two legs' stride timing. It's given only their spans, so it can't unpack a sample.

import math { tau }
import ../codec/span { Span, are_a_leg, are_in_order, end_of, spans_are_cut_alike }
import ./moments { MomentCounts, are_counts_of, count_moments, moments_follow_the_timing }

part proofs/timing

// A stride of the other leg, and the reference leg's stride during which it starts.
pub data StridePair { reference: Span, other: Span }

// How many samples later the other stride starts.
pub fn StridePair.lag(self) -> Int { @other.start - @reference.start }

// The lag as a part of the reference stride, from 0 up to 1.
pub fn StridePair.phase(self) -> F64 { F64(@lag()) / F64(@reference.duration) }

pub data Comparison {
  pair_count: Size,

  // The mean duration in samples of each leg's strides that overlap a stride of the other leg.
  reference_duration: F64,
  other_duration: F64,

  // How far behind the other leg is on average, as a part of a stride, from 0 up to 1. Phases are
  // averaged around a circle, so 0.98 and 0.02 make 0 and not 0.5.
  phase: F64,

  // 1 if the phase never varies. Near 0 the legs keep no common rhythm, and `phase` means little.
  steadiness: F64,

  // For how long both legs are in a stride, or one, or neither. This is where a skip shows.
  in_stride: MomentCounts,
}

// Every pair, by a search of all the references for each of the others.
pub spec fn all_pairs(references: [Span], others: [Span]) -> [StridePair] {
  others.flat_map(other => pairs_with(references, other))
}

spec fn pairs_with(references: [Span], other: Span) -> [StridePair] {
  references
    .filter(reference => are_paired(reference, other))
    .map(reference => StridePair { reference, other })
}

spec fn are_paired(reference: Span, other: Span) -> Bool {
  reference.kind is not :stretch
    and other.kind is not :stretch
    and reference.start <= other.start < reference.start + reference.duration
}

// A stride that starts while the reference leg isn't striding has no pair.
pub fn pair_spans(references: [Span], others: [Span]) -> List<StridePair> {
  proved require are_in_order(references), are_in_order(others)
  claim result == all_pairs(references, others)

  var pairs = List<StridePair>(), at: Size = 0
  for done, other in others {
    invariant if at > 0 and done < others.size { references[at - 1].end() <= others[done].start }

    if find_pair(references, edit at, other) is some(pair) { pairs.push(pair) }
  }

  pairs
}

// The references before `at` have ended, and it moves past any more that have.
inline fn find_pair(references: [Span], edit at: Size, other: Span) -> StridePair? {
  proved require are_in_order(references), at <= references.size
  proved require at == 0 or references[at - 1].end() <= other.start
  claim at <= references.size and (at == 0 or references[at - 1].end() <= other.start)
  claim pairs_with(references, other) == if result is some(pair) { [pair] } else { [] }

  while at < references.size and references[at].end() <= other.start { at += 1 }

  // The earlier references have ended, and the later ones haven't started.
  prove every i in 0..references.size { i == at or not are_paired(references[i], other) }
  reference = try references.get(at)
  if reference.start > other.start or not reference.is_stride() or not other.is_stride() {
    return none
  }

  StridePair { reference, other }
}

// Where a lag in a stride of some duration is on the circle.
type Direction { lag: Int = 0, duration: Int = 0, x: F64 = 0.0, y: F64 = 0.0 }

// A walk has only a few hundred lags and durations, so most sines needn't be worked out again.
const remembered = 1024

// Whether the counts and the mean durations are those of these legs.
pub spec fn sums_up(comparison: Comparison?, references: [Span], others: [Span]) -> Bool {
  summary = comparison else return all_pairs(references, others).size == 0
  0 < summary.pair_count == all_pairs(references, others).size
    and is_mean_duration(summary.reference_duration, strides_beside(references, others))
    and is_mean_duration(summary.other_duration, strides_beside(others, references))
    and are_counts_of(summary.in_stride, references, others)
}

spec fn strides_beside(spans: [Span], partners: [Span]) -> [Span] {
  spans.filter(span => is_beside(span, partners))
}

// Whether it's a stride that overlaps one of the partners' strides.
spec fn is_beside(span: Span, partners: [Span]) -> Bool {
  span.kind is not :stretch and any partner in partners {
    partner.kind is not :stretch
      and partner.start < span.start + span.duration
      and span.start < partner.start + partner.duration
  }
}

spec fn is_mean_duration(mean: F64, strides: [Span]) -> Bool {
  total = strides.sum(stride => stride.duration)
  0 <= total < 1 << 63
    and strides.size < 1 << 63
    and identical(mean, F64(total) / F64(strides.size))
}

// A mean over the pairs would be too high, since a long stride has more of them than a short one.
fn mean_duration(spans: [Span], partners: [Span]) -> F64 {
  proved require are_in_order(spans), are_in_order(partners)
  claim is_mean_duration(result, strides_beside(spans, partners))

  var count: Size = 0, total = 0, at: Size = 0
  for done, span in spans {
    spec counted = strides_beside(spans[..done], partners)

    invariant count == counted.size, count <= done, total == counted.sum(stride => stride.duration)
    invariant 0 <= total <= if done == 0 { 0 } else { spans[done - 1].end() }
    invariant if done < spans.size { have_ended(partners[..at], spans[done].start) }

    if find_partner(partners, edit at, span) {
      count += 1
      total += span.duration
    }
  }

  F64(total) / F64(count)
}

// Moves `at` to the first of the partners' strides that hasn't ended when the span starts.
inline fn find_partner(partners: [Span], edit at: Size, span: Span) -> Bool {
  proved require are_in_order(partners), at <= partners.size, have_ended(partners[..at], span.start)
  claim at <= partners.size and have_ended(partners[..at], span.start)
  claim result == is_beside(span, partners)

  while at < partners.size and (partners[at].end() <= span.start or not partners[at].is_stride()) {
    at += 1
  }

  span.is_stride() and at < partners.size and partners[at].start < span.end()
}

spec fn have_ended(spans: [Span], time: Int) -> Bool {
  every span in spans { span.kind is :stretch or span.end() <= time }
}

// Sums up the pairs that `pair_spans` would return. Without `simd`, its loop reloads the sines'
// constants for every pair, and takes about 40% longer.
pub simd fn summarize(references: [Span], others: [Span]) -> Comparison? {
  proved require are_a_leg(references), are_a_leg(others)
  claim sums_up(result, references, others)

  var directions = [Direction {}; remembered], x = 0.0, y = 0.0
  var pair_count: Size = 0, at: Size = 0
  for done, other in others {
    invariant pair_count == all_pairs(references, others[..done]).size, pair_count <= done
    invariant if at > 0 and done < others.size { references[at - 1].end() <= others[done].start }

    pair = find_pair(references, edit at, other) else continue
    (lag, duration) = (pair.lag(), pair.reference.duration)
    edit direction = directions[(15 * duration + lag) & (remembered - 1)]
    if direction.lag != lag or direction.duration != duration {
      angle = tau * pair.phase()
      direction = Direction { lag, duration, x: angle.cos(), y: angle.sin() }
    }

    x += direction.x
    y += direction.y
    pair_count += 1
  }

  if pair_count == 0 { return none }
  count = F64(pair_count)
  turns = y.atan2(x) / tau + 1.0
  Comparison {
    pair_count,
    reference_duration: mean_duration(references, others),
    other_duration: mean_duration(others, references),
    phase: turns - turns.floor(),
    steadiness: min(x.hypot(y) / count, 1.0),
    in_stride: count_moments(references, others),
  }
}
