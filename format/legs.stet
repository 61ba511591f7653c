// How a file's joints make up its legs, from "The legs" in FORMAT.md. In version 1 the list of legs
// takes no bytes.

import ./body { StoredSpan }
import ./varints { has_nth_number, nth_number, numbers_end }

// Whether these are just the bytes of a list that shares out so many joints.
pub spec fn is_leg_list(list: [u8], joint_count: Int) -> Bool {
  opaque
  count = leg_count(list, joint_count)
  list.size == 0
    or (has_nth_number(list, 0, 0)
      and count <= joint_count
      and (every n in 0..count { has_nth_leg(list, n, joint_count) })
      and first_joint(list, count) == joint_count
      and numbers_end(list, 0, 2 * count + 1) == list.size)
}

pub spec fn has_nth_leg(list: [u8], n: Int, joint_count: Int) -> Bool {
  has_nth_number(list, 0, 2 * n + 1)
    and has_nth_number(list, 0, 2 * n + 2)
    and 1 <= joints_of(list, n) <= joint_count - first_joint(list, n)
    and source_of(list, n) <= joints_of(list, n)
}

pub spec fn leg_count(list: [u8], joint_count: Int) -> Int {
  if list.size == 0 { joint_count } else { nth_number(list, 0, 0) }
}

pub spec fn joints_of(list: [u8], n: Int) -> Int {
  if list.size == 0 { 1 } else { nth_number(list, 0, 2 * n + 1) }
}

// This is 0 for paw strikes, and otherwise one more than the lead joint.
pub spec fn source_of(list: [u8], n: Int) -> Int {
  if list.size == 0 { 1 } else { nth_number(list, 0, 2 * n + 2) }
}

// How many joints the legs before this one have.
pub spec fn first_joint(list: [u8], n: Int) -> Int {
  decreases n
  claim result >= 0 and (list.size > 0 or result == max(n, 0))

  if n <= 0 { 0 } else { first_joint(list, n - 1) + joints_of(list, n - 1) }
}

// Whether two joints have the same strides and stretches, as those of one leg must.
pub spec fn stored_spans_are_cut_alike(spans: [StoredSpan], others: [StoredSpan]) -> Bool {
  opaque
  spans.size == others.size and every i, span in spans {
    others[i].start == span.start
      and others[i].duration == span.duration
      and (others[i].kind == 0) == (span.kind == 0)
  }
}
