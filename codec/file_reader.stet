// Reads a whole file, as "The session" in FORMAT.md describes.

import crc
import parallel
import ../format/sessions {
  contents_of, has_checksum, has_joints, is_file, is_session, is_within, joint_bytes, joint_count,
  joint_start, legs_in, rate_in, suits_version, tolerance_in,
}
import ./damage { Damaged }
import ./header { Rate, Version, signature }
import ./joint { measure_joint }
import ./leg {
  Leg, LegEntry, is_leg, is_nth_leg, is_read_from, legs_are_the_files, legs_can_be_tested_alone,
  read_leg, read_leg_list,
}
import ./numbers { read_number }

// An opened session, whose samples are still packed.
pub data Session { rate: Rate, tolerance: u16, legs: List<Leg> }

// A file of fewer bytes than this is opened sooner than other cores could help.
const worth_sharing = 1 << 16

pub spec fn has_contents(session: Session, contents: [u8]) -> Bool {
  session.rate == rate_in(contents)
    and session.tolerance == tolerance_in(contents)
    and session.legs.size == legs_in(contents)
    and every n, each in session.legs { is_nth_leg(each, contents, n, session.tolerance) }
}

pub spec fn has_at_most(session: Session, max_legs: Int, max_samples: Int) -> Bool {
  session.legs.size <= session.legs.sum(each => each.joint_count()) <= max_legs
    and every each in session.legs { each.size <= max_samples }
}

pub fn read_file(bytes: [u8], max_legs: Size, max_samples: Size) -> Session fails Damaged {
  claim succeeds == (is_file(bytes) and is_within(contents_of(bytes), max_legs, max_samples))
  claim if succeeds { has_contents(result, contents_of(bytes)) }
  claim if succeeds { has_at_most(result, max_legs, max_samples) }
  claim never panics
  claim terminates

  if not bytes.starts_with(signature) { fail :not_a_session }
  (start, end) = (signature.size + 1, bytes.size - 4)
  if end < start { fail :bad_checksum }
  version = Version.of(bytes[start - 1]) else fail :unknown_version(bytes[start - 1])
  if bytes.size < worth_sharing {
    test_checksum(bytes)
    return read_session(bytes[start..end], version, max_legs, max_samples)
  }

  // If both fail, it's the checksum that's reported.
  parallel.both_complete(
    () => test_checksum(bytes),
    () => read_session(bytes[start..end], version, max_legs, max_samples),
  ).1
}

fn test_checksum(bytes: [u8]) fails Damaged {
  require bytes.size >= 4
  claim succeeds == has_checksum(bytes)

  end = bytes.size - 4
  if bytes.load_le32(end) != crc.crc32(0, bytes[..end]) { fail :bad_checksum }
}

// Reads what lies between the version and the checksum.
fn read_session(contents: [u8], version: Version, max_legs: Size, max_samples: Size) -> Session
    fails Damaged {
  claim succeeds
    == (is_session(contents)
      and suits_version(contents, version)
      and is_within(contents, max_legs, max_samples))
  claim if succeeds { has_contents(result, contents) }
  claim if succeeds { has_at_most(result, max_legs, max_samples) }

  var at = 0
  rate = Rate.of(read_number(contents, edit at, 1 << 32)) else fail :malformed
  tolerance = u16(read_number(contents, edit at, 65_535))
  count = read_number(contents, edit at, contents.size)
  if count > max_legs { fail :too_many_legs }
  packed = split_joints(contents, edit at, count)
  if (version == 1) != (at == contents.size) { fail :malformed }
  entries = read_leg_list(contents[at..], count)
  proof legs_can_be_tested_alone(packed, entries, contents)
  legs = read_legs(packed, entries, tolerance, contents.size)
  proof legs_are_the_files(legs, packed, entries, contents, tolerance, max_legs, max_samples)
  if legs.any(each => each.size > max_samples) { fail :too_many_samples }
  Session { rate, tolerance, legs }
}

fn read_legs(packed: [[u8]], entries: [LegEntry], tolerance: u16, file_size: Size) -> List<Leg>
    fails Damaged {
  proved require every entry in entries {
    entry.count >= 1
      and entry.first + entry.count <= packed.size
      and entry.source.number() <= entry.count
  }

  claim succeeds == every entry in entries { is_leg(packed, entry) }
  claim if succeeds {
    result.size == entries.size
      and every n, each in result { is_read_from(each, packed, entries[n], tolerance) }
  }

  if file_size < worth_sharing {
    entries.map(entry => read_leg(packed, entry, tolerance))
  } else {
    parallel.map(entries, entry => read_leg(packed, entry, tolerance))
  }
}

fn split_joints(contents: [u8], edit at: Int, count: Size) -> List<[u8]> fails Damaged {
  proved require at == joint_start(contents, 0), 0 <= at <= contents.size
  proved require count == joint_count(contents)
  claim if has_joints(contents) { succeeds }
  claim if succeeds {
    result.size == count and at == joint_start(contents, count) and 0 <= at <= contents.size
  }

  claim if succeeds {
    every i, bytes in result { bytes == joint_bytes(contents, i) }
  }

  var packed = List<[u8]>()
  packed.reserve_exact(count)
  for done in 0..count {
    invariant packed.size == done, at == joint_start(contents, done)

    size = measure_joint(contents[at..])
    packed.push(contents[at..at + size])
    at += size
  }

  packed
}
