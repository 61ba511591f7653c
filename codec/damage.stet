// Why a file can't be read.
pub type Damaged =
  | not_a_session
  | unknown_version(u8)
  | bad_checksum
  | malformed
  | too_many_legs
  | too_many_samples

Damaged is Shown {
  fn text(self) -> Text {
    match self {
      :not_a_session => "this isn't a compressed session"
      :unknown_version(version) =>
        "the session is in version {version} of the format, and not 1, 2 or 3"
      :bad_checksum => "the session has been damaged or cut short"
      :malformed => "the session's contents don't follow its format"
      :too_many_legs => "the session has more legs than max_legs allows, counting each joint as one"
      :too_many_samples => "a leg has more samples than max_samples allows"
    }
  }
}
