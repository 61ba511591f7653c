// Why a file can't be read.
pub type Damaged = malformed

Damaged is Shown {
  fn text(self) -> Text {
    match self {
      :malformed => "the session's contents don't follow its format"
    }
  }
}
