// A script has no `expect`, so it fails by a panic that says what it expected.
pub fn check(is_true: Bool, what: Str) {
  if not is_true { panic("expected {what}") }
}
