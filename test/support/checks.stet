// Ends the script, and so fails it, if an answer is wrong.
pub fn check(is_right: Bool, what: Str) {
  if not is_right { panic("{what} is wrong on a large grid") }
}
