// Whether a strike-out has to say "Wrong student" or "Retake". `is_shared` says that several
// examiners mark each performance there, and `is_own` that an examiner is striking out their mark.
pub fn needs_choice(is_shared: Bool, is_own: Bool, is_ticked: Bool) -> Bool {
  not is_shared or (is_own and is_ticked)
}
