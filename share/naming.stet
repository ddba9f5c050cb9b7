import ./bidi { isolated }

// Students choose their own names, so only a number says which of them is meant.
pub fn student(name: Str, number: Int) -> Text { "{isolated(name)} #{number}" }
