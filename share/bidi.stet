// A browser reorders a line that has right-to-left text or a direction control in it, numbers and
// all. So whatever someone typed goes through `isolated` before it's put beside anything else.

// The result is drawn as one piece, in its own direction, and moves nothing around it. It's only
// for showing. Unlike <bdi>, it suits a toast or a refusal too, and the text can't break out of it.
pub fn isolated(typed: Str) -> Text {
  if not typed.chars.any(c => can_reorder(c)) { return typed }

  var inside = ""
  for c in typed.chars {
    match c {
      // An isolate of its own could close ours early, or leave it open.
      '\u{2066}'..='\u{2069}' => {}
      // The end of a paragraph would close it too.
      '\n' | '\r' | '\u{1c}'..='\u{1e}' | '\u{85}' | '\u{2029}' => inside.push(' ')
      else => inside.push_char(c)
    }
  }

  "\u{2068}{inside}\u{2069}"
}

// The direction controls, and the blocks that Unicode keeps for right-to-left scripts.
fn can_reorder(c: Char) -> Bool {
  c is '\u{200f}' | '\u{202a}'..='\u{202e}' | '\u{2066}'..='\u{2069}'
    or c is '\u{590}'..='\u{8ff}' | '\u{fb1d}'..='\u{fdff}' | '\u{fe70}'..='\u{feff}'
    or c is '\u{10800}'..='\u{10fff}' | '\u{1e800}'..='\u{1efff}'
}
