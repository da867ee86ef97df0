// The names of payees and holidays. One that an earlier build stored may have any characters.

pub type NewName = Text
  where not it.is_blank() and it.char_count() <= 200 and not it.chars.any(is_control),
    "must have 1 to 200 characters, and no control characters or line breaks"

// This includes the separators of lines and paragraphs.
fn is_control(char: Char) -> Bool { Int(char) is 0..=0x1f | 0x7f..=0x9f | 0x2028 | 0x2029 }

// Returns a stored name with a space for each character that a new one can't have.
pub fn on_one_line(name: Str) -> Text {
  var shown = ""
  for char in name.chars {
    shown.push_char(if is_control(char) { ' ' } else { char })
  }

  shown
}
