// What names, addresses, references and amounts may be. ach.stet does the same for bank details.
//
// An `Entered…` type is for what a request or a setting gives. It's stricter than the type of
// what's stored, since the rows of earlier builds have to go on opening.
import smtp

// A payee's name, as it's stored. A holiday's stored name is any text, and so is a reference.
pub type Name = Text where has_allowed_length(it), "must have 1 to 200 characters"

pub type EnteredName = Text
  where has_allowed_length(it) and not it.chars.any(is_control),
    "must have 1 to 200 characters, and no control characters or line breaks"

pub type EnteredReference = Text
  where has_allowed_length(it), "must have 1 to 200 characters, and not just white space"

// A payee's or a treasurer's address.
pub type Email = Text
  where smtp.Address.parse_international(it) is not none, "must be an email address"

pub type Cents = Int where it > 0

// White space alone counts as empty.
fn has_allowed_length(text: Str) -> Bool { not text.is_blank() and text.char_count() <= 200 }

// This includes the separators of lines and paragraphs.
fn is_control(char: Char) -> Bool { Int(char) is 0..=0x1f | 0x7f..=0x9f | 0x2028 | 0x2029 }

// Returns a stored name with a space for each character that a new one can't have.
pub fn on_one_line(name: Str) -> Text {
  var shown = ""
  for char in name.chars {
    shown.push_char(if is_control(char) { ' ' } else { char })
  }

  shown
}
