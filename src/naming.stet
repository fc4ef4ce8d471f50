// What a person or a chair may be called.
import unicode
import ../share/spelling

// Returns why whoever is called `own` can't be called `name`, whatever others are called. A name
// that an older release saved may be kept.
pub fn why_illegible(own: Str?, name: Str) -> Text? {
  claim (result is none) == (own == name or not (looks_blank(name) or turns_text(name)))

  if own == name { return none }
  if looks_blank(name) { return "That name would look blank." }
  if turns_text(name) {
    return "A name can't have a character that controls the direction of text."
  }

  none
}

// A name that already clashes may be kept, or have its case changed. The spaces inside it can't
// be, or it could become just the same as the other.
pub fn is_own(own: Str?, name: Str) -> Bool {
  own is some(kept) and unicode.name_key(kept) == unicode.name_key(name)
}

pub fn looks_blank(name: Str) -> Bool { spelling.key(name).is_empty() }

pub fn turns_text(name: Str) -> Bool { name.chars.list().any(controls_direction) }

// These are Unicode's Bidi_Control characters.
fn controls_direction(c: Char) -> Bool {
  c is '\u{61c}' | '\u{200e}' | '\u{200f}' | '\u{202a}'..='\u{202e}' | '\u{2066}'..='\u{2069}'
}
