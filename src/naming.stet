// What a person or a chair may be called.
import ../share/spelling

pub fn looks_blank(name: Str) -> Bool { spelling.key(name).is_empty() }

pub fn turns_text(name: Str) -> Bool { name.chars.list().any(controls_direction) }

// These are Unicode's Bidi_Control characters.
fn controls_direction(c: Char) -> Bool {
  c is '\u{61c}' | '\u{200e}' | '\u{200f}' | '\u{202a}'..='\u{202e}' | '\u{2066}'..='\u{2069}'
}
