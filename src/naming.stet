// What a person or a chair may be called.
import unicode
import server/store
import ../share/spelling

// Returns why the row `id` of `named` can't be called `name`, or none if it can. `name_in` finds a
// row's name, and `if_taken` is the reason to give if another row has this one.
pub fn why_not<Row: store.Row + Copy + Owned>(
  named: store.Table<Text, Row>,
  name_in: fn(Row) -> Text,
  id: Str,
  name: Str,
  if_taken: Str,
) -> Text? {
  claim if result is none {
    (named.row(id) is some(own) and name_in(own) == name)
      or not (looks_blank(name) or turns_text(name))
  }

  claim if result is none
      and not (named.row(id) is some(own)
        and unicode.name_key(name_in(own)) == unicode.name_key(name)) {
    every other: Text {
      if other != id and named.row(other) is some(theirs) {
        spelling.key(name_in(theirs)) != spelling.key(name)
      }
    }
  }

  current = named.get(id).map(row => name_in(row))
  if why_illegible(current, name) is some(why) { return why }

  // A name that already clashes may be kept, or have its case changed.
  if current is some(kept) and is_same_but_for_case(kept, name) { return none }
  wanted = spelling.key(name)
  for row in named.all() {
    if row.key() != id and spelling.key(name_in(row.value())) == wanted { return if_taken }
  }

  none
}

// A name that an older release saved may be kept.
fn why_illegible(current: Str?, name: Str) -> Text? {
  claim (result is none) == (current == name or not (looks_blank(name) or turns_text(name)))

  if current == name { return none }
  if looks_blank(name) { return "That name would look blank." }
  if turns_text(name) {
    return "A name can't have a character that controls the direction of text."
  }

  none
}

// This is stricter than `spelling.key`, since the spaces inside a name and its invisible characters
// count. Otherwise "Ann  Lee" could become just the same as the "Ann Lee" that it clashes with.
fn is_same_but_for_case(one: Str, other: Str) -> Bool {
  unicode.name_key(one) == unicode.name_key(other)
}

pub fn looks_blank(name: Str) -> Bool { spelling.key(name).is_empty() }

pub fn turns_text(name: Str) -> Bool { name.chars.list().any(controls_direction) }

// These are Unicode's Bidi_Control characters.
fn controls_direction(c: Char) -> Bool {
  c is '\u{61c}' | '\u{200e}' | '\u{200f}' | '\u{202a}'..='\u{202e}' | '\u{2066}'..='\u{2069}'
}
