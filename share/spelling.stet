// Comparing texts as someone who reads them would.
import unicode

// Two texts have the same key if they differ only in case, in characters that aren't drawn, or in
// the number and kind of their spaces. Accents count.
pub fn key(text: Str) -> Text {
  drawn = unicode.split_where(text, unicode.is_default_ignorable).join("")
  unicode.name_key(unicode.words(drawn).join(" "))
}

expect key(" Ann\u{a0} LE\u{200b}E\t") == "ann lee"
expect key("Zoe\u{308}") == key("ZOË") and key("Zoë") != key("Zoe")
