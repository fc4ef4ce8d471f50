// Finding what someone typed as one phrase.
import unicode

// Returns whether `phrase` is in `text`, at a place where it neither starts nor ends between two
// digits.
pub fn contains(text: Str, phrase: Str) -> Bool {
  if not text.contains(phrase) { return false }
  (chars, wanted) = (text.chars.list(), phrase.chars.list())
  for start in 0..=chars.size - wanted.size {
    end = start + wanted.size
    if chars[start..end] == wanted
        and not splits_digits(chars, start)
        and not splits_digits(chars, end) {
      return true
    }
  }

  false
}

fn splits_digits(chars: [Char], at: Int) -> Bool {
  0 < at < chars.size and unicode.is_digit(chars[at - 1]) and unicode.is_digit(chars[at])
}

expect contains("mar 15 mar 1", "mar 1") and not contains("mar 15", "mar 1")
expect contains("11 1 1", "1 1") and not contains("145", "45")
expect not contains("١٥ مارس", "٥ مارس")
expect contains("", "")
