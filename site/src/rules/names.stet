// What counts as a name. It's judged by what a searcher would see on the printed sheet.
import unicode

const blank_braille = '\u{2800}'

// A name needs a letter or a digit. A few letters, such as the Hangul filler, print as nothing.
pub fn is_named(name: Str) -> Bool {
  for c in name.chars {
    if is_legible(c) { return true }
  }

  false
}

fn is_legible(c: Char) -> Bool {
  (unicode.is_letter(c) or unicode.is_digit(c)) and not is_invisible(c)
}

// Two names have the same key if they differ only in case, in spacing, or in what can't be seen.
pub fn key_of(name: Str) -> Text {
  var seen = ""
  for c in name.chars {
    if not c.is_space() and not is_invisible(c) { seen.push_char(c) }
  }

  unicode.name_key(seen)
}

fn is_invisible(c: Char) -> Bool {
  unicode.is_default_ignorable(c) or not unicode.is_printable(c) or c == blank_braille
}
