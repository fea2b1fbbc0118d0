// The names that people give to accounts, pools and parties.
import unicode

pub type Name = Text
  where is_name(it), "must be one line of 1 to 100 characters, with no control characters"

fn is_name(text: Str) -> Bool {
  text.char_count() <= 100
    and not key(text).is_empty()
    and not text.char_list().any(char => char.is_unsafe_to_print())
}

// Names have the same key if they differ only in case, in the kind or number of spaces around their
// words, or in characters that aren't shown. The four letters i, I, ı and İ count as one.
pub fn key(name: Str) -> Text {
  var shown = ""
  for char in name.chars {
    if char == blank_braille {
      shown.push(' ')
    } else if not unicode.is_default_ignorable(char) {
      shown.push_char(char)
    }
  }

  with_one_i(unicode.name_key(unicode.words(shown).join(" ")))
}

// Unicode lists this as a symbol, though it looks like a space.
const blank_braille: Char = '\u{2800}'

// Unicode's lower case leaves ı as it is, and makes İ an i with a separate dot, which may come
// after the letter's other accents. This makes both a plain i, and keeps those accents.
fn with_one_i(lower: Str) -> Text {
  var plain = "", is_on_i = false
  for char in unicode.nfd(lower).chars {
    if is_on_i and char == '\u{307}' { continue }
    is_on_i = char is 'i' | 'ı' or (is_on_i and unicode.category(char) == :nonspacing_mark)
    plain.push_char(if char == 'ı' { 'i' } else { char })
  }

  plain
}

test "Unicode's other line breaks don't make one line either" {
  expect not is_name("Leeds{each("\u{85}", "\u{2028}", "\u{2029}")}York")
}
