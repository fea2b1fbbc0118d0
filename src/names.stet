// The names that people give to accounts, pools and parties.
import unicode

pub type Name = Text
  where is_name(it), "must be one line of 1 to 100 characters, with no control characters"

fn is_name(text: Str) -> Bool {
  text.char_count() <= 100
    and not key(text).is_empty()
    and not text.char_list().any(char => char.is_unsafe_to_print())
}

// Names have the same key if they differ only in case, in the kind or number of spaces around their
// words, or in characters that aren't shown.
pub fn key(name: Str) -> Text {
  var shown = ""
  for char in name.chars {
    if not unicode.is_default_ignorable(char) { shown.push_char(char) }
  }

  unicode.name_key(unicode.words(shown).join(" "))
}

test "Unicode's other line breaks don't make one line either" {
  expect not is_name("Leeds{each("\u{85}", "\u{2028}", "\u{2029}")}York")
}
