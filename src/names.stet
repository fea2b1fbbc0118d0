// The names that people give to accounts, pools and parties.
import unicode

pub type Name = Text where is_name(it), "must be one line of 1 to 100 characters"

fn is_name(text: Str) -> Bool {
  text.char_count() <= 100
    and not unicode.trim(text).is_empty()
    and not text.char_list()
      .any(char => char is '\u{0}'..='\u{1f}' | '\u{85}' | '\u{2028}' | '\u{2029}')
}

test "Unicode's other line breaks don't make one line either" {
  expect not is_name("Leeds{each("\u{85}", "\u{2028}", "\u{2029}")}York")
}
