// The names that users choose.

// The name of a benchmark or a build, which is safe to print as it is.
pub type Name = Text where is_word(it), "must be one word, with no control characters"

fn is_word(text: Str) -> Bool {
  not text.is_empty() and text.char_list().all(c => not c.is_space() and not c.is_unsafe_to_print())
}

test "a name is one printable word" {
  expect is_word(each("parse/large", "v1.2-rc3", "größe"))
  expect not is_word(each("", "two words", "bell\u{7}"))
}
