// The names that users choose.

// The name of a benchmark or a build, which is safe to print as it is.
pub type Name = Text where is_word(it), "must be one word, with no control characters"

// A machine's name is also the name of its file.
pub type MachineName = Text
  where is_plain(it), "must be letters, digits, '.', '_' or '-', and can't begin with '.'"

fn is_plain(text: Str) -> Bool {
  not text.is_empty()
    and not text.starts_with(".")
    and text.bytes.all(byte => byte.is_letter() or byte.is_digit() or byte is '.' | '_' | '-')
}

fn is_word(text: Str) -> Bool {
  not text.is_empty() and text.char_list().all(c => not c.is_space() and not c.is_unsafe_to_print())
}

test "a name is one printable word" {
  expect is_word(each("parse/large", "v1.2-rc3", "größe"))
  expect not is_word(each("", "two words", "bell\u{7}"))
}

test "a machine's name can't lead out of the folder" {
  expect is_plain("ci-1.example_a")
  expect not is_plain(each("", ".", "..", "../ci", "a/b", "a b"))
}
