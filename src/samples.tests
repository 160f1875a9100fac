// Generated text seldom has spaces or repeated words in it, so tests build drafts from these.
pub table Fragment | bytes: [u8] {
  the              | "The "
  dog              | "dog "
  ran              | "ran. "
  comma            | "so, "
  letter           | "a"
  space            | " "
  line             | "\n"
  windows_line     | "\r\n"
  vertical_tab     | "\x0b"
  zero             | "\x00"
  latin_1          | pound_in_latin_1
  backslash        | `\`
  open_square      | "["
  close_square     | "]"
  open_curly       | `{`
  close_curly      | `}`
  minus            | "-"
  plus             | "+"
}

const pound_in_latin_1: [u8] = [0xa3]

pub fn joined(fragments: [Fragment]) -> List<u8> { fragments.flat_map(fragment => fragment.bytes) }

// Splits a text without the program's splitter.
pub fn word_list(text: [u8]) -> List<List<u8>> {
  parts = text.split_where(byte => " \t\n\x0b\x0c\r".bytes.has(byte))
  parts.filter(part => not part.is_empty()).map(part => copy part)
}
