// One UTF-8 byte-order mark (BOM) at the very start of a file is no part of any word.

// What follows a file's BOM, or all of it if it has none.
pub spec fn file_body(file: [u8]) -> [u8] {
  if file is [0xef, 0xbb, 0xbf, ..] { file[3..] } else { file }
}

// What follows the BOM in the markup, where it's bare or has a mark to itself. With --words-only
// it's never marked, so those bytes in a mark are a word.
pub spec fn markup_body(markup: [u8], words_only: Bool) -> [u8] {
  is_marked = markup is ['[', '-', 0xef, 0xbb, 0xbf, '-', ']', ..]
    or markup is ['{', '+', 0xef, 0xbb, 0xbf, '+', '}', ..]
  if is_marked and not words_only { markup[7..] } else { file_body(markup) }
}
