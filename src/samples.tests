import random

// Generated text seldom has spaces or repeated words in it, so tests build drafts from these.
pub table Fragment | bytes: [u8] {
  the              | "The "
  dog              | "dog "
  ran              | "ran. "
  comma            | "so, "
  letter           | "a"
  space            | " "
  line             | "\n"
  windows_line     | "\r\n"
  vertical_tab     | "\x0b"
  zero             | "\x00"
  latin_1          | pound_in_latin_1
  byte_order_mark  | "\u{feff}"
  backslash        | `\`
  open_square      | "["
  close_square     | "]"
  open_curly       | `{`
  close_curly      | `}`
  minus            | "-"
  plus             | "+"
}

const pound_in_latin_1: [u8] = [0xa3]

pub fn joined(fragments: [Fragment]) -> List<u8> { fragments.flat_map(fragment => fragment.bytes) }

// Every list of up to `max_size` of these items.
pub fn all_lists<T: Copy>(items: [T], max_size: Size) -> List<List<T>> {
  var lists: List<List<T>> = [[]], next = 0
  while lists[next].size < max_size {
    for item in items { lists.push(lists[next] + [item]) }
    next += 1
  }

  lists
}

// Every pair of drafts that differ in one short gap, at a draft's ends or between two words.
pub fn short_gap_drafts() -> List<(List<u8>, List<u8>)> {
  var drafts = List<(List<u8>, List<u8>)>()
  for (start, end) in [("", ""), ("a", ""), ("", "b"), ("a", "b")] {
    for old_gap in all_lists("x \n".bytes, 3) {
      for new_gap in all_lists("y \n".bytes, 3) {
        drafts.push((concat([start, old_gap, end]), concat([start, new_gap, end])))
      }
    }
  }

  drafts
}

pub fn any_spaced_words(edit rng: random.Rng) -> Text {
  var text = if rng.below(2) == 0 { any_spacing(edit rng) } else { "" }
  for _ in 0..rng.below(7) {
    text.add(["a", "b", "c"][rng.below(3)] + any_spacing(edit rng))
  }

  if rng.below(2) == 0 { text } else { text.trim_end() }
}

fn any_spacing(edit rng: random.Rng) -> Text {
  var spacing = ""
  for _ in 0..=rng.below(3) {
    spacing.add([" ", " ", "\t", "\n", "\n", "\r\n", "\r"][rng.below(7)])
  }

  spacing
}

// Splits a text without the program's splitter.
pub fn word_list(text: [u8]) -> List<List<u8>> {
  parts = text.split_where(byte => " \t\n\x0b\x0c\r".bytes.has(byte))
  parts.filter(part => not part.is_empty()).map(part => copy part)
}

// What a reader of the markup finds. `deleted` and `inserted` have the text of each mark.
pub data Reading {
  first: List<u8> = [],
  second: List<u8> = [],
  deleted: List<List<u8>> = [],
  inserted: List<List<u8>> = [],
}

// Follows README.md, and shares nothing with the writer. Returns none if a mark is left open.
pub fn reading(markup: [u8]) -> Reading? {
  var found = Reading {}, rest = markup
  while not rest.is_empty() {
    if rest.strip_prefix("[-") is some(inside) {
      (text, after) = try text_up_to(inside, "-]")
      found.first.extend(text)
      found.deleted.push(text)
      rest = after
    } else if rest.strip_prefix(`{+`) is some(inside) {
      (text, after) = try text_up_to(inside, `+}`)
      found.second.extend(text)
      found.inserted.push(text)
      rest = after
    } else {
      (byte, after) = try first_byte(rest)
      found.first.push(byte)
      found.second.push(byte)
      rest = after
    }
  }

  found
}

fn text_up_to(markup: [u8], close: Str) -> (List<u8>, [u8])? {
  from markup

  var text = List<u8>(), rest = markup
  while not rest.starts_with(close) {
    (byte, after) = try first_byte(rest)
    text.push(byte)
    rest = after
  }

  (text, rest[close.size..])
}

fn first_byte(markup: [u8]) -> (u8, [u8])? {
  rest = markup.strip_prefix(`\`) else markup
  (try rest.first(), rest[1..])
}
