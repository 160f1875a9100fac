// Writes edits as text: `The [-tenant-]{+landlord+} pays`.
part proofs/markup, proofs/one_line

import ./edits { Change, Piece, text_without, words_in }
import ./words { is_spacing, padding_adds_no_words, words_join, words_of }

// The two bytes that open a change, and the two that close it.
data Marks { open: [u8; 2], close: [u8; 2] }

const deletion = Marks { open: ['[', '-'], close: ['-', ']'] }
const insertion = Marks { open: ['{', '+'], close: ['+', '}'] }

table marks(change: Change) -> Marks? {
  :kept     => none
  :deleted  => deletion
  :inserted => insertion
}

// How to read the markup, from left to right, leaving out one kind of change. It spells the marks
// itself, so that a slip in the code's can't go unnoticed.
pub spec fn read_back(markup: [u8], skipped: Change, inside: Change) -> [u8] {
  if markup.size == 0 { return [] }
  if markup.size >= 2 and after_mark(inside, markup[0], markup[1]) is some(next) {
    return read_back(markup[2..], skipped, next)
  }

  at = if markup.size >= 2 and markup[0] == '\\' { 1 } else { 0 }
  (if inside == skipped { [] } else { [markup[at]] }) + read_back(markup[at + 1..], skipped, inside)
}

// The second draft reads back exactly. So does the first, unless only words are wanted.
pub spec fn reads_back(markup: [u8], before: [u8], after: [u8], words_only: Bool) -> Bool {
  read_back(markup, :deleted, :kept) == after
    and (words_only or read_back(markup, :inserted, :kept) == before)
}

// How many words a reader finds inside the marks of one kind.
pub spec fn marked_words(markup: [u8], change: Change) -> Int {
  words_of(marked_text(markup, change, :kept)).size
}

// The text of those marks, with a space after each.
spec fn marked_text(markup: [u8], change: Change, inside: Change) -> [u8] {
  if markup.size == 0 { return [] }
  if markup.size >= 2 and after_mark(inside, markup[0], markup[1]) is some(next) {
    return (if inside == change { [' '] } else { [] }) + marked_text(markup[2..], change, next)
  }

  at = if markup.size >= 2 and markup[0] == '\\' { 1 } else { 0 }
  (if inside == change { [markup[at]] } else { [] }) + marked_text(markup[at + 1..], change, inside)
}

spec fn after_mark(inside: Change, first: u8, second: u8) -> Change? {
  match (inside, first, second) {
    (:kept, '[', '-') => :deleted
    (:kept, '{', '+') => :inserted
    (:deleted, '-', ']') | (:inserted, '+', '}') => :kept
    else => none
  }
}

pub fn marked_up(pieces: [Piece]) -> List<u8> {
  claim read_back(result, :inserted, :kept) == text_without(pieces, :inserted)
  claim read_back(result, :deleted, :kept) == text_without(pieces, :deleted)
  claim marked_words(result, :deleted) == words_in(pieces, :deleted)
  claim marked_words(result, :inserted) == words_in(pieces, :inserted)

  var out = List<u8>()
  for at, piece in pieces {
    invariant out == written(pieces[..at])

    if marks(piece.change) is some(around) {
      out.extend(around.open)
      add_escaped(edit out, piece.text)
      out.extend(around.close)
    } else {
      add_escaped(edit out, piece.text)
    }
  }

  proof reads_pieces(pieces, [], :inserted)
  proof reads_pieces(pieces, [], :deleted)
  proof counts_pieces(pieces, :inserted)
  proof counts_pieces(pieces, :deleted)
  out
}

// A mark in the list of changes, with the digits that its line starts with.
pub spec data ListedMark { number: [u8], change: Change, text: [u8] }

// What a reader of the list has found so far, and where they are.
pub spec data ListReading {
  lines: Int = 0,
  marks: [ListedMark] = [],
  number: [u8] = [],
  is_in_number: Bool = true,
  inside: Change = :kept,
  text: [u8] = [],     // Of the mark that's open.
  previous: u8 = ' ',  // The byte before, if a mark could start or end with it.
  escape: [u8] = [],   // The backslash and what follows it, until the escape is complete.
}

// How to read the list, a byte at a time. A mark is only found if it's all on one line.
pub spec fn read_list(list: [u8]) -> ListReading {
  byte = list.last() else return ListReading {}
  read_list(list[..list.size - 1]).after(byte)
}

spec fn ListReading.after(self, byte: u8) -> ListReading {
  if byte == '\n' { return ListReading { lines: @lines + 1, marks: @marks } }
  if @is_in_number and '0' <= byte <= '9' {
    return ListReading { ..self, number: @number + [byte] }
  }

  next = ListReading { ..self, is_in_number: false, previous: ' ', escape: [] }
  if @escape.size > 0 or byte == '\\' {
    spelled = unescaped(@escape + [byte])
      else return ListReading { ..next, escape: @escape + [byte] }

    return ListReading { ..next, text: @text + [spelled] }
  }

  inside = after_mark(@inside, @previous, byte)
    else return ListReading { ..next, text: @text + [byte], previous: byte }

  mark = ListedMark { number: @number, change: @inside, text: @text[..max(@text.size - 1, 0)] }
  ListReading {
    ..next,
    inside,
    text: [],
    marks: @marks + if inside == :kept { [mark] } else { [] },
  }
}

// The byte that an escape stands for. It's none if that isn't a whole escape.
spec fn unescaped(escape: [u8]) -> u8? {
  match escape {
    [_, 'n'] => 10
    [_, 'r'] => 13
    [_, 't'] => 9
    [_, 'v'] => 11
    [_, 'f'] => 12
    [_, 'x', high, low] => u8.of(16 * (try hex_value(high)) + (try hex_value(low)))
    [_, byte] if byte != 'x' => byte
    else => none
  }
}

spec fn hex_value(digit: u8) -> Int? {
  match digit {
    '0'..='9' => Int(digit) - '0'
    'a'..='f' => Int(digit) - 'a' + 10
    else => none
  }
}

// There's no ASCII control byte but LF.
pub spec fn has_no_control_bytes(list: [u8]) -> Bool {
  every byte in list { byte == '\n' or (byte >= 0x20 and byte != 0x7f) }
}

// Writes a piece as `marked_up` does, but with no line break. Unmarked white space becomes one
// space, even if it began in an earlier piece, and marked white space is spelled out. So are other
// control bytes, marked or not, since a terminal would act on them.
pub fn add_on_one_line(edit out: List<u8>, piece: Piece) {
  spec start = read_list(old out)
  proved require is_in_line(out, :kept)
  claim is_in_line(out, :kept)
  claim if has_no_control_bytes(old out) { has_no_control_bytes(out) }
  claim read_list(out)
    .has_found(start.lines, start.number, start.marks + as_listed(piece, start.number))

  around = marks(piece.change) else {
    for byte in piece.text {
      invariant is_in_line(out, :kept)
      invariant read_list(out).has_found(start.lines, start.number, start.marks)

      if not is_spacing(byte) {
        add_visibly(edit out, byte)
      } else if out.last() != ' ' {
        out.push(' ')
      }
    }

    return
  }

  proof reads_pair(out, around.open)
  out.extend(around.open)
  for at, byte in piece.text {
    invariant is_in_line(out, piece.change) and read_list(out).text == piece.text[..at]
    invariant read_list(out).has_found(start.lines, start.number, start.marks)

    proof reads_pair(out, ['\\', escape_letter(byte) else byte])
    if escape_letter(byte) is some(letter) {
      out.extend(['\\', letter])
    } else {
      add_visibly(edit out, byte)
    }
  }

  proof reads_pair(out, around.close)
  out.extend(around.close)
}

const hex_digits = "0123456789abcdef"

fn add_visibly(edit out: List<u8>, byte: u8) {
  spec start = read_list(old out)
  proved require is_in_line(out, read_list(out).inside)
  claim is_in_line(out, start.inside) and read_list(out).text == start.text + [byte]
  claim read_list(out).has_found(start.lines, start.number, start.marks)
  claim if has_no_control_bytes(old out) { has_no_control_bytes(out) }

  if byte < ' ' or byte == '\x7f' {
    proof reads_pair(out, ['\\', 'x'])
    out.extend(['\\', 'x'])
    digits = [hex_digits[byte / 16], hex_digits[byte % 16]]
    proof reads_pair(out, digits)
    out.extend(digits)
  } else {
    proof reads_pair(out, ['\\', byte])
    add_escaped(edit out, [byte])
  }
}

table escape_letter(byte: u8) -> u8? {
  '\n'   => 'n'
  '\r'   => 'r'
  '\t'   => 't'
  '\x0b' => 'v'
  '\x0c' => 'f'
  else   => none
}

// Where a draft's own bytes would spell a mark, a backslash goes between them. So a backslash has
// to be doubled.
fn add_escaped(edit out: List<u8>, text: [u8]) {
  claim out == old out + escaped(old out, text)

  for byte in text {
    if byte == '\\' or (out.last() is some(previous) and is_mark(previous, byte)) { out.push('\\') }
    out.push(byte)
  }
}

fn is_mark(first: u8, second: u8) -> Bool {
  pair = [first, second]
  pair == deletion.open
    or pair == deletion.close
    or pair == insertion.open
    or pair == insertion.close
}
