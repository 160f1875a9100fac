// Lists the changes: `2. line 14 (was 12): It was [-late.-]{+early.+} We went home`.
part proofs/listing

import ./changes { Changes, change_count, count_grows, previous_end }
import ./draft { Draft }
import ./edits { PieceKind, Piece }
import ./lines { literal_line_ends }
import ./markup { add_escaped, after_mark, marks }
import ./words { first_words, is_spacing, last_words, word_count }

const context_words = 5

// There's a line for each change. Its marks are all on that line, under its number, and no others.
// Those lines' ends are the only ASCII control bytes.
pub spec fn hides_nothing(list: [u8], changes: Changes) -> Bool {
  bom_count = Int(changes.bom is some(:deleted | :inserted))
  has_no_control_bytes(list)
    and read_list(list) == ListReading {
      lines: bom_count + change_count(changes.pieces),
      marks: numbered_marks(changes.pieces, bom_count),
    }
}

spec fn numbered_marks(pieces: [Piece], bom_count: Int) -> [ListedMark] {
  last = pieces.last() else return []
  numbered_marks(pieces[..pieces.size - 1], bom_count)
    + as_listed(last, signed_decimal(bom_count + change_count(pieces)))
}

// A mark in the list of changes, with the digits that its line starts with.
spec data ListedMark { number: [u8], kind: PieceKind, text: [u8] }

// What a reader of the list has found so far, and where they are.
spec data ListReading {
  lines: Int = 0,
  marks: [ListedMark] = [],
  number: [u8] = [],
  is_in_number: Bool = true,
  inside: PieceKind = :kept,
  text: [u8] = [],     // Of the mark that's open.
  previous: u8 = ' ',  // The byte before, if a mark could start or end with it.
  escape: [u8] = [],   // The backslash and what follows it, until the escape is complete.
}

// How to read the list, a byte at a time. A mark is only found if it's all on one line.
spec fn read_list(list: [u8]) -> ListReading {
  byte = list.last() else return ListReading {}
  read_list(list[..list.size - 1]).after(byte)
}

spec fn ListReading.after(self, byte: u8) -> ListReading {
  if byte == '\n' { return ListReading { lines: @lines + 1, marks: @marks } }
  if @is_in_number and '0' <= byte <= '9' {
    return ListReading { ..self, number: @number + [byte] }
  }

  next = ListReading { ..self, is_in_number: false, previous: ' ', escape: [] }
  if @escape.size > 0 or byte == '\\' {
    spelled = unescaped(@escape + [byte])
      else return ListReading { ..next, escape: @escape + [byte] }

    return ListReading { ..next, text: @text + [spelled] }
  }

  inside = after_mark(@inside, @previous, byte)
    else return ListReading { ..next, text: @text + [byte], previous: byte }

  mark = ListedMark { number: @number, kind: @inside, text: @text[..max(@text.size - 1, 0)] }
  ListReading {
    ..next,
    inside,
    text: [],
    marks: @marks + if inside == :kept { [mark] } else { [] },
  }
}

// The byte that an escape stands for. It's none if that isn't a whole escape.
spec fn unescaped(escape: [u8]) -> u8? {
  match escape {
    [_, 'n'] => 10
    [_, 'r'] => 13
    [_, 't'] => 9
    [_, 'v'] => 11
    [_, 'f'] => 12
    [_, 'x', high, low] => u8.of(16 * (try hex_value(high)) + (try hex_value(low)))
    [_, byte] if byte != 'x' => byte
    else => none
  }
}

spec fn hex_value(digit: u8) -> Int? {
  match digit {
    '0'..='9' => Int(digit) - '0'
    'a'..='f' => Int(digit) - 'a' + 10
    else => none
  }
}

// There's no ASCII control byte but LF.
spec fn has_no_control_bytes(list: [u8]) -> Bool {
  every byte in list { byte == '\n' or (byte >= 0x20 and byte != 0x7f) }
}

pub fn listed(changes: Changes, before: Draft, after: Draft) -> List<u8> {
  claim hides_nothing(result, changes)

  spec bom_count = Int(changes.marked_bom() is not none)
  var out = List<u8>()
  if changes.marked_bom() is some(kind) {
    start_line(edit out, 1, "byte-order mark {kind.name}")
    out.push('\n')
  }

  old_lines = line_numbers(changes, before, :deleted)
  new_lines = line_numbers(changes, after, :inserted)
  for at, change in changes.in_body {
    invariant has_no_control_bytes(out)
    invariant read_list(out) == ListReading {
      lines: bom_count + at,
      marks: numbered_marks(changes.pieces[..previous_end(changes.in_body, at)], bom_count),
    }

    proof has_no_marks(changes.pieces, previous_end(changes.in_body, at), change.first, bom_count)
    leading = changes.unmarked_text(at)
    trailing = changes.unmarked_text(at + 1)

    start_line(edit out, changes.number(at), "line {new_lines[at]} (was {old_lines[at]}): ")
    add_on_one_line(edit out, Piece { kind: :kept, text: last_words(leading, context_words) })
    for i in change.first..change.next {
      invariant is_in_line(out, :kept) and has_no_control_bytes(out)
      invariant read_list(out).has_found(
        bom_count + at,
        signed_decimal(bom_count + at + 1),
        numbered_marks(changes.pieces[..i], bom_count),
      )

      proof count_grows(changes.pieces, change.first + 1, i + 1)
      proof count_grows(changes.pieces, i + 1, change.next)
      add_on_one_line(edit out, changes.pieces[i])
    }

    add_on_one_line(edit out, Piece { kind: :kept, text: first_words(trailing, context_words) })
    out.push('\n')
  }

  spec end = previous_end(changes.in_body, changes.in_body.size)
  proof has_no_marks(changes.pieces, end, changes.pieces.size, bom_count)
  out
}

fn start_line(edit out: List<u8>, number: Int, heading: Str) {
  spec start = read_list(old out)
  proved require read_list(out)
    == ListReading { lines: read_list(out).lines, marks: read_list(out).marks }
  proved require number >= 0 and every byte in heading.bytes { byte is not '\\' | '\n' | '[' | '{' }
  proved require has_no_control_bytes(out) and has_no_control_bytes(heading.bytes)
  claim is_in_line(out, :kept) and has_no_control_bytes(out)
  claim read_list(out).has_found(start.lines, signed_decimal(number), start.marks)

  proof reads_digits(out, signed_decimal(number))
  out.extend("{number}")
  proof reads_plain_text(out, ". {heading}")
  out.extend(". {heading}")
}

// Writes a piece as `marked_up` does, but with no line break. Unmarked white space becomes one
// space, even if it began in an earlier piece, and marked white space is spelled out. So are other
// control bytes, marked or not, since a terminal would act on them.
fn add_on_one_line(edit out: List<u8>, piece: Piece) {
  spec start = read_list(old out)
  proved require is_in_line(out, :kept)
  claim is_in_line(out, :kept)
  claim if has_no_control_bytes(old out) { has_no_control_bytes(out) }
  claim read_list(out)
    .has_found(start.lines, start.number, start.marks + as_listed(piece, start.number))

  around = marks(piece.kind) else {
    for byte in piece.text {
      invariant is_in_line(out, :kept)
      invariant read_list(out).has_found(start.lines, start.number, start.marks)

      if not is_spacing(byte) {
        add_visibly(edit out, byte)
      } else if out.last() != ' ' {
        out.push(' ')
      }
    }

    return
  }

  proof reads_pair(out, around.open)
  out.extend(around.open)
  for at, byte in piece.text {
    invariant is_in_line(out, piece.kind) and read_list(out).text == piece.text[..at]
    invariant read_list(out).has_found(start.lines, start.number, start.marks)

    proof reads_pair(out, ['\\', escape_letter(byte) else byte])
    if escape_letter(byte) is some(letter) {
      out.extend(['\\', letter])
    } else {
      add_visibly(edit out, byte)
    }
  }

  proof reads_pair(out, around.close)
  out.extend(around.close)
}

const hex_digits = "0123456789abcdef"

fn add_visibly(edit out: List<u8>, byte: u8) {
  spec start = read_list(old out)
  proved require is_in_line(out, read_list(out).inside)
  claim is_in_line(out, start.inside) and read_list(out).text == start.text + [byte]
  claim read_list(out).has_found(start.lines, start.number, start.marks)
  claim if has_no_control_bytes(old out) { has_no_control_bytes(out) }

  if byte < ' ' or byte == '\x7f' {
    proof reads_pair(out, ['\\', 'x'])
    out.extend(['\\', 'x'])
    digits = [hex_digits[byte / 16], hex_digits[byte % 16]]
    proof reads_pair(out, digits)
    out.extend(digits)
  } else {
    proof reads_pair(out, ['\\', byte])
    add_escaped(edit out, [byte])
  }
}

table escape_letter(byte: u8) -> u8? {
  '\n'   => 'n'
  '\r'   => 'r'
  '\t'   => 't'
  '\x0b' => 'v'
  '\x0c' => 'f'
  else   => none
}

// For each change, the line of the draft's first word at or after its start, or else of its last
// word. `own` is how this draft's changed words are marked. It goes by words and not by bytes,
// since with --words-only the pieces don't have the first draft's spacing.
fn line_numbers(changes: Changes, draft: Draft, own: PieceKind) -> List<Size> {
  var lines = List<Size>()
  var done: Size = 0, words_done: Size = 0  // How many pieces were passed, and words in them.
  var offset: Size = 0, line: Size = 1      // The last word that was looked up.
  for change in changes.in_body {
    for piece in changes.pieces[done..change.first] {
      if piece.kind == :kept or piece.kind == own { words_done += word_count(piece.text) }
    }

    done = change.first
    if (draft.words.get(words_done) else draft.words.last()) is some(word) {
      line += literal_line_ends(draft.text[offset..word.start])
      offset = word.start
    }

    lines.push(line)
  }

  lines
}
