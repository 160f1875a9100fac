// Where a reader of the list stands after each thing that's written.
part of listing

// The reader is past the line's number, and isn't halfway through an escape.
spec fn is_in_line(list: [u8], inside: PieceKind) -> Bool {
  reading = read_list(list)
  reading.inside == inside
    and not reading.is_in_number
    and reading.escape.size == 0
    and (reading.previous == ' ' or list.last() == reading.previous)
}

spec fn ListReading.has_found(self, lines: Int, number: [u8], marks: [ListedMark]) -> Bool {
  @lines == lines and @number == number and @marks == marks
}

spec fn as_listed(piece: Piece, number: [u8]) -> [ListedMark] {
  if piece.kind == :kept { return [] }
  [ListedMark { number, kind: piece.kind, text: piece.text }]
}

proof fn reads_pair(list: [u8], pair: [u8; 2]) {
  claim read_list(list + pair) == read_list(list).after(pair[0]).after(pair[1])
}

proof fn reads_digits(list: [u8], digits: [u8]) {
  require read_list(list).is_in_number, every byte in digits { '0' <= byte <= '9' }
  claim read_list(list + digits)
    == ListReading { ..read_list(list), number: read_list(list).number + digits }

  if digits.size > 0 { reads_digits(list, digits[..digits.size - 1]) }
}

proof fn reads_plain_text(list: [u8], text: [u8]) {
  require text.first() == '.', every byte in text { byte is not '\\' | '\n' | '[' | '{' }
  require read_list(list).inside == :kept, read_list(list).escape.size == 0

  spec start = read_list(list)
  claim is_in_line(list + text, :kept)
  claim read_list(list + text).has_found(start.lines, start.number, start.marks)

  if text.size > 1 { reads_plain_text(list, text[..text.size - 1]) }
}

// The text between the changes can be left out of the list.
proof fn has_no_marks(pieces: [Piece], first: Int, next: Int, bom_count: Int) {
  require 0 <= first <= next <= pieces.size, every i in first..next { pieces[i].kind == :kept }
  decreases next
  claim numbered_marks(pieces[..next], bom_count) == numbered_marks(pieces[..first], bom_count)

  if first < next { has_no_marks(pieces, first, next - 1, bom_count) }
}
