// Why the markup reads back. Each lemma is about some written bytes and any `rest` that follows
// them, as long as no mark forms where they join.
part of markup

// The bytes that add_escaped appends to `out`.
spec fn escaped(out: [u8], text: [u8]) -> [u8] {
  byte = text.last() else return []
  earlier = escaped(out, text[..text.size - 1])
  earlier + escaped_byte(out + earlier, byte)
}

spec fn escaped_byte(out: [u8], byte: u8) -> [u8] {
  is_special = byte == '\\' or (out.size > 0 and is_mark(out[out.size - 1], byte))
  if is_special { ['\\', byte] } else { [byte] }
}

// The bytes that marked_up appends to `out` for one piece.
spec fn written_piece(out: [u8], piece: Piece) -> [u8] {
  around = marks(piece.change) else return escaped(out, piece.text)
  around.open + escaped(out + around.open, piece.text) + around.close
}

spec fn written(pieces: [Piece]) -> [u8] {
  last = pieces.last() else return []
  earlier = written(pieces[..pieces.size - 1])
  earlier + written_piece(earlier, last)
}

spec fn forms_mark(out: [u8], rest: [u8], inside: Change) -> Bool {
  out.size > 0 and rest.size > 0 and after_mark(inside, out[out.size - 1], rest[0]) is not none
}

spec fn visible(text: [u8], skipped: Change, inside: Change) -> [u8] {
  if inside == skipped { [] } else { text }
}

// What marked_text finds of a piece.
spec fn spaced(piece: Piece, change: Change) -> [u8] {
  if piece.change == change { piece.text + [' '] } else { [] }
}

spec fn all_spaced(pieces: [Piece], change: Change) -> [u8] {
  last = pieces.last() else return []
  all_spaced(pieces[..pieces.size - 1], change) + spaced(last, change)
}

proof fn reads_text(out: [u8], text: [u8], rest: [u8], change: Change, inside: Change) {
  require not forms_mark(out + escaped(out, text), rest, inside)
  claim not forms_mark(out, escaped(out, text) + rest, inside)
  claim read_back(escaped(out, text) + rest, change, inside)
    == visible(text, change, inside) + read_back(rest, change, inside)
  claim marked_text(escaped(out, text) + rest, change, inside)
    == (if inside == change { text } else { [] }) + marked_text(rest, change, inside)

  if text.last() is some(byte) {
    earlier = text[..text.size - 1]
    so_far = out + escaped(out, earlier)
    reads_text(out, earlier, escaped_byte(so_far, byte) + rest, change, inside)
  }
}

proof fn reads_piece(out: [u8], piece: Piece, rest: [u8], change: Change) {
  require not forms_mark(out + written_piece(out, piece), rest, :kept)
  claim not forms_mark(out, written_piece(out, piece) + rest, :kept)
  claim read_back(written_piece(out, piece) + rest, change, :kept)
    == visible(piece.text, change, piece.change) + read_back(rest, change, :kept)
  claim if change != :kept {
    marked_text(written_piece(out, piece) + rest, change, :kept)
      == spaced(piece, change) + marked_text(rest, change, :kept)
  }

  if marks(piece.change) is some(around) {
    reads_text(out + around.open, piece.text, around.close + rest, change, piece.change)
  } else {
    reads_text(out, piece.text, rest, change, :kept)
  }
}

proof fn reads_pieces(pieces: [Piece], rest: [u8], change: Change) {
  require not forms_mark(written(pieces), rest, :kept)
  claim read_back(written(pieces) + rest, change, :kept)
    == text_without(pieces, change) + read_back(rest, change, :kept)
  claim if change != :kept {
    marked_text(written(pieces) + rest, change, :kept)
      == all_spaced(pieces, change) + marked_text(rest, change, :kept)
  }

  if pieces.last() is some(last) {
    earlier = pieces[..pieces.size - 1]
    reads_piece(written(earlier), last, rest, change)
    reads_pieces(earlier, written_piece(written(earlier), last) + rest, change)
  }
}

proof fn counts_pieces(pieces: [Piece], change: Change) {
  spec text = all_spaced(pieces, change)
  claim words_of(text).size == words_in(pieces, change)
  claim text.size == 0 or text[text.size - 1] == ' '

  if pieces.last() is some(last) {
    earlier = pieces[..pieces.size - 1]
    counts_pieces(earlier, change)
    words_join(all_spaced(earlier, change), spaced(last, change))
  }
}
