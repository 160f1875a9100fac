// Why the markup reads back. Each lemma is about some written bytes and any `rest` that follows
// them, as long as no mark forms where they join.
part of markup

// The bytes that add_escaped appends to `out`.
spec fn escaped(out: [u8], text: [u8]) -> [u8] {
  byte = text.last() else return []
  earlier = escaped(out, text[..text.size - 1])
  earlier + escaped_byte(out + earlier, byte)
}

spec fn escaped_byte(out: [u8], byte: u8) -> [u8] {
  is_special = byte == '\\' or (out.size > 0 and is_mark(out[out.size - 1], byte))
  if is_special { ['\\', byte] } else { [byte] }
}

// The bytes that marked_up appends to `out` for one piece.
spec fn written_piece(out: [u8], piece: Piece) -> [u8] {
  around = marks(piece.kind) else return escaped(out, piece.text)
  around.open + escaped(out + around.open, piece.text) + around.close
}

spec fn written(pieces: [Piece]) -> [u8] {
  last = pieces.last() else return []
  earlier = written(pieces[..pieces.size - 1])
  earlier + written_piece(earlier, last)
}

spec fn forms_mark(out: [u8], rest: [u8], inside: PieceKind) -> Bool {
  out.size > 0 and rest.size > 0 and after_mark(inside, out[out.size - 1], rest[0]) is not none
}

spec fn visible(text: [u8], skipped: PieceKind, inside: PieceKind) -> [u8] {
  if inside == skipped { [] } else { text }
}

// What marked_text finds of a piece.
spec fn spaced(piece: Piece, kind: PieceKind) -> [u8] {
  if piece.kind == kind { piece.text + [' '] } else { [] }
}

spec fn all_spaced(pieces: [Piece], kind: PieceKind) -> [u8] {
  last = pieces.last() else return []
  all_spaced(pieces[..pieces.size - 1], kind) + spaced(last, kind)
}

proof fn reads_text(out: [u8], text: [u8], rest: [u8], kind: PieceKind, inside: PieceKind) {
  require not forms_mark(out + escaped(out, text), rest, inside)
  claim not forms_mark(out, escaped(out, text) + rest, inside)
  claim read_back(escaped(out, text) + rest, kind, inside)
    == visible(text, kind, inside) + read_back(rest, kind, inside)
  claim marked_text(escaped(out, text) + rest, kind, inside)
    == (if inside == kind { text } else { [] }) + marked_text(rest, kind, inside)

  if text.last() is some(byte) {
    earlier = text[..text.size - 1]
    so_far = out + escaped(out, earlier)
    reads_text(out, earlier, escaped_byte(so_far, byte) + rest, kind, inside)
  }
}

proof fn reads_piece(out: [u8], piece: Piece, rest: [u8], kind: PieceKind) {
  require not forms_mark(out + written_piece(out, piece), rest, :kept)
  claim not forms_mark(out, written_piece(out, piece) + rest, :kept)
  claim read_back(written_piece(out, piece) + rest, kind, :kept)
    == visible(piece.text, kind, piece.kind) + read_back(rest, kind, :kept)
  claim if kind != :kept {
    marked_text(written_piece(out, piece) + rest, kind, :kept)
      == spaced(piece, kind) + marked_text(rest, kind, :kept)
  }

  if marks(piece.kind) is some(around) {
    reads_text(out + around.open, piece.text, around.close + rest, kind, piece.kind)
  } else {
    reads_text(out, piece.text, rest, kind, :kept)
  }
}

proof fn reads_pieces(pieces: [Piece], rest: [u8], kind: PieceKind) {
  require not forms_mark(written(pieces), rest, :kept)
  claim read_back(written(pieces) + rest, kind, :kept)
    == text_without(pieces, kind) + read_back(rest, kind, :kept)
  claim if kind != :kept {
    marked_text(written(pieces) + rest, kind, :kept)
      == all_spaced(pieces, kind) + marked_text(rest, kind, :kept)
  }

  if pieces.last() is some(last) {
    earlier = pieces[..pieces.size - 1]
    reads_piece(written(earlier), last, rest, kind)
    reads_pieces(earlier, written_piece(written(earlier), last) + rest, kind)
  }
}

proof fn counts_pieces(pieces: [Piece], kind: PieceKind) {
  spec text = all_spaced(pieces, kind)
  claim words_of(text).size == words_in(pieces, kind)
  claim text.size == 0 or text[text.size - 1] == ' '

  if pieces.last() is some(last) {
    earlier = pieces[..pieces.size - 1]
    counts_pieces(earlier, kind)
    words_join(all_spaced(earlier, kind), spaced(last, kind))
  }
}
