// Writes edits as text: `The [-tenant-]{+landlord+} pays`.
part proofs/markup

import ./edits { PieceKind, Piece, text_without, words_in }
import ./words { words_join, words_of }

// The two bytes that open a mark, and the two that close it.
pub data Marks { open: [u8; 2], close: [u8; 2] }

const deletion = Marks { open: ['[', '-'], close: ['-', ']'] }
const insertion = Marks { open: ['{', '+'], close: ['+', '}'] }

pub table marks(kind: PieceKind) -> Marks? {
  :kept     => none
  :deleted  => deletion
  :inserted => insertion
}

// How to read the markup, from left to right, leaving out one kind of mark. It spells the marks
// itself, so that a slip in the code's can't go unnoticed.
pub spec fn read_back(markup: [u8], skipped: PieceKind, inside: PieceKind) -> [u8] {
  if markup.size == 0 { return [] }
  if markup.size >= 2 and after_mark(inside, markup[0], markup[1]) is some(next) {
    return read_back(markup[2..], skipped, next)
  }

  at = if markup.size >= 2 and markup[0] == '\\' { 1 } else { 0 }
  (if inside == skipped { [] } else { [markup[at]] }) + read_back(markup[at + 1..], skipped, inside)
}

// The second draft reads back exactly. So does the first, unless only words are wanted.
pub spec fn reads_back(markup: [u8], before: [u8], after: [u8], words_only: Bool) -> Bool {
  read_back(markup, :deleted, :kept) == after
    and (words_only or read_back(markup, :inserted, :kept) == before)
}

// How many words a reader finds inside the marks of one kind.
pub spec fn marked_words(markup: [u8], kind: PieceKind) -> Int {
  words_of(marked_text(markup, kind, :kept)).size
}

// The text of those marks, with a space after each.
spec fn marked_text(markup: [u8], kind: PieceKind, inside: PieceKind) -> [u8] {
  if markup.size == 0 { return [] }
  if markup.size >= 2 and after_mark(inside, markup[0], markup[1]) is some(next) {
    return (if inside == kind { [' '] } else { [] }) + marked_text(markup[2..], kind, next)
  }

  at = if markup.size >= 2 and markup[0] == '\\' { 1 } else { 0 }
  (if inside == kind { [markup[at]] } else { [] }) + marked_text(markup[at + 1..], kind, inside)
}

pub spec fn after_mark(inside: PieceKind, first: u8, second: u8) -> PieceKind? {
  match (inside, first, second) {
    (:kept, '[', '-') => :deleted
    (:kept, '{', '+') => :inserted
    (:deleted, '-', ']') | (:inserted, '+', '}') => :kept
    else => none
  }
}

pub fn marked_up(pieces: [Piece]) -> List<u8> {
  claim read_back(result, :inserted, :kept) == text_without(pieces, :inserted)
  claim read_back(result, :deleted, :kept) == text_without(pieces, :deleted)
  claim marked_words(result, :deleted) == words_in(pieces, :deleted)
  claim marked_words(result, :inserted) == words_in(pieces, :inserted)

  var out = List<u8>()
  for at, piece in pieces {
    invariant out == written(pieces[..at])

    if marks(piece.kind) is some(around) {
      out.extend(around.open)
      add_escaped(edit out, piece.text)
      out.extend(around.close)
    } else {
      add_escaped(edit out, piece.text)
    }
  }

  proof reads_pieces(pieces, [], :inserted)
  proof reads_pieces(pieces, [], :deleted)
  proof counts_pieces(pieces, :inserted)
  proof counts_pieces(pieces, :deleted)
  out
}

// Where a draft's own bytes would spell a mark, a backslash goes between them. So a backslash has
// to be doubled.
pub fn add_escaped(edit out: List<u8>, text: [u8]) {
  claim out == old out + escaped(old out, text)

  for byte in text {
    if byte == '\\' or (out.last() is some(previous) and is_mark(previous, byte)) { out.push('\\') }
    out.push(byte)
  }
}

fn is_mark(first: u8, second: u8) -> Bool {
  pair = [first, second]
  pair == deletion.open
    or pair == deletion.close
    or pair == insertion.open
    or pair == insertion.close
}
