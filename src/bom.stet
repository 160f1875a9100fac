// One UTF-8 byte-order mark (BOM) at the very start of a file is no part of any word.
part proofs/bom

import ./edits { PieceKind, Marking }
import ./markup { read_back, reads_back }

pub const bom_bytes: [u8] = [0xef, 0xbb, 0xbf]

pub fn without_bom(file: [u8]) -> [u8] {
  claim result == file_body(file)

  file.strip_prefix(bom_bytes) else file
}

// Puts the files' BOMs in front of the markup of the rest of them.
pub fn with_boms(take markup: List<u8>, before: [u8], after: [u8], marking: Marking) -> List<u8> {
  spec words_only = marking == :words_only
  proved require reads_back(markup, file_body(before), file_body(after), words_only)
  claim reads_back(result, before, after, words_only)
  claim markup_body(result, words_only) == old markup

  start = opening(bom_kind(before, after, marking))
  markup.replace_range(0, 0, copy start.bytes)
  proof reads_opening(markup, :deleted)
  proof reads_opening(markup, :inserted)
  markup
}

// How the files' BOMs are shown. It's none if they aren't.
pub fn bom_kind(before: [u8], after: [u8], marking: Marking) -> PieceKind? {
  match (before.starts_with(bom_bytes), after.starts_with(bom_bytes), marking) {
    (false, false, _) | (true, false, :words_only) => none
    (true, true, _) | (false, true, :words_only) => :kept
    (true, false, :all_changes) => :deleted
    (false, true, :all_changes) => :inserted
  }
}

table opening(kind: PieceKind?) -> Str {
  none            => ""
  some(:kept)     => "\u{feff}"
  some(:deleted)  => "[-\u{feff}-]"
  some(:inserted) => "\{+\u{feff}+}"
}

// What follows a file's BOM, or all of it if it has none.
pub spec fn file_body(file: [u8]) -> [u8] {
  if file is [0xef, 0xbb, 0xbf, ..] { file[3..] } else { file }
}

// What follows the BOM in the markup, where it's bare or has a mark to itself. With --words-only
// it's never marked, so those bytes in a mark are a word.
pub spec fn markup_body(markup: [u8], words_only: Bool) -> [u8] {
  is_marked = markup is ['[', '-', 0xef, 0xbb, 0xbf, '-', ']', ..]
    or markup is ['{', '+', 0xef, 0xbb, 0xbf, '+', '}', ..]
  if is_marked and not words_only { markup[7..] } else { file_body(markup) }
}
