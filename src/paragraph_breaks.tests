// Which paragraph breaks are marked with --words-only, and what rejecting a change does to them.
import random
import ./changes { Changes }
import ./compared { kept_positions, marked }
import ./comparison { compare }
import ./draft { Draft }
import ./edits { Marking, Piece }
import ./samples { Fragment, any_spaced_words, joined, short_gap_drafts, word_list }

// Whether a spacing has a blank line if every CR ends a line, and if CRs are ignored beside LFs.
fn blank_lines(spacing: [u8]) -> (Bool, Bool) {
  (crs, lfs) = (spacing.count(byte => byte == '\r'), spacing.count(byte => byte == '\n'))
  ends = spacing.replace("\r\n", "\n").count(byte => byte is '\r' | '\n')
  (ends >= 2, lfs >= 2 or (lfs == 0 and crs >= 2))
}

fn blank_lines_between_words(pieces: [Piece]) -> List<(Bool, Bool)> {
  text = pieces.filter(piece => piece.kind != :inserted).flat_map(piece => piece.text)
  draft = Draft.split(text)
  List.filled_by(max(draft.words.size - 1, 0), position => blank_lines(draft.spacing(position + 1)))
}

// Whether there's a blank line before each word but the first.
fn paragraph_breaks(text: [u8]) -> List<Bool> {
  draft = Draft.split(text)
  List.filled_by(draft.words.size, position => {
    position > 0 and blank_lines(draft.spacing(position)).0
  })
}

// A mark that's only white space has to be beside one with words, and a break has to depend on it.
fn check_marked_spacing(before: [u8], after: [u8]) {
  pieces = compare(Draft.split(before), Draft.split(after), :words_only).pieces
  for at, piece in pieces {
    if piece.kind == :kept or word_list(piece.text).size > 0 { continue }

    beside = pieces[if piece.kind == :deleted { at + 1 } else { at - 1 }]
    expect beside.kind != :kept and word_list(beside.text).size > 0

    var unmarked = copy pieces
    unmarked[at].kind = if piece.kind == :deleted { :inserted } else { :kept }
    if blank_lines_between_words(unmarked).size < blank_lines_between_words(pieces).size {
      // Two words have run together, so the insertion's own leading space would part them.
      unmarked[at] = Piece { kind: :kept, text: Draft.split(beside.text).spacing(0) }
    }

    expect blank_lines_between_words(unmarked) != blank_lines_between_words(pieces)
  }
}

// Two words that are side by side in both drafts have no changed word between them. With only words
// marked, their break is the second draft's. Every other break has to be the first draft's.
fn check_rejected_breaks(before: [u8], after: [u8], marking: Marking) {
  pieces = compare(Draft.split(before), Draft.split(after), marking).pieces
  (old_kept, new_kept) = (kept_positions(pieces, :deleted), kept_positions(pieces, :inserted))
  var expected = paragraph_breaks(before)
  for k in 1..old_kept.size {
    is_away = old_kept[k] == old_kept[k - 1] + 1 and new_kept[k] == new_kept[k - 1] + 1
    if marking == :words_only and is_away {
      expected[old_kept[k]] = paragraph_breaks(after)[new_kept[k]]
    }
  }

  changes = Changes.of(none, pieces)
  expect paragraph_breaks(changes.applied(List.filled(changes.count(), false))) == expected
}

test "with only words marked, a paragraph break is kept however its lines end" {
  end = each("\n", "\r\n", "\r", "\r\r\n")
  expect marked("a{end}{end}b", "a x b", :words_only) == "a[-{end}{end}-]\{+ x +}b"
  expect marked("a{end}{end}b", "a{end}x b", :words_only) == "a{end}[-{end}-]\{+x +}b"
  expect marked("a{end}{end}b", "a{end}{end}{end}x b", :words_only) == "a{end}{end}\{+{end}x +}b"
}

test "with only words marked, a mark is only spacing just where a paragraph break needs it" (
  xs: List<Fragment>,
  ys: List<Fragment>,
) {
  check_marked_spacing(joined(xs), joined(ys))
}

test "with only words marked, no short gap has a needless mark of spacing" {
  for (before, after) in short_gap_drafts() { check_marked_spacing(before, after) }
}

test "rejecting brings back the first draft's paragraph breaks at the changed words" (seed: u64) {
  var rng = random.new(seed)
  for _ in 0..50 {
    (before, after) = (any_spaced_words(edit rng), any_spaced_words(edit rng))
    for marking in Marking.all { check_rejected_breaks(before, after, marking) }
    check_marked_spacing(before, after)
  }
}
