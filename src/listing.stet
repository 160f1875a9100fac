// Lists the changes: `2. line 14 (was 12): It was [-late.-]{+early.+} We went home`.
part proofs/listing

import ./boundaries { line_ends }
import ./changes { Changes, change_count, count_grows, group_start }
import ./draft { Draft }
import ./edits { Change, Piece }
import ./markup {
  ListReading, ListedMark, add_on_one_line, as_listed, has_no_control_bytes, is_in_line, read_list,
  reads_digits, reads_plain_text,
}
import ./words { first_words, last_words, word_count }

const context_words = 5

// There's a line for each change. Its marks are all on that line, under its number, and no others.
// Those lines' ends are the only ASCII control bytes.
pub spec fn hides_nothing(list: [u8], changes: Changes) -> Bool {
  bom_count = Int(changes.bom is some(:deleted | :inserted))
  has_no_control_bytes(list)
    and read_list(list) == ListReading {
      lines: bom_count + change_count(changes.pieces),
      marks: numbered_marks(changes.pieces, bom_count),
    }
}

spec fn numbered_marks(pieces: [Piece], bom_count: Int) -> [ListedMark] {
  last = pieces.last() else return []
  numbered_marks(pieces[..pieces.size - 1], bom_count)
    + as_listed(last, signed_decimal(bom_count + change_count(pieces)))
}

pub fn listed(changes: Changes, before: Draft, after: Draft) -> List<u8> {
  claim hides_nothing(result, changes)

  spec bom_count = Int(changes.marked_bom() is not none)
  var out = List<u8>()
  if changes.marked_bom() is some(change) {
    start_line(edit out, 1, "byte-order mark {change.name}")
    out.push('\n')
  }

  old_lines = line_numbers(changes, before, :deleted)
  new_lines = line_numbers(changes, after, :inserted)
  for at, group in changes.groups {
    invariant has_no_control_bytes(out)
    invariant read_list(out) == ListReading {
      lines: bom_count + at,
      marks: numbered_marks(changes.pieces[..group_start(changes.groups, at)], bom_count),
    }

    proof has_no_marks(changes.pieces, group_start(changes.groups, at), group.first, bom_count)
    leading = changes.unmarked_text(at)
    trailing = changes.unmarked_text(at + 1)

    start_line(edit out, changes.number(at), "line {new_lines[at]} (was {old_lines[at]}): ")
    add_on_one_line(edit out, Piece { change: :kept, text: last_words(leading, context_words) })
    for i in group.first..group.next {
      invariant is_in_line(out, :kept) and has_no_control_bytes(out)
      invariant read_list(out).has_found(
        bom_count + at,
        signed_decimal(bom_count + at + 1),
        numbered_marks(changes.pieces[..i], bom_count),
      )

      proof count_grows(changes.pieces, group.first + 1, i + 1)
      proof count_grows(changes.pieces, i + 1, group.next)
      add_on_one_line(edit out, changes.pieces[i])
    }

    add_on_one_line(edit out, Piece { change: :kept, text: first_words(trailing, context_words) })
    out.push('\n')
  }

  spec end = group_start(changes.groups, changes.groups.size)
  proof has_no_marks(changes.pieces, end, changes.pieces.size, bom_count)
  out
}

fn start_line(edit out: List<u8>, number: Int, heading: Str) {
  spec start = read_list(old out)
  proved require read_list(out)
    == ListReading { lines: read_list(out).lines, marks: read_list(out).marks }
  proved require number >= 0 and every byte in heading.bytes { byte is not '\\' | '\n' | '[' | '{' }
  proved require has_no_control_bytes(out) and has_no_control_bytes(heading.bytes)
  claim is_in_line(out, :kept) and has_no_control_bytes(out)
  claim read_list(out).has_found(start.lines, signed_decimal(number), start.marks)

  proof reads_digits(out, signed_decimal(number))
  out.extend("{number}")
  proof reads_plain_text(out, ". {heading}")
  out.extend(". {heading}")
}

// For each group, the line of the draft's first word at or after its start, or else of its last
// word. `own` is how this draft's changed words are marked. It goes by words and not by bytes,
// since with --words-only the pieces don't have the first draft's spacing.
fn line_numbers(changes: Changes, draft: Draft, own: Change) -> List<Size> {
  var lines = List<Size>()
  var done: Size = 0, words_done: Size = 0  // How many pieces were passed, and words in them.
  var offset: Size = 0, line: Size = 1      // The last word that was looked up.
  for group in changes.groups {
    for piece in changes.pieces[done..group.first] {
      if piece.change == :kept or piece.change == own { words_done += word_count(piece.text) }
    }

    done = group.first
    if (draft.words.get(words_done) else draft.words.last()) is some(word) {
      line += line_ends(draft.text[offset..word.start])
      offset = word.start
    }

    lines.push(line)
  }

  lines
}
