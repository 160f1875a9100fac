// Lists the changes: `2. line 14 (was 12): It was [-late.-]{+early.+} We went home`.
import ./changes { Changes }
import ./draft { Draft }
import ./edits { Change, Piece }
import ./markup { add_on_one_line }
import ./words { first_words, last_words, word_count }

const context_words = 5

pub fn listed(changes: Changes, before: Draft, after: Draft) -> List<u8> {
  var out = List<u8>()
  if changes.marked_bom() is some(change) { out.extend("1. byte-order mark {change.name}\n") }

  old_lines = start_lines(changes, before, :deleted)
  new_lines = start_lines(changes, after, :inserted)
  for at, group in changes.groups {
    leading = changes.unmarked_text(at)
    trailing = changes.unmarked_text(at + 1)

    out.extend("{changes.number(at)}. line {new_lines[at]} (was {old_lines[at]}): ")
    add_on_one_line(edit out, Piece { change: :kept, text: last_words(leading, context_words) })
    for piece in changes.pieces[group.first..group.next] { add_on_one_line(edit out, piece) }
    add_on_one_line(edit out, Piece { change: :kept, text: first_words(trailing, context_words) })
    out.push('\n')
  }

  out
}

// For each group, the line of the draft's first word at or after its start, or else of its last
// word. `own` is how this draft's changed words are marked. It goes by words and not by bytes,
// since with --words-only the pieces don't have the first draft's spacing.
fn start_lines(changes: Changes, draft: Draft, own: Change) -> List<Size> {
  var lines = List<Size>()
  var done: Size = 0, words_done: Size = 0  // How many pieces were passed, and words in them.
  var offset: Size = 0, line: Size = 1      // The last word that was looked up.
  for group in changes.groups {
    for piece in changes.pieces[done..group.first] {
      if piece.change == :kept or piece.change == own { words_done += word_count(piece.text) }
    }

    done = group.first
    if (draft.words.get(words_done) else draft.words.last()) is some(word) {
      line += line_ends(draft.text[offset..word.start])
      offset = word.start
    }

    lines.push(line)
  }

  lines
}

// A line ends at LF, CR LF or CR.
fn line_ends(text: [u8]) -> Size {
  var count: Size = 0
  for at, byte in text {
    if byte == '\n' or (byte == '\r' and text.get(at + 1) != '\n') { count += 1 }
  }

  count
}
