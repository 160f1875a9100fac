// Writes edits as text: `The [-tenant-]{+landlord+} pays`.
import ./edits { Change, Piece }

// The two bytes that open a change, and the two that close it.
data Marks { open: [u8; 2], close: [u8; 2] }

const deletion = Marks { open: ['[', '-'], close: ['-', ']'] }
const insertion = Marks { open: ['{', '+'], close: ['+', '}'] }

table marks(change: Change) -> Marks? {
  :kept     => none
  :deleted  => deletion
  :inserted => insertion
}

pub fn marked_up(pieces: [Piece]) -> List<u8> {
  var out = List<u8>()
  for piece in pieces {
    if marks(piece.change) is some(around) {
      out.extend(around.open)
      add_escaped(edit out, piece.text)
      out.extend(around.close)
    } else {
      add_escaped(edit out, piece.text)
    }
  }

  out
}

// Where a draft's own bytes would spell a mark, a backslash goes between them. So a backslash has
// to be doubled.
fn add_escaped(edit out: List<u8>, text: [u8]) {
  for byte in text {
    if byte == '\\' or (out.last() is some(previous) and is_mark(previous, byte)) { out.push('\\') }
    out.push(byte)
  }
}

fn is_mark(first: u8, second: u8) -> Bool {
  pair = [first, second]
  pair == deletion.open
    or pair == deletion.close
    or pair == insertion.open
    or pair == insertion.close
}
