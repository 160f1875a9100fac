import ./comparison { compare }
import ./edits { Marking }

fn list(before_text: Str, after_text: Str, marking: Marking = :all_changes) -> Text {
  before = Draft.split(before_text)
  after = Draft.split(after_text)
  found = compare(before, after, marking)
  listed(Changes.of(none, found.pieces), before, after).utf8_lossy()
}

test "an excerpt has up to five words on each side, and stops short of other marks" {
  expect list("a b\n", "a b\n") == ""
  expect list("1 2 3 4 5 6 x 1 2 3 4 5 6", "1 2 3 4 5 6 y 1 2 3 4 5 6")
    == "1. line 1 (was 1): 2 3 4 5 6 [-x-]\{+y+} 1 2 3 4 5\n"
  expect list(" \nx a b c y\n", " \nX a b c Y\n")
    == "1. line 2 (was 2): [-x-]\{+X+} a b c\n2. line 2 (was 2): a b c [-y-]\{+Y+}\n"
}

test "an excerpt's words are found across spacing that has changed without a mark" {
  expect list("1\n2\n3\n4\n5\n6 x 1 \n 2\n3\n4\n5\n6", "1 2 3 4 5 6 y 1  \t 2 3 4 5 6", :words_only)
    == "1. line 1 (was 6): 2 3 4 5 6 [-x-]\{+y+} 1 2 3 4 5\n"
}

test "a change's line is that of the next word, or else of the last, or else 1" {
  expect list("a\n\nb", "a\n\n\n\nb") == "1. line 5 (was 3): a \{+\\n\\n+}b\n"
  expect list("\na\n\n", "\na\n\nb") == "1. line 4 (was 2): a \{+b+}\n"
  expect list("\n\n", "\n\nb") == "1. line 3 (was 1): \{+b+}\n"
  expect list("\n", "") == "1. line 1 (was 1): [-\\n-]\n"
}

fn on_one_line(kept: Str, deleted: Str, inserted: Str) -> Text {
  var out = List<u8>()
  add_on_one_line(edit out, Piece { kind: :kept, text: kept })
  add_on_one_line(edit out, Piece { kind: :deleted, text: deleted })
  add_on_one_line(edit out, Piece { kind: :inserted, text: inserted })
  out.utf8_lossy()
}

test on_one_line {
  "a\r\n\tb\x0b", "x  y", " "  => `a b [-x  y-]{+ +}`
  "a", "\n\r\t", "\x0b\x0c"    => `a[-\n\r\t-]{+\v\f+}`
  `C:\new `, `\n`, "\\\n"      => `C:\\new [-\\n-]{+\\\n+}`
  "[-1, 1] [\n- ", "]-]", `}+` => `[\-1, 1] [ - [-\]-\]-]{+\}++}`
}

test "control bytes other than white space are listed in hex, marked or not, and no other byte is" {
  for code in 1..256 {
    byte = u8(code)
    if is_spacing(byte) or byte == '\\' { continue }

    var out = List<u8>()
    for kind in PieceKind.all {
      add_on_one_line(edit out, Piece { kind, text: ['a', byte, 'a'] })
    }

    written: List<u8> = if code < 32 or code == 127 { concat([`\x`, code.hex(2)]) } else { [byte] }
    expect out == concat(["a", written, "a[-a", written, `a-]{+a`, written, `a+}`])
  }
}

test "a draft's own spelling of a control byte is told apart from that byte" {
  expect on_one_line(`\x1b`, "\\\x1b", "\x1b[-") == `\\x1b[-\\\x1b-]{+\x1b[\-+}`
}

test "white space that's in two pieces is still one space" {
  var out = List<u8>()
  for text in ["a \n", "\t b"] { add_on_one_line(edit out, Piece { kind: :kept, text }) }
  expect out == "a b"
}
