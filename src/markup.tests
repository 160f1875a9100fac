fn shown(kept: Str, deleted: Str, inserted: Str) -> Text {
  pieces = [
    Piece { change: :kept, text: kept },
    Piece { change: :deleted, text: deleted },
    Piece { change: :inserted, text: inserted },
  ]
  marked_up(pieces).utf8_lossy()
}

test shown {
  "The ", "tenant", "landlord" => `The [-tenant-]{+landlord+}`
  "see [1] ", "C++", "a-b"     => `see [1] [-C++-]{+a-b+}`
  "[-1, 1] ", "x-]", `{+}`     => `[\-1, 1] [-x-\]-]{+{\+\}+}`
  `C:\ `, `\`, "-"             => `C:\\ [-\\-]{+-+}`
}

test "a mark can't form across two pieces" {
  expect marked_up([Piece { change: :kept, text: "[" }, Piece { change: :kept, text: "-" }])
    == `[\-`
}

fn on_one_line(kept: Str, deleted: Str, inserted: Str) -> Text {
  var out = List<u8>()
  add_on_one_line(edit out, Piece { change: :kept, text: kept })
  add_on_one_line(edit out, Piece { change: :deleted, text: deleted })
  add_on_one_line(edit out, Piece { change: :inserted, text: inserted })
  out.utf8_lossy()
}

test on_one_line {
  "a\r\n\tb\x0b", "x  y", " "  => `a b [-x  y-]{+ +}`
  "a", "\n\r\t", "\x0b\x0c"    => `a[-\n\r\t-]{+\v\f+}`
  `C:\new `, `\n`, "\\\n"      => `C:\\new [-\\n-]{+\\\n+}`
  "[-1, 1] [\n- ", "]-]", `}+` => `[\-1, 1] [ - [-\]-\]-]{+\}++}`
}

test "every other control byte is written in hex, marked or not, and no other byte is" {
  for code in 1..256 {
    byte = u8(code)
    if is_spacing(byte) or byte == '\\' { continue }

    var out = List<u8>()
    for change in Change.all {
      add_on_one_line(edit out, Piece { change, text: ['a', byte, 'a'] })
    }

    written: List<u8> = if code < 32 or code == 127 { concat([`\x`, code.hex(2)]) } else { [byte] }
    expect out == concat(["a", written, "a[-a", written, `a-]{+a`, written, `a+}`])
  }
}

test "a draft's own spelling of such a byte is told apart from it" {
  expect on_one_line(`\x1b`, "\\\x1b", "\x1b[-") == `\\x1b[-\\\x1b-]{+\x1b[\-+}`
}

test "white space that's in two pieces is still one space" {
  var out = List<u8>()
  for text in ["a \n", "\t b"] { add_on_one_line(edit out, Piece { change: :kept, text }) }
  expect out == "a b"
}
