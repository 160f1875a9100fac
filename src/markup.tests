fn shown(kept: Str, deleted: Str, inserted: Str) -> Text {
  pieces = [
    Piece { change: :kept, text: kept },
    Piece { change: :deleted, text: deleted },
    Piece { change: :inserted, text: inserted },
  ]
  marked_up(pieces).utf8_lossy()
}

test shown {
  "The ", "tenant", "landlord" => `The [-tenant-]{+landlord+}`
  "see [1] ", "C++", "a-b"     => `see [1] [-C++-]{+a-b+}`
  "[-1, 1] ", "x-]", `{+}`     => `[\-1, 1] [-x-\]-]{+{\+\}+}`
  `C:\ `, `\`, "-"             => `C:\\ [-\\-]{+-+}`
}

test "a mark can't form across two pieces" {
  expect marked_up([Piece { change: :kept, text: "[" }, Piece { change: :kept, text: "-" }])
    == `[\-`
}

fn on_one_line(kept: Str, deleted: Str, inserted: Str) -> Text {
  var out = List<u8>()
  add_on_one_line(edit out, Piece { change: :kept, text: kept })
  add_on_one_line(edit out, Piece { change: :deleted, text: deleted })
  add_on_one_line(edit out, Piece { change: :inserted, text: inserted })
  out.utf8_lossy()
}

test on_one_line {
  "a\r\n\tb\x0b", "x  y", " "  => `a b [-x  y-]{+ +}`
  "a", "\n\r\t", "\x0b\x0c"    => `a[-\n\r\t-]{+\v\f+}`
  `C:\new `, `\n`, "\\\n"      => `C:\\new [-\\n-]{+\\\n+}`
  "[-1, 1] [\n- ", "]-]", `}+` => `[\-1, 1] [ - [-\]-\]-]{+\}++}`
}

test "white space that's in two pieces is still one space" {
  var out = List<u8>()
  for text in ["a \n", "\t b"] { add_on_one_line(edit out, Piece { change: :kept, text }) }
  expect out == "a b"
}
