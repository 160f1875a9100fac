fn shown(kept: Str, deleted: Str, inserted: Str) -> Text {
  pieces = [
    Piece { kind: :kept, text: kept },
    Piece { kind: :deleted, text: deleted },
    Piece { kind: :inserted, text: inserted },
  ]
  marked_up(pieces).utf8_lossy()
}

test shown {
  "The ", "tenant", "landlord" => `The [-tenant-]{+landlord+}`
  "see [1] ", "C++", "a-b"     => `see [1] [-C++-]{+a-b+}`
  "[-1, 1] ", "x-]", `{+}`     => `[\-1, 1] [-x-\]-]{+{\+\}+}`
  `C:\ `, `\`, "-"             => `C:\\ [-\\-]{+-+}`
}

test "a mark can't form across two pieces" {
  expect marked_up([Piece { kind: :kept, text: "[" }, Piece { kind: :kept, text: "-" }]) == `[\-`
}
