// Why a BOM at the start of the markup reads back, and can't be taken for part of what follows.
part of bom

proof fn reads_opening(markup: [u8], skipped: PieceKind) {
  require skipped != :kept
  claim if markup is [0xef, 0xbb, 0xbf, ..] {
    read_back(markup, skipped, :kept) == bom_bytes + read_back(markup[3..], skipped, :kept)
  }

  claim if markup is ['[', '-', 0xef, 0xbb, 0xbf, '-', ']', ..] {
    read_back(markup, skipped, :kept)
      == (if skipped == :deleted { [] } else { bom_bytes }) + read_back(markup[7..], skipped, :kept)
  }

  claim if markup is ['{', '+', 0xef, 0xbb, 0xbf, '+', '}', ..] {
    read_back(markup, skipped, :kept)
      == (if skipped == :inserted { [] } else { bom_bytes })
        + read_back(markup[7..], skipped, :kept)
  }
}
