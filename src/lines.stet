// Counts lines in two ways, which only differ where CRs and LFs are mixed. CR CR LF is one intended
// line break, but two literal line ends.

// For judging the break between two words. If the spacing has an LF, its CRs are taken for strays,
// so that a file whose line ends were converted twice isn't a paragraph on every line.
pub fn intended_line_breaks(spacing: [u8]) -> Size {
  ending: u8 = if spacing.has('\n') { '\n' } else { '\r' }
  spacing.count(byte => byte == ending)
}

// For the list's line numbers. Every LF, CR LF and other CR ends a line.
pub fn literal_line_ends(text: [u8]) -> Size {
  var count: Size = 0
  for at, byte in text {
    if byte == '\n' or (byte == '\r' and text.get(at + 1) != '\n') { count += 1 }
  }

  count
}

// Whether both spacings are paragraph breaks, or neither is. Whatever shows the draft may count its
// lines in either way, so that has to be true by both.
pub fn agree_on_paragraph_break(a: [u8], b: [u8]) -> Bool {
  (intended_line_breaks(a) >= 2) == (intended_line_breaks(b) >= 2)
    and (literal_line_ends(a) >= 2) == (literal_line_ends(b) >= 2)
}
