// What a word is: a run of bytes between ASCII white space.

// Unlike std's `is_space`, this includes the vertical tab, as the old splitter does.
pub fn is_spacing(byte: u8) -> Bool { byte is '\t'..='\r' | ' ' }

pub fn is_blank(text: [u8]) -> Bool {
  every i in 0..text.size { is_spacing(text[i]) }
}
