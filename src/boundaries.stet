// Judges how strong the break between two words is, so that an edit can be moved to a good one.
import ./draft { Draft }
import ./lines { intended_line_breaks }

// A line break counts for little, since wrapped text has them in the middle of phrases.
pub table Boundary | strength: u8 {
  word             | 0
  line             | 1
  clause           | 2
  sentence         | 3
  paragraph        | 4
}

// Returns the boundary before each word, and then the one after the last.
pub fn boundaries(draft: Draft) -> List<Boundary> {
  List.filled_by(draft.words.size + 1, position => {
    if position == 0 or position == draft.words.size { return :paragraph }
    boundary_before(draft, position)
  })
}

fn boundary_before(draft: Draft, position: Size) -> Boundary {
  breaks = intended_line_breaks(draft.spacing(position))
  if breaks >= 2 { return :paragraph }

  bare = without_closers(draft.word(position - 1))
  next = draft.word(position)
  if ends_with_any(bare, sentence_ends) and not is_list_number(draft, position - 1) {
    precedes_number = next[0].is_digit() and not is_list_number(draft, position)
    if not is_abbreviation(without_openers(bare), precedes_number) {
      return if next[0] is 'a'..='z' { :clause } else { :sentence }
    }
  }

  if ends_with_any(bare, clause_ends) { :clause } else if breaks == 1 { :line } else { :word }
}

const sentence_ends: List<Text> = [".", "!", "?", "…"]
const clause_ends: List<Text> = [",", ";", ":", "—", "–"]

fn ends_with_any(word: [u8], endings: [Text]) -> Bool {
  endings.any(ending => word.ends_with(ending))
}

// A longer number is more likely a year that ends a sentence, on a line that was wrapped.
fn is_list_number(draft: Draft, position: Size) -> Bool {
  draft.word(position) is ['0'..='9', '.'] | ['0'..='9', '0'..='9', '.']
    and (position == 0 or intended_line_breaks(draft.spacing(position)) > 0)
}

const openers: List<Text> = [`"`, "'", "(", "[", "*", "_", "“", "‘", "„", "‚", "«", "»", "‹", "›"]

fn without_openers(word: [u8]) -> [u8] {
  var bare = word
  while openers.first_where(opener => bare.starts_with(opener)) is some(opener) {
    bare = bare[opener.size..]
  }

  bare
}

// These may follow the punctuation, as in `(He said "no.")`, Markdown's `*Stop.*` or `It rose.²`
const closers: List<Text> = [
  `"`,
  "'",
  ")",
  "]",
  "*",
  "_",
  "”",
  "’",
  "»",
  "“",
  "‘",
  "«",
  "‹",
  "›",
  "⁰",
  "¹",
  "²",
  "³",
  "⁴",
  "⁵",
  "⁶",
  "⁷",
  "⁸",
  "⁹",
]

fn without_closers(word: [u8]) -> [u8] {
  // Most words end here, which saves trying each closer on them.
  if word.last() is some(byte) and (byte.is_letter() or byte.is_digit() or byte == '.') {
    return word
  }

  var bare = word
  while (without_footnote(bare) else without_closer(bare)) is some(shorter) { bare = shorter }
  bare
}

fn without_closer(word: [u8]) -> [u8]? {
  closer = try closers.first_where(closer => word.ends_with(closer))
  word[..word.size - closer.size]
}

// A footnote is written like `[1]`, `[3,4]`, `[5-7]`, `[5–7]` or `[^12]`.
fn without_footnote(word: [u8]) -> [u8]? {
  var rest = try word.strip_suffix("]")
  loop {
    last = try rest.find_last_where(byte => byte is not '0'..='9' | ',' | '-' | '^')
    if rest[last] == '[' { return rest[..last] }
    rest = try rest[..last + 1].strip_suffix("–")
  }
}

// The abbreviations are those that a name or a number often follows, which would look like a new
// sentence. These always count.
const plain_abbreviations: List<Text> = ["p.", "pp.", "vs.", "cf."]

// These count with a capital, or before a number. Otherwise they may be a word or a unit, as in
// `5 ms.`
const titles: List<Text> = [
  "Mr.", "Mrs.", "Ms.", "Dr.", "Prof.", "St.", "Mt.", "Gen.", "Col.", "Capt.", "Lt.", "Sgt.",
  "Gov.", "Sen.", "Rep.", "Rev.", "Hon.", "Fig.",
]

// These only count before a number, since some are words too.
const abbreviations_before_numbers: List<Text> = [
  "No.", "Nos.", "Vol.", "Ch.", "Sec.", "Art.", "Para.", "Eq.", "Figs.", "approx.",
  "Jan.", "Feb.", "Mar.", "Apr.", "Jun.", "Jul.", "Aug.", "Sep.", "Sept.", "Oct.", "Nov.", "Dec.",
]

fn is_abbreviation(word: [u8], precedes_number: Bool) -> Bool {
  is_initials(word)
    or is_among(word, plain_abbreviations)
    or (is_among(word, titles) and (has_capital(word) or precedes_number))
    or (precedes_number and is_among(word, abbreviations_before_numbers))
}

fn has_capital(word: [u8]) -> Bool { word.any(byte => byte is 'A'..='Z') }

// One capital, as in `J.`, or several letters of either case, as in `U.S.` and `e.g.`
fn is_initials(word: [u8]) -> Bool {
  if word.size <= 2 { return word is ['A'..='Z', '.'] }
  word.chunks(2).all(pair => pair is [letter, '.'] and letter.is_letter())
}

fn is_among(word: [u8], known: [Text]) -> Bool {
  known.any(each => word.equals_no_case_ascii(each))
}
