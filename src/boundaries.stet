// Judges how strong the break between two words is, so that an edit can be moved to a good one.
import ./draft { Draft }

// A line break counts for little, since wrapped text has them in the middle of phrases.
pub table Boundary | strength: u8 {
  word             | 0
  line             | 1
  clause           | 2
  sentence         | 3
  paragraph        | 4
}

// Returns the boundary before each word, and then the one after the last.
pub fn boundaries(draft: Draft) -> List<Boundary> {
  List.filled_by(draft.words.size + 1, position => {
    if position == 0 or position == draft.words.size { return :paragraph }
    between(draft.word(position - 1), draft.spacing(position), draft.word(position))
  })
}

fn between(previous: [u8], spacing: [u8], next: [u8]) -> Boundary {
  line_breaks = spacing.count(byte => byte == '\n')
  if line_breaks >= 2 { return :paragraph }

  bare = without_closers(previous)
  if ends_with_any(bare, sentence_ends) and not is_abbreviation(bare) {
    return if next.first() is some('a'..='z') { :clause } else { :sentence }
  }

  if ends_with_any(bare, clause_ends) { :clause } else if line_breaks == 1 { :line } else { :word }
}

const sentence_ends: List<Text> = [".", "!", "?", "…"]
const clause_ends: List<Text> = [",", ";", ":", "—", "–"]

fn ends_with_any(word: [u8], endings: [Text]) -> Bool {
  endings.any(ending => word.ends_with(ending))
}

// These may follow the punctuation, as in `(He said "no.")` or Markdown's `*Stop.*`.
const closers: List<Text> = [`"`, "'", ")", "]", "*", "_", "”", "’", "»"]

fn without_closers(word: [u8]) -> [u8] {
  var bare = word
  while closers.first_where(closer => bare.ends_with(closer)) is some(closer) {
    bare = bare[..bare.size - closer.size]
  }

  bare
}

// The ones that a name or a number often follows, which would look like a new sentence.
const abbreviations: List<Text> = [
  "Mr.", "Mrs.", "Ms.", "Dr.", "Prof.", "St.", "Fig.", "p.", "pp.", "vs.", "cf.", "e.g.", "i.e.",
]

fn is_abbreviation(word: [u8]) -> Bool {
  bare = word.strip_prefix("(") else word
  is_initial = bare is ['A'..='Z', '.']
  is_initial or abbreviations.any(known => bare.equals_no_case_ascii(known))
}
