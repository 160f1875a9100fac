import random
import ./samples { word_list }

fn first_boundary(text: Str) -> Boundary { boundaries(Draft.split(text))[1] }

test first_boundary {
  "the dog"         => :word
  "the\ndog"        => :line
  "so, we"          => :clause
  "so;\nwe"         => :clause
  "ran. The"        => :sentence
  "ran?\r\nThe"     => :sentence
  `ran.") The`      => :sentence
  "ran…” Él"        => :sentence
  "etc. and"        => :clause
  "Dr. Jones"       => :word
  "(e.g. Paris)"    => :word
  "J. Smith"        => :word
  `") The`          => :word
  "rose.[1—3] The"  => :word
  "Title\n\nThe"    => :paragraph
  "end.\r\n \r\nso" => :paragraph
}

fn ends_sentence(text: Str) -> Bool { first_boundary(text) == :sentence }

test "an abbreviation that's listed with a capital needs a number after it in lower case" {
  for listed in plain_abbreviations + titles {
    expect not ends_sentence("{listed} The") and not ends_sentence("{listed.upper_ascii()} The")
    expect not ends_sentence("{listed.lower_ascii()} 3")
    expect ends_sentence("{listed.lower_ascii()} The") == (listed[0] is 'A'..='Z')
  }
}

test "a draft starts and ends with a paragraph's boundary" {
  expect boundaries(Draft.split("a b")) == [:paragraph, :word, :paragraph]
  expect boundaries(Draft.split("")) == [:paragraph]
}

test "a closing quote that's set off by a space is seen to start the next sentence" {
  expect boundaries(Draft.split("« Oui. » Il")) == [:paragraph, :word, :sentence, :word, :paragraph]
}

const phrases: List<Text> = [
  "the dog", "so, we", "etc. and", "1.5 times", "Dr. Jones", "Gen. Smith", "Sen. Lee", "J. Smith",
  "J.R.R. Tolkien", "U.S. Army", "e.g. Paris", "Fig. A", "No. 5", "vol. 2", "Sept. 11", "a[1] B",
  "fig. 3", "MS. Jones", "DR. Lee", "cf. Smith", "pp. X", "rose.[1, 2] B", "rose.1 B",
]

const brackets: List<(Text, Text)> = [
  ("", ""),
  (`"`, `"`),
  ("'", "'"),
  ("“", "”"),
  ("‘", "’"),
  ("«", "»"),
  ("‹", "›"),
  ("„", "“"),
  ("‚", "‘"),
  ("»", "«"),
  ("›", "‹"),
  ("(", ")"),
  ("[", "]"),
  ("**", "**"),
  ("_", "_"),
  (`("`, `")`),
]

const last_words: List<Text> = [
  "ran.", "No.", "2020.", "12.", "example.org.", "why?", "go!", "so…", "ms.", "fig.",
]

const footnotes: List<Text> = [
  "", "", "[1]", "[^12]", "[1][2]", "[3,4]", "[5-7]", "[5–7]", "[1–3,5–7]", "²", "¹⁰",
]

fn one_of(choices: [Text], edit rng: random.Rng) -> Text { choices[rng.below(choices.size)] }

fn in_any_brackets(text: Str, edit rng: random.Rng) -> Text {
  (open, close) = brackets[rng.below(brackets.size)]
  "{open}{text}{close}"
}

// Returns a sentence, a list's item or a heading, and the white space after it.
fn any_sentence(starts_line: Bool, newline: Str, edit rng: random.Rng) -> Text {
  var text: Text = if starts_line { one_of(["", "1. ", "  12. "], edit rng) } else { "" }
  text.add("The")
  for _ in 0..rng.below(4) {
    text.add(
      one_of([" ", newline], edit rng) + in_any_brackets(one_of(phrases, edit rng), edit rng)
    )
  }

  if rng.below(4) == 0 { return text + newline + newline }
  end = in_any_brackets(one_of(last_words, edit rng), edit rng) + one_of(footnotes, edit rng)
  "{text} {end}{one_of([" ", newline], edit rng)}"
}

test "the sentences that are found are those that a text was built from" (seed: u64) {
  var rng = random.new(seed)
  newline = one_of(["\n", "\r\n", "\r"], edit rng)
  var text = "", starts: List<Int> = [0]
  for _ in 0..10 {
    starts_line = text.is_empty() or text.ends_with(newline)
    text.add(any_sentence(starts_line, newline, edit rng))
    starts.push(word_list(text).size)
  }

  for position, boundary in boundaries(Draft.split(text)) {
    expect (boundary is :sentence | :paragraph) == starts.has(position)
  }
}
