fn first_boundary(text: Str) -> Boundary { boundaries(Draft.split(text))[1] }

test first_boundary {
  "the dog"         => :word
  "the\ndog"        => :line
  "so, we"          => :clause
  "so;\nwe"         => :clause
  "ran. The"        => :sentence
  "ran?\r\nThe"     => :sentence
  `ran.") The`      => :sentence
  "ran…” Él"        => :sentence
  "etc. and"        => :clause
  "Dr. Jones"       => :word
  "(e.g. Paris)"    => :word
  "J. Smith"        => :word
  `") The`          => :word
  "Title\n\nThe"    => :paragraph
  "end.\r\n \r\nso" => :paragraph
}

test "a draft starts and ends with a paragraph's boundary" {
  expect boundaries(Draft.split("a b")) == [:paragraph, :word, :paragraph]
  expect boundaries(Draft.split("")) == [:paragraph]
}
