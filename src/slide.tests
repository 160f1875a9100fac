type Word = WordId where it < 3
data Token { word: Word, boundary: Boundary, is_kept: Bool, is_changed_opposite: Bool }

fn run_count(kept: [Size], prose: Prose) -> Int {
  var count = 0
  for gap in 0..=kept.size { count += Int(prose.run(kept, gap).size() > 0) }
  count
}

test "any choice of words keeps the same ones, and only detaching adds a run" (
  tokens: List<Token>,
) {
  words = tokens.map(token => WordId(token.word))
  boundaries = tokens.map(token => token.boundary) + [Boundary.paragraph]
  prose = Prose { words, boundaries }
  var original = List<Size>(), opposite: List<Bool> = [false]
  for position, token in tokens {
    if token.is_kept {
      original.push(position)
      opposite.push(token.is_changed_opposite)
    }
  }

  var kept = copy original
  slide(prose, edit kept, opposite)
  expect every k in 1..kept.size { kept[k - 1] < kept[k] }
  expect kept.map(at => words[at]) == original.map(at => words[at])

  var slid = copy original
  slide_runs(prose, edit slid, opposite)
  expect run_count(slid, prose) <= run_count(original, prose)
}
