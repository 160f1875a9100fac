import random
import ./boundaries { Boundary }
import ./draft { WordId }

type Word = WordId where it < 3
data Token { word: Word, boundary: Boundary, is_kept: Bool, is_changed_opposite: Bool }

data Sample {
  words: List<WordId>,
  boundaries: List<Boundary>,
  kept: List<Size>,
  opposite: List<Bool>,
}

fn Sample.of(tokens: [Token]) -> Sample {
  var kept = List<Size>(), opposite: List<Bool> = [false]
  for position, token in tokens {
    if token.is_kept {
      kept.push(position)
      opposite.push(token.is_changed_opposite)
    }
  }

  Sample {
    words: tokens.map(token => WordId(token.word)),
    boundaries: tokens.map(token => token.boundary) + [Boundary.paragraph],
    kept,
    opposite,
  }
}

fn run_count(kept: [Size], prose: Prose) -> Int {
  var count = 0
  for gap in 0..=kept.size { count += Int(prose.run(kept, gap).size() > 0) }
  count
}

test "any choice of words keeps the same ones, and only detaching adds a run" (
  tokens: List<Token>,
) {
  Sample { words, boundaries, kept: original, opposite } = Sample.of(tokens)
  prose = Prose { words, boundaries }

  var kept = copy original
  slide(prose, edit kept, opposite)
  expect every k in 1..kept.size { kept[k - 1] < kept[k] }
  expect kept.map(at => words[at]) == original.map(at => words[at])

  var slid = copy original
  slide_runs(prose, edit slid, opposite)
  expect run_count(slid, prose) <= run_count(original, prose)
}

// Where else a run could start and be whole sentences, if it were shifted over kept words and left
// the same ones. It tries every place, and shares nothing with the code's moves.
fn whole_places(prose: Prose, kept: [Size], run: Stretch) -> List<Int> {
  var places = List<Int>()
  for first in 0..=prose.words.size - run.size() {
    next = first + run.size()
    (low, high) = (min(first, run.first), max(next, run.next))
    if prose.boundaries[first].strength >= 3
        and prose.boundaries[next].strength >= 3
        and (every at in low..high { run.first <= at < run.next or kept.has(at) })
        and prose.words[low..first] + prose.words[next..high]
          == prose.words[low..run.first] + prose.words[run.next..high] {
      places.push(first)
    }
  }

  places
}

fn check_whole_sentences(tokens: [Token]) {
  var sample = Sample.of(tokens)
  prose = Prose { words: sample.words, boundaries: sample.boundaries }
  slide(prose, edit sample.kept, sample.opposite)
  for gap in 0..=sample.kept.size {
    run = prose.run(sample.kept, gap)
    places = if run.size() > 0 { whole_places(prose, sample.kept, run) } else { [] }
    expect places.is_empty() or places.has(run.first)
  }
}

test "a run that could slide to whole sentences is left as whole sentences" (seed: u64) {
  var rng = random.new(seed)
  for _ in 0..50 {
    check_whole_sentences(List.filled_by(rng.below(20), _ => Token {
      word: Word(rng.below(2)),
      boundary: Boundary.all[rng.below(Boundary.all.size)],
      is_kept: rng.below(2) == 0,
      is_changed_opposite: rng.below(2) == 0,
    }))
  }
}
