// Where the edits land, on drawn drafts.
import random
import ./alignment { Alignment, Stretch }
import ./compared { kept_positions, marked }
import ./comparison { compare }
import ./draft { Draft }
import ./old_comparer { OldComparer }
import ./reports {
  Report, any_repetitive_report, any_sentence, any_sentence_or_heading, with_edited_word,
}
import ./samples { reading, word_list }

fn is_whole_sentences(text: [u8]) -> Bool {
  words = word_list(text)
  words.is_empty() or (words[0][0] is 'A'..='Z' and words[words.size - 1].ends_with("."))
}

fn unmarked_words(before: Report, after: Report) -> Alignment {
  found = compare(Draft.split(before.text), Draft.split(after.text), :all_changes)
  Alignment {
    before: kept_positions(found.pieces, :deleted),
    after: kept_positions(found.pieces, :inserted),
  }
}

fn kept_count(kept: [Size], sentence: Stretch) -> Int {
  kept.count(position => sentence.first <= position < sentence.next)
}

// A sentence with no marked word has to be matched with a copy of itself, if the other draft has
// one between the kept words on either side.
fn check_unchanged(one: Report, kept: [Size], other: Report, other_kept: [Size]) {
  for sentence in one.sentences.filter(sentence => kept_count(kept, sentence) == sentence.size()) {
    at = kept.find(sentence.first) else panic("its words are kept")
    copies = other.sentences.filter(
      run => other.words_at(run) == one.words_at(sentence)
        and other_kept[..at].all(position => position < run.first)
        and other_kept[at + sentence.size()..].all(position => position >= run.next)
    )
    expect copies.is_empty() or copies.any(run => kept_count(other_kept, run) == run.size())
  }
}

// The old comparer says whether a sentence could be marked whole, by keeping as much without it.
fn can_mark_whole(short: Report, long: [Text], at: Size) -> Bool {
  without = Report.of(long[..at] + long[at + 1..])
  OldComparer.compare(short.text, without.text).deleted.size
    == OldComparer.compare(short.text, Report.of(long).text).deleted.size
}

// The gaps that a run could be shifted to and leave the same words, without passing another run or
// joining whole sentences. There are none if it could be whole sentences itself, or is empty.
fn Report.other_places(self, kept: [Size], gap: Size) -> List<Int> {
  run = @run(kept, gap)
  var places = List<Int>()
  for to in 0..=kept.size {
    moved = Stretch { first: max(run.first + to - gap, 0), next: max(run.next + to - gap, 0) }
    (low, high) = (min(moved.first, run.first), max(moved.next, run.next))
    if run.size() > 0
        and (every passed in min(gap, to) + 1..max(gap, to) { @run(kept, passed).size() == 0 })
        and @words[low..moved.first] + @words[moved.next..high]
          == @words[low..run.first] + @words[run.next..high] {
      if @is_whole(moved) { return [] }
      if not @is_whole(@run(kept, to)) { places.push(to) }
    }
  }

  places
}

// A run that has nothing opposite it can't reach a change in the other draft, even if that one has
// nothing opposite it either, and comes to meet it.
fn check_replacements(one: Report, kept: [Size], other: Report, other_kept: [Size]) {
  for gap in 0..=kept.size {
    if other.run(other_kept, gap).size() > 0 { continue }

    for place in one.other_places(kept, gap) {
      expect other.run(other_kept, place).size() == 0
      for start in 0..=kept.size {
        expect one.run(kept, start).size() > 0
          or not other.other_places(other_kept, start).has(place)
      }
    }
  }
}

test "if a draft only gains or only loses sentences, each mark holds whole ones" (seed: u64) {
  var rng = random.new(seed)
  for _ in 0..10 {
    var short = "", long = ""
    for _ in 0..rng.below(12) {
      sentence = any_sentence(edit rng)
      long.add(sentence)
      if rng.below(2) == 0 { short.add(sentence) }
    }

    for markup in [marked(short, long), marked(long, short)] {
      printed = try reading(markup)
      expect (printed.deleted + printed.inserted).all(text => is_whole_sentences(text))
    }
  }
}

test "if only sentences and headings are gained or lost, none is partly marked" (seed: u64) {
  var rng = random.new(seed)
  for _ in 0..20 {
    var short = Report {}, long = Report {}
    for _ in 0..rng.below(12) {
      sentence = any_sentence_or_heading(edit rng)
      long.add(sentence)
      if rng.below(2) == 0 { short.add(sentence) }
    }

    for kept in [unmarked_words(short, long).after, unmarked_words(long, short).before] {
      expect long.sentences.all(sentence => [0, sentence.size()].has(kept_count(kept, sentence)))
    }
  }
}

test "whatever else is edited, an unchanged sentence is matched with itself" (seed: u64) {
  var rng = random.new(seed)
  for _ in 0..20 {
    var before = Report {}, after = Report {}
    for _ in 0..rng.below(12) {
      sentence = any_sentence_or_heading(edit rng)
      before.add_revised(sentence, edit rng)
      after.add_revised(sentence, edit rng)
    }

    kept = unmarked_words(before, after)
    check_unchanged(before, kept.before, after, kept.after)
    check_unchanged(after, kept.after, before, kept.before)
  }
}

test "beside an edited word, a sentence is marked whole if that changes no more words" (seed: u64) {
  var rng = random.new(seed)
  for _ in 0..20 {
    var sentences = List.filled_by(1 + rng.below(4), _ => any_sentence(edit rng))
    short = Report.of(sentences)
    at = rng.below(sentences.size)
    sentences[at] = with_edited_word(sentences[at], edit rng)
    sentences.insert(at + rng.below(2), any_sentence(edit rng))
    long = Report.of(sentences)

    if can_mark_whole(short, sentences, at) or can_mark_whole(short, sentences, at + 1) {
      for kept in [unmarked_words(short, long).after, unmarked_words(long, short).before] {
        expect long.sentences.any(sentence => kept_count(kept, sentence) == 0)
      }
    }
  }
}

test "an edit that can't be whole sentences is beside a change if it can be" (seed: u64) {
  var rng = random.new(seed)
  for _ in 0..20 {
    (before, after) = (any_repetitive_report(edit rng), any_repetitive_report(edit rng))
    kept = unmarked_words(before, after)
    check_replacements(before, kept.before, after, kept.after)
    check_replacements(after, kept.after, before, kept.before)
  }
}
