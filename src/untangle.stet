// Splits a new or cut sentence from an edit beside it, where that takes keeping other words than
// the search did. This turns `Rent is due {+by May. The lease ends +}in [-May.-]{+June.+}` into
// `Rent is due [-in-]{+by+} May.{+ The lease ends in June.+}`
//
// A sentence and its edited neighbors are compared again without that sentence. The result is only
// taken if it keeps just as many words.
import ./alignment { Alignment, KeptRange, Stretch, are_matched }
import ./myers
import ./prose { Prose }
import ./slide { place_edits }

// A longer passage is left as it is, since comparing it again could take longer than the search
// did.
const max_passage_words = 5000

// Marks sentences of `prose` whole.
pub fn untangle(prose: Prose, edit kept: [Size], other: Prose, edit other_kept: [Size]) {
  proved require are_matched(prose.words, kept, other.words, other_kept)
  claim are_matched(prose.words, kept, other.words, other_kept)

  sentences = prose.sentences()
  for at, sentence in sentences {
    indexes = kept_in(kept, sentence)
    if indexes.size() == sentence.size() and not other.is_torn(other_kept, indexes) { continue }

    var passage = copy sentence
    if sentences.get(at - 1) is some(earlier) and changed_count(kept, earlier) > 0 {
      passage.first = earlier.first
    }

    if sentences.get(at + 1) is some(later) and changed_count(kept, later) > 0 {
      passage.next = later.next
    }

    if sentence.size() <= changed_count(kept, passage) < passage.size() {
      mark_whole(prose, edit kept, other, edit other_kept, sentence, passage)
    }
  }
}

// Keeps other words of the passage in place of the sentence's, if there are any and that reads
// better.
fn mark_whole(
  prose: Prose,
  edit kept: [Size],
  other: Prose,
  edit other_kept: [Size],
  sentence: Stretch,
  passage: Stretch,
) {
  proved require are_matched(prose.words, kept, other.words, other_kept)
  claim are_matched(prose.words, kept, other.words, other_kept)

  indexes = kept_in(kept, passage)
  opposite = other.room(other_kept, indexes)
  if max(passage.size(), opposite.size()) > max_passage_words { return }

  (ours, theirs) = (prose.part(passage), other.part(opposite))
  cut = Stretch { first: sentence.first - passage.first, next: sentence.next - passage.first }
  found = aligned_without(ours, cut, theirs)
  if found.before.size != indexes.size() { return }

  current = Alignment {
    before: kept[indexes.first..indexes.next].map(position => position - passage.first),
    after: other_kept[indexes.first..indexes.next].map(position => position - opposite.first),
  }

  if clarity(ours, theirs, found) <= clarity(ours, theirs, current) { return }

  for i in 0..indexes.size() {
    kept[indexes.first + i] = passage.first + found.before[i]
    other_kept[indexes.first + i] = opposite.first + found.after[i]
  }
}

// Keeps as many words as it can, but none of those in `cut`.
fn aligned_without(ours: Prose, cut: Stretch, theirs: Prose) -> Alignment {
  require cut.first <= cut.next <= ours.words.size
  claim result.is_valid(ours.words, theirs.words)

  words = ours.words[..cut.first] + ours.words[cut.next..]
  boundaries = ours.boundaries[..cut.first] + ours.boundaries[cut.next..]
  rest = Prose { words, boundaries }

  var found = myers.align(words, theirs.words)
  place_edits(rest, edit found.before, theirs, found.after)
  place_edits(theirs, edit found.after, rest, found.before)
  Alignment {
    before: found.before.map(at => if at < cut.first { at } else { at + cut.size() }),
    after: found.after,
  }
}

// How well a passage reads. An earlier field outweighs the later one, which tells a new sentence
// from its edited neighbor if either could be marked whole.
data Clarity { marked_sentences: Size, is_rest_one_word: Bool }

Clarity is Ordered

fn clarity(ours: Prose, theirs: Prose, alignment: Alignment) -> Clarity {
  Clarity {
    marked_sentences: marked_sentences(ours, alignment.before)
      + marked_sentences(theirs, alignment.after),
    is_rest_one_word: loose_words(ours, alignment.before) <= 1
      and loose_words(theirs, alignment.after) <= 1,
  }
}

fn marked_sentences(prose: Prose, kept: [Size]) -> Size {
  prose.sentences().count(sentence => kept_in(kept, sentence).size() == 0)
}

// How many words are in the runs that aren't whole sentences.
fn loose_words(prose: Prose, kept: [Size]) -> Int {
  runs = List.filled_by(kept.size + 1, gap => prose.run(kept, gap))
  runs.sum(run => if prose.is_whole_sentences(run) { 0 } else { run.size() })
}

fn kept_in(kept: [Size], words: Stretch) -> KeptRange {
  KeptRange {
    first: kept.partition_point(position => position < words.first),
    next: kept.partition_point(position => position < words.next),
  }
}

fn changed_count(kept: [Size], words: Stretch) -> Int { words.size() - kept_in(kept, words).size() }
