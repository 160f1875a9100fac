// Matches an unchanged sentence with its copy. The search may find its words scattered over new
// sentences, though the sentence itself is there too. This turns
// `It {+rained. Work +}is done.{+ It is done. Go.+}` into
// `{+It rained. Work is done. +}It is done.{+ Go.+}`
import ./alignment { Alignment, KeptRange, Stretch, is_selection }
import ./moves { keep_at, keeps_same_words }
import ./prose { Prose }

// `sentences` are the other draft's unchanged ones.
pub fn reunite(prose: Prose, edit kept: [Size], sentences: [KeptRange]) {
  proved require is_selection(kept, prose.words.size)
  claim keeps_same_words(prose.words, old kept, kept)

  // A sentence may stand between another and its copy. So each first goes to its first copy, which
  // makes room for those after it, and then to its last, which makes room for those before. If that
  // splits a run, sliding can join it again, since it tries moving forward first.
  for sentence in sentences {
    room = prose.room(kept, sentence)
    for position in room.first..room.next - sentence.size() + 1 {
      if keep_sentence_at(prose, edit kept, sentence, position) { break }
    }
  }

  for sentence in reverse sentences {
    room = prose.room(kept, sentence)
    for position in reverse room.first..room.next - sentence.size() + 1 {
      if keep_sentence_at(prose, edit kept, sentence, position) { break }
    }
  }
}

// Reunites the sentences that are torn in either draft. It leaves alone each one that's whole
// already, and so the edits beside it.
pub fn reunite_torn(first: Prose, second: Prose, edit alignment: Alignment) {
  proved require alignment.is_valid(first.words, second.words)
  claim alignment.is_valid(first.words, second.words)
  claim alignment.before.size == old alignment.before.size

  reunite(first, edit alignment.before, torn_in(first, alignment.before, second, alignment.after))
  reunite(second, edit alignment.after, torn_in(second, alignment.after, first, alignment.before))
}

// The other draft's unchanged sentences that are torn in this one.
fn torn_in(prose: Prose, kept: [Size], other: Prose, other_kept: [Size]) -> List<KeptRange> {
  other.unchanged_sentences(other_kept).filter(sentence => prose.is_torn(kept, sentence))
}

fn keep_sentence_at(prose: Prose, edit kept: [Size], sentence: KeptRange, position: Size) -> Bool {
  proved require is_selection(kept, prose.words.size)
  proved require prose.room(kept, sentence).first <= position
  proved require position + sentence.size() <= prose.room(kept, sentence).next
  claim keeps_same_words(prose.words, old kept, kept)

  prose.is_whole_sentences(Stretch { first: position, next: position + sentence.size() })
    and keep_at(prose, edit kept, sentence.first, sentence.size(), position)
}
