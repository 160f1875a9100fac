// A draft as it's seen when edits are placed: its words, and where its sentences are. `kept` is
// always this draft's list from an Alignment.
import ./alignment { KeptRange, Stretch, run_in_gap }
import ./boundaries { Boundary }
import ./draft { WordId }

// `boundaries[i]` comes before `words[i]`.
pub data Prose { words: [WordId], boundaries: [Boundary] } where boundaries.size == words.size + 1

pub fn Prose.part(self, stretch: Stretch) -> Prose {
  Stretch { first, next } = stretch
  Prose { words: @words[first..next], boundaries: @boundaries[first..next + 1] }
}

pub fn Prose.starts_sentence(self, position: Size) -> Bool {
  @boundaries[position] is :sentence | :paragraph
}

pub fn Prose.is_whole_sentences(self, stretch: Stretch) -> Bool {
  @starts_sentence(stretch.first) and @starts_sentence(stretch.next)
}

// This leaves out a sentence that's cut off at either end.
pub fn Prose.sentences(self) -> List<Stretch> {
  var sentences = List<Stretch>(), first: Size? = none
  for position in 0..@words.size + 1 {
    if not @starts_sentence(position) { continue }
    if first is some(start) { sentences.push(Stretch { first: start, next: position }) }
    first = position
  }

  sentences
}

pub fn Prose.run(self, kept: [Size], gap: Size) -> Stretch { run_in_gap(kept, gap, @words.size) }

// The positions that some kept words can take, without passing any others.
pub fn Prose.room(self, kept: [Size], indexes: KeptRange) -> Stretch {
  Stretch { first: @run(kept, indexes.first).first, next: @run(kept, indexes.next).next }
}

// The draft's sentences that have no changed word.
pub fn Prose.unchanged_sentences(self, kept: [Size]) -> List<KeptRange> {
  var sentences = List<KeptRange>(), first: Size? = none
  for at, position in kept {
    if @starts_sentence(position) {
      first = at
    } else if at == 0 or kept[at - 1] + 1 < position {
      first = none
    }

    if first is some(start) and @starts_sentence(position + 1) {
      sentences.push(KeptRange { first: start, next: at + 1 })
    }
  }

  sentences
}

// Whether the words of the other draft's unchanged sentence are anything but whole sentences here.
pub fn Prose.is_torn(self, kept: [Size], sentence: KeptRange) -> Bool {
  place = Stretch { first: kept[sentence.first], next: kept[sentence.next - 1] + 1 }
  place.size() > sentence.size() or not @is_whole_sentences(place)
}
