// Drawn drafts, for the tests of placing.
import random
import ./alignment { Stretch, run_in_gap }
import ./samples { word_list }

// A draft that's built from sentences, so that where they are doesn't depend on the code.
pub data Report { text: Text = "", words: List<List<u8>> = [], sentences: List<Stretch> = [] }

pub fn Report.of(sentences: [Text]) -> Report {
  var report = Report {}
  for sentence in sentences { report.add(sentence) }
  report
}

pub fn Report.add(edit self, sentence: Str) {
  first = @words.size
  @text.add(sentence)
  @words.append(word_list(sentence))
  @sentences.push(Stretch { first, next: @words.size })
}

// Adds the sentence as it is, or with a word more, or leaves it out.
pub fn Report.add_revised(edit self, sentence: Str, edit rng: random.Rng) {
  match rng.below(4) {
    0 => {}
    1 => @add(sentence.replace(" dog", " new dog"))
    else => @add(sentence)
  }
}

pub fn Report.words_at(self, run: Stretch) -> [List<u8>] { @words[run.first..run.next] }

pub fn Report.run(self, kept: [Size], gap: Size) -> Stretch { run_in_gap(kept, gap, @words.size) }

pub fn Report.is_whole(self, run: Stretch) -> Bool {
  run.size() > 0
    and @sentences.any(sentence => sentence.first == run.first)
    and @sentences.any(sentence => sentence.next == run.next)
}

// There are few words, so that sentences often repeat, or have all of another's words in them.
pub fn any_sentence(edit rng: random.Rng) -> Text {
  var sentence: Text = ["The", "A"][rng.below(2)]
  for _ in 0..rng.below(4) {
    sentence.add([" dog", " old", " cat,", "\ndog"][rng.below(4)])
  }

  sentence + [" ran.", " sat."][rng.below(2)] + [" ", " ", "\n", "\n\n"][rng.below(4)]
}

pub fn any_sentence_or_heading(edit rng: random.Rng) -> Text {
  if rng.below(3) > 0 { return any_sentence(edit rng) }
  ["The", "A", "The dog", "A dog"][rng.below(4)] + "\n\n"
}

// Its words repeat a lot, so that many edits are ambiguous.
pub fn any_repetitive_report(edit rng: random.Rng) -> Report {
  Report.of(List.filled_by(1 + rng.below(3), _ => {
    var sentence: Text = "Al"
    for _ in 0..rng.below(6) { sentence.add([" b", " c", " Al"][rng.below(3)]) }
    sentence + [" c. ", " d. "][rng.below(2)]
  }))
}

// Inserts, deletes or replaces one word, and leaves it a sentence.
pub fn with_edited_word(sentence: Str, edit rng: random.Rng) -> Text {
  var words = word_list(sentence).map(word => word.utf8_lossy())
  at = rng.below(words.size)
  new: Text = ["dog", "old", "new"][rng.below(3)]
  if at == 0 {
    words[at] = if words[at] == "A" { "The" } else { "A" }
  } else if at == words.size - 1 and rng.below(2) == 0 {
    words[at] = if words[at] == "ran." { "sat." } else { "ran." }
  } else if at == words.size - 1 or rng.below(3) == 0 {
    words.insert(at, new)
  } else if rng.below(2) == 0 {
    words[at] = new
  } else {
    _ = words.remove(at)
  }

  words.join(" ") + " "
}
