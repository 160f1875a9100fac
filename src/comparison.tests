import random
import ./alignment { Stretch, run_in_gap }
import ./changes { Changes }
import ./edits { PieceKind }
import ./markup { marked_up }
import ./old_comparer { OldComparer }
import ./samples { Fragment, all_lists, joined, reading, word_list }

fn marked(before: Str, after: Str, marking: Marking = :all_changes) -> Text {
  marked_up(compare(Draft.split(before), Draft.split(after), marking).pieces).utf8_lossy()
}

test "a new sentence reads as a whole one" {
  expect marked("The dog ran.", "The bird flew. The dog ran.") == `{+The bird flew. +}The dog ran.`
  expect marked("We won. It is done.", "We won. It is late. It is done.")
    == `We won. {+It is late. +}It is done.`
  expect marked("A tax rose. Z", "B tax rose. Rent rose. Y")
    == `[-A-]{+B+} tax rose. [-Z-]{+Rent rose. Y+}`
  expect marked("Dr. Jones left.", "Dr. Smith came. Dr. Jones left.")
    == `{+Dr. Smith came. +}Dr. Jones left.`
}

test "so does a deleted one" {
  expect marked("The bird flew. The dog ran.", "The dog ran.") == `[-The bird flew. -]The dog ran.`
}

// The new sentence starts like the last one, so its mark could also start after that much.
test "and one with abbreviations, footnotes, list numbers or carriage returns" {
  (start, new, last) = each(
    ("Hi. ", `"Dr. Smith came." `, `"Dr. Jones left."`),
    ("Hi. ", "The U.S. Navy came. ", "The U.S. Army left."),
    ("Hi. ", "Gen. Smith came. ", "Gen. Jones left."),
    ("Hi. ", "On Jan. 4 we came. ", "On Jan. 5 we left."),
    ("Hi.[1] ", "The cat sat.[2] ", "The end."),
    ("1. Figs\n", "1. Plums\n", "1. Pears"),
    ("Title\r\r", "The cat\r\r", "The end"),
  )
  expect marked(start + last, start + new + last) == "{start}\{+{new}+}{last}"
}

test "and one that ends in a unit, a range of footnotes or a German quote" {
  parts = [
    ("Reads took 2 ms. ", "The writes took 5 ms. ", "The test passed.\n\n"),
    ("Costs rose.[1–3] ", "A bird flew.[5–7] ", "A dog ran.\n\n"),
    ("„Es ist spät.“ ", "Der Mann rief: „Halt!“ ", "Der Hund lief.\n\n"),
    ("»Komm her.« ", "Die Frau sagte: »Nein!« ", "Die Katze schlief.\n"),
  ]
  before = parts.map(((start, _, last)) => "{start}{last}").join("")
  after = parts.map(((start, new, last)) => "{start}{new}{last}").join("")
  expect marked(before, after)
    == parts.map(((start, new, last)) => "{start}\{+{new}+}{last}").join("")
}

test "a clause, a list's item or a paragraph is marked whole" {
  expect marked("Yes, we saw, we won.", "Yes, we came, we saw, we won.")
    == `Yes, {+we came, +}we saw, we won.`
  expect marked("- figs\n- pears\n", "- figs\n- plums\n- pears\n")
    == "- figs\n\{+- plums\n+}- pears\n"
  expect marked("Hi.\n\nOK. Bye.", "Hi.\n\nOK. Wait.\n\nOK. Bye.")
    == "Hi.\n\n\{+OK. Wait.\n\n+}OK. Bye."
}

test "scraps of one sentence are joined" {
  expect marked("The dog ran. X", "The bird saw a dog fly. The dog ran. Y")
    == `{+The bird saw a dog fly. +}The dog ran. [-X-]{+Y+}`
}

test "a replacement stays together, unless a whole sentence is to be had" {
  expect marked("a good long day", "a long long day") == `a [-good-]{+long+} long day`
  expect marked("The old dog ran.", "The bird flew. The dog ran.")
    == `{+The bird flew. +}The [-old -]dog ran.`
}

test "a replaced word is one edit, whichever of its halves was placed first" {
  expect marked("It was very very cold. We were not cold.\n", "It was not very cold.\n")
    == "It was [-very-]\{+not+} very cold.[- We were not cold.-]\n"
  expect marked("b c a a", "c b c c a") == `{+c +}b c [-a-]{+c+} a`
}

test "an edit joins another of its own draft to get there, but not a whole sentence" {
  expect marked("Al b d.", "Al c c. Al c. Al b b c.") == `{+Al c c. Al c. +}Al b [-d.-]{+b c.+}`
  expect marked("No way out.", "Go on. No No out.") == `{+Go on. +}No [-way-]{+No+} out.`
  expect marked("No way out.", "No\n\nNo No out.") == "\{+No\n\n+}No [-way-]\{+No+} out."
}

test "a new sentence is told apart from an edit to the one beside it" {
  expect marked("The dog ran.", "The bird flew. The old dog ran.")
    == `{+The bird flew. +}The {+old +}dog ran.`
  expect marked("The dog ran.", "The bird flew. The fox ran.")
    == `{+The bird flew. +}The [-dog-]{+fox+} ran.`
  expect marked("It is now done. Lunch is done.", "It is done.")
    == `It is [-now -]done.[- Lunch is done.-]`
}

test "even if that keeps other words than the search did" {
  expect marked("Rent is due in May.\n", "Rent is due by May. The lease ends in June.\n")
    == "Rent is due [-in-]\{+by+} May.\{+ The lease ends in June.+}\n"
  expect marked(
    "The new board of the firm is small. The board of the firm first met in May.\n",
    "The board of the firm met in May.\n",
  ) == "[-The new board of the firm is small. -]The board of the firm [-first -]met in May.\n"
}

test "or the search kept all of the new sentence, as the end of the old one" {
  expect marked("He said We won.", "He said We nearly won. We won.")
    == `He said We {+nearly +}won.{+ We won.+}`
}

test "if either of two sentences could be the new one, it's the one that leaves a single word" {
  expect marked("Al c d.", "Al d. Al c c c.") == `Al [-c -]d.{+ Al c c c.+}`
  expect marked("Rent is due in May.", "Rent is due by May. Rent is due for the flat in June.")
    == `Rent is due [-in-]{+by+} May.{+ Rent is due for the flat in June.+}`
}

test "the two may have 5,000 words in all" {
  (count, is_split) = each((4990, true), (4991, false))
  new = "The lease ends {"very ".repeat(count)}in June."
  markup = marked("Rent is due in May.", "Rent is due by May. {new}")
  expect (markup == "Rent is due [-in-]\{+by+} May.\{+ {new}+}") == is_split
}

test "what's left after that still goes where it's whole sentences" {
  expect marked("No No.\n\nNo.", "No No Yes\n\nNo. No No.\n\nNo. No.")
    == "\{+No No Yes\n\nNo. +}No No.\n\nNo.\{+ No.+}"
  expect marked("No Yes No. No.", "No Yes. Yes. No No. No. No. No.")
    == `{+No Yes. Yes. +}No [-Yes -]No. {+No. No. +}No.`
}

test "an old sentence isn't picked out of new ones, if it's there itself" {
  expect marked("It is done.", "It rained. Work is done. It is done. Go.")
    == `{+It rained. Work is done. +}It is done.{+ Go.+}`
  expect marked("A won.", "A dog won. A won. The cat ran.")
    == `{+A dog won. +}A won.{+ The cat ran.+}`
}

test "nor is a heading, which any sentence may start like" {
  expect marked("Costs\n\nEnd.", "Costs rose.\n\nCosts\n\nCosts vary.\n\nEnd.")
    == "\{+Costs rose.\n\n+}Costs\n\n\{+Costs vary.\n\n+}End."
}

test "nor is a sentence that's followed by an edited one" {
  expect marked("We won. We left.", "We nearly won. We won. We then left.")
    == `{+We nearly won. +}We won. We {+then +}left.`
}

test "that doesn't split an edit in two" {
  expect marked("A sat. A dog ran. The end.", "A sat. A sat. A dog ran. A dog ran. The end.")
    == `A sat. {+A sat. A dog ran. +}A dog ran. The end.`
}

// There are few words, so that sentences often repeat, or have all of another's words in them.
fn any_sentence(edit rng: random.Rng) -> Text {
  var sentence: Text = ["The", "A"][rng.below(2)]
  for _ in 0..rng.below(4) {
    sentence.add([" dog", " old", " cat,", "\ndog"][rng.below(4)])
  }

  sentence + [" ran.", " sat."][rng.below(2)] + [" ", " ", "\n", "\n\n"][rng.below(4)]
}

fn is_whole_sentences(text: [u8]) -> Bool {
  words = word_list(text)
  words.is_empty() or (words[0][0] is 'A'..='Z' and words[words.size - 1].ends_with("."))
}

test "if a draft only gains or only loses sentences, each mark holds whole ones" (seed: u64) {
  var rng = random.new(seed)
  for _ in 0..10 {
    var short = "", long = ""
    for _ in 0..rng.below(12) {
      sentence = any_sentence(edit rng)
      long.add(sentence)
      if rng.below(2) == 0 { short.add(sentence) }
    }

    for markup in [marked(short, long), marked(long, short)] {
      printed = try reading(markup)
      expect (printed.deleted + printed.inserted).all(text => is_whole_sentences(text))
    }
  }
}

// A draft that's built from sentences, so that where they are doesn't depend on the code.
data Report { text: Text = "", words: List<List<u8>> = [], sentences: List<Stretch> = [] }

fn Report.add(edit self, sentence: Str) {
  first = @words.size
  @text.add(sentence)
  @words.append(word_list(sentence))
  @sentences.push(Stretch { first, next: @words.size })
}

// Adds the sentence as it is, or with a word more, or leaves it out.
fn Report.add_revised(edit self, sentence: Str, edit rng: random.Rng) {
  match rng.below(4) {
    0 => {}
    1 => @add(sentence.replace(" dog", " new dog"))
    else => @add(sentence)
  }
}

fn Report.words_at(self, run: Stretch) -> [List<u8>] { @words[run.first..run.next] }

fn any_sentence_or_heading(edit rng: random.Rng) -> Text {
  if rng.below(3) > 0 { return any_sentence(edit rng) }
  ["The", "A", "The dog", "A dog"][rng.below(4)] + "\n\n"
}

// The positions of one draft's unmarked words. `own` is how its other words are marked.
fn kept_positions(pieces: [Piece], own: PieceKind) -> List<Size> {
  var kept = List<Size>(), position: Size = 0
  for piece in pieces.filter(piece => piece.kind == :kept or piece.kind == own) {
    for _ in word_list(piece.text) {
      if piece.kind == :kept { kept.push(position) }
      position += 1
    }
  }

  kept
}

fn unmarked_words(before: Report, after: Report) -> Alignment {
  found = compare(Draft.split(before.text), Draft.split(after.text), :all_changes)
  Alignment {
    before: kept_positions(found.pieces, :deleted),
    after: kept_positions(found.pieces, :inserted),
  }
}

fn kept_count(kept: [Size], sentence: Stretch) -> Int {
  kept.count(position => sentence.first <= position < sentence.next)
}

test "with headings too, no sentence is partly marked" (seed: u64) {
  var rng = random.new(seed)
  for _ in 0..20 {
    var short = Report {}, long = Report {}
    for _ in 0..rng.below(12) {
      sentence = any_sentence_or_heading(edit rng)
      long.add(sentence)
      if rng.below(2) == 0 { short.add(sentence) }
    }

    for kept in [unmarked_words(short, long).after, unmarked_words(long, short).before] {
      expect long.sentences.all(sentence => [0, sentence.size()].has(kept_count(kept, sentence)))
    }
  }
}

// A sentence with no marked word has to be matched with a copy of itself, if the other draft has
// one between the kept words on either side.
fn check_unchanged(one: Report, kept: [Size], other: Report, other_kept: [Size]) {
  for sentence in one.sentences.filter(sentence => kept_count(kept, sentence) == sentence.size()) {
    at = kept.find(sentence.first) else panic("its words are kept")
    copies = other.sentences.filter(
      run => other.words_at(run) == one.words_at(sentence)
        and other_kept[..at].all(position => position < run.first)
        and other_kept[at + sentence.size()..].all(position => position >= run.next)
    )
    expect copies.is_empty() or copies.any(run => kept_count(other_kept, run) == run.size())
  }
}

test "whatever else is edited, an unchanged sentence is matched with itself" (seed: u64) {
  var rng = random.new(seed)
  for _ in 0..20 {
    var before = Report {}, after = Report {}
    for _ in 0..rng.below(12) {
      sentence = any_sentence_or_heading(edit rng)
      before.add_revised(sentence, edit rng)
      after.add_revised(sentence, edit rng)
    }

    kept = unmarked_words(before, after)
    check_unchanged(before, kept.before, after, kept.after)
    check_unchanged(after, kept.after, before, kept.before)
  }
}

fn Report.of(sentences: [Text]) -> Report {
  var report = Report {}
  for sentence in sentences { report.add(sentence) }
  report
}

// Inserts, deletes or replaces one word, and leaves it a sentence.
fn with_edited_word(sentence: Str, edit rng: random.Rng) -> Text {
  var words = word_list(sentence).map(word => word.utf8_lossy())
  at = rng.below(words.size)
  new: Text = ["dog", "old", "new"][rng.below(3)]
  if at == 0 {
    words[at] = if words[at] == "A" { "The" } else { "A" }
  } else if at == words.size - 1 and rng.below(2) == 0 {
    words[at] = if words[at] == "ran." { "sat." } else { "ran." }
  } else if at == words.size - 1 or rng.below(3) == 0 {
    words.insert(at, new)
  } else if rng.below(2) == 0 {
    words[at] = new
  } else {
    _ = words.remove(at)
  }

  words.join(" ") + " "
}

// The old comparer says whether a sentence could be marked whole, by keeping as much without it.
fn can_mark_whole(short: Report, long: [Text], at: Size) -> Bool {
  without = Report.of(long[..at] + long[at + 1..])
  OldComparer.compare(short.text, without.text).deleted.size
    == OldComparer.compare(short.text, Report.of(long).text).deleted.size
}

test "beside an edited word, a sentence is marked whole if that changes no more words" (seed: u64) {
  var rng = random.new(seed)
  for _ in 0..20 {
    var sentences = List.filled_by(1 + rng.below(4), _ => any_sentence(edit rng))
    short = Report.of(sentences)
    at = rng.below(sentences.size)
    sentences[at] = with_edited_word(sentences[at], edit rng)
    sentences.insert(at + rng.below(2), any_sentence(edit rng))
    long = Report.of(sentences)

    if can_mark_whole(short, sentences, at) or can_mark_whole(short, sentences, at + 1) {
      for kept in [unmarked_words(short, long).after, unmarked_words(long, short).before] {
        expect long.sentences.any(sentence => kept_count(kept, sentence) == 0)
      }
    }
  }
}

fn Report.run(self, kept: [Size], gap: Size) -> Stretch { run_in_gap(kept, gap, @words.size) }

fn Report.is_whole(self, run: Stretch) -> Bool {
  run.size() > 0
    and @sentences.any(sentence => sentence.first == run.first)
    and @sentences.any(sentence => sentence.next == run.next)
}

// The gaps that a run could be shifted to and leave the same words, without passing another run or
// joining whole sentences. There are none if it could be whole sentences itself, or is empty.
fn Report.other_places(self, kept: [Size], gap: Size) -> List<Int> {
  run = @run(kept, gap)
  var places = List<Int>()
  for to in 0..=kept.size {
    moved = Stretch { first: max(run.first + to - gap, 0), next: max(run.next + to - gap, 0) }
    (low, high) = (min(moved.first, run.first), max(moved.next, run.next))
    if run.size() > 0
        and (every passed in min(gap, to) + 1..max(gap, to) { @run(kept, passed).size() == 0 })
        and @words[low..moved.first] + @words[moved.next..high]
          == @words[low..run.first] + @words[run.next..high] {
      if @is_whole(moved) { return [] }
      if not @is_whole(@run(kept, to)) { places.push(to) }
    }
  }

  places
}

// A run that has nothing opposite it can't reach a change in the other draft, even if that one has
// nothing opposite it either, and comes to meet it.
fn check_replacements(one: Report, kept: [Size], other: Report, other_kept: [Size]) {
  for gap in 0..=kept.size {
    if other.run(other_kept, gap).size() > 0 { continue }

    for place in one.other_places(kept, gap) {
      expect other.run(other_kept, place).size() == 0
      for start in 0..=kept.size {
        expect one.run(kept, start).size() > 0
          or not other.other_places(other_kept, start).has(place)
      }
    }
  }
}

// Its words repeat a lot, so that many edits are ambiguous.
fn any_repetitive_report(edit rng: random.Rng) -> Report {
  Report.of(List.filled_by(1 + rng.below(3), _ => {
    var sentence: Text = "Al"
    for _ in 0..rng.below(6) { sentence.add([" b", " c", " Al"][rng.below(3)]) }
    sentence + [" c. ", " d. "][rng.below(2)]
  }))
}

test "an edit that can't be whole sentences is beside a change if it can be" (seed: u64) {
  var rng = random.new(seed)
  for _ in 0..20 {
    (before, after) = (any_repetitive_report(edit rng), any_repetitive_report(edit rng))
    kept = unmarked_words(before, after)
    check_replacements(before, kept.before, after, kept.after)
    check_replacements(after, kept.after, before, kept.before)
  }
}

test "with only words marked, the first draft's words stay apart" {
  expect marked("We won.\nIt is done.", "We won. Rent rose. It is done.", :words_only)
    == `We won. {+Rent rose. +}It is done.`
  expect marked("a \nb", "a x b", :words_only) == `a {+x +}b`
  expect marked("a\n b", "a x b", :words_only) == `a{+ x+} b`
  expect marked("a\nx\nb", "a b", :words_only) == "a[-\nx\n-] b"
}

test "and a break is kept however its lines end" {
  end = each("\n", "\r\n", "\r", "\r\r\n")
  expect marked("a{end}{end}b", "a x b", :words_only) == "a[-{end}{end}-]\{+ x +}b"
  expect marked("a{end}{end}b", "a{end}x b", :words_only) == "a{end}[-{end}-]\{+x +}b"
  expect marked("a{end}{end}b", "a{end}{end}{end}x b", :words_only) == "a{end}{end}\{+{end}x +}b"
}

// Whether a spacing has a blank line if every CR ends a line, and if CRs are ignored beside LFs.
fn blank_lines(spacing: [u8]) -> (Bool, Bool) {
  (crs, lfs) = (spacing.count(byte => byte == '\r'), spacing.count(byte => byte == '\n'))
  ends = spacing.replace("\r\n", "\n").count(byte => byte is '\r' | '\n')
  (ends >= 2, lfs >= 2 or (lfs == 0 and crs >= 2))
}

fn blank_lines_between_words(pieces: [Piece]) -> List<(Bool, Bool)> {
  text = pieces.filter(piece => piece.kind != :inserted).flat_map(piece => piece.text)
  draft = Draft.split(text)
  List.filled_by(max(draft.words.size - 1, 0), position => blank_lines(draft.spacing(position + 1)))
}

// A mark that's only white space has to be beside one with words, and a break has to depend on it.
fn check_marked_spacing(pieces: [Piece]) {
  for at, piece in pieces {
    if piece.kind == :kept or word_list(piece.text).size > 0 { continue }

    beside = pieces[if piece.kind == :deleted { at + 1 } else { at - 1 }]
    expect beside.kind != :kept and word_list(beside.text).size > 0

    var unmarked = copy pieces
    unmarked[at].kind = if piece.kind == :deleted { :inserted } else { :kept }
    if blank_lines_between_words(unmarked).size < blank_lines_between_words(pieces).size {
      // Two words have run together, so the insertion's own leading space would part them.
      unmarked[at] = Piece { kind: :kept, text: Draft.split(beside.text).spacing(0) }
    }

    expect blank_lines_between_words(unmarked) != blank_lines_between_words(pieces)
  }
}

fn check_markup(before: [u8], after: [u8], marking: Marking) {
  found = compare(Draft.split(before), Draft.split(after), marking)
  printed = reading(marked_up(found.pieces)) else panic("a mark is left open")
  expect printed.second == after
  expect word_list(printed.first) == word_list(before)
  expect marking == :words_only or printed.first == before
  if marking == :words_only { check_marked_spacing(found.pieces) }

  old_way = OldComparer.compare(before, after)
  expect found.counts == Counts { deleted: old_way.deleted.size, inserted: old_way.inserted.size }
  expect printed.deleted.sum(text => word_list(text).size) == old_way.deleted.size
  expect printed.inserted.sum(text => word_list(text).size) == old_way.inserted.size
}

test "the marks hold as many words as the old comparer changes, and both drafts read back" (
  xs: List<Fragment>,
  ys: List<Fragment>,
  marking: Marking,
) {
  check_markup(joined(xs), joined(ys), marking)
}

test "so they do for every short gap, at a draft's ends and between two words" {
  (marking, start, end) = (each(Marking.all), each("", "a"), each("", "b"))
  for old_gap in all_lists("x \n".bytes, 3) {
    for new_gap in all_lists("y \n".bytes, 3) {
      check_markup(concat([start, old_gap, end]), concat([start, new_gap, end]), marking)
    }
  }
}

// Whether there's a blank line before each word but the first.
fn paragraph_breaks(text: [u8]) -> List<Bool> {
  draft = Draft.split(text)
  List.filled_by(draft.words.size, position => {
    position > 0 and blank_lines(draft.spacing(position)).0
  })
}

// Two words that are side by side in both drafts have no changed word between them. With only words
// marked, their break is the second draft's. Every other break has to be the first draft's.
fn check_rejected_breaks(before: [u8], after: [u8], marking: Marking) {
  pieces = compare(Draft.split(before), Draft.split(after), marking).pieces
  (old_kept, new_kept) = (kept_positions(pieces, :deleted), kept_positions(pieces, :inserted))
  var expected = paragraph_breaks(before)
  for k in 1..old_kept.size {
    is_away = old_kept[k] == old_kept[k - 1] + 1 and new_kept[k] == new_kept[k - 1] + 1
    if marking == :words_only and is_away {
      expected[old_kept[k]] = paragraph_breaks(after)[new_kept[k]]
    }
  }

  changes = Changes.of(none, pieces)
  expect paragraph_breaks(changes.applied(List.filled(changes.count(), false))) == expected
}

fn any_spacing(edit rng: random.Rng) -> Text {
  var spacing = ""
  for _ in 0..=rng.below(3) {
    spacing.add([" ", " ", "\t", "\n", "\n", "\r\n", "\r"][rng.below(7)])
  }

  spacing
}

fn any_spaced_words(edit rng: random.Rng) -> Text {
  var text = if rng.below(2) == 0 { any_spacing(edit rng) } else { "" }
  for _ in 0..rng.below(7) {
    text.add(["a", "b", "c"][rng.below(3)] + any_spacing(edit rng))
  }

  if rng.below(2) == 0 { text } else { text.trim_end() }
}

test "rejecting brings back the first draft's paragraph breaks at the changed words" (seed: u64) {
  var rng = random.new(seed)
  for _ in 0..50 {
    (before, after) = (any_spaced_words(edit rng), any_spaced_words(edit rng))
    for marking in Marking.all {
      check_rejected_breaks(before, after, marking)
      check_markup(before, after, marking)
    }
  }
}
