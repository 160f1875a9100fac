import ./draft { word_ids }
import ./myers
import ./samples { Fragment, joined, word_list }

fn aligned(before: Draft, after: Draft) -> Alignment {
  (before_ids, after_ids) = word_ids(before, after)
  myers.align(before_ids, after_ids)
}

fn described(before_text: Str, after_text: Str) -> Text {
  before = Draft.split(before_text)
  after = Draft.split(after_text)
  found = pieces(before, after, aligned(before, after), :all_changes)
  found.map(piece => "{piece.kind.name}({piece.text.utf8_lossy()})").join(" ")
}

test described {
  "", ""               => ""
  "a b\n", "a b\n"     => "kept(a b\n)"
  "", "a\n"            => "inserted(a\n)"
  "a cat b", "a cap b" => "kept(a ) deleted(cat) inserted(cap) kept( b)"
  "a b", "a x y b"     => "kept(a ) inserted(x y ) kept(b)"
  "a x\nb", "a\nb"     => "kept(a) deleted( x) kept(\nb)"
  "a b", "a\nb"        => "kept(a) deleted( ) inserted(\n) kept(b)"
  "a\n", "a"           => "kept(a) deleted(\n)"
}

fn count_words(found: [Piece], kind: PieceKind) -> Int {
  found.sum(piece => if piece.kind == kind { Draft.split(piece.text).words.size } else { 0 })
}

test "the edits turn the first draft into the second, and hold just the changed words" (
  xs: List<Fragment>,
  ys: List<Fragment>,
) {
  before_text = joined(xs)
  after_text = joined(ys)
  before = Draft.split(before_text)
  after = Draft.split(after_text)
  alignment = aligned(before, after)
  found = pieces(before, after, alignment, :all_changes)

  var unread = before_text[..], applied = List<u8>()
  for piece in found {
    if piece.kind != :inserted { unread = try unread.strip_prefix(piece.text) }
    if piece.kind != :deleted { applied.extend(piece.text) }
  }

  expect unread.is_empty() and applied == after_text
  expect count_words(found, :kept) == alignment.before.size
  expect count_words(found, :deleted) == before.words.size - alignment.before.size
  expect count_words(found, :inserted) == after.words.size - alignment.after.size
}

test "without spacing changes, the words and the second draft are as they were" (
  xs: List<Fragment>,
  ys: List<Fragment>,
) {
  before_text = joined(xs)
  after_text = joined(ys)
  before = Draft.split(before_text)
  after = Draft.split(after_text)
  exact = pieces(before, after, aligned(before, after), :all_changes)
  quiet = pieces(before, after, aligned(before, after), :words_only)

  expect quiet.filter(piece => piece.kind != :deleted).flat_map(piece => piece.text) == after_text
  first = quiet.filter(piece => piece.kind != :inserted).flat_map(piece => piece.text)
  expect word_list(first) == word_list(before_text)

  marks = quiet.filter(piece => piece.kind != :kept and word_list(piece.text).size > 0)
  worded = exact.filter(piece => piece.kind != :kept and Draft.split(piece.text).words.size > 0)
  expect marks.map(piece => piece.kind) == worded.map(piece => piece.kind)
  for at, mark in marks {
    // An insertion may leave the white space at its start unmarked.
    whole = worded[at].text
    expect mark.text == whole
      or (mark.kind == :inserted and mark.text == whole[Draft.split(whole).words[0].start..])
  }
}
