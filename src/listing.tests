import ./comparison { compare }
import ./edits { Marking }

fn list(before_text: Str, after_text: Str, marking: Marking = :all_changes) -> Text {
  before = Draft.split(before_text)
  after = Draft.split(after_text)
  found = compare(before, after, marking)
  listed(Changes.of(none, found.pieces), before, after).utf8_lossy()
}

test "an excerpt has up to five words on each side, and stops short of other marks" {
  expect list("a b\n", "a b\n") == ""
  expect list("1 2 3 4 5 6 x 1 2 3 4 5 6", "1 2 3 4 5 6 y 1 2 3 4 5 6")
    == "1. line 1 (was 1): 2 3 4 5 6 [-x-]\{+y+} 1 2 3 4 5\n"
  expect list(" \nx a b c y\n", " \nX a b c Y\n")
    == "1. line 2 (was 2): [-x-]\{+X+} a b c\n2. line 2 (was 2): a b c [-y-]\{+Y+}\n"
}

test "its words are found across spacing that has changed without a mark" {
  expect list("1\n2\n3\n4\n5\n6 x 1 \n 2\n3\n4\n5\n6", "1 2 3 4 5 6 y 1  \t 2 3 4 5 6", :words_only)
    == "1. line 1 (was 6): 2 3 4 5 6 [-x-]\{+y+} 1 2 3 4 5\n"
}

test "a line is that of the next word, or else of the last, or else 1" {
  expect list("a\n\nb", "a\n\n\n\nb") == "1. line 5 (was 3): a \{+\\n\\n+}b\n"
  expect list("\na\n\n", "\na\n\nb") == "1. line 4 (was 2): a \{+b+}\n"
  expect list("\n\n", "\n\nb") == "1. line 3 (was 1): \{+b+}\n"
  expect list("\n", "") == "1. line 1 (was 1): [-\\n-]\n"
}
