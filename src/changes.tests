import ./comparison { compare }
import ./draft { Draft }
import ./edits { Marking }
import ./markup { marked_up }

fn grouped(before: Str, after: Str, marking: Marking = :all_changes) -> Text {
  pieces = compare(Draft.split(before), Draft.split(after), marking).pieces
  changes_in(pieces)
    .map(change => marked_up(pieces[change.first..change.next]).utf8_lossy())
    .join("|")
}

test grouped {
  "", ""                         => ""
  "a b", "a b"                   => ""
  "a", "b"                       => `[-a-]{+b+}`
  "x a b y", "X a b Y"           => `[-x-]{+X+} a b [-y-]{+Y+}`
  "x a b c y", "X a b c Y"       => `[-x-]{+X+}|[-y-]{+Y+}`
  "x a b y c d z", "a b c d"     => "[-x -]a b [-y -]c d[- z-]"
  "a  b c d  e f", "a b c d e f" => "[- -]|[- -]"
  "a  b c  d", "a b c d"         => "[- -]b c [- -]"
}

test "unmarked words are counted across spacing that has changed without a mark" {
  expect grouped("x a\nb y", "X a b Y", :words_only) == `[-x-]{+X+} a b [-y-]{+Y+}`
  expect grouped("x a\nb\nc y", "X a b c Y", :words_only) == `[-x-]{+X+}|[-y-]{+Y+}`
}
