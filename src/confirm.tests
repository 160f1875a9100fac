import ./old_comparer { ChangedWords, OutOfMemory }

test fits_old_table {
  0, 0             => true
  4095, 4095       => true
  4096, 4095       => false
  4095, 4096       => false
  100, 100_000     => true
  1 << 40, 1 << 40 => false
}

test "the old comparer only agrees if both counts match" {
  before = Draft.split("a b c")
  after = Draft.split("a x y c")
  right = Counts { deleted: 1, inserted: 2 }
  expect confirm(before, after, right) == :agrees

  wrong = each(Counts { ..right, deleted: 2 }, Counts { ..right, inserted: 1 })
  expect confirm(before, after, wrong) == :disagrees(right)
}

test "the old comparer isn't given drafts that are too long for it" {
  text = "word ".repeat(4096)
  long = Draft.split(text)
  expect confirm(long, long, Counts { deleted: 0, inserted: 0 }) == :too_long
  expect OldComparer.compare never called
}

// Splits as the real module does, but has no memory for a table.
type Starved {}

Starved is OldComparer {
  forward split

  fn compare(self, _before: [u8], _after: [u8]) -> ChangedWords { fail OutOfMemory {} }
}

test "a table that can't be allocated confirms nothing" {
  draft = Draft.split("a")
  with OldComparer = Starved {} {
    expect confirm(draft, draft, Counts { deleted: 0, inserted: 0 }) == :out_of_memory
  }
}
