// A list of changes' numbers, as in `7,2-4`.

// It includes both ends.
data Range { first: Size, last: Size }

pub type Numbers { ranges: List<Range> } where ranges.all(range => 1 <= range.first <= range.last)

Numbers is Shown {
  fn text(self) -> Text { @ranges.map(range => "{range.first}-{range.last}").join(",") }
}

pub Numbers is FromText {
  misfit = "must be numbers from 1 and rising ranges, joined by commas, such as 7,2-4"

  fn read(text: Str) -> Numbers? {
    var ranges = List<Range>()
    for item in text.split(',') { ranges.push(try parse_range(item)) }
    Numbers { ranges }
  }
}

// A number that's too large for a Size is read as the largest, which is past any last change.
fn parse_range(item: Str) -> Range? {
  (start, end) = item.cut('-')
  first = try start.bytes.parse_size_clamped()
  last = try (end else start).bytes.parse_size_clamped()
  if 1 <= first <= last { Range { first, last } } else { none }
}

pub spec fn Numbers.has(self, number: Int) -> Bool {
  any range in @ranges { range.first <= number <= range.last }
}

pub spec fn Numbers.goes_past(self, count: Int) -> Bool {
  any range in @ranges { range.last > count }
}

// Says for each of `count` changes whether it's named. It's none if a number is past the last one.
pub fn Numbers.named(self, count: Size) -> List<Bool>? {
  claim (result is none) == @goes_past(count)
  claim if result is some(flags) {
    flags.size == count and every at in 0..count { flags[at] == @has(at + 1) }
  }

  if @ranges.any(range => range.last > count) { return none }

  // Ranges may be many and overlap, so they aren't filled in one by one.
  var ends = List.filled(count, Size(0))  // Of the longest range that starts at each change.
  for done, range in @ranges {
    invariant every k in 0..done { ends[@ranges[k].first - 1] >= @ranges[k].last }
    invariant every at in 0..count {
      ends[at] == 0
        or any k in 0..done { @ranges[k].first == at + 1 and @ranges[k].last == ends[at] }
    }

    ends[range.first - 1] = max(ends[range.first - 1], range.last)
  }

  var named = List<Bool>(), furthest: Size = 0
  for at, end in ends {
    invariant every k in 0..at { ends[k] <= furthest }
    invariant furthest == 0 or any k in 0..at { ends[k] == furthest }
    invariant named.size == at and every k in 0..at { named[k] == @has(k + 1) }

    furthest = max(furthest, end)
    named.push(at < furthest)
  }

  named
}
