// How many items two lists share at their starts, or at their ends.

pub fn common_head<T: Equal>(a: [T], b: [T]) -> Size {
  claim result <= min(a.size, b.size) and a[..result] == b[..result]
  claim result == min(a.size, b.size) or a[result] != b[result]

  var count: Size = 0
  while count < a.size and count < b.size and a[count] == b[count] { count += 1 }
  count
}

pub fn common_tail<T: Equal>(a: [T], b: [T]) -> Size {
  claim result <= min(a.size, b.size) and a[a.size - result..] == b[b.size - result..]
  claim result == min(a.size, b.size) or a[a.size - 1 - result] != b[b.size - 1 - result]

  var count: Size = 0
  while count < a.size and count < b.size and a[a.size - 1 - count] == b[b.size - 1 - count] {
    count += 1
  }

  count
}
