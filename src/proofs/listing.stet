// Why the text between the changes can be left out of the list.
part of listing

proof fn has_no_marks(pieces: [Piece], first: Int, next: Int, bom_count: Int) {
  require 0 <= first <= next <= pieces.size, every i in first..next { pieces[i].change == :kept }
  decreases next
  claim numbered_marks(pieces[..next], bom_count) == numbered_marks(pieces[..first], bom_count)

  if first < next { has_no_marks(pieces, first, next - 1, bom_count) }
}
