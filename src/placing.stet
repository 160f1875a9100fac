// Of all the ways to keep as many words as the search did, finds one whose edits read well.
//
// In order of importance: an unchanged sentence is matched with its copy, an edit is whole
// sentences, an edit is beside a change in the other draft, and an edit's ends are at strong
// breaks.
import ./alignment { Alignment }
import ./pairing { pair_edits }
import ./prose { Prose }
import ./reunite { reunite_torn }
import ./slide { slide_edits }
import ./untangle { untangle }

pub fn place_edits(first: Prose, second: Prose, edit alignment: Alignment) {
  proved require alignment.is_valid(first.words, second.words)
  claim alignment.is_valid(first.words, second.words)
  claim alignment.before.size == old alignment.before.size

  // This places most edits for good, but it only moves one draft's at a time. So it can tear a
  // sentence that it had reunited, or make room for one that it couldn't.
  slide_edits(first, second, edit alignment)
  reunite_torn(first, second, edit alignment)

  // This compares passages again, which costs more. So it only gets what those two couldn't mend,
  // and has to improve on their work.
  untangle(first, second, edit alignment)

  // A replacement matters less than a whole sentence, and depends on where both drafts' edits are.
  // So pairing waits until those sentences are marked, and leaves them where they are.
  pair_edits(first, second, edit alignment)

  // The last two steps can tear a sentence or make room for one too. That matters most, so it has
  // the last word.
  reunite_torn(first, second, edit alignment)
}
