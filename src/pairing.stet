// Brings an ambiguous edit beside a change in the other draft, so that the two read as a
// replacement. This turns `{+not +}very [-very -]cold` into `[-very-]{+not+} very cold`.
//
// Sliding does that too, but it places one draft's edits at a time, and the other's may move later.
import ./alignment { Alignment, Stretch, is_selection }
import ./ends { common_head, common_tail }
import ./moves { keeps_same_words, move_back, move_forward }
import ./prose { Prose }

pub fn pair_edits(first: Prose, second: Prose, edit alignment: Alignment) {
  proved require alignment.is_valid(first.words, second.words)
  claim alignment.is_valid(first.words, second.words)
  claim alignment.before.size == old alignment.before.size

  // This goes backward, so that an edit that could go either way takes the later place.
  var later_gaps = List<Size>()  // Those with a change, the nearest last.
  for start in reverse 0..alignment.before.size + 1 {
    changed = first.run(alignment.before, start).size() + second.run(alignment.after, start).size()
    if changed == 0 { continue }

    var gap = start
    while later_gaps.last() is some(later)
        and meeting_gap(first, second, alignment, gap, later) is some(meeting) {
      bring_together(first, edit alignment.before, gap, meeting, later)
      bring_together(second, edit alignment.after, gap, meeting, later)
      _ = later_gaps.pop()
      gap = meeting
    }

    later_gaps.push(gap)
  }
}

// Where the changes in two gaps could all slide to and be a replacement. There's at most one such
// gap, since a replacement that could slide would have a word that could be kept.
fn meeting_gap(
  first: Prose,
  second: Prose,
  alignment: Alignment,
  earlier: Size,
  later: Size,
) -> Size? {
  deleted = try reach(first, alignment.before, earlier, later)
  inserted = try reach(second, alignment.after, earlier, later)
  meeting = min(deleted.forward_to, inserted.forward_to)
  if meeting < max(deleted.back_to, inserted.back_to) { return none }

  // No edit may slide over a sentence that's matched with its copy, or into it.
  old_start = first.run(alignment.before, earlier).next
  new_start = second.run(alignment.after, earlier).next
  var shared_starts = 0
  for i in 0..later - earlier + 1 {
    if first.starts_sentence(old_start + i) and second.starts_sentence(new_start + i) {
      shared_starts += 1
    }
  }

  if shared_starts < 2 { meeting } else { none }
}

// The gaps that one draft's earlier run and its later one can slide to. An empty run can go
// anywhere.
data Reach { forward_to: Int, back_to: Int }

// It's none if the draft has no change in either gap, or if whole sentences would be joined to
// more.
fn reach(prose: Prose, kept: [Size], earlier: Size, later: Size) -> Reach? {
  (left, right) = (prose.run(kept, earlier), prose.run(kept, later))
  between = prose.words[left.next..right.first]
  match (kind(prose, left), kind(prose, right)) {
    (:empty, :sentences) => Reach { forward_to: later, back_to: later }
    (:sentences, :empty) => Reach { forward_to: earlier, back_to: earlier }
    (:empty, :empty) | (:sentences, _) | (_, :sentences) => none
    else => Reach {
      forward_to: earlier + common_head(prose.words[left.first..], between),
      back_to: later - common_tail(prose.words[..right.next], between),
    }
  }
}

type Kind = empty | sentences | words

fn kind(prose: Prose, run: Stretch) -> Kind {
  if run.size() == 0 { :empty } else if prose.is_whole_sentences(run) { :sentences } else { :words }
}

fn bring_together(prose: Prose, edit kept: [Size], earlier: Size, meeting: Size, later: Size) {
  proved require is_selection(kept, prose.words.size)
  claim keeps_same_words(prose.words, old kept, kept)

  for gap in earlier..meeting { _ = move_forward(prose, edit kept, gap) }
  for gap in reverse meeting..later { _ = move_back(prose, edit kept, gap + 1) }
}
