// The terms of main's claims. They ask about the calls that a run has made so far.
import cli
import io
import ./alignment { Alignment }
import ./bom { file_body, markup_body }
import ./changes { Changes, change_count }
import ./comparison { Counts, compare }
import ./delivery { deliver }
import ./draft { Draft }
import ./edits { text_without }
import ./listing { hides_nothing }
import ./markup { marked_words, read_back, reads_back }
import ./options { Options, Picks }
import ./words { words_of }

pub spec fn is_command_line(options: Options) -> Bool {
  any cli.read<Options>(_, _, _, _, _) returned given { identical(options, given) }
}

// The output is about the two files that were named, in that order.
pub spec fn is_result_of_named_files(output: [u8], options: Options) -> Bool {
  any io.read(first_path, _) returned first {
    any io.read(second_path, _) returned second {
      first_path == options.before.path()
        and (second_path == options.after.path() or options.names_one_draft())
        and is_result(output, first, second, options)
    }
  }
}

// One name is one draft, even if reading it again would give other bytes, as a pipe does.
pub spec fn treats_one_name_as_one_draft(output: [u8], options: Options) -> Bool {
  not options.names_one_draft()
    or every io.read(_, _) returned text { is_result(output, text, text, options) }
}

// The output is the markup, the list or the draft that the options ask for, given these two files.
spec fn is_result(output: [u8], first: [u8], second: [u8], options: Options) -> Bool {
  if options.wants_markup() {
    is_markup(output, first, second, options.words_only)
  } else {
    is_list_or_draft(output, options)
      and every Changes.of(_, _) returned changes {
        are_between(changes, first, second, options.words_only)
      }
  }
}

// The markup shows both files, with the fewest edits. A leading byte-order mark reads back too, but
// stands apart from the words.
pub spec fn is_markup(markup: [u8], first: [u8], second: [u8], words_only: Bool) -> Bool {
  body = markup_body(markup, words_only)
  reads_back(markup, first, second, words_only)
    and shows(body, file_body(first), file_body(second), words_only)
    and marks_fewest(body, file_body(first), file_body(second))
}

// The drafts read back, and the first keeps its words even with --words-only.
spec fn shows(markup: [u8], before: [u8], after: [u8], words_only: Bool) -> Bool {
  reads_back(markup, before, after, words_only)
    and words_of(read_back(markup, :inserted, :kept)) == words_of(before)
}

// No way to line up the drafts' words would leave fewer in the marks.
spec fn marks_fewest(markup: [u8], before: [u8], after: [u8]) -> Bool {
  every other: Alignment {
    if other.is_valid(words_of(before), words_of(after)) {
      marked_words(markup, :deleted) <= words_of(before).size - other.before.size
        and marked_words(markup, :inserted) <= words_of(after).size - other.after.size
    }
  }
}

// These go by the same comparison that the markup would show.
spec fn is_list_or_draft(output: [u8], options: Options) -> Bool {
  any compare(_, _, marking) returned found {
    any Changes.of(_, _) returned changes {
      (marking == :words_only) == options.words_only
        and changes.pieces == found.pieces
        and if options.list {
          hides_nothing(output, changes)
        } else {
          any Picks.accepted(_, _) returned accepted {
            is_as_picked(output, changes, accepted, options)
          }
        }
    }
  }
}

// The changes lead from the first file to the second, as exactly as the markup does.
pub spec fn are_between(changes: Changes, first: [u8], second: [u8], words_only: Bool) -> Bool {
  changes.file_without(:deleted) == second
    and text_without(changes.pieces, :deleted) == file_body(second)
    and words_of(text_without(changes.pieces, :inserted)) == words_of(file_body(first))
    and if words_only {
      changes.marked_bom() is none
    } else {
      changes.file_without(:inserted) == first
    }
}

// Every number is that of a change, and each change is taken or undone whole, as the numbers say.
pub spec fn is_as_picked(
  draft: [u8],
  changes: Changes,
  accepted: [Bool],
  options: Options,
) -> Bool {
  count = Int(changes.bom is some(:deleted | :inserted)) + change_count(changes.pieces)
  not options.goes_past(count)
    and accepted.size == count
    and (every at in 0..count { accepted[at] == options.accepts(at + 1) })
    and changes.gives(accepted, draft)
    and (accepted.has(false) or draft == changes.file_without(:deleted))
    and (accepted.has(true) or draft == changes.file_without(:inserted))
}

// A draft has a NUL byte, options are combined, a number is past the last change, or --output names
// nothing or a draft.
pub spec fn has_reason_to_refuse() -> Bool {
  (any io.read(_, _) returned text { text.has(0) })
    or io.is_same_file returned true
    or any cli.read<Options>(_, _, _, _, _) returned options {
      options.is_wrong()
        or any Changes.of(_, _) returned changes { options.goes_past(changes.count()) }
    }
}

// Whatever was delivered, the drafts and the counts are those of the whole comparison.
pub spec fn is_whole_comparison(before: Draft, after: Draft, counts: Counts) -> Bool {
  any compare(first, second, _) returned found {
    before.text == first.text and after.text == second.text and counts == found.counts
  }
}

// A result was delivered. If it's the markup, it shows these drafts, and its marks hold that many
// words.
pub spec fn matches_delivery(before: Draft, after: Draft, counts: Counts) -> Bool {
  any deliver(output, options) returned _ {
    body = markup_body(output, options.words_only)
    if options.wants_markup() {
      shows(body, before.text, after.text, options.words_only)
        and marked_words(body, :deleted) == counts.deleted
        and marked_words(body, :inserted) == counts.inserted
    }
  }
}
