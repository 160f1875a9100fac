// drafts [--words-only] [--list | --accept NUMBERS | --reject NUMBERS] [--output FILE] BEFORE AFTER
//
// Prints the marked-up text on standard output, or else what the option asks for. With --output,
// that's saved in FILE instead. The counts go to standard error.
import cli
import io
import ./alignment { Alignment }
import ./bom { bom_change, file_body, markup_body, with_boms, without_bom }
import ./changes { Changes, change_count }
import ./comparison { compare }
import ./confirm { confirm }
import ./delivery { deliver }
import ./draft { Draft }
import ./edits { text_without }
import ./input { read_drafts }
import ./listing { hides_nothing, listed }
import ./markup { marked_up, marked_words, read_back, reads_back }
import ./options { Options, Picks }
import ./summary { summary }
import ./words { words_of }

const exit_counts_differ = 1
const exit_refused = 2
const exit_output_lost = 3

// The drafts read back, and the first keeps its words even with --words-only.
spec fn shows(markup: [u8], before: [u8], after: [u8], words_only: Bool) -> Bool {
  reads_back(markup, before, after, words_only)
    and words_of(read_back(markup, :inserted, :kept)) == words_of(before)
}

// No way to line up the drafts' words would leave fewer in the marks.
spec fn marks_fewest(markup: [u8], before: [u8], after: [u8]) -> Bool {
  every other: Alignment {
    if other.is_valid(words_of(before), words_of(after)) {
      marked_words(markup, :deleted) <= words_of(before).size - other.before.size
        and marked_words(markup, :inserted) <= words_of(after).size - other.after.size
    }
  }
}

// The changes lead from the first file to the second, as exactly as the markup does.
spec fn are_between(changes: Changes, first: [u8], second: [u8], words_only: Bool) -> Bool {
  changes.file_without(:deleted) == second
    and text_without(changes.pieces, :deleted) == file_body(second)
    and words_of(text_without(changes.pieces, :inserted)) == words_of(file_body(first))
    and if words_only {
      changes.marked_bom() is none
    } else {
      changes.file_without(:inserted) == first
    }
}

// Every number is that of a change, and each change is taken or undone whole, as the numbers say.
spec fn is_as_picked(draft: [u8], changes: Changes, accepted: [Bool], options: Options) -> Bool {
  count = Int(changes.bom is some(:deleted | :inserted)) + change_count(changes.pieces)
  not options.goes_past(count)
    and accepted.size == count
    and (every at in 0..count { accepted[at] == options.accepts(at + 1) })
    and changes.gives(accepted, draft)
    and (accepted.has(false) or draft == changes.file_without(:deleted))
    and (accepted.has(true) or draft == changes.file_without(:inserted))
}

fn main() -> u8 {
  // The markup shows the two files that were named, in that order, with the fewest edits. A
  // leading byte-order mark reads back too, but stands apart from the words.
  claim before deliver(markup, _) {
    any cli.read<Options>(_, _, _, _, _) returned options {
      any io.read(first_path, _) returned first {
        any io.read(second_path, _) returned second {
          body = markup_body(markup, options.words_only)
          first_path == options.before.path()
            and (second_path == options.after.path() or options.names_one_draft())
            and if options.wants_markup() {
              reads_back(markup, first, second, options.words_only)
                and shows(body, file_body(first), file_body(second), options.words_only)
                and marks_fewest(body, file_body(first), file_body(second))
            } else {
              every Changes.of(_, _) returned changes {
                are_between(changes, first, second, options.words_only)
              }
            }
        }
      }
    }
  }

  // The other options go by the same comparison that the markup would show.
  claim before deliver(output, _) {
    any cli.read<Options>(_, _, _, _, _) returned options {
      options.wants_markup() or any compare(_, _, marking) returned found {
        any Changes.of(_, _) returned changes {
          (marking == :words_only) == options.words_only
            and changes.pieces == found.pieces
            and if options.list {
              hides_nothing(output, changes)
            } else {
              any Picks.accepted(_, _) returned accepted {
                is_as_picked(output, changes, accepted, options)
              }
            }
        }
      }
    }
  }

  // One name is one draft, even if reading it again would give other bytes, as a pipe does.
  claim before deliver(markup, _) {
    any cli.read<Options>(_, _, _, _, _) returned options {
      if options.names_one_draft() {
        every io.read(_, _) returned text {
          if options.wants_markup() {
            reads_back(markup, text, text, options.words_only)
          } else {
            every Changes.of(_, _) returned changes {
              are_between(changes, text, text, options.words_only)
            }
          }
        }
      }
    }
  }

  // A draft with a NUL byte isn't plain text. It gets a refusal.
  claim every io.read(_, _) returned text {
    if text.has(0) { result == 2 }
  }

  // Drafts that can be read are refused for nothing else, unless options are combined, a number is
  // past the last change, or --output names nothing or a draft.
  claim if result == 2 {
    cli.read<Options> failed _
      or io.read failed _
      or any io.read(_, _) returned text { text.has(0) }
      or io.is_same_file returned true
      or any cli.read<Options>(_, _, _, _, _) returned options {
        options.is_wrong()
          or any Changes.of(_, _) returned changes { options.goes_past(changes.count()) }
      }
  }

  // Those always get a refusal.
  claim every cli.read<Options>(_, _, _, _, _) returned options {
    if options.is_wrong()
        or io.is_same_file returned true
        or any Changes.of(_, _) returned changes { options.goes_past(changes.count()) } {
      result == 2
    }
  }

  // A refusal prints no output or counts, and changes no file.
  claim if result == 2 {
    io.write_stdout never called and delivery.save_whole never called and Stderr.write never called
  }

  // The output goes where the command line says. Nothing else is saved or goes to standard output,
  // apart from what std/cli prints for --help.
  claim before deliver(_, given) {
    any cli.read<Options>(_, _, _, _, _) returned options { identical(given, options) }
  }

  claim io.write_stdout.calls.size <= 1 and deliver.calls.size <= 1
  claim never uses Stdout except [io.write_stdout, cli.read, cli.report]
  claim never uses files except [files.read, delivery.save_whole]
  claim never uses io.write_stdout except [deliver]
  claim never uses delivery.save_whole except [deliver]

  // Output that can't be written exits with 3, and gets no counts.
  claim if io.write_stdout failed _ or delivery.save_whole failed _ or io.is_same_file failed _ {
    result == 3 and Stderr.write never called
  }

  // The old comparer is asked about the drafts that were printed, and the words in their marks.
  claim before confirm(first, second, counts) {
    any cli.read<Options>(_, _, _, _, _) returned options {
      any deliver(markup, _) returned _ {
        body = markup_body(markup, options.words_only)
        if options.wants_markup() {
          shows(body, first.text, second.text, options.words_only)
            and marked_words(body, :deleted) == counts.deleted
            and marked_words(body, :inserted) == counts.inserted
        }
      }
    }
  }

  // Whatever is printed, the drafts and the counts are those of the whole comparison.
  claim before confirm(first, second, counts) {
    any compare(old_draft, new_draft, _) returned found {
      first.text == old_draft.text and second.text == new_draft.text and counts == found.counts
    }
  }

  // A comparison never looks finished if some of its output is missing.
  claim if result <= 1 {
    after cli.read<Options>(_, _, _, _, _) returned _ {
      deliver returned _ and Stderr.write returned :done and Stderr.write never returned :failed(_)
    }
  }

  // It only succeeds after the check, and never if the counts differ.
  claim if result == 0 {
    after deliver(_, _) returned _ { confirm called and confirm never returned :disagrees(_) }
  }

  options = cli.read<Options>("drafts", reject_repeats: true) catch e { return cli.report(e) }
  request = options.request() catch e { return io.report(exit_refused, "drafts: {e.message}") }
  (before_text, after_text) = read_drafts(options) catch e {
    return io.report(exit_refused, "drafts: {e}")
  }

  before = Draft.split(without_bom(before_text))
  after = Draft.split(without_bom(after_text))
  marking = options.marking()
  found = compare(before, after, marking)
  bom = bom_change(before_text, after_text, marking)
  output = match request {
    :markup => {
      markup = with_boms(marked_up(found.pieces), before_text, after_text, marking)

      spec body = markup_body(markup, options.words_only)
      prove reads_back(markup, before_text, after_text, options.words_only)
      prove shows(body, file_body(before_text), file_body(after_text), options.words_only)
      prove marks_fewest(body, file_body(before_text), file_body(after_text))
      markup
    }
    :list => listed(Changes.of(bom, found.pieces), before, after)
    :draft(picks) => {
      changes = Changes.of(bom, found.pieces)
      accepted = picks.accepted(changes.count()) catch e {
        return io.report(exit_refused, "drafts: {e}")
      }

      changes.applied(accepted)
    }
  }

  deliver(output, options) catch e {
    return io.report(if e is :is_draft(_) { exit_refused } else { exit_output_lost }, "drafts: {e}")
  }

  verdict = confirm(before, after, found.counts)
  if Stderr.write(summary(found.counts, verdict)) is :failed(_) {
    return exit_output_lost  // There's nowhere left to say so.
  }

  if verdict is :disagrees(_) { exit_counts_differ } else { 0 }
}
