// drafts [--words-only] [--list | --accept NUMBERS | --reject NUMBERS] [--output FILE] BEFORE AFTER
//
// Prints the marked-up text on standard output, or else what the option asks for. With --output,
// that's saved in FILE instead. The counts go to standard error.
import cli
import io
import ./bom { bom_kind, with_boms, without_bom }
import ./changes { Changes }
import ./comparison { compare }
import ./confirm { confirm }
import ./delivery { deliver }
import ./draft { Draft }
import ./input { read_drafts }
import ./listing { listed }
import ./markup { marked_up }
import ./options { Options }
import ./promises
import ./summary { summary }

const exit_counts_differ = 1
const exit_refused = 2
const exit_output_lost = 3

// Only `deliver` saves anything or writes to standard output, apart from what std/cli prints for
// --help.
claim never uses Stdout except [io.write_stdout, cli.read, cli.report]
claim never uses files except [files.read, delivery.save_whole]
claim never uses io.write_stdout except [deliver]
claim never uses delivery.save_whole except [deliver]

fn main() -> u8 {
  // There's at most one result, which is what the command line asks for, and goes where it says.
  claim io.write_stdout.calls.size <= 1 and deliver.calls.size <= 1
  claim before deliver(_, options) { promises.is_command_line(options) }
  claim before deliver(output, options) { promises.is_result_of_named_files(output, options) }
  claim before deliver(output, options) { promises.treats_one_name_as_one_draft(output, options) }

  // A run is refused exactly when it should be. It then prints no result or counts, and changes no
  // file.
  claim if promises.has_reason_to_refuse() { result == 2 }
  claim if result == 2 {
    promises.has_reason_to_refuse() or cli.read<Options> failed _ or io.read failed _
  }

  claim if result == 2 {
    io.write_stdout never called and delivery.save_whole never called and Stderr.write never called
  }

  // Output that can't be written exits with 3, and gets no counts.
  claim if io.write_stdout failed _ or delivery.save_whole failed _ or io.is_same_file failed _ {
    result == 3 and Stderr.write never called
  }

  // The old comparer is asked about the comparison that was delivered.
  claim before confirm(first, second, counts) {
    promises.is_whole_comparison(first, second, counts)
      and promises.matches_delivery(first, second, counts)
  }

  // A comparison never looks finished if some of its output is missing.
  claim if result <= 1 {
    after cli.read<Options>(_, _, _, _, _) returned _ {
      deliver returned _ and Stderr.write returned :done and Stderr.write never returned :failed(_)
    }
  }

  // It only succeeds after the check, and never if the counts differ.
  claim if result == 0 {
    after deliver(_, _) returned _ { confirm called and confirm never returned :disagrees(_) }
  }

  options = cli.read<Options>("drafts", reject_repeats: true) catch e { return cli.report(e) }
  request = options.request() catch e { return refuse(e.message) }
  (before_text, after_text) = read_drafts(options) catch e { return refuse("{e}") }

  before = Draft.split(without_bom(before_text))
  after = Draft.split(without_bom(after_text))
  marking = options.marking()
  found = compare(before, after, marking)

  bom = bom_kind(before_text, after_text, marking)
  output = match request {
    :markup => {
      markup = with_boms(marked_up(found.pieces), before_text, after_text, marking)
      prove promises.is_markup(markup, before_text, after_text, options.words_only)
      markup
    }
    :list => listed(Changes.of(bom, found.pieces), before, after)
    :draft(picks) => {
      changes = Changes.of(bom, found.pieces)
      accepted = picks.accepted(changes.count()) catch e { return refuse("{e}") }
      draft = changes.applied(accepted)
      prove promises.are_between(changes, before_text, after_text, options.words_only)
      prove promises.is_as_picked(draft, changes, accepted, options)
      draft
    }
  }

  deliver(output, options) catch e {
    return if e is :is_draft(_) {
      refuse("{e}")
    } else {
      io.report(exit_output_lost, "drafts: {e}")
    }
  }

  verdict = confirm(before, after, found.counts)
  if Stderr.write(summary(found.counts, verdict)) is :failed(_) {
    return exit_output_lost  // There's nowhere left to say so.
  }

  if verdict is :disagrees(_) { exit_counts_differ } else { 0 }
}

fn refuse(reason: LogLine) -> u8 { io.report(exit_refused, "drafts: {reason}") }
