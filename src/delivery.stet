// Prints the result, or saves it in the file that --output names.
import io
import ./options { Options }

pub type Undelivered = is_draft(name: Text) | not_printed(io.Error) | not_saved(io.Error)

pub Undelivered is Shown {
  fn text(self) -> LogLine {
    match self {
      :is_draft(name) => "{name}: it's one of the drafts, so give --output another file"
      :not_printed(reason) => "the output is incomplete: {reason}"
      :not_saved(reason) => "can't save the result: {reason}"
    }
  }
}

pub fn deliver(output: [u8], options: Options) {
  // The same bytes are printed or saved, once, and never both.
  claim before io.write_stdout(printed) { printed == output and options.output is none }
  claim before save_whole(path, saved) { saved == output and options.output_path() == path }
  claim io.write_stdout.calls.size <= 1 and save_whole.calls.size <= 1
  claim if succeeds { io.write_stdout returned _ or save_whole returned _ }

  // Neither draft is saved over.
  claim before save_whole(path, _) {
    io.is_same_file(path, options.before.path()) returned false
      and io.is_same_file(path, options.after.path()) returned false
  }

  // Nor is any other file mistaken for a draft.
  claim before io.is_same_file(path, draft) {
    options.output_path() == path
      and (draft == options.before.path() or draft == options.after.path())
  }

  if options.output_path() is some(path) {
    save_unless_draft(path, output, options) catch io.Error(e) { fail Undelivered.not_saved(e) }
  } else {
    io.write_stdout(output) catch e { fail Undelivered.not_printed(e) }
  }
}

fn save_unless_draft(path: Path, output: [u8], options: Options) {
  if io.is_same_file(path, options.before.path()) or io.is_same_file(path, options.after.path()) {
    fail Undelivered.is_draft(path.display())
  }

  save_whole(path, output)
}

// io.save would write straight to a name such as /dev/fd/3, and could leave part of a result there.
// io.save_with refuses whatever it can't replace whole.
fn save_whole(path: Path, output: [u8]) { io.save_with(path, add => add(output)) }
