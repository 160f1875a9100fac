// Reads the two drafts' files.
import io
import ./options { Options }

pub data NotPlainText { name: Text }

pub NotPlainText is Shown {
  fn text(self) -> LogLine { "{@name}: it has a NUL byte, so save it as UTF-8 plain text" }
}

// A name that's given twice is only read once, since a pipe would be empty the second time.
pub fn read_drafts(options: Options) -> (List<u8>, List<u8>) {
  before = read_draft(options.before.path())
  is_same_name = options.before.text() == options.after.text()
  (before, if is_same_name { before } else { read_draft(options.after.path()) })
}

// UTF-16 and a word processor's own formats nearly always have a NUL byte, and plain text has none.
fn read_draft(path: Path) -> List<u8> {
  text = io.read(path)
  if text.has(0) { fail NotPlainText { name: path.display() } }
  text
}
