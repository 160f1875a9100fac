// The command line, and which result it asks for.
import cli
import system
import ./edits { Marking }
import ./numbers { Numbers }

// Compares two drafts word by word, and marks what was [-deleted-] and {+inserted+}.
pub data Options {
  before: cli.File,      // the first draft
  after: cli.File,       // the second draft
  words_only: Bool,      // don't mark changes of spacing, such as rewrapped lines
  list: Bool,            // list the changes by number
  accept: Numbers?,      // print the draft with only these changes made, such as 7,2-4
  reject: Numbers?,      // print the draft with all changes made but these
  output: cli.Setting?,  // save the result in this file instead of printing it
}

// FILE isn't a cli.File, since that would refuse the name `-`.
pub Options is cli.Cli {
  before as "BEFORE",
  after as "AFTER",
  accept as "--accept NUMBERS",
  reject as "--reject NUMBERS",
  output as "--output FILE"
}

// The result that's wanted.
pub type Request = markup | list | draft(Picks)

// Which changes are made in a resulting draft.
pub type Picks = accept(Numbers) | reject(Numbers)

pub table UsageError | message: LogLine {
  combined_options   | "give just one of --list, --accept and --reject"
  empty_output_name  | "--output needs a file's name, and this one is empty"
}

// With these refusals in a `where` on Options, stet couldn't tell that only the two operands are
// read.
pub fn Options.request(self) -> Request {
  claim fails == @is_wrong()
  claim if succeeds { @asks_for(result) }

  request: Request = match (@list, @accept, @reject) {
    (false, none, none) => :markup
    (true, none, none) => :list
    (false, some(numbers), none) => :draft(:accept(numbers))
    (false, none, some(numbers)) => :draft(:reject(numbers))
    else => fail UsageError.combined_options
  }

  if @output is some(file) and file.text().is_empty() { fail UsageError.empty_output_name }
  request
}

pub fn Options.marking(self) -> Marking {
  if @words_only { :words_only } else { :all_changes }
}

pub fn Options.output_path(self) -> Path? {
  file = try @output
  "{file.setting()}"
}

pub data PastLastChange { count: Size }

pub PastLastChange is Shown {
  fn text(self) -> LogLine {
    verb = if @count == 1 { "is" } else { "are" }
    how_many = "there {verb} {@count.with_noun("change")}"
    "a number is past the last change: {system.unquoted_line(how_many)}"
  }
}

// Says for each of `count` changes whether it's made.
pub fn Picks.accepted(self, count: Size) -> List<Bool> {
  claim fails == @goes_past(count)
  claim if succeeds {
    result.size == count and every at in 0..count { result[at] == @accepts(at + 1) }
  }

  :accept(numbers) | :reject(numbers) = self
  named = numbers.named(count) else fail PastLastChange { count }
  if self is :accept(_) { named } else { named.map(is_rejected => not is_rejected) }
}

spec fn Picks.accepts(self, number: Int) -> Bool {
  match self {
    :accept(numbers) => numbers.has(number)
    :reject(numbers) => not numbers.has(number)
  }
}

spec fn Picks.goes_past(self, count: Int) -> Bool {
  match self {
    :accept(numbers) | :reject(numbers) => numbers.goes_past(count)
  }
}

// What a command line means, for the claims. These go by the options themselves, so that a slip
// in `request` can't go unnoticed.
pub spec fn Options.wants_markup(self) -> Bool { not @list and @accept is none and @reject is none }

spec fn Options.asks_for(self, request: Request) -> Bool {
  match request {
    :markup => @wants_markup()
    :list => @list
    :draft(picks) => not @list and not @wants_markup() and every number: Int {
      picks.accepts(number) == @accepts(number) and picks.goes_past(number) == @goes_past(number)
    }
  }
}

pub spec fn Options.names_one_draft(self) -> Bool { @before.text() == @after.text() }

// It combines two of --list, --accept and --reject, or gives --output an empty name.
pub spec fn Options.is_wrong(self) -> Bool {
  (@list and not (@accept is none and @reject is none))
    or (@accept is not none and @reject is not none)
    or @output?.text() == ""
}

pub spec fn Options.accepts(self, number: Int) -> Bool {
  if @accept is some(numbers) { return numbers.has(number) }
  not (@reject is some(numbers) and numbers.has(number))
}

pub spec fn Options.goes_past(self, count: Int) -> Bool {
  (@accept else @reject) is some(numbers) and numbers.goes_past(count)
}
