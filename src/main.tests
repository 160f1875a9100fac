// These tests run the real main, with the real C module, on a simulated machine.
import server/scenarios {
  CommandResult, check_all_or_nothing, check_concurrent, main_host, read_file, run_command,
  start_command, write_file,
}
import ./old_comparer { ChangedWords, OldComparer }
import ./samples { Fragment, joined }

fn with_drafts(before: [u8], after: [u8], scene: fn()) {
  scenarios.run(main, autostart: false, () => {
    write_file("first", before)
    write_file("second", after)
    scene()
  })
}

// The run has to succeed, and print that output and those counts.
fn check_output(flags: Str, before: Str, after: Str, output: Str, counts: Str) {
  with_drafts(before, after, () => {
    expect run_command("{flags} first second")
      == CommandResult { stdout: output, stderr: "{counts} inserted. The old comparer agrees.\n" }
  })
}

// The same, where "BOM" stands for a byte-order mark.
fn check_output_with_boms(flags: Str, before: Str, after: Str, output: Str, counts: Str) {
  check_output(flags, with_real_boms(before), with_real_boms(after), with_real_boms(output), counts)
}

fn with_real_boms(text: Str) -> Text { text.replace("BOM", bom_text) }

const bom_text = "\u{feff}"

// A NUL byte would be refused. The fragments may have more byte-order marks, even at the start.
fn drawn_file(has_bom: Bool, fragments: [Fragment]) -> List<u8> {
  concat([
    if has_bom { bom_text } else { "" },
    joined(fragments.filter(fragment => fragment != :zero)),
  ])
}

fn as_lines(lines: [Str]) -> Text { lines.map(line => "{line}\n").join("") }

fn nul_refusal(name: Str) -> CommandResult {
  CommandResult {
    exit_code: 2,
    stderr: "drafts: \"{name}\": it has a NUL byte, so save it as UTF-8 plain text\n",
  }
}

fn not_saved(reason: Str) -> CommandResult {
  CommandResult { exit_code: 3, stderr: "drafts: can't save the result: \"third\": {reason}\n" }
}

fn file_names() -> List<Text> { main_host().edit_disk(disk => disk.files.keys().sorted()) }

fn check_usage_error(flags: Str, message: Str) {
  with_drafts(first_report, second_report, () => {
    result = run_command("{flags} first second")
    expect result.exit_code == 2 and result.stdout == ""
    expect result.stderr.contains(message) and not result.stderr.contains("deleted,")
  })
}

// The marked-up text, and the exit codes.

test "a comparison prints the marked-up text and the counts" with scenarios {
  with_drafts("The tenant pays rent.\n", "The landlord pays no rent.\n", () => {
    expect run_command("first second") == CommandResult {
      stdout: `The [-tenant-]{+landlord+} pays {+no +}rent.` + "\n",
      stderr: "1 word deleted, 2 inserted. The old comparer agrees.\n",
    }
  })
}

test "rewrapped lines are marked, unless only words are wanted" with scenarios {
  with_drafts("one two\nsix", "one\ntwo ten", () => {
    expect run_command("first second").stdout == "one[- -]\{+\n+}two[-\nsix-]\{+ ten+}"
    expect run_command("--words-only first second").stdout == "one\ntwo[-\nsix-]\{+ ten+}"
  })
}

test "a draft's own backslashes and would-be marks are escaped" with scenarios {
  check_output(
    "",
    "Use [-1, 1] in C:\\old\nand stop.\n",
    "Use [-1, 1] in C:\\new\nand\tstop.\n",
    `Use [\-1, 1] in [-C:\\old-]{+C:\\new+}` + "\nand[- -]\{+\t+}stop.\n",
    "1 word deleted, 1",
  )
}

test "drafts that are too long for the old table are still compared" with scenarios {
  shared_text = "word ".repeat(5000)
  with_drafts(shared_text, "New " + shared_text, () => {
    expect run_command("first second") == CommandResult {
      stdout: `{+New +}` + shared_text,
      stderr: "0 words deleted, 1 inserted. "
        + "Not confirmed: the drafts are too long for the old comparer.\n",
    }
  })
}

test "counts that differ exit with 1" with scenarios {
  OldComparer.compare.answer_next(ChangedWords { deleted: [], inserted: [] })
  with_drafts("a", "b", () => {
    expect run_command("first second") == CommandResult {
      exit_code: 1,
      stdout: `[-a-]{+b+}`,
      stderr: "1 word deleted, 1 inserted. "
        + "The old comparer disagrees, which is a bug: it has 0 words deleted, 0 inserted.\n",
    }
  })
}

test "a draft that can't be read, or isn't named, exits with 2" with scenarios {
  with_drafts("a", "b", () => {
    missing = CommandResult { exit_code: 2, stderr: "drafts: \"x\": no such file or folder\n" }
    expect run_command("x second") == missing
    expect run_command("first x") == missing
    expect run_command("first").exit_code == 2
  })
}

test "output that's lost exits with 3" with scenarios {
  with_drafts("a", "b", () => {
    process = start_command("first second")
    process.close_output()
    expect process.wait_for_exit(1m) == 3
  })
}

test "a last line that's lost exits with 3" with scenarios {
  Stderr.write.answer_next(:failed(:full))
  with_drafts("a", "b", () => { expect run_command("first second").exit_code == 3 })
}

test "a draft with a NUL byte is refused by name, and the first if both have one" with scenarios {
  flag = each("", "--words-only")
  utf_16 = "The dog sat.\n".bytes.flat_map(byte => [byte, 0])
  with_drafts("The dog ran.\n", utf_16, () => {
    write_file("third", "The dog ran. It was late.\n\x00")
    expect run_command("{flag} first second") == nul_refusal("second")
    expect run_command("{flag} third first") == nul_refusal("third")
    expect run_command("{flag} third second") == nul_refusal("third")
  })
}

test "every byte but NUL is compared" with scenarios {
  text = List.filled_by(255, at => u8(at + 1))
  with_drafts(text, text, () => {
    result = run_command("first second")
    expect result.exit_code == 0
    expect result.stderr == "0 words deleted, 0 inserted. The old comparer agrees.\n"
  })
}

// Byte-order marks.

test "a leading byte-order mark is no part of the first word" with scenarios {
  (before, after, markup, counts) = each(
    ("BOMThe dog ran.\n", "The dog ran.\n", "[-BOM-]The dog ran.\n", "0 words deleted, 0"),
    (
      "BOMThe dog ran.\n",
      "BOMThe bird flew. The dog ran.\n",
      "BOM\{+The bird flew. +}The dog ran.\n",
      "0 words deleted, 3",
    ),
    ("The dog ran.\n", "BOMA dog ran.\n", "\{+BOM+}[-The-]\{+A+} dog ran.\n", "1 word deleted, 1"),
    ("BOM", "", "[-BOM-]", "0 words deleted, 0"),
    ("BOMBOMa", "a", `[-BOM-][-BOMa-]{+a+}`, "1 word deleted, 1"),
  )
  check_output_with_boms("", before, after, markup, counts)
}

test "with --words-only, a leading byte-order mark is as the second draft has it" with scenarios {
  (before, after, markup, counts) = each(
    ("BOMThe dog ran.\n", "The\ndog sat.\n", "The\ndog [-ran.-]\{+sat.+}\n", "1 word deleted, 1"),
    (
      "The dog ran.\n",
      "BOMThe BOMdog ran.\n",
      "BOMThe [-dog-]\{+BOMdog+} ran.\n",
      "1 word deleted, 1",
    ),
    ("BOMa", "BOMa", "BOMa", "0 words deleted, 0"),
    ("BOMBOM", "", "[-BOM-]", "1 word deleted, 0"),
  )
  check_output_with_boms("--words-only", before, after, markup, counts)
}

test "a leading byte-order mark never changes the counts, or where the edits land" (
  xs: List<Fragment>,
  ys: List<Fragment>,
  boms: (Bool, Bool),
  words_only: Bool,
) with scenarios {
  (before, after) = (drawn_file(boms.0, xs), drawn_file(boms.1, ys))
  opening = match (before.starts_with(bom_text), after.starts_with(bom_text), words_only) {
    (true, true, _) | (false, true, true) => "BOM"
    (true, false, false) => "[-BOM-]"
    (false, true, false) => `{+BOM+}`
    else => ""
  }

  plain = compare(
    Draft.split(before.strip_prefix(bom_text) else before),
    Draft.split(after.strip_prefix(bom_text) else after),
    if words_only { :words_only } else { :all_changes },
  )
  with_drafts(before, after, () => {
    flag = if words_only { "--words-only" } else { "" }
    expect run_command("{flag} first second") == CommandResult {
      stdout: with_real_boms(opening) + marked_up(plain.pieces).utf8_lossy(),
      stderr: summary(plain.counts, :agrees),
    }
  })
}

// Listing the changes.

const first_report = "Annual report\n\nSales rose by ten percent in the north this year.\n"
  + "Costs fell.\n\nThe board met twice and will meet again in May.\n"

const second_report = "Annual report\n\nThe year went well.\n\n"
  + "Sales rose by nine percent in our north this year.\n"
  + "Costs fell.\n\nThe board met once and will meet soon in May.\n"

const first_barn = "The dog\nran to the\nold barn and\nslept there until\ndawn. It rained.\n"
const second_barn = "The dog ran to the new barn and slept\nthere until dawn.\n"

test "--list numbers the changes, with their lines and excerpts" with scenarios {
  report = as_lines([
    `1. line 3 (was 3): Annual report {+The year went well.\n\n+}Sales rose by`,
    `2. line 5 (was 3): Sales rose by [-ten-]{+nine+} percent in [-the-]{+our+} north this year. `
      + "Costs fell.",
    `3. line 8 (was 6): Costs fell. The board met [-twice-]{+once+} and will meet`,
    `4. line 8 (was 6): and will meet [-again-]{+soon+} in May.`,
  ])
  check_output("--list", first_report, second_report, report, "4 words deleted, 8")
}

test "--list shows changes of spacing, and escapes the drafts' own text" with scenarios {
  check_output(
    "--list",
    "Use [-1, 1] in C:\\new\rand keep\tit as it is\r\nuntil we are done.\n",
    "Use [-1, 1] in C:\\new\rand keep it as it is\nuntil we are done.\nThe end.\n",
    as_lines([
      `1. line 2 (was 2): 1] in C:\\new and keep[-\t-]{+ +}it as it is`,
      `2. line 3 (was 3): it as it is[-\r-] until we are done.`,
      `3. line 4 (was 3): until we are done. {+The end.\n+}`,
    ]),
    "0 words deleted, 2",
  )
}

const first_bill = "We pay 10 now\x7f and it is due in May.\n"
const second_bill = "We pay 99 now\x7f and it is due in \x1b7\x1b[1A\x1b[2K\x1b8June.\n"

test "--list spells out control bytes, so that they can't erase a line" with scenarios {
  list = as_lines([
    `1. line 1 (was 1): We pay [-10-]{+99+} now\x7f and it is due`,
    `2. line 1 (was 1): and it is due in [-May.-]{+\x1b7\x1b[1A\x1b[2K\x1b8June.+}`,
  ])
  check_output("--list", first_bill, second_bill, list, "2 words deleted, 2")
}

test "the marked-up text and the resulting draft keep their control bytes" with scenarios {
  (flags, output) = each(
    (
      "",
      "We pay [-10-]\{+99+} now\x7f and it is due in [-May.-]\{+\x1b7\x1b[1A\x1b[2K\x1b8June.+}\n",
    ),
    ("--accept 1-2", second_bill),
  )
  check_output(flags, first_bill, second_bill, output, "2 words deleted, 2")
}

test "with --words-only, the list has the first draft's own line numbers" with scenarios {
  barn = as_lines([
    `1. line 1 (was 3): The dog ran to the[-\nold-]{+ new+} barn and slept there until`,
    `2. line 2 (was 5): and slept there until dawn.[- It rained.-]`,
  ])
  check_output("--words-only --list", first_barn, second_barn, barn, "3 words deleted, 1")
}

test "a leading byte-order mark is change 1 if it's marked, and is in no excerpt" with scenarios {
  (flags, before, after, start) = each(
    ("--list", "BOM", "", "1. byte-order mark deleted\n2"),
    ("--list", "", "BOM", "1. byte-order mark inserted\n2"),
    ("--list", "BOM", "BOM", "1"),
    ("--list --words-only", "BOM", "", "1"),
    ("--list --words-only", "", "BOM", "1"),
  )
  list = "{start}. line 1 (was 1): [-The-]\{+A+} dog ran.\n"
  check_output_with_boms(
    flags,
    "{before}The dog ran.\n",
    "{after}A dog ran.\n",
    list,
    "1 word deleted, 1",
  )
}

test "with no changes, the list is empty" with scenarios {
  check_output(each("--list", "--list --list"), "a b\n", "a b\n", "", "0 words deleted, 0")
}

test "against an empty draft, all of the other is one change on line 1" with scenarios {
  list = as_lines([`1. line 1 (was 1): {+A first line.\n+}`])
  check_output("--list", "", "A first line.\n", list, "0 words deleted, 3")
}

test "CR CR LF is two lines in the list's numbers, but ends no sentence" with scenarios {
  check_output(
    "--list",
    "Hi. The\r\r\ndog ran off to the barn.\n",
    "Hi. The\r\r\ncat sat. The\r\r\ndog ran off to the shed.\n",
    as_lines([
      `1. line 1 (was 1): Hi. {+The\r\r\ncat sat. +}The dog ran off to`,
      `2. line 5 (was 3): dog ran off to the [-barn.-]{+shed.+}`,
    ]),
    "1 word deleted, 4",
  )
}

test "drafts that are just too long for the old table are listed" with scenarios {
  start = "a ".repeat(4095)
  with_drafts("{start}old\n", "{start}new\n", () => {
    expect run_command("--list first second") == CommandResult {
      stdout: as_lines([`1. line 1 (was 1): a a a a a [-old-]{+new+}`]),
      stderr: "1 word deleted, 1 inserted. "
        + "Not confirmed: the drafts are too long for the old comparer.\n",
    }
  })
}

// Accepting and rejecting changes.

test "--reject undoes the changes that it names, and --accept all the others" with scenarios {
  result = "Annual report\n\nThe year went well.\n\n"
    + "Sales rose by ten percent in the north this year.\n"
    + "Costs fell.\n\nThe board met once and will meet again in May.\n"
  flags = each("--reject 2,4", "--accept 3,1")
  check_output(flags, first_report, second_report, result, "4 words deleted, 8")
}

test "a new sentence can be rejected without the edit beside it" with scenarios {
  check_output(
    "--reject 1",
    "The board of the firm met in May.\n",
    "The new board of the firm is small. The board of the firm first met in May.\n",
    "The board of the firm first met in May.\n",
    "0 words deleted, 9",
  )
}

test "a moved sentence is two changes, so rejecting one doubles or loses it" with scenarios {
  (moved, other) = ("Costs fell fast.", "The board met in May and voted.")
  (number, draft) = each((1, "{moved} {other} {moved}\n"), (2, "{other}\n"))
  (before, after) = ("{moved} {other}\n", "{other} {moved}\n")
  check_output("--reject {number}", before, after, draft, "3 words deleted, 3")
}

test "a resulting draft has no escapes" with scenarios {
  check_output(
    "--accept 3,1-1,3",
    "Use [-1, 1] for x and keep C:\\old as it is, then stop here.\n",
    "Use [-2, 2] for x and keep C:\\new as it is, then go on.\n",
    "Use [-2, 2] for x and keep C:\\old as it is, then go on.\n",
    "5 words deleted, 5",
  )
}

test "with --words-only, a resulting draft has the second draft's unmarked spacing" with scenarios {
  result = "The dog ran to the\nold barn and slept\nthere until dawn.\n"
  flags = "--words-only --reject 1"
  check_output_with_boms(flags, "BOM{first_barn}", second_barn, result, "3 words deleted, 1")
}

test "rejecting with --words-only neither loses nor invents a paragraph break" with scenarios {
  (numbers, before, after, counts) = each(
    (
      "1",
      "Costs rose.\n\nThe dog ran.",
      "Costs rose. We know why.\n\n  The dog ran.",
      "0 words deleted, 3",
    ),
    ("1", "the old\ndog", "the\n  dog", "1 word deleted, 0"),
    (
      "1-2",
      "Costs rose.\n\nThe board met and saw the old\nplan fail.\n",
      "Costs rose. We know why.\n\n  The board met and saw the\n  plan fail.\n",
      "1 word deleted, 3",
    ),
  )
  check_output("--words-only --reject {numbers}", before, after, before, counts)
}

test "--words-only marks a paragraph break beside a changed word, but no other" with scenarios {
  check_output(
    "--words-only",
    "Title\n\nThe dog ran to the\nbarn and slept.\n\nIt rained.\n",
    "Title page The dog ran to the old barn and\nslept. It rained.\n",
    "Title[-\n\n-]\{+ page +}The dog ran to the \{+old +}barn and\nslept. It rained.\n",
    "0 words deleted, 2",
  )
}

test "a marked byte-order mark is decided by itself" with scenarios {
  (flags, before, after, result) = each(
    ("--accept 1", "BOMa", "b", "a"),
    ("--accept 2", "BOMa", "b", "BOMb"),
    ("--reject 1", "a", "BOMb", "b"),
    ("--reject 2", "a", "BOMb", "BOMa"),
    ("--reject 1", "BOMa", "BOMb", "BOMa"),
    ("--words-only --reject 1", "a", "BOMb", "BOMa"),
    // These bytes were part of a word, and nothing is put in front of them.
    ("--words-only --reject 1", "BOMBOMa", "b", "BOMa"),
  )
  check_output_with_boms(flags, before, after, result, "1 word deleted, 1")
}

test "a number past the last change is refused, with how many there are" with scenarios {
  (flags, before, after, how_many) = each(
    ("--reject 2-5", first_report, second_report, "are 4 changes"),
    ("--accept 1,99999999999999999999999", first_report, second_report, "are 4 changes"),
    ("--accept 3", "{bom_text}a", "b", "are 2 changes"),
    ("--words-only --accept 2", "{bom_text}a", "b", "is 1 change"),
    ("--reject 1", "a", "a", "are 0 changes"),
  )
  with_drafts(before, after, () => {
    expect run_command("{flags} first second") == CommandResult {
      exit_code: 2,
      stderr: "drafts: a number is past the last change: there {how_many}\n",
    }
  })
}

test "numbers that are empty, malformed, 0 or backwards are refused" with scenarios {
  (option, numbers) = (each("--accept", "--reject"), each("''", "'1, 2'", "-1", "0", "3-2"))
  check_usage_error("{option} {numbers}", "such as 7,2-4")
}

test "any two of --list, --accept and --reject together are refused" with scenarios {
  flags = each("--list --accept 1", "--reject 1 --list", "--accept 1 --reject 2")
  check_usage_error(flags, "give just one of --list, --accept and --reject")
}

test "a repeated --accept or --reject is refused" with scenarios {
  option = each("--accept", "--reject")
  check_usage_error("{option} 1 {option} 1", "{option} was given twice")
}

test "--words-only may be repeated" with scenarios {
  check_output("--words-only --words-only", "a b", "a\nb", "a\nb", "0 words deleted, 0")
}

test "--list, --accept and --reject have the marked-up text's refusals and exit codes"
    with scenarios {
  flags = each("--list", "--accept 1", "--reject 1")
  OldComparer.compare.answer_next(ChangedWords { deleted: [], inserted: [] })
  with_drafts("a", "b", () => {
    write_file("third", "\x00")
    expect run_command("{flags} first third") == nul_refusal("third")
    expect run_command("{flags} first second").exit_code == 1

    process = start_command("{flags} first second")
    process.close_output()
    expect process.wait_for_exit(1m) == 3
  })
}

// Saving the result.

const first_dog = "The dog ran. It was late.\n"
const second_dog = "The bird flew. The dog ran. It was early.\n"
const third_dog = "The bird flew. The dog ran. It was late.\n"
const dog_counts = "1 word deleted, 4 inserted. The old comparer agrees.\n"
const earlier_result = "An earlier result, which is longer than the one that replaces it.\n"

test "--output saves the result, and a mistyped number doesn't lose it" with scenarios {
  with_drafts(first_dog, second_dog, () => {
    expect run_command("--reject 2 --output third first second")
      == CommandResult { stderr: dog_counts }
    expect read_file("third") == third_dog
    expect run_command("--reject 3 --output third first second") == CommandResult {
      exit_code: 2,
      stderr: "drafts: a number is past the last change: there are 2 changes\n",
    }

    expect read_file("third") == third_dog
  })
}

test "--output saves what would have been printed, with the same counts and exit code" (
  xs: List<Fragment>,
  ys: List<Fragment>,
  boms: (Bool, Bool),
  words_only: Bool,
) with scenarios {
  flag = if words_only { "--words-only" } else { "" }
  with_drafts(drawn_file(boms.0, xs), drawn_file(boms.1, ys), () => {
    for request in ["", "--list", "--accept 1", "--reject 2"] {
      write_file("third", earlier_result)
      printed = run_command("{flag} {request} first second")
      saved = run_command("{flag} {request} --output third first second")
      expect saved == CommandResult { ..printed, stdout: "" }
      expect read_file("third")
        == if printed.exit_code == 2 { earlier_result } else { printed.stdout }
    }
  })
}

test "an empty result gives an empty file" with scenarios {
  is_there = each(false, true)
  with_drafts("The dog\nran.\n", "The dog ran.\n", () => {
    if is_there { write_file("changes", "An older list.\n") }
    expect run_command("--words-only --list --output changes first second")
      == CommandResult { stderr: "0 words deleted, 0 inserted. The old comparer agrees.\n" }
    expect read_file("changes") == ""
  })
}

test "--output takes - as a file's name like any other" with scenarios {
  with_drafts(first_dog, second_dog, () => {
    expect run_command("--reject 2 --output - first second") == CommandResult { stderr: dog_counts }
    expect read_file("-") == third_dog
  })
}

test "no refusal changes or creates the file that --output names" with scenarios {
  is_there = each(false, true)
  (arguments, message) = each(
    ("first second --output", "--output needs a value"),
    ("--output --list first second", "--output needs a value"),
    ("--output '' first missing", "--output needs a file's name"),
    ("--output= first second", "--output needs a file's name"),
    ("--output third --output fourth first second", "--output was given twice"),
    ("--output third --output third first second", "--output was given twice"),
    ("--output third --reject 0 first second", "such as 7,2-4"),
    ("--output third --reject 3 first second", "there are 2 changes"),
    ("--output third --list --accept 1 first second", "give just one"),
    ("--output third first missing", "no such file"),
    ("--output third first binary", "NUL byte"),
  )
  with_drafts(first_dog, second_dog, () => {
    write_file("binary", "\x00")
    if is_there { write_file("third", earlier_result) }
    had = read_file("third")
    result = run_command(arguments)
    expect result.exit_code == 2 and result.stdout == ""
    expect result.stderr.contains(message) and not result.stderr.contains("deleted,")
    expect read_file("third") == had and read_file("fourth") is none
  })
}

test "a draft is never saved over, however it's spelled" with scenarios {
  name = each("first", "second", "./first", "../here/second")
  with_drafts(first_dog, second_dog, () => {
    expect run_command("--reject 2 --output {name} first second") == CommandResult {
      exit_code: 2,
      stderr: "drafts: \"{name}\": it's one of the drafts, so give --output another file\n",
    }

    expect read_file("first") == first_dog and read_file("second") == second_dog
  })
}

test "a file that can't be written exits with 3, by name and with no counts" with scenarios {
  with_drafts(first_dog, second_dog, () => {
    expect run_command("--output nowhere/marked first second") == CommandResult {
      exit_code: 3,
      stderr: "drafts: can't save the result: \"nowhere/marked\": no such file or folder\n",
    }
  })
}

test "the result is saved even if the counts differ" with scenarios {
  OldComparer.compare.answer_next(ChangedWords { deleted: [], inserted: [] })
  with_drafts("a", "b", () => {
    expect run_command("--output third first second").exit_code == 1
    expect read_file("third") == `[-a-]{+b+}`
  })
}

test "the result is saved even if the counts are lost" with scenarios {
  Stderr.write.answer_next(:failed(:full))
  with_drafts("a", "b", () => {
    expect run_command("--output third first second").exit_code == 3
    expect read_file("third") == `[-a-]{+b+}`
  })
}

test "--help lists --output, and is printed even with it" with scenarios {
  with_drafts("a", "b", () => {
    help = run_command("--help")
    expect help.exit_code == 0 and help.stdout.contains("--output FILE")
    expect run_command("--output third --help first second") == help
    expect read_file("third") is none
  })
}

test "a disk that fills up leaves the earlier file whole, and no stray one" with scenarios {
  (is_there, free_bytes) = (each(false, true), each(0, 10, third_dog.size - 1))
  with_drafts(first_dog, second_dog, () => {
    if is_there { write_file("third", earlier_result) }
    (had, names) = (read_file("third"), file_names())
    main_host().edit_disk(disk => { disk.free_bytes = free_bytes })
    expect run_command("--reject 2 --output third first second") == not_saved("the disk is full")

    expect read_file("third") == had and file_names() == names
  })
}

test "a file that may not be written is left whole, with no stray one" with scenarios {
  with_drafts(first_dog, second_dog, () => {
    write_file("third", earlier_result)
    main_host().edit_disk(disk => { disk.denied = ["third"] })
    expect run_command("--reject 2 --output third first second") == not_saved("access is denied")
    expect read_file("third") == earlier_result and file_names() == ["first", "second", "third"]
  })
}

// The result is synced before it's put in place, and its folder afterward.
test "a sync that fails exits with 3, and leaves one whole file" with scenarios {
  (good_syncs, left) = each((0, earlier_result), (1, third_dog))
  with_drafts(first_dog, second_dog, () => {
    write_file("third", earlier_result)
    scenarios.set_disk_fault(:error_after(good_syncs))
    expect run_command("--reject 2 --output third first second")
      == not_saved("the system reported an error")
    expect read_file("third") == left and file_names() == ["first", "second", "third"]
  })
}

test "whatever fails, even the power, the file is the earlier one or the result" with scenarios {
  is_there = each(false, true)
  with_drafts(first_dog, second_dog, () => {
    if is_there { write_file("third", earlier_result) }
    check_all_or_nothing("--reject 2 --output third first second")
  })
}

test "two runs that save to one file at once leave one whole result" with scenarios {
  with_drafts(first_dog, second_dog, () => {
    check_concurrent("--reject 2 --output third first second", "--list --output third first second")
  })
}
