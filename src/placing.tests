// Where the edits land, by examples. drawn_placing.tests checks the same rules on drawn drafts.
import ./compared { marked }

test "a new sentence reads as a whole one" {
  expect marked("The dog ran.", "The bird flew. The dog ran.") == `{+The bird flew. +}The dog ran.`
  expect marked("We won. It is done.", "We won. It is late. It is done.")
    == `We won. {+It is late. +}It is done.`
  expect marked("A tax rose. Z", "B tax rose. Rent rose. Y")
    == `[-A-]{+B+} tax rose. [-Z-]{+Rent rose. Y+}`
  expect marked("Dr. Jones left.", "Dr. Smith came. Dr. Jones left.")
    == `{+Dr. Smith came. +}Dr. Jones left.`
}

test "a deleted sentence reads as a whole one" {
  expect marked("The bird flew. The dog ran.", "The dog ran.") == `[-The bird flew. -]The dog ran.`
}

// The new sentence starts like the last one, so its mark could also start after that much.
test "a new sentence is whole despite abbreviations, footnotes, list numbers or carriage returns" {
  (start, new, last) = each(
    ("Hi. ", `"Dr. Smith came." `, `"Dr. Jones left."`),
    ("Hi. ", "The U.S. Navy came. ", "The U.S. Army left."),
    ("Hi. ", "Gen. Smith came. ", "Gen. Jones left."),
    ("Hi. ", "On Jan. 4 we came. ", "On Jan. 5 we left."),
    ("Hi.[1] ", "The cat sat.[2] ", "The end."),
    ("1. Figs\n", "1. Plums\n", "1. Pears"),
    ("Title\r\r", "The cat\r\r", "The end"),
  )
  expect marked(start + last, start + new + last) == "{start}\{+{new}+}{last}"
}

test "a new sentence is whole if it ends in a unit, a range of footnotes or a German quote" {
  parts = [
    ("Reads took 2 ms. ", "The writes took 5 ms. ", "The test passed.\n\n"),
    ("Costs rose.[1–3] ", "A bird flew.[5–7] ", "A dog ran.\n\n"),
    ("„Es ist spät.“ ", "Der Mann rief: „Halt!“ ", "Der Hund lief.\n\n"),
    ("»Komm her.« ", "Die Frau sagte: »Nein!« ", "Die Katze schlief.\n"),
  ]
  before = parts.map(((start, _, last)) => "{start}{last}").join("")
  after = parts.map(((start, new, last)) => "{start}{new}{last}").join("")
  expect marked(before, after)
    == parts.map(((start, new, last)) => "{start}\{+{new}+}{last}").join("")
}

test "a clause, a list's item or a paragraph is marked whole" {
  expect marked("Yes, we saw, we won.", "Yes, we came, we saw, we won.")
    == `Yes, {+we came, +}we saw, we won.`
  expect marked("- figs\n- pears\n", "- figs\n- plums\n- pears\n")
    == "- figs\n\{+- plums\n+}- pears\n"
  expect marked("Hi.\n\nOK. Bye.", "Hi.\n\nOK. Wait.\n\nOK. Bye.")
    == "Hi.\n\n\{+OK. Wait.\n\n+}OK. Bye."
}

test "scraps of one sentence are joined" {
  expect marked("The dog ran. X", "The bird saw a dog fly. The dog ran. Y")
    == `{+The bird saw a dog fly. +}The dog ran. [-X-]{+Y+}`
}

test "a replacement stays together, unless a whole sentence is to be had" {
  expect marked("a good long day", "a long long day") == `a [-good-]{+long+} long day`
  expect marked("The old dog ran.", "The bird flew. The dog ran.")
    == `{+The bird flew. +}The [-old -]dog ran.`
}

test "a replaced word is one edit, whichever of its halves was placed first" {
  expect marked("It was very very cold. We were not cold.\n", "It was not very cold.\n")
    == "It was [-very-]\{+not+} very cold.[- We were not cold.-]\n"
  expect marked("b c a a", "c b c c a") == `{+c +}b c [-a-]{+c+} a`
}

test "to make a replacement, an edit joins another of its own draft, but not a whole sentence" {
  expect marked("Al b d.", "Al c c. Al c. Al b b c.") == `{+Al c c. Al c. +}Al b [-d.-]{+b c.+}`
  expect marked("No way out.", "Go on. No No out.") == `{+Go on. +}No [-way-]{+No+} out.`
  expect marked("No way out.", "No\n\nNo No out.") == "\{+No\n\n+}No [-way-]\{+No+} out."
}

test "a new sentence is told apart from an edit to the one beside it" {
  expect marked("The dog ran.", "The bird flew. The old dog ran.")
    == `{+The bird flew. +}The {+old +}dog ran.`
  expect marked("The dog ran.", "The bird flew. The fox ran.")
    == `{+The bird flew. +}The [-dog-]{+fox+} ran.`
  expect marked("It is now done. Lunch is done.", "It is done.")
    == `It is [-now -]done.[- Lunch is done.-]`
}

test "a sentence is split from an edit even if that keeps other words than the search did" {
  expect marked("Rent is due in May.\n", "Rent is due by May. The lease ends in June.\n")
    == "Rent is due [-in-]\{+by+} May.\{+ The lease ends in June.+}\n"
  expect marked(
    "The new board of the firm is small. The board of the firm first met in May.\n",
    "The board of the firm met in May.\n",
  ) == "[-The new board of the firm is small. -]The board of the firm [-first -]met in May.\n"
}

test "a new sentence is marked even if the search kept all of it, as the end of the old one" {
  expect marked("He said We won.", "He said We nearly won. We won.")
    == `He said We {+nearly +}won.{+ We won.+}`
}

test "if either of two sentences could be the new one, it's the one that leaves a single word" {
  expect marked("Al c d.", "Al d. Al c c c.") == `Al [-c -]d.{+ Al c c c.+}`
  expect marked("Rent is due in May.", "Rent is due by May. Rent is due for the flat in June.")
    == `Rent is due [-in-]{+by+} May.{+ Rent is due for the flat in June.+}`
}

test "a new sentence is split from its edited neighbor if they have up to 5,000 words in all" {
  (count, is_split) = each((4990, true), (4991, false))
  new = "The lease ends {"very ".repeat(count)}in June."
  markup = marked("Rent is due in May.", "Rent is due by May. {new}")
  expect (markup == "Rent is due [-in-]\{+by+} May.\{+ {new}+}") == is_split
}

test "what's left of an edit once a sentence is split off goes where it's whole sentences" {
  expect marked("No No.\n\nNo.", "No No Yes\n\nNo. No No.\n\nNo. No.")
    == "\{+No No Yes\n\nNo. +}No No.\n\nNo.\{+ No.+}"
  expect marked("No Yes No. No.", "No Yes. Yes. No No. No. No. No.")
    == `{+No Yes. Yes. +}No [-Yes -]No. {+No. No. +}No.`
}

test "an old sentence isn't picked out of new ones, if it's there itself" {
  expect marked("It is done.", "It rained. Work is done. It is done. Go.")
    == `{+It rained. Work is done. +}It is done.{+ Go.+}`
  expect marked("A won.", "A dog won. A won. The cat ran.")
    == `{+A dog won. +}A won.{+ The cat ran.+}`
}

test "an old heading isn't picked out of new sentences that start like it" {
  expect marked("Costs\n\nEnd.", "Costs rose.\n\nCosts\n\nCosts vary.\n\nEnd.")
    == "\{+Costs rose.\n\n+}Costs\n\n\{+Costs vary.\n\n+}End."
}

test "an old sentence isn't picked out of a new one, even if an edited one follows it" {
  expect marked("We won. We left.", "We nearly won. We won. We then left.")
    == `{+We nearly won. +}We won. We {+then +}left.`
}

test "matching a sentence with its copy doesn't split an edit in two" {
  expect marked("A sat. A dog ran. The end.", "A sat. A sat. A dog ran. A dog ran. The end.")
    == `A sat. {+A sat. A dog ran. +}A dog ran. The end.`
}
