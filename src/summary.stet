// The last line, such as `1 word deleted, 4 inserted. The old comparer agrees.`
import ./comparison { Counts }
import ./confirm { Verdict }

pub fn summary(counts: Counts, verdict: Verdict) -> Text {
  "{describe(counts)}. {explain(verdict)}\n"
}

fn describe(counts: Counts) -> Text {
  "{counts.deleted.with_noun("word", "words")} deleted, {counts.inserted.with_commas()} inserted"
}

fn explain(verdict: Verdict) -> Text {
  match verdict {
    :agrees => "The old comparer agrees."
    :disagrees(counts) => "The old comparer disagrees, which is a bug: it has {describe(counts)}."
    :too_long => "Not confirmed: the drafts are too long for the old comparer."
    :out_of_memory => "Not confirmed: the old comparer ran out of memory."
  }
}
