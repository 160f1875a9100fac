// Answers the port in old_comparer.stet by calling the old module.
// files: legacy
// cc: -Ilegacy legacy/wordcmp.c
#include "stet.h"
#include "wordcmp.h"

static SpanList old_comparer_split(Bytes text) {
  SpanList spans = {0};
  wordcmp_word word = {0, 0};
  while (wordcmp_next_word(text.data, text.size, word.end, &word)) {
    stet_push(&spans, (Span){.start = word.start, .end = word.end});
  }
  return spans;
}

static void record_change(void *context, wordcmp_change change, size_t position) {
  ChangedWords *changed = context;
  IntList *positions = change == WORDCMP_DELETE ? &changed->deleted : &changed->inserted;
  stet_push(positions, position);
}

static StetOutcome old_comparer_compare(Bytes before, Bytes after, StetOutcome ok(ChangedWords result)) {
  ChangedWords changed = {0};
  if (!wordcmp_compare(before.data, before.size, after.data, after.size, record_change, &changed)) {
    return fail_with_OutOfMemory((OutOfMemory){0});
  }
  return ok(changed);
}
