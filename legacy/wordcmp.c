#include "wordcmp.h"

#include <stdint.h>
#include <stdlib.h>
#include <string.h>

/* Unlike isspace, this doesn't depend on the locale. */
static bool is_space(unsigned char byte) { return byte == ' ' || (byte >= '\t' && byte <= '\r'); }

bool wordcmp_next_word(const unsigned char *text, size_t size, size_t from, wordcmp_word *word) {
  size_t at = from;
  while (at < size && is_space(text[at])) at++;
  if (at >= size) return false;

  word->start = at;
  while (at < size && !is_space(text[at])) at++;
  word->end = at;
  return true;
}

typedef struct {
  const unsigned char *text;
  wordcmp_word *words; /* NULL if memory ran out */
  size_t count;
} word_list;

static word_list list_words(const unsigned char *text, size_t size) {
  word_list list = {text, NULL, 0};
  wordcmp_word word = {0, 0};
  while (wordcmp_next_word(text, size, word.end, &word)) list.count++;

  /* The spare item keeps an empty list from looking like a failure. */
  list.words = calloc(list.count + 1, sizeof *list.words);
  if (!list.words) return list;

  word.end = 0;
  for (size_t i = 0; wordcmp_next_word(text, size, word.end, &word); i++) list.words[i] = word;
  return list;
}

static bool same_word(const word_list *a, size_t i, const word_list *b, size_t j) {
  wordcmp_word x = a->words[i], y = b->words[j];
  return x.end - x.start == y.end - y.start
      && memcmp(a->text + x.start, b->text + y.start, x.end - x.start) == 0;
}

/* The cell in row i and column j says how many words can be kept of a[i..] and b[j..]. That always
 * fits in 32 bits, since a table with 2^32 rows and columns is refused. */
static uint32_t *fill_table(const word_list *a, const word_list *b) {
  size_t rows = a->count + 1, columns = b->count + 1;
  if (rows > SIZE_MAX / columns) return NULL;
  uint32_t *table = calloc(rows * columns, sizeof *table);
  if (!table) return NULL;

  for (size_t i = a->count; i-- > 0;) {
    uint32_t *row = table + i * columns, *below = row + columns;
    for (size_t j = b->count; j-- > 0;) {
      if (same_word(a, i, b, j)) row[j] = below[j + 1] + 1;
      else row[j] = below[j] >= row[j + 1] ? below[j] : row[j + 1];
    }
  }
  return table;
}

static void walk_table(const uint32_t *table, const word_list *a, const word_list *b,
                       wordcmp_report *report, void *context) {
  size_t columns = b->count + 1, i = 0, j = 0;
  while (i < a->count && j < b->count) {
    if (same_word(a, i, b, j)) {
      i++;
      j++;
    } else if (table[(i + 1) * columns + j] >= table[i * columns + j + 1]) {
      report(context, WORDCMP_DELETE, i++);
    } else {
      report(context, WORDCMP_INSERT, j++);
    }
  }
  while (i < a->count) report(context, WORDCMP_DELETE, i++);
  while (j < b->count) report(context, WORDCMP_INSERT, j++);
}

bool wordcmp_compare(const unsigned char *before, size_t before_size,
                     const unsigned char *after, size_t after_size,
                     wordcmp_report *report, void *context) {
  word_list a = list_words(before, before_size), b = list_words(after, after_size);
  uint32_t *table = a.words && b.words ? fill_table(&a, &b) : NULL;
  bool has_table = table != NULL;
  if (has_table) walk_table(table, &a, &b, report, context);

  free(table);
  free(a.words);
  free(b.words);
  return has_table;
}
