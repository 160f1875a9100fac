/* wordcmp: the old word comparer. It's plain C, and knows nothing of the program around it. */
#ifndef WORDCMP_H
#define WORDCMP_H

#include <stdbool.h>
#include <stddef.h>

/* A word is a run of bytes between ASCII white space. `end` is just past its last byte. */
typedef struct { size_t start, end; } wordcmp_word;

/* Finds the first word at or after the offset `from`. Returns false if there is none. */
bool wordcmp_next_word(const unsigned char *text, size_t size, size_t from, wordcmp_word *word);

typedef enum { WORDCMP_DELETE, WORDCMP_INSERT } wordcmp_change;

/* `position` counts words from 0: in the first text for a deletion, in the second for an insertion. */
typedef void wordcmp_report(void *context, wordcmp_change change, size_t position);

/* Reports, in order, the fewest words to delete and insert to turn one text's words into the other's.
 *
 * For texts of n and m words, this fills a table of (n + 1) * (m + 1) cells of four bytes each.
 * If there isn't memory for that, it reports nothing and returns false. */
bool wordcmp_compare(const unsigned char *before, size_t before_size,
                     const unsigned char *after, size_t after_size,
                     wordcmp_report *report, void *context);

#endif
