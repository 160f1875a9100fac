# drafts

Compares two drafts of a long report, word by word. SPEC.md describes it.
