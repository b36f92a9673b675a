# Notes

## Open questions
- **How does the database arrive?** SPEC.md names no format, so each table is imported from a CSV dump.
- **Are two missing values equal?** In keys and dependencies they are, so a column with two gaps doesn't identify rows, though SQL's UNIQUE would allow it. In references, rows with no value are left out, as in SQL.
- **How small is a small combination, and how near is a near miss?** Up to 3 columns and 1% of the rows, unless the user says otherwise.
- **May a reference have several columns?** SPEC.md speaks of value lists, so only references from one column to one column are looked for.

## Rules that must always hold
1. A rule is reported as holding only after every row has been checked.
2. No reported key contains a smaller key.
3. Findings saved before a kill are discarded if their table has changed. For a reference, that's either table.
4. No shortcut loses a rule: samples and earlier findings skip only what a check of every row wouldn't have reported.
5. A profile that was killed and resumed gives the same report as one that ran straight through, and an unfinished report says that it's unfinished.
6. The rows listed under a near miss really break it, and without its offending rows the rule would hold.
7. A table is stored whole or not at all, and reads back as it was imported, or is reported as damaged.
