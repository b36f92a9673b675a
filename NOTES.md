# Notes

## Open questions
None.

## Rules that must always hold
1. However quickly it's found, a rule is reported as holding only after every row has been checked.
2. No reported or drafted key contains a smaller key, ordinary or optional, and a finished report leaves out no other key of up to `--max-columns`.
3. Findings saved before a kill are discarded if their table has changed. For a reference, that's either table.
4. No shortcut loses a rule: samples and earlier findings skip only what a check of every row wouldn't have reported.
5. A profile that was killed and resumed gives the same report as one that ran straight through, and an unfinished report says that it's unfinished.
6. The offending rows of a near miss really break it, and mending just those would make it hold.
7. A table is stored whole or not at all, and reads back as it was imported, or is reported as damaged.
8. No command replaces or removes a file in a folder that isn't a database, or one that was already there when a new database was made.
9. A table's column names read back exactly as they were imported, whatever the separator.
10. `check` calls a rule broken exactly when today's rows break it, and counts exactly its offending rows.
11. Every plain line that `rules` prints is read by `check` as that same rule, and holds, whatever the names.
12. A column is only listed as an optional key if today's rows make it one, and a finished report misses none. That takes at least two rows with a value, no two of those values equal, and at least two rows with none.
13. `check` exits with 0 only if it judged at least one rule, and every rule in the list holds.

## Other rules
- Values are compared as exact text, so `1`, `01` and `1.0` differ.
- Two missing values are equal in keys and dependencies, so a column with two gaps doesn't identify rows. In optional keys and references, rows with no value are left out.
- Rows are numbered from 1, without the header.
- Of the rows that repeat a key, all but the first are offenders. For a dependency, they're those without their group's commonest value, and on a tie the earliest value wins.
- A reference is likely if the column is named after the target's table or column, or has a value that isn't a whole number of 64 bits, or repeats a value in over a tenth of its rows and uses at least half as many values as the target has. Only rows that have a match count.
- A column is named after a table if its last words are the table's name, perhaps singular, and perhaps followed by `id` or the target column's name. So `report_id` isn't named after `ports`. Words that are run together, as in `billingcustomerid`, may be cut anywhere if they have such an ending. A dot or a slash in any of those names counts as an underscore.
- A key or dependency is "perhaps by chance" if its left side contains a near key, or columns that nearly determine the same column. An optional key never is, even if it's a near miss too.
- An unfinished report lists a table's optional keys only if it has findings for that table that it can use.
- A column with no values refers to nothing. A table of fewer than two rows has no keys or dependencies to show.
- Importing the same rows in the same order isn't a change, and keeps the findings.
- A new tolerance starts each table again. A new `--max-columns` keeps what was found. A report uses the settings that each table was last profiled with.
- Findings that were copied or moved from another table's name are discarded. Old ones that don't name their table are kept, and the next profile names them.
- Damaged findings are discarded. A damaged table stops any command that reads it, until it's imported again or dropped. A column whose values are out of order, repeated or unused, or whose codes are out of range, or that isn't as the file's header describes it, counts as damaged even if its checksum is right.
- A dump with a malformed row, a wrong number of cells, or an empty or repeated column name is refused whole. Blank lines are skipped, except in a table of one column, where they're missing values.
- The folders tables/ and findings/ in a database are the program's own, so an import refuses a FILE that's in either.
- Hidden files, links and empty subfolders in tables/ or findings/ all stop a first import. So does a plain file that's named tables or findings, with "it isn't a folder". A folder is refused before the dump is read.
- In a database that has no mark, a table counts as sound if it's a plain file whose header is undamaged and accounts for its size. A drop goes ahead there even if the disk is too full for the mark.
- A table's name can't be empty, begin with a dot, or have a slash or a control character. A table has at most 4,294,967,294 rows, since the format numbers them in 32 bits.
- A drop also removes the hidden files that killed imports and profiles have left.
- An import or a drop waits for a running `profile`, `report`, `rules` or `check`, even one that's still reading its list, and profiles take turns. If another program replaces a table that one of those has yet to read, that command fails.
- In a list of rules, a name needs quotes unless it has only ASCII letters, digits and `_-.@`. A bare `NULL` is read as a name. In quotes, a backslash can only begin `\"`, `\\`, `\n` or `\u{HEX}`.
- In a list, a tab counts as a space, and a byte-order mark is skipped. A `#` line may be indented and needn't be UTF-8, but a `#` after a rule is refused.
- In a table of fewer than two rows, `check` finds that a key of one column holds, and that a key of several has a spare column.
- `check` reads only the tables that its list names. If it finds one damaged after it has printed some verdicts, it exits with 1 and prints no last line.
