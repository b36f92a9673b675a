# Notes

## Rules that must always hold
1. A rule is reported as holding only after every row has been checked, and a column as an optional key only if today's rows make it one.
2. No reported or drafted key contains a smaller key, ordinary or optional. A finished report leaves out no other key of up to `--max-columns`, and no optional key.
3. Findings saved before a kill are discarded if their table has changed. For a reference, that's either table.
4. No shortcut loses a rule: samples and earlier findings skip only what a check of every row wouldn't have reported.
5. A profile that was killed and resumed gives the same report as one that ran straight through, and an unfinished report says that it's unfinished.
6. The offending rows of a near miss really break it, and mending just those would make it hold.
7. A table is stored whole or not at all. It reads back exactly as it was imported, with its column names and whatever the separator, or is reported as damaged.
8. No command replaces or removes a file in a folder that isn't a database, or one that was already there when a new database was made.
9. `check` calls a rule broken exactly when today's rows break it, and counts exactly its offending rows. It exits with 0 only if it judged at least one rule, and every rule in the list holds.
10. Every plain line that `rules` prints is read by `check` as that same rule, and holds, whatever the names.

## Other rules

### Values and rows
- Values are compared as exact text, so `1`, `01` and `1.0` differ.
- Two missing values are equal in keys and dependencies, so a column with two gaps doesn't identify rows.
- Rows are numbered from 1, without the header.
- Of the rows that repeat a key, all but the first are offenders. For a dependency, they're those without their group's commonest value, and on a tie the earliest value wins.
- A column with no values refers to nothing.
- A table of fewer than two rows has no keys or dependencies to show. There, `check` finds that a key of one column holds, and that a key of several has a spare column.

### Likely, or perhaps by chance
- A key or dependency is "perhaps by chance" if its left side contains a near key, or columns that nearly determine the same column. An optional key never is, even if it's a near miss too.
- A reference is likely in any of these cases, in which only the rows that have a match count:
  - Its column is named after the target's column or table. A column that's just named `id` never is.
  - It has a value that isn't a signed whole number of 64 bits.
  - It uses at least half as many values as the target has, and its repeats outnumber a tenth of its rows, rounded up. So 15 rows need 3 repeats.
- Those names are compared without their underscores, hyphens, spaces, dots and slashes. Case is ignored only in ASCII letters, so `Élève_id` isn't named after `élèves`.
- A column is named after the target's column if they have the same name. It's named after a table if its last words are a form of the table's name, perhaps followed by `id` or the target column's name.
- The forms of a table's name are the name itself, the name without a final `s` or `es`, and the name with `y` for a final `ies`. So `stat_id` is named after `states` as well as `stats`.
- A word starts after any ASCII character that isn't a letter. It also starts at an ASCII capital, unless that follows another and has no small ASCII letter after it. So `report_id` isn't named after `ports`, but `PRÉCOMMANDE_ID` is named after `commandes`, since `É` isn't ASCII.
- A last word that ends in `id` or the target column's name may be cut anywhere, so `billingcustomerid` is named after `customers`.

### Findings
- Importing the same rows in the same order isn't a change, and keeps the findings.
- A new `--max-columns` keeps what was found. A report uses the settings that each table was last profiled with.
- Findings are discarded if they're damaged, or were copied or moved from another table's name. Old ones that don't name their table are kept, and the next profile names them.
- An unfinished report lists a table's optional keys only if it has findings for that table that it can use.

### Tables and the folder
- A dump with a malformed row, a wrong number of cells, or an empty or repeated column name is refused whole. Blank lines are skipped, except in a table of one column, where they're missing values.
- A table's name can't be empty, begin with a dot, or have a slash or a control character.
- A damaged table stops any command that reads it, until it's imported again or dropped. A column whose values are out of order, repeated or unused, or whose codes are out of range, or that isn't as the file's header describes it, counts as damaged even if its checksum is right.
- An import refuses a FILE that's in the database's tables/ or findings/.
- Hidden files, links and empty subfolders in tables/ or findings/ all stop a first import. So does a plain file that's named tables or findings, with "it isn't a folder". A folder is refused before the dump is read.
- In a database that has no mark, a table counts as sound if it's a plain file whose header is undamaged and accounts for its size. A drop goes ahead there even if the disk is too full for the mark.
- A drop also removes the hidden files that killed imports and profiles have left.
- An import or a drop waits for a running `profile`, `report`, `rules` or `check`, even one that's still reading its list, and profiles take turns. If another program replaces a table that one of those has yet to read, that command fails.

### Lists of rules
- A name needs quotes unless it has only ASCII letters, digits and `_-.@`. A bare `NULL` is read as a name. In quotes, a backslash can only begin `\"`, `\\`, `\n` or `\u{HEX}`.
- A tab counts as a space, and a byte-order mark is skipped. A `#` line may be indented and needn't be UTF-8, but a `#` after a rule is refused.
- `check` reads only the tables that its list names. If it finds one damaged after it has printed some verdicts, it exits with 1 and prints no last line.
