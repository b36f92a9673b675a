# keyscan

Finds the rules of an undocumented database: its keys, the columns that determine others, and likely references between tables. It also lists near misses, with the rows that break them.

Import a CSV dump of each table into a folder, profile the folder, and read the report. `stet build` writes the program to tmp/main.

    stet build && cp tmp/main tmp/keyscan
    tmp/keyscan import tmp/shop customers example/customers.csv
    tmp/keyscan import tmp/shop order_lines example/order_lines.csv
    tmp/keyscan profile tmp/shop --tolerance 20
    tmp/keyscan report tmp/shop

The report ends with:

    Table order_lines: 7 rows
      Combinations of up to 3 columns, tolerance 20%
      Keys
        (order, line) is a key
      Dependent columns
        (order) determines customer_id
      Near misses
        customer_id refers to customers(id), except in 1 row
          row 7 has no match for customer_id=9: order=104, line=1, customer_id=9
      Values that fit another column, perhaps by chance
        line fits customers(id)

## Commands

| Command | What it does |
|-|-|
| `import DB TABLE [FILE]` | Stores a UTF-8 CSV file with a header row, or standard input, in place of any table of that name. An empty cell is a missing value, and `""` is an empty text. `--separator` is `comma`, `semicolon`, `tab` or `pipe`. |
| `profile DB` | Searches combinations of up to `--max-columns` (3), with a `--tolerance` of 1%. It saves its progress as often as `--save-every` says (1s), so you can kill it and run it again. |
| `report DB` | Prints what has been found, even while a profile runs. It lists up to `--rows` (10) offending rows for each near miss, or `--all-rows`. |
| `tables DB`, `export DB TABLE`, `drop DB TABLE` | List the tables and their columns, print one as CSV, or remove one. |

The exit code is 1 for a failure, 2 for a wrong command line, and 3 for a report whose profile is unfinished.

## What it reports

- A **key** tells all the rows apart, and a **dependency** is columns that determine another. Neither is listed if some of its columns would do. Nor is a dependency on a key.
- A **reference** goes from a column to one that has all its values, and whose own values are all different, or are within the tolerance of that.
- A **near miss** would hold without a few rows. The tolerance is a share of the rows that test the rule, rounded down: all rows for a key, those that repeat an earlier row's left side for a dependency, and those with a value for a reference. So raise it for tables of under 100 rows. A near miss isn't listed if some of its columns already make one.

These are facts about today's rows. Whether the old application meant them is for you to judge, and "perhaps by chance" marks the doubtful ones.

A profile holds one table in memory, and the unique columns of the others. A million rows of 20 mostly random columns took 5 s to import, and 50 s and 450 MB to profile. Ten million rows of 4 columns took 12 s and 6 s, in 1.5 GB.

## How sure it is

**Checked on every call, by proved code.** Before the search records a key or a dependency as holding, it's checked against every row. That check is proved to accept exactly the rules that hold for every two rows and have no spare column, and the search is proved not to record one without it. It follows, and is proved, that no recorded key contains another. If the search ever proposed a wrong rule, the program would stop.

**Proved.**
- A reference is only recorded as holding if its target has every value in the column's list of values.
- Saved findings are only loaded if their table still has the fingerprint that they were saved with, and references only if their target does too. Once read, findings whose fingerprints match are kept.

**Only tested.**
- That the stored value lists and codes, which the proofs are about, match the CSV, and that a changed table gets a new fingerprint, which is a SHA-256 over its contents.
- That samples and other shortcuts lose no rule, and that near misses and their rows are right. These are compared with a profiler that tries everything.
- That findings are saved, resumed and printed faithfully, and that tables are replaced whole. The tests simulate kills, power cuts, failing disks and commands that run at once, and kill a real profile of a million rows.
- Which references count as likely, which is a guess.
