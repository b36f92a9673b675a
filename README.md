# keyscan

Finds the rules of an undocumented database: its keys, the columns that determine others, and likely references between tables. It also lists near misses, with the rows that break them, and drafts a list of rules that you can check against the next dump.

Import a CSV dump of each table into a folder, profile the folder, and read the report. `stet build` writes the program to tmp/main.

    stet build && cp tmp/main tmp/keyscan
    tmp/keyscan import tmp/shop customers example/customers.csv
    tmp/keyscan import tmp/shop order_lines example/order_lines.csv
    tmp/keyscan profile tmp/shop --tolerance 20
    tmp/keyscan report tmp/shop

The report ends with:

    Table order_lines: 7 rows
      Combinations of up to 3 columns, tolerance 20%
      Keys
        (order, line) is a key
      Dependent columns
        (order) determines customer_id
      Near misses
        customer_id refers to customers(id), except in 1 row
          row 7 has no match for customer_id=9: order=104, line=1, customer_id=9
      Values that fit another column, perhaps by chance
        line fits customers(id)

## Commands

| Command | What it does |
|-|-|
| `import DB TABLE [FILE]` | Stores a UTF-8 CSV file with a header row, or standard input, in place of any table of that name. An empty cell is a missing value, and `""` is an empty text. `--separator` is `comma`, `semicolon`, `tab` or `pipe`. |
| `profile DB` | Searches combinations of up to `--max-columns` (3), with a `--tolerance` of 1%. It saves its progress as often as `--save-every` says (1s), so you can kill it and run it again. |
| `report DB` | Prints what has been found, even while a profile runs. It lists up to `--rows` (10) offending rows for each near miss, or `--all-rows`. |
| `rules DB` | Drafts a list of rules from a finished profile. |
| `check DB [FILE]` | Checks a list of rules, from FILE or standard input, against today's tables. It lists up to `--rows` (10) offending rows for each rule, or `--all-rows`. |
| `tables DB`, `export DB TABLE`, `drop DB TABLE` | List the tables and their columns, print one as CSV, or remove one. |

The exit code is 1 for a failure, 2 for a wrong command line, 3 for `report` or `rules` if the profile is unfinished, and 4 for a check that finds a broken rule. If standard output can't be written, it's 101, or 1 for `export` and 3 for an unfinished report.

## A list of rules

`rules` prints the report's keys, optional keys, dependent columns and likely references as plain lines, and its near misses behind `# `. It leaves out whatever is "perhaps by chance". Edit that draft, and check it against each new dump:

    tmp/keyscan rules tmp/shop > tmp/rules.txt
    tmp/keyscan check tmp/shop tmp/rules.txt

Each line has one of these forms:

    lines: (order, line) is a key
    customers: (vat_no) is unique where present
    customers: (zip) determines city
    orders: currency never varies
    returns: (order, line) refers to lines(order, line)

- Brackets hold one or more columns, and a single referring column needs none. Names are quoted as in the report, such as `"unit price"`. Blank lines and lines that begin with `#` are skipped. A line ends with LF, CR LF or a bare CR.
- **Unique where present** is a key among just the rows that have a value in all its columns.
- A **reference** pairs its columns in order, and leaves out rows where any of them is missing. Every other row must match one row of the target in all of them. The target needn't be unique, and may be the same table.

`check` needs no profile, ignores findings and tolerance, and changes no file. It prints each rule after a verdict, and then a total:

    [holds] order_lines: (order, line) is a key
    [spare column email] customers: (id, email) is a key
    [broken in 1 row] order_lines: customer_id refers to customers(id)
      row 7 has no match for customer_id=9: order=104, line=1, customer_id=9
    3 rules checked, 1 broken

A spare column is the last one that a key of several could do without, and doesn't count as broken. A list is refused whole, at its first wrong line, if that has none of these forms, names an unknown table or column, repeats a column in brackets, has a column determine itself, or pairs unequal numbers of columns. A list with no rules is refused too, even an empty draft, so `keyscan rules DB | keyscan check DB` fails if the profile is unfinished.

A check holds one table in memory, and the columns that a rule refers to, so it's quickest if each table's rules are together. On ten million rows of 6 columns, a rule took 1 to 5 s, in up to 2.2 GB.

## The database's folder

A folder becomes a database by its first import, which marks it with an empty folder, tables/.keyscan-database. The import is refused if tables/ or findings/ already has anything in it, and no other command accepts a folder that isn't a database. Files elsewhere in the folder are left alone. A database stays one even if all its tables are damaged or dropped.

**Keep your own files out of a database's tables/ and findings/.** A file that's put there later, or that's in a database from before there were marks, is taken for a table or its findings. An import, a drop or a profile may replace or remove it.

A folder with no mark is taken for such an older database if its tables/ has a sound table of keyscan's, even one that you copied there. Its next import or drop marks it.

The folder is trusted, so forged findings would be believed. **If you get a database from someone else, remove its findings/ and profile again:**

    rm -r DB/findings
    keyscan profile DB

## What it reports

- A **key** tells all the rows apart, and a **dependency** is columns that determine another. Neither is listed if some of its columns would do. Nor is a key that contains an optional key, or a dependency on a key.
- An **optional key** is a single column where at least two rows have a value, no two of those values are equal, and at least two rows have none. It's listed under "Keys", before any that are "perhaps by chance", as `(vat_no) is unique where present, with a value in 1,200 rows`. The tolerance plays no part. It's worked out from the table itself, so a database that an earlier version profiled needs no new profile.
- A **reference** goes from a column to one that has all its values, and whose own values are all different, or are within the tolerance of that.
- A **near miss** would hold without a few rows. The tolerance is a share of the rows that test the rule, rounded down: all rows for a key, those that repeat an earlier row's left side for a dependency, and those with a value for a reference. So raise it for tables of under 100 rows. A near miss isn't listed if some of its columns already make one.

These are facts about today's rows. Whether the old application meant them is for you to judge, and "perhaps by chance" marks the doubtful ones.

One sign of a likely reference is a column that's named after its target, as `customer_id`, `customer.id` and `customer/id` are after `customers`. That guess can miss a name (`customer_id` and `public.customers`) or take a wrong one (`stat_id` and `states`).

A profile holds one table in memory, and the unique columns of the others. A million rows of 20 mostly random columns took 5 s to import, and 50 s and 450 MB to profile. Ten million rows of 4 columns took 12 s and 6 s, in 1.5 GB.

`report` and `rules` hold one table in memory, and the different values of any columns that more than three near misses refer to.

## How sure it is

The proofs cover what's found and counted. **Reading your CSV and your list, and wording and printing the answers, are only tested.** So where a point below says that something is listed or drafted, it's proved that the right thing was chosen, but not that its line reaches you with the right names and numbers. The claims about a whole run are at the top of src/main.stet.

**Proved.**
- An import names each column exactly as the CSV library read it from the header.
- A column in memory keeps the name and the cells that it was given. It has a number in place of each value, and a rule holds of those numbers just if it holds of the cells.
- A search finds just the keys, dependencies, references and near misses that are described above, as far as it has got. So samples and earlier findings lose no rule, wherever it stops.
- The optional keys that are found are just those that are described above, in the table's order. Whenever a report lists a table's keys, it includes them all. It lists none for a table that has no usable findings.
- The rows that are found for a near key or dependency each break it together with a row that stays. It holds without them, and wouldn't without fewer.
- Saved findings are only used if their table still has the same fingerprint (a SHA-256 of its contents), and references only if their target does too. Findings that name another table aren't used. Those that pass these checks decode as they were encoded.
- A report that doesn't fail counts as finished just if every table that it found has up-to-date findings, with nothing left to search. Otherwise it exits with 3.
- A profile that succeeds has saved a finished search for every table that it found, with the settings that it was given.
- Nothing is saved or removed until a check has said that the folder is a database or, for an import, that its tables/ and findings/ are empty. Those checks themselves are only tested.

**Proved, if the files can be trusted.** These take for granted that a fingerprint stands for just one table, and that saved findings were right when they were saved. By the first point, a profile saves no others, but a forged file with a valid checksum would be believed.
- Whenever a profile saves, its findings are right for the tables that it read.
- Each key or dependency that's listed holds in every row, and has no spare column. No key that's listed or drafted contains a smaller key, ordinary or optional. Once the search is finished, the report leaves out no other key, and no dependency, of up to `--max-columns`.
- A column is only listed as an optional key if it is one.
- A reference is only listed under "Likely references" if every row that has a value has a match in the target.
- A near miss's count is exact, and the report finds that many rows for it. For a reference, they're just the rows whose value no row of the target has, whether the target was read again or remembered.
- `check` counts exactly the rows that break each rule, as it read that rule. If it doesn't fail, it judges at least one rule and every rule that it read, and exits with 4 just if one is broken. None of this depends on findings.
- No row breaks a rule that `rules` drafts as holding. The points about a draft also take for granted that a table's columns have different names, which an import checks.

**Checked on every call.**
- Before a profile records a key or dependency as holding, separate code, which is proved too, checks it again on every row. If the two ever disagreed, the program would stop.
- Before `rules` prints a rule that holds, it reads the line back as `check` would. If that ever gave another rule, the program would stop.
- Each column that's read from a table's file is checked against its checksum and the file's header, and for values that are out of order or out of range.

**Only tested.**
- That the command line's options reach the commands, and that each `--separator` splits at its own character and no other.
- That a CSV file's cells reach the columns, that a table reads back as it was stored, column names included, and that a changed table gets a new fingerprint.
- That every table in the folder is found.
- That a database is told from a folder of yours, that the files which were there before it stay as they were, and that a first import can be run again after a kill.
- The report's text: that each line names the right columns, that a near miss says "except", an optional key's count of rows and its place among the keys, that no section is skipped, and that every saved reference and near miss is shown once, under the right heading. Whole reports are compared with a profiler that tries everything.
- How a list is read or refused, and a check's text: the word and count in each verdict, the order, totals, spare columns and listed rows. Whole outputs are compared with a checker that compares the cells as text.
- That a draft has just the report's firm rules, optional keys and near misses, in its order, that each near miss is behind `# `, and that nothing is drafted from an unfinished profile.
- That commands end and don't crash, that files are replaced whole, and that a resumed profile keeps its work and prints its lines in the same order. The tests simulate kills, power cuts, failing disks and commands that run at once, and kill a real profile of a million rows.
- That a few repeated rows don't make a profile much slower, nor gaps in the ids a report or a draft.
- Which references count as likely, and which rules as "perhaps by chance". Those are guesses.
