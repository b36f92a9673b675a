# keyscan

keyscan is for someone who has been handed a database with no documentation. From a CSV dump of each table, it finds the keys, the columns that determine others, and the likely references between tables. It also lists near misses, with the rows that break them, and drafts a list of rules that you can check against the next dump.

## A first report

Build the program, import each table into a folder, profile that folder, and read the report. These commands use the two dumps in example/:

    stet build && cp tmp/main tmp/keyscan
    tmp/keyscan import tmp/shop customers example/customers.csv
    tmp/keyscan import tmp/shop order_lines example/order_lines.csv
    tmp/keyscan profile tmp/shop --tolerance 20
    tmp/keyscan report tmp/shop

The report ends with:

    Table order_lines: 7 rows
      Combinations of up to 3 columns, tolerance 20%
      Keys
        (order, line) is a key
      Dependent columns
        (order) determines customer_id
      Near misses
        customer_id refers to customers(id), except in 1 row
          row 7 has no match for customer_id=9: order=104, line=1, customer_id=9
      Values that fit another column, perhaps by chance
        line fits customers(id)

## What it reports

- A **key** tells all the rows apart, and a **dependency** says that some columns determine another. Neither is listed if some of its columns would do. Nor is a key that contains an optional key, or a dependency on a key.
- An **optional key** is a single column where at least two rows have a value, no two of those values are equal, and at least two rows have none. The tolerance plays no part in that. It's listed under "Keys", before any that are "perhaps by chance", as `(vat_no) is unique where present, with a value in 1,200 rows`.
- A **reference** goes from a column to one that has all its values, and whose own values are all different, or are within the tolerance of that. Rows with no value are left out.
- A **near miss** would hold without a few rows. The tolerance is a share of the rows that test the rule, rounded down: all rows for a key, those that repeat an earlier row's left side for a dependency, and those with a value for a reference. So raise it for tables of under 100 rows. A near miss isn't listed if some of its columns already make one.

These are facts about today's rows. Whether the old application meant them is for you to judge, and "perhaps by chance" marks the doubtful ones. A reference counts as likely if its values suggest it, or if its column is named after its target, as `customer_id`, `customer.id` and `customer/id` are after `customers`. NOTES.md has the exact rules.

## Commands

DB is the database's folder.

| Command | What it does |
|-|-|
| `import DB TABLE [FILE]` | It stores a UTF-8 CSV file with a header row, or standard input, in place of any table of that name. An empty cell is a missing value. `--separator` is `comma` (the default), `semicolon`, `tab` or `pipe`. |
| `profile DB` | It searches combinations of up to `--max-columns` (3), with a `--tolerance` of 1%. It saves its progress as often as `--save-every` says (1s), so you can kill it and run it again. |
| `report DB` | It prints what has been found, even while a profile runs. It lists up to `--rows` (10) offending rows for each near miss, or `--all-rows`. |
| `rules DB` | It drafts a list of rules from a finished profile. |
| `check DB [FILE]` | It checks a list of rules, from FILE or standard input, against today's tables. It lists up to `--rows` (10) offending rows for each rule, or `--all-rows`. |
| `tables DB`, `export DB TABLE`, `drop DB TABLE` | They list the tables and their columns, print one as CSV, or remove one. |

The exit code is 1 for a failure, 2 for a wrong command line, 3 for `report` or `rules` if the profile is unfinished, and 4 for a check that finds a broken rule. If standard output can't be written, it's 101, or 1 for `export` and 3 for an unfinished report.

## A list of rules

`rules` prints the report's keys, optional keys, dependent columns and likely references as plain lines, and its near misses behind `# `. It leaves out whatever is "perhaps by chance". Edit that draft, and check it against each new dump. These commands keep what was drafted for order_lines, and add two rules:

    tmp/keyscan rules tmp/shop | grep order_lines > tmp/rules.txt
    echo 'customers: (id, email) is a key' >> tmp/rules.txt
    echo 'order_lines: customer_id refers to customers(id)' >> tmp/rules.txt
    tmp/keyscan check tmp/shop tmp/rules.txt

The check prints each rule after a verdict, and then a total:

    [holds] order_lines: (order, line) is a key
    [holds] order_lines: (order) determines customer_id
    [spare column email] customers: (id, email) is a key
    [broken in 1 row] order_lines: customer_id refers to customers(id)
      row 7 has no match for customer_id=9: order=104, line=1, customer_id=9
    4 rules checked, 1 broken

A spare column is the last one that a key of several could do without, and doesn't count as broken. `check` needs no profile, ignores findings and tolerance, and changes no file.

Each line of a list has one of these forms:

    lines: (order, line) is a key
    customers: (vat_no) is unique where present
    customers: (zip) determines city
    orders: currency never varies
    returns: (order, line) refers to lines(order, line)

- Brackets hold one or more columns, and a single referring column needs none. Names are quoted as in the report, such as `"unit price"`. Blank lines and lines that begin with `#` are skipped. A line ends with LF, CR LF or a bare CR.
- **Unique where present** is a key among just the rows that have a value in all its columns.
- A **reference** pairs its columns in order, and leaves out rows where any of them is missing. Every other row must match one row of the target in all of them. The target needn't be unique, and may be the same table.

A list is refused whole, at its first wrong line, if that has none of these forms, names an unknown table or column, repeats a column in brackets, has a column determine itself, or pairs unequal numbers of columns. A list with no rules is refused too, so piping `rules` into `check` fails if the profile is unfinished.

## The database's folder

A folder becomes a database by its first import, which marks it with an empty folder, tables/.keyscan-database. The import is refused if tables/ or findings/ already has anything in it, and no other command accepts a folder that isn't a database. Files elsewhere in the folder are left alone. A database stays one even if all its tables are damaged or dropped.

**Keep your own files out of a database's tables/ and findings/.** A file that's put there later, or that's in a database from before there were marks, is taken for a table or its findings. An import, a drop or a profile may replace or remove it.

A folder with no mark is taken for such an older database if its tables/ has a sound table of keyscan's, even one that you copied there. Its next import or drop marks it.

The folder is trusted, so forged findings would be believed. **If you get a database from someone else, remove its findings/ and profile again:**

    rm -r tmp/shop/findings
    tmp/keyscan profile tmp/shop --tolerance 20

## Times and limits

**Dumps**
- `NULL`, `\N` and `""` aren't missing values, but texts like any other. If your dump uses them for missing values, optional keys and references can be missed, with no warning.
- A forgotten `--separator` isn't noticed, and gives a table of one column.
- A table has at most 4,294,967,294 rows.

**Profiles**
- A killed profile must be run again with the same `--tolerance`, since a new one starts each table again. Until a profile has finished, tables may differ in tolerance, even if `report` and `rules` exit with 0. The report gives each table's tolerance under its name.
- **If findings/ is a link to tables/, a profile overwrites the tables.**

**Guesses**
- A true key or dependency may be "perhaps by chance", and so not be drafted. That happens to `(order, line)` if only one order in 200 has a second line.
- Unrelated counters with the same name, other than `id`, can give false likely references. So can a table of one row.
- The guess from names can miss one (`customer_id` and `public.customers`) or take a wrong one (`stat_id` and `states`).

**Time and memory**
- A profile holds one table in memory, and the unique columns of the others. A million rows of 20 mostly random columns took 5 s to import, and 50 s and 450 MB to profile. Ten million rows of 4 columns took 12 s and 6 s, in 1.5 GB.
- Hundreds of empty columns, or many sparse ones, make a profile slow. Adding 900 empty columns to a table of 1,000 rows took it from 2 s to 137 s. A table of 300,000 rows took 250 s when each of its 40 columns had a value in 2% of them.
- `report` and `rules` hold one table in memory, and the different values of any columns that more than three near misses refer to.
- A check holds one table in memory, and the columns that a rule refers to, so it's quickest if each table's rules are together. On ten million rows of 6 columns, a rule took 1 to 5 s, in up to 2.2 GB.

## How sure it is

The proofs cover what's found, counted and chosen to be shown. They take for granted that a fingerprint (a SHA-256 of a table's contents) stands for just one table, and that saved findings were right when they were saved, which forged ones needn't be. Those about a draft also take for granted that a table's columns have different names, which an import checks.

**These things are proved.**
- Whenever a profile saves, its findings are just what checking every row would give, as far as it has got, so samples and shortcuts lose no rule. A profile that succeeds has finished every table that it found, with the settings that it was given.
- Findings aren't used if their table, or a reference's target, has a new fingerprint, or if they name another table.
- Each key, optional key, dependency and reference that's reported or drafted as holding does hold in every row. No ordinary key among them contains a smaller key or an optional one, and no reported dependency has a spare column.
- The keys that a report lists include every optional key. Once the search is finished, its keys and dependencies leave out none of up to `--max-columns` that "What it reports" describes.
- A near miss's count is exact, and so are the offending rows that are found for it.
- A report that doesn't fail exits with 3 just if some table that it found has no finished, up-to-date findings.
- `check` counts exactly the rows that break each rule, as it read that rule. If it doesn't fail, it judges every rule that it read, and at least one, and exits with 4 just if one is broken.
- Nothing is saved or removed until the folder has passed a test that it's a database or, for an import, that its tables/ and findings/ are empty.

**These are checked on every call.** A profile checks a key or dependency again on every row before it records it as holding, and `rules` reads each plain line back before it prints it. If either disagreed, the program would stop. Each column that's read is checked against its checksum and its file's header.

**The rest is only tested.**
- Tests cover reading the options, your CSV and your list, storing a table and reading it back, giving a changed table a new fingerprint, finding every table, and telling a database from a folder of yours.
- They cover wording, ordering and printing the answers, the spare columns that `check` names, that a report skips no section, reference or near miss, and that a draft has just the report's rules, or none if the profile is unfinished. Whole reports and checks are compared with slow models that compare the cells as text.
- They cover the guesses at which references are likely, and which rules are "perhaps by chance".
- They check that commands end and don't crash, that files are replaced whole, and that a resumed profile keeps its work, under simulated kills, power cuts, failing disks and commands that run at once.
- Scripts kill a real profile of a million rows, and check that repeated rows and gaps in the ids don't slow the program much.

## Working on the code

src/main.stet has the command line, and the claims about a whole run. From there, profiler.stet, report.stet, drafts.stet and checker.stet carry out `profile`, `report`, `rules` and `check`. outline.stet decides what both the report and the draft show. The tests of whole commands are in src/end_to_end/, and the scripts are in test/. A change has to pass `stet prove --thorough` and `stet test --thorough --scripts`.
