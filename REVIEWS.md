# Reviews

## 2027-01-08, of 9ea06cb

Four bugs: two of speed, and two in which references count as likely. I found no false rule, wrong count or panic, and nothing wrong with optional keys.

### What I tried
- About 35,000 rounds of import, profile, report, rules and check on random small databases, with odd names, sparse columns and replaced tables. Keys, optional keys and `check`'s counts matched a separate model. Every plain drafted line held, and every drafted near miss was broken.
- Odd CSV (byte-order marks, bare CRs, stray quotes, NULs, blank lines), odd and long table names, and the options' limits.
- Files that were cut short, links, one database inside another, piping the program into itself, and output to a full disk.
- Four kills of a profile of a million rows, which resumed to the same report.
- Wide tables, hundreds of tables, and the edges of the rules for likely references.

### Bugs, worst first

**1. `rules` and `report` take minutes if many tables have gaps in their ids.** Here 200 tables of 100,000 rows have each lost one row in 500:

    for t in $(seq 200); do
      seq 100000 | awk -v t=$t 'BEGIN { print "id,a,b" }
        $1 % 500 != t { print $1 "," $1 % 1000 + 1 "," $1 % 997 + 1 }' | keyscan import db t$t
    done
    keyscan profile db
    keyscan rules db

It should take seconds, since it only prints what's been found. With no rows left out, `rules` prints the same 400 lines in 15 s. With the gaps, the profile took 31 s as before, but `rules` took 250 s, and `report --rows 0` took 235 s. That's paid on every run, and deleted rows are ordinary in an old database.

**2. Empty columns make a profile 65 times slower.** This table has 1,000 rows, an id, 100 columns of small numbers, and 900 unused columns:

    python3 -c '
    import random
    sizes = [random.choice([2, 3, 5, 10, 20]) for _ in range(100)]
    print("id", *(f"c{i}" for i in range(1000)), sep=",")
    for row in range(1000): print(row, *map(random.randrange, sizes), *[""] * 900, sep=",")
    ' | keyscan import db t
    keyscan profile db

It should take seconds. An empty column "never varies", and SPEC.md says that earlier findings are used to skip hopeless checks. The profile took 2 s without the empty columns, 13 s with 200, 35 s with 400, and 137 s with all 900. By its own count it tried just 900 more rules, on top of 16 million.

**3. A column is taken to be named after a table whose name is another word.**

    (echo id; seq 50) | keyscan import db states
    (echo id; seq 50) | keyscan import db stats
    printf 'stat_id\n1\n2\n' | keyscan import db scores
    keyscan profile db && keyscan rules db

Only the reference to `stats` should be likely. NOTES.md asks for the table's name, "perhaps singular", and that of `states` is `state`. The report also has `stat_id refers to states(id)` under "Likely references", and `rules` drafts it as a plain line. The same happens with `plan_id` and `planes`, and with `min` and `mines`.

**4. A reference that repeats in just over a tenth of its rows isn't called likely.**

    (echo id; seq 14) | keyscan import db staff
    (echo owner; seq 13; seq 2) | keyscan import db jobs
    keyscan profile db && keyscan rules db

Of the 15 rows, 2 repeat a value, which is 13%, and they use 13 of the target's 14 values. So by NOTES.md, `jobs: owner refers to staff(id)` is likely. The report has it as "perhaps by chance", and `rules` leaves it out. The same happens with 1 repeat in 5 rows, and with 101 in 1,005.

### For the owner to decide
I tried each of these. The program does as README.md or NOTES.md says, or they're silent, but a user could be hurt.

- **A check of no rules passes.** If the profile is unfinished, `keyscan rules db | keyscan check db` says `0 rules checked, 0 broken` and exits with 0. So does a list that begins with a `#` line and has bare CRs for line ends, even if its rules are broken.
- **A copied table makes a user's folder a database.** With one of keyscan's tables copied into a project's tables/, `drop . orders.sql` deleted the user's tables/orders.sql, and `profile .` overwrote their notes in findings/.
- **A findings/ that's a link to an empty tables/ is accepted.** The first profile then overwrites each table with its findings, and exits with 0.
- **A key may contain an optional key.** `(vat, name) is a key` is listed and drafted beside `(vat) is unique where present`. This is the open question in NOTES.md.
- **A true key may be left out of the draft.** If one order in 200 has a second line, `(order, line)` is "perhaps by chance". The draft has only the false `# lines: (order) is a key`.
- **Some plain names aren't matched.** `customer_id` only "fits" `public.customers(id)`, unless its values make that likely, so the draft leaves it out. So does `Élève_id` with `élèves`, though `Eleve_id` refers to `eleves`.
- **A dump that writes a missing value as `NULL` or `\N`** is imported with those as texts, and no warning. Its optional keys are then missed.
- **An import waits for a check that's still reading its list.** So `(keyscan import db t t.csv >&2; cat rules.txt) | keyscan check db` hangs, with no message, if the check gets there first.

## 2027-01-08, of 7c069fc

A second review of the same code, which looked where the first didn't. Three more bugs: one of speed, and two small ones in which references count as likely. I found no false rule, wrong count, lost table or panic.

### What I tried
- About 19,000 reports on random small databases, while tables were replaced, put back and dropped, and `--tolerance` and `--max-columns` went up and down. Keys, dependencies, references, near misses and every offending row matched a separate model, which didn't judge the order of rules or which references are likely. Every export matched its dump.
- 40 million rows, a column of 4.4 GB, a cell of 3 million lines, and 1,500 tables with a limit of 32 open files.
- Databases that three earlier versions had made and profiled. Their reports matched fresh ones.
- Six loops of import, profile, report, drop and rules at once. SIGINT, SIGTERM and SIGHUP during an import and a profile, and a write that fails part way. Input, output and a lock that each stalled for over 5 minutes.
- Options before DB, odd paths, paths that aren't UTF-8, and named pipes.
- Changing one thing in a large table to compare times: a repeated row, the rows' order, and how sparse it is.

### Bugs, worst first

**1. One repeated row takes a profile from 15 s to over 6 minutes.** This table has an id and 40 columns of readings or amounts:

    python3 -c '
    import random
    print("id", *(f"c{i}" for i in range(40)), sep=",")
    for row in range(500_000): print(row, *(random.randrange(10**7) for _ in range(40)), sep=",")
    ' > t.csv
    keyscan import clean t t.csv && keyscan profile clean
    (cat t.csv; tail -1 t.csv) | keyscan import db t && keyscan profile db

The second profile should take about as long as the first. By their own counts they do the same work, 32,881 rules scanned, and a row that was entered twice is just what near misses are for. The first took 15 s, and the second 372 s.

**2. A capital with an accent cuts a word in two, so a chance reference is drafted.**

    (echo id; seq 50) | keyscan import db commandes
    printf 'PRÉCOMMANDE_ID\n1\n2\n' | keyscan import db paiements
    keyscan profile db && keyscan rules db

The column should only "fit" `commandes(id)`, as `PRECOMMANDE_ID` and `précommande_id` do. It's NOTES.md's own case of `report_id` and `ports`. The report has it under "Likely references", and `rules` drafts `paiements: "PRÉCOMMANDE_ID" refers to commandes(id)` as a plain line.

**3. A column named `TABLE.id` isn't taken to be named after its table.** Flattened JSON has such names.

    (echo id; seq 50) | keyscan import db commandes
    printf 'commande.id\n1\n2\n' | keyscan import db paiements
    keyscan profile db && keyscan rules db

By NOTES.md the reference is likely, since the column's words are the table's name in the singular, and `id`. It is for `commande id`, and a dot does part words in `billing.commande_id`. The report has it as "perhaps by chance", and `rules` leaves it out. The same happens with `commande/id`.

### For the owner to decide
I tried each of these. The program does as README.md or NOTES.md says, or they're silent, but a user could be hurt.

- **Resuming without the options throws the work away.** After `profile db --tolerance 5` is killed, a plain `profile db` discards its findings and starts again at 1%. An unfinished report says only to run `keyscan profile`.
- **A killed profile can leave a report that counts as finished.** I profiled 1,500 tables at 1%, and killed a second profile at 5%. `report` and `rules` exited with 0, though 267 tables were still at 1%. Only the report's line under each table shows that.
- **One repeated row buries the report.** In bug 1 it grows from 784 lines to 32,026, of which 30,460 are dependencies "perhaps by chance". The draft leaves those out.
- **Samples can stop helping.** With 500,000 rows and 41 columns, of which 20 are empty in the older half, a profile took 190 s, and 35 s with the rows reversed. With 300,000 rows and 40 columns that each have a value in 2% of rows, it took 250 s, and 2.5 s at 0.5%.
- **A dump that quotes every cell has no missing values.** Each `""` is an empty text, so a `customer_id` that's blank in half its rows loses its reference, and a `vat` its optional key, with no warning.
- **A forgotten `--separator` isn't noticed.** A dump with semicolons becomes one column, and the draft has `("id;name") is a key`.
- **Unrelated counters are drafted as references unless they're named `id`.** Two tables that each number their rows in `pk` give `d: pk refers to e(pk)`. A table's own id gives `order_items: order_item_id refers to items(item_id)`.
- **Every filled column of a one-row table is a target.** If both are always `true`, `orders: paid refers to settings(active)` is drafted as a plain line.
- **A true dependency is left out of the draft if its column seldom varies.** With 5 Swiss rows in 1,000, `(country) determines currency` is "perhaps by chance". The draft has only the false `# t: currency never varies`.
