# Reviews

Bugs 1 to 3 below have since been fixed. So have two of the gaps: `""` now matches a blank cell, and
a byte order mark no longer makes a second id.

## 2027-01-07, at 6ef7eaa
Tried about 80 conditions, odd numbers and ids, stray quotes, files that were joined, doubled or cut
short, the options' extremes, and a million rows with `--trim`, `--by` and `--assessed`. Also ran
test/reference.py's model on about 3,000 new draws. Nothing panicked or lost a row, and the model
disagreed only in rounding. There are two bugs, both in conditions.

### Bugs
**1. Another clause changes how two columns compare, so the wrong parcels are fitted, unannounced.**

    parcel_id,living_area,lot_size,age,rooms,sale_price,land,building
    A,1420,5200,48,6,228000,90000,130000
    B,1880,6400,35,7,297500,95000,200000
    C,1150,4800,62,5,166000,110000,60000
    D,2340,8100,12,8,391000,250000,90000
    E,1610,7300,41,6,249000,100000,150000
    F,1290,6100,55,6,201500,40000,70000

Run it with `-p 1 -w 'land < building and land != "n/a" and building != "n/a"'`.
- Right: fit A, B, E and F, as `land < building` does alone, since the other two clauses pass every
  row. Or exit 2, as `land < 99000 and land != "n/a"` does. An `and` can't let in a row that one of
  its sides fails (NOTES.md, rule 6).
- Seen: exit 0, with C, D, E and F fitted, though D's 250000 isn't below 90000. A and B are "outside
  the condition". `!= ""` does the same. With only `building != "n/a"`, no row can be tested.
- Times too: a row with `sold` 2026-03-02T09:00:00Z and `recorded` 2026-03-02T15:00:00Z passes
  `recorded > sold`, and passes `recorded >= 2026-01-01`, but is "outside" the two joined by `and`.

**2. A long list of ids takes minutes on a large file.** Give a million rows the ids 1000001 to
2000000, and leave out 5,000 known bad sales, as a script would:
`-p 1 -w "parcel_id not in ($(seq -s, 1000200 200 2000000))"`.
- Right: seconds, as README.md promises for a million parcels. With no condition it takes 1.8 s.
- Seen: the right counts after 230 s. On a like file, 900 numbers took 40 s, and 5,000 texts 47 s.

### For the owner to decide
- **A group of any size fails if just under half of its sales are $1.** With 51 sound sales and 50
  transfers, `-p 0.1 --trim 1.5` is refused, and with `--by` all 101 have "too few sales". With
  `--trim 2`, sound parcels are predicted from one sale (399,008 for one sold at 233,469), and a
  warning says that they can't be flagged. README.md and NOTES.md say that this takes a tiny group.
- **If most sales are $1, they become the model.** With 50 sound sales and 51 transfers, the intercept
  is 1, and every sound sale is flagged. That follows the ticket, but no warning names the cause.
- **A wild sale hides its parcel's sound one.** With a $1 row above a $291,000 row of the same id,
  `--trim 2` flags the $1 and excludes the real sale as "already in the fit", though neither is used.
- **Two columns that aren't plain numbers or dates compare as texts,** with no warning. So
  `built < sale` passes 12/1/2026 against 2/1/2025, and fails 9/1/2025 against 11/30/2025.
- **`""` never matches a blank cell.** On examples/roll.csv every `sale_type` is blank, yet
  `sale_type != ""` passes every row, and `sale_type = ""` none.
- **A later header with fewer than three known names isn't refused.** After
  `PIN,lot,sqft,age,rooms,price`, rows were fitted with lot and area swapped, and one was flagged.
  The only sign is one excluded row. README.md says that a later header that differs is refused.
- **A file cut off in its last price** is fitted with 291 for 291000, as NOTES.md says.
- **Identical sales may be flagged out of file order,** even without `--trim`, despite rule 3. Put a
  copy of E-106 with a new id on line 3 of examples/sales.csv, and `-p 1 -t 2` lists line 8 first.
- **One long first cell widens every excluded row.** With about 900,000 rows excluded, a disclaimer
  of 580 characters at the end made a 556 MB report. With a million, a tail of 4 KB of zero bytes
  made one of 4 GB, and took 8 GB of memory. Without them it's under 50 MB.

## 2027-01-07, at f9d808b
A second look, at what the review above left. Tried 2,000 drawn conditions on texts, patterns, dates
and yes-or-no cells against a separate model, as `--where` and as `--sales`, and about 130 by hand.
Also tried pipes, links, a full disk, other encodings and separators, a shuffled roll of 60,000 with
`--by` against `--where`, and a million rows that were wide, quoted, tied or in tiny groups. Nothing
panicked or took over 8 s. There's one new bug, a small one. The two above are still open, as no
code has changed.

### Bugs
**3. `contains` and `starts_with` between two columns drop each row where a cell is all digits.**

    parcel_id,living_area,lot_size,age,rooms,sale_price,zip,mail_address
    A,1420,5200,48,6,228000,02134,12 Elm St 02134
    B,1880,6400,35,7,297500,02134,14 Elm St 02134
    C,1150,4800,62,5,166000,02135,9 Bay Rd 33101
    D,2340,8100,12,8,391000,02135-1200,3 Oak St 02135-1200
    E,1610,7300,41,6,249000,02135-1200,5 Oak St 02135-1200

Run it with `-p 1 -w 'mail_address contains zip'`, to keep the owners who live nearby.
- Right: fit A, B, D and E, with C outside the condition. Only texts can contain one another, and
  every cell here can be read as one. `mail_address contains "02134"` does find A and B.
- Seen: exit 0, with only D and E fitted. A, B and C are excluded as "can't test the condition on
  mail_address, zip", though neither cell is missing or invalid (SPEC.md, and NOTES.md's rule 2).
  `not contains` fits no row, where it should pass C. `starts_with` can't test 1234 against 12.

### For the owner to decide
- **Small groups flag many sound parcels, with no warning.** In 1,000 groups of 7 sales with only
  normal noise, `-p 0` flagged 20% of the parcels, and `-p 0.1` 9%. With 10 sales it's 4%, and with
  30 it's 0.6%. The threshold is the same however few sales measure the spread.
- **Two identical sales make a group's model look exact.** Add to examples/roll.csv a group with two
  like units sold at 200000, and a third that's unsold and assessed at 200100. README.md's run then
  lists that $100 first, at 408.25, above R-8's $192,257. The only warning is about the two sales.
- **An id that's written two ways hides an outlier.** Repeat E-106's row in examples/sales.csv as
  `e-106`, or with a byte order mark before it, which doesn't show. With `-p 0.1`, each row helps to
  predict the other, -16.05 becomes -2.67, and nothing is flagged. Ids are compared exactly.
- **An id such as `N/A` counts as one parcel.** All but the first such row are "already in the fit".
- **A row of totals is fitted as a parcel, even with `--trim`,** since its rate is ordinary. Add
  `TOTAL,,,29010,101000,477,106,4048000` to examples/sales.csv, and `-p 0.1 --trim 1.5` no longer
  flags R-204, nor the total. Typing 1964 for E-103's age also hides R-204, but E-103 is flagged.
- **An assessed value on a parcel's other row is ignored.** In examples/roll.csv, move E-5's 342000
  to an unsold row of the same id, as when a roll is joined to its sales. E-5 is no longer flagged.
  A warning counts one parcel with no usable assessed value, though the file has one for it.
- **Two columns of ids are compared as numbers where they can be.** `parcel_id != parent_id` can't
  test 1002A against 1002, and takes 12.10 and 12.1 for the same parcel.
- **A number in quotes is put in order as a text,** as NOTES.md says, with no warning. On
  examples/sales.csv, `sale_price < "90000"` fits all 14 sales, though the cheapest is 166000.
- **A time with no offset isn't a date.** `sale_date >= 2026-01-01` excludes a row with
  `2026-03-01 10:00:00`, as databases often write it, though only its day is needed.
- **Columns that nothing reads still take memory.** A million rows with 66 short columns (180 MB)
  took 3.3 GB and 8 s, against README.md's 750 MB and 2 or 3 s.
