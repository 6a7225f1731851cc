# Reviews

## 2027-01-07, after named numbers (bdd4eb1)
I found no wrong answer, lost data or panic. One kind of table is slow.

**What I tried,** through a caller that added the package as a user would:
- 20,000 random tables with ranges, fractions, categories, merges, remedies and named numbers,
  against a separate model of the rules for safe, named, clear and shared codes and for the
  codebook. All agreed. The 6,675 with no named numbers answered just as they did before that
  ticket.
- The README's examples and the demo; named numbers of 15 and 16 digits and at the limits of 64
  bits; odd spellings of numbers; suspects in other alphabets; control characters in a report;
  ragged rows, no rows and no columns; and merges that swap two reasons.
- Size: 20,000 columns, 500,000 refused or colliding values, cells of 5 MB, long lists of
  categories, and thousands of reasons.

### Bug: long lists of numeric categories take minutes to export, even with five rows
- **Input.** Forty columns share a target of 240,000 categories of 11 digits, with width 11, as a
  travel survey's area codes might. I used `10_000_000_000 + (i * 7919 % 240_000) * 170_001` for
  each `i` below 240,000. A last column holds 1 to 5, with width 1. There are five rows, each with
  one reason in every cell: unknown, refused, not applicable, "skipped" and unspecified.
- **The right answer** is the same export in seconds. Planning all 41 columns one by one takes 5 s,
  checking the table takes 7 s, and exporting it with a number named for each reason takes 9 s.
- **What it did.** `export` took 123 s. With three reasons it took 75 s. With five reasons, 40
  columns of 85,000 categories took 36 s, and 25 columns of 14,000 took 2.5 s. So only very long
  lists suffer.

### For the owner to decide
The documents allow each of these, but a user could be hurt. The sources have `DK`, `REF` and `NA`.
1. **A number that I named can mean another reason next month, with no warning.** The target holds 0
   to 7, with width 1, and I name 9 for unknown. `DK`, `REF` is written as `9`, `8`. Next month,
   `NA`, `REF` is written as `9`, `8` too. Each codebook is right, but stacked files would read not
   applicable as unknown, and stacking is why numbers are named. Should that warn, or be a loss?
2. **A column that passes over my numbers drifts as before, with no warning.** The target holds 1 to
   5, with width 1, and I name -1 for unknown and -2 for refused. Refused is `8` in a month with a
   `DK`, and `9` in a month without. Naming 9 for both reasons does the same. These are the two open
   questions in NOTES.md.
3. **An ordinary table can get 0 as its code for unknown.** Beside a rating from 1 to 5 (width 1), a
   weight from 30 to 250 (width 3) or a year from 1900 to 2025 (width 4) gives both columns `0`, `6`
   and `7` for the three reasons, though 9, 8 and 7 are safe in both. Beside a price from 1 to
   999999 (width 7), unknown is `0` in both. Those codes are safe and the codebook gives them, but a
   price of 0 or a rating of 6 looks real. Should a shared code prefer nines, and take 0 last?
4. **A spreadsheet can still turn a real value into a code.** A target with the category `09` and
   the code `9` writes both. A target whose code is `9999999999999999` writes a real
   `10000000000000000`, which is the same float. Should the check flag these?
5. **A successful export doesn't mention its suspects.** An undeclared `999` goes into a target of 0
   to 9999 as a real value, and only a separate `check` flags it. The README's examples for tables
   call `export` alone. Should the export carry them too?

Also slow, on tables that few would have: 200 columns with 100 different reasons each took 59 s, and
20,000 columns that each declare a different code took 27 s.
