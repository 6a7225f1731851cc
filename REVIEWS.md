# Reviews

## 2027-01-07, after named numbers (bdd4eb1)
I found no wrong answer, lost data or panic. One kind of table is slow.

**What I tried,** through a caller that added the package as a user would:
- 20,000 random tables with ranges, fractions, categories, merges, remedies and named numbers,
  against a separate model of the rules for safe, named, clear and shared codes and for the
  codebook. All agreed. The 6,675 with no named numbers answered just as they did before that
  ticket.
- The README's examples and the demo; named numbers of 15 and 16 digits and at the limits of 64
  bits; odd spellings of numbers; suspects in other alphabets; control characters in a report;
  ragged rows, no rows and no columns; and merges that swap two reasons.
- Size: 20,000 columns, 500,000 refused or colliding values, cells of 5 MB, long lists of
  categories, and thousands of reasons.

### Bug: long lists of numeric categories take minutes to export, even with five rows
- **Input.** Forty columns share a target of 240,000 categories of 11 digits, with width 11, as a
  travel survey's area codes might. I used `10_000_000_000 + (i * 7919 % 240_000) * 170_001` for
  each `i` below 240,000. A last column holds 1 to 5, with width 1. There are five rows, each with
  one reason in every cell: unknown, refused, not applicable, "skipped" and unspecified.
- **The right answer** is the same export in seconds. Planning all 41 columns one by one takes 5 s,
  checking the table takes 7 s, and exporting it with a number named for each reason takes 9 s.
- **What it did.** `export` took 123 s. With three reasons it took 75 s. With five reasons, 40
  columns of 85,000 categories took 36 s, and 25 columns of 14,000 took 2.5 s. So only very long
  lists suffer.

### For the owner to decide
The documents allow each of these, but a user could be hurt. The sources have `DK`, `REF` and `NA`.
1. **A number that I named can mean another reason next month, with no warning.** The target holds 0
   to 7, with width 1, and I name 9 for unknown. `DK`, `REF` is written as `9`, `8`. Next month,
   `NA`, `REF` is written as `9`, `8` too. Each codebook is right, but stacked files would read not
   applicable as unknown, and stacking is why numbers are named. Should that warn, or be a loss?
2. **A column that passes over my numbers drifts as before, with no warning.** The target holds 1 to
   5, with width 1, and I name -1 for unknown and -2 for refused. Refused is `8` in a month with a
   `DK`, and `9` in a month without. Naming 9 for both reasons does the same. These are the two open
   questions in NOTES.md.
3. **An ordinary table can get 0 as its code for unknown.** Beside a rating from 1 to 5 (width 1), a
   weight from 30 to 250 (width 3) or a year from 1900 to 2025 (width 4) gives both columns `0`, `6`
   and `7` for the three reasons, though 9, 8 and 7 are safe in both. Beside a price from 1 to
   999999 (width 7), unknown is `0` in both. Those codes are safe and the codebook gives them, but a
   price of 0 or a rating of 6 looks real. Should a shared code prefer nines, and take 0 last?
4. **A spreadsheet can still turn a real value into a code.** A target with the category `09` and
   the code `9` writes both. A target whose code is `9999999999999999` writes a real
   `10000000000000000`, which is the same float. Should the check flag these?
5. **A successful export doesn't mention its suspects.** An undeclared `999` goes into a target of 0
   to 9999 as a real value, and only a separate `check` flags it. The README's examples for tables
   call `export` alone. Should the export carry them too?

Also slow, on tables that few would have: 200 columns with 100 different reasons each took 59 s, and
20,000 columns that each declare a different code took 27 s.

## 2027-01-07, a second look at the same code (2e2da5b)
I found one small bug, in flagging suspects, and no wrong export, lost data or panic. The code
hasn't changed since the review above, so its bug and its five points stand.

**What I tried,** through a caller that added the package as a user would:
- 15,000 random tables against a separate model with exact decimals, aimed at what's only tested:
  numbers with points and exponents, shortening, ranges' ends, refused declarations, each item of a
  report and their order, suspects' indexes and counts, and exporting after remedies. All agreed.
- Which values are suspected, with codes like those of real surveys, and exponents at their limits.
- One table over several files: two reports' remedies, another table's report, last month's codebook
  as this month's target, and exporting an export back again. `stet release` passes too.
- Size: 2 million rows, 5 million refused cells, 500 columns of 1,000 categories with 26 reasons,
  and 8,000 columns with a reason each. Each took under 5 s. 500 columns and 10,000 rows of free
  text took 5 s with 40 codes in each source, and 27 s with 300, which few would have.

### Bug: a German or Turkish code isn't suspected in capitals
- **Input.** The source is free text, and `weiß nicht` ("don't know") means unknown. The target is
  free text, with `DK` for unknown. The rows are `Bäcker`, `weiß nicht` and `WEISS NICHT`.
- **The right answer** is that the check suspects `WEISS NICHT`, which is the usual way to write the
  code in capitals. NOTES.md says that a word that differs from a declared code only in its case is
  suspected, in any alphabet.
- **What it did.** The check had no suspect, so that cell left as a real answer with no warning.
  `Weiß nicht` is suspected. It also missed `weiß nicht` when the code was `WEISS NICHT`, and the
  Turkish `BİLMİYORUM` and `YANIT YOK` when the codes were `bilmiyorum` and `yanıt yok`.

### For the owner to decide
The documents allow each of these, but a user could be hurt. They're numbered on from those above.

6. **Accepting a report can bring in merges that its loss never showed.** Two tables each have a
   column q whose target holds 0 to 7, with width 1. Only the first merges refused into unknown. Its
   report for `DK`, `REF`, `NA`, `SKIP` loses not applicable and "skipped". If the second table
   accepts that report, it writes refused as unknown too, and only its codebook says so. Accepting
   two files' reports for one table also undoes part of the first, so that file fails again. Should
   accepting add just the reasons that were lost?
7. **A value outside its source's valid range is flagged only if it's on the list of common codes.**
   With ages from 0 to 120, `995` isn't suspected, and goes into a wider target as an age. From 0 to
   4, `9.99` is suspected, but `9.97`, `9.98` and `999.8` aren't. From 0 to 5000, `9996` is, but
   `99996` isn't. Should every value that its own source rules out be a suspect?
8. **One missed code hides others.** In a field from 0 up that holds 1 to 5, `8` and `9` are
   suspected. Add one cell of `95` or `995`, and nothing is.
9. **A field of text misses other spellings of a code.** If its code is `95`, then `95.0` and `095`
   aren't suspected, and a target of numbers with width 2 gets `95.0` as a real `95`. Free text also
   misses `999-99-9999`, `99:99`, `9,999`, `19000101`, and `999` or `NA` after a byte order mark.
10. **A misspelled reason in `named_codes` is ignored.** I named 77 for "Skipped", the sources said
    "skipped", and it was written as `9` with no warning. Should a table flag a name that none of
    its sources or merges has?
