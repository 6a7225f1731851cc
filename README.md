# missing
Datasets hide absent values behind blanks, negative numbers and strings of nines, and each has its
own codes for "unknown" or "refused". This package moves a table from one set of codes to another
without mixing up a real value and an absent one. It chooses safe codes for the new file, tells you
beforehand what would be lost, and flags values that look like codes you haven't declared. It works
on rows of text, and leaves reading and writing the files to you.

## Exporting a table
In an empty folder, run `stet new . tool empty` and then `stet add DIR data/missing`, where DIR is
this package's folder. Save this program as src/main.stet, and run it with `stet run`.

```stet
import data/missing { Column, Convention, Table }

fn main() {
  // A column's source says how it's coded now, and its target says what the new file can hold.
  source = Convention.numbers(codes: [("DK", :unknown), ("REF", :refused)])
  survey = Table.new([
    Column { name: "age", source, target: Convention.numbers("0", "120", width: 3) },
    Column { name: "rating", source, target: Convention.numbers("1", "5", width: 1) },
  ])

  rows: List<List<Text>> = [["42", "DK"], ["REF", "4"], ["99", "REF"]]

  // Check first, since a successful export doesn't give its suspects.
  report = survey.check(rows)
  Console.print("{report}")
  if report.obstacle_count() > 0 { return }

  exported = survey.export(rows)
  for row in exported.rows { Console.print(row.join(",")) }
  Console.print("{exported.codebook}")
}
```

It prints the report, the new rows and the codebook:

```text
age: suspected, but no obstacle: "99" is a string of nines (1 cell)
42,9
999,4
99,8
age: refused is written as "999" (1 cell)
rating: unknown is written as "9" (1 cell)
rating: refused is written as "8" (1 cell)
```

The 99 is a *suspect*. It looks like a code, but it stays a real age unless you declare it in the
source. The rating's codes are 9 and 8, since they fit its width and aren't ratings. Those are valid
ages, so the age gets 999.

These are the calls on a table:
- `Table.new(columns, named_codes)` declares the columns in order, and refuses a repeated name. Each
  column has a `name`, a `source`, a `target` and any `merges`. You can leave out `named_codes`.
- `survey.check(rows)` gives a `Report` of every *obstacle*, which is anything that stops an export.
  The rows have no header.
- `survey.accept_remedies(report)` gives up the reasons that the report shows as lost.
- `survey.export(rows)` gives the new `rows` and a `codebook`, or fails with the report.

Before you rely on the result, read the [limits](#limits) and [what's proved](#whats-proved).

## Declaring a source or a target
A `Convention` says which real values a field can hold, and which codes stand for an absence.
- `Convention.numbers(low, high, width, codes, new_codes)` declares a field of numbers, and every
  argument is optional. The code 999 also matches `999.0`, `0999` and `9.99e2`.
- `Convention.categories(valid, width, codes, new_codes)` declares a field whose values come from a
  list.
- `Convention.free_text(width, codes)` declares a field in which any text may be real.
- `field.declare(code, reason)` adds a code. A blank is the code `""`.
- `field.declare_range(reason, low, high)` adds a range of codes, as in
  `field.declare_range(:unknown, high: "-1")`.

A reason is `:unknown`, `:refused`, `:not_applicable`, `:other("your own")`, or `:unspecified` for
an absence that doesn't say why. To write one reason as another, give its column a merge, as in
`merges: Map.of_pairs([(:refused, :unknown)])`.

Spaces around a cell are ignored, and case matters. A word that differs from a code only in its case
is suspected. For suspicion alone, ß counts as ss, and i, ı, I and İ count as one letter. Other
accents still tell words apart, so `NAO SEI` isn't suspected when the code is `não sei`.

## Reading a report
A report's `bad_rows` have too few or too many cells. Each is an obstacle, and is otherwise ignored.
Each of its `columns` has these fields:
- `reason_counts` says how many cells have each reason.
- `loss` is set if the target has too few codes for those reasons, and names the ones that it can't
  keep.
- `bad_values` lists the other obstacles, by first row. A `:refusal` is one spelling of a real value
  that the target refuses, with its problem and its count. A `:collision` is a group of real values
  that differ in the source but are one value in the target, such as the categories `01` and `1` as
  numbers.
- `suspects` lists the real values that look like codes, each with a clue, a count and its first
  index. They're no obstacle.

**To get past a loss,** widen the target, add merges of your own, or declare the table as a `var`
and call `survey.accept_remedies(report)`. Whatever a column would have written as a lost reason
then becomes unspecified. A loss with no remedy changes nothing. The report may be another file's or
another table's.

**A real value is refused** if it's one of the target's codes, isn't valid there, or is too wide.
Otherwise it's written exactly as it was read, unless it only fits without its padding, as a plain
number, such as 42 for +042.0, or without the zero before its point, such as -.5 for -0.5.

Free text whose code is 999 also refuses a real `999.0` or `0999` with `:is_a_code`, since a
spreadsheet would make it the code. It still reads them as real values. A listed category, such as
`09` beside the code 9, is written.

## How codes are chosen
A reason gets the target's own code if there is one. That's its first single code, or else a whole
number from one of its ranges, or else a range's end, such as 9.99 for 9.97 to 9.99.

Otherwise it gets a *new code*, which is always a whole number, and never a blank or a fraction. A
number is *safe* as a new code if it fits the width, lies outside the valid range, isn't in use in
that field and has at most 15 digits. The first choice is a series such as 999, 998, 997, then one
such as -9, -8, -7, and then any number that's left. A target's `new_codes: :unsigned` rules out
negative numbers, and `:forbidden` rules out all.

New codes agree across a table where they can. Reasons are settled after merges, in the order
unknown, refused, not applicable, your own by name, and unspecified, and columns are settled from
left to right. A number is *clear* for a reason if no column reads it as another reason, and you
haven't named it for another.
- A number that you named for the reason comes first. The rest is for columns that don't get one.
- If a clear number is safe in every column that needs one, they all get the same. Otherwise each
  gets a clear number that's safe there.
- A number that's already some column's single code for the reason comes before a fresh one.
- A 0 looks like a real value, so a column takes it only if no other number is safe and clear. Where
  only 0 could be shared, each column gets its own code. A 0 that you named for the reason, or that
  a target declares for it, is still preferred.
- A column with no clear number left takes any that's safe there, so sharing never causes a loss.

[NOTES.md](NOTES.md) has the finer rules.

### Naming a number for a reason
To keep a reason's code the same in every file, name its number once for the table.

```stet
import data/missing { Column, Convention, Table }

fn main() {
  source = Convention.numbers(codes: [("DK", :unknown), ("REF", :refused)])
  survey = Table.new(
    [
      Column { name: "wide", source, target: Convention.numbers("1", "5", width: 2) },
      Column { name: "narrow", source, target: Convention.numbers("1", "5", width: 1) },
    ],
    named_codes: Map.of_pairs([(:unknown, -1), (:refused, -2)]),
  )

  exported = survey.export([["DK", "3"], ["REF", "REF"]])
  for row in exported.rows { Console.print(row.join(",")) }
  for warning in exported.codebook.warnings { Console.print("warning: {warning}") }
}
```

```text
-1,3
-2,9
warning: refused is written as "9" in narrow, though -2 was named for it
```

- Your number is the first choice in each column that needs a new code for the reason, after merges.
  A target that has its own code for the reason still writes that.
- A column passes over a number that isn't safe there, or that its `new_codes` rules out. That's why
  -2 isn't written in a width of 1. The column gets a code as usual, and the codebook warns you.
- Other reasons avoid your number even if its reason doesn't occur. A column with no clear number
  left may still take it, and the codebook warns you.
- Your numbers stay with the table when you accept remedies.

## Reading a codebook
Each of a codebook's `columns` has the `convention` that reads the new file. Each column also has an
entry for each reason that occurs in it, with its `code`, the reason that it `reads_as`, and its
`count` of cells.

The codebook's `warnings` are about new codes. None is an obstacle, but read them before you stack
this file with others. Each has the `code`, its `meanings`, which are reasons with their columns,
and one of these as its `cause`:
- `:read_differently` means that another column reads the code as a different reason.
- `:named_for_others(reasons)` means that you named this number only for these other reasons.
- `:passed_over(number)` means that you named this other number for its reason, after merges.

## Converting a single column
You can also take each step yourself, for one column.

```stet
import data/missing { Convention, Plan }

fn main() {
  column: List<Text> = ["042", "999", "N/A", "99"]
  source = Convention.numbers("0", "120", codes: [("999", :unknown), ("N/A", :not_applicable)])
  for suspect in source.suspects(column) { Console.print("{suspect}") }

  cells = source.read_all(column)  // Each is :value(text) or :absent(reason).
  plan = Plan.new(Convention.numbers("0", "99", width: 2), missing.reasons_in(cells))
  Console.print(plan.write_all(cells).join(" "))
  for reason, code in plan.codes { Console.print("{reason} is written as {code}") }
}
```

```text
"99" is a string of nines (1 cell)
42 -9 -8 99
unknown is written as -9
not applicable is written as -8
```

- `field.read(text)` and `field.read_all(column)` separate real values from reasons.
- `Plan.new(target, reasons, merges)` settles every code before anything is written. Give it
  `missing.reasons_in(cells)`, or `source.reasons()` to get the same codes for every file.
- If there are too few codes, `Plan.new` fails with a `Loss`. To accept that, pass the loss's
  `remedy` as `merges`, which writes its `reasons` as unspecified.
- `plan.write(cell)` and `plan.write_all(cells)` fail on a real value that the target refuses.
- `plan.codes` gives the code that each reason is written as, and `plan.convention` reads the
  result. After a merge, a code means the reason that was kept.

[demo/main.stet](demo/main.stet) converts the columns of a CSV file this way, and handles a loss.

## Limits
**Suspicion is a guess,** so it can miss a code or flag a real value.
- A value outside its source's range may go unsuspected, as an age of 995 does.
- In an open range, one missed code such as 95 hides the suspects 8 and 9.
- Free text whose code is 95 doesn't suspect 95.0.
- A successful export doesn't give its suspects, so call `check` to see them.

**You may not get the codes that you expect.**
- New codes depend on which reasons occur, so refused can be 8 one month and 9 the next, unless you
  name a number that's safe in its column.
- A number that's named for a misspelled reason is never written for the reason that you meant, and
  nothing says so.
- No new code is chosen for free text, or for numbers with no range, since any might be real.
  Declare codes in such a target yourself.

**Different values or codes can still be merged,** and no loss is reported.
- A spreadsheet may merge two values, or a value and a code, such as the categories `9` and `09`, or
  two numbers of over 15 digits.
- A field of text may have both `9` and `09` as codes, for two reasons. They're written as declared,
  and a spreadsheet would merge them into one code.
- A cell doesn't remember whether its source held numbers or text. So a plan for a single column of
  numbers treats `01` and `1` as one value, even if they were two categories. Such a column needs a
  target of categories or free text. A table knows the source, and does report this.

**Large tables take seconds.** Exporting 500 columns and 10,000 rows takes about 3 seconds. So does
exporting a few rows to 40 columns that each have 240,000 numeric categories. A table with many
thousands of different reasons can take much longer.

## What's proved
The compiler proves the rules in this section for every input. Planning and writing never panic, and
nor does a table's export if its check finds no obstacle. For declaring, reading and checking, the
rules hold whenever the call doesn't panic.

The proofs are about how this package reads what's written, and not how a spreadsheet does. They
rely on its own way of reading and comparing numbers, which is proved right only for whole numbers
in plain digits.

**Declaring and reading**
- A field keeps the valid range or categories, the width, the codes and the `new_codes` that it was
  given, and later declarations change only its codes. A new field or a single code is refused
  exactly when the ends make no range, or a code is too wide or is declared with two reasons.
- A range of codes is refused exactly when the field isn't one of numbers, its ends make no range,
  or it shares a number with another reason's range.
- A cell is read as absent exactly when it matches a declared code or lies in a declared range.
  Any other cell keeps its exact text.
- `field.reasons()` has every reason that `read` can give, each once, and none that wasn't declared.
  `reasons_in` has just the reasons that occur, each once, in this order: unknown, refused, not
  applicable, your own by name, and unspecified.
- Every suspect is a cell that's read as a real value. Suspects are listed once each, in the
  column's order, and a count covers all the equal cells from the suspect's index on.

**Planning**
- A reason gets the target's own code if there is one. In a range of codes, that's a whole number
  that fits and has at most 15 digits, or else an end that fits and isn't another reason's code.
- A new code is safe: it fits the width, lies outside the valid range, isn't in use in that field,
  has at most 15 digits and obeys `new_codes`. In a field of text, 9 counts as in use if a category
  or a code is another spelling of it, such as 09.
- A plan succeeds whenever there's a different safe number for each reason that needs a new code.
- Each reason reads back as itself, or as what you merged it into. So two reasons never share a
  code unless you asked for that.
- A loss names only reasons that you asked to write and that the target has no code for. It has a
  remedy exactly when the target has a code for unspecified or room for one. The remedy writes those
  reasons as unspecified, and changes no others.

**Writing**
- A real value is never written as a code for absence, and an absence is never written as a real
  value. All that's written fits the width.
- Free text refuses a value as a code exactly when it is one, or spells the same number as one.
- Any other valid value that isn't a code is written unchanged if it fits, and is always written if
  it fits without its padding. One that's shortened is the same value, as the target compares them.
- A column is refused only if one of its cells is, and the first such cell is reported.

**Tables**
- A new table keeps the columns and the named numbers that it was given, and is refused exactly when
  a column's name is repeated.
- A check finds no obstacle exactly when all of these hold:
  - Every row has a cell for each column.
  - Each column, planned alone for the reasons in it, has no loss and refuses no real value.
  - No two real values that differ in a column's source are one value in its target.
- An export succeeds exactly when its check finds no obstacle, and otherwise fails with that report.
  So sharing codes never causes a loss, and nor does naming a number.
- The rows keep their order and their shape, and every cell fits its width. By the codebook's
  convention, an absence reads back as its reason, or as the one that you merged it into.
- A real value is valid in its target, and reads back as the same value, as that target compares
  them. It's written unchanged if it fits.
- A reason gets its target's own code if there is one, and otherwise a number that's safe there.
- A number that you named for just one reason is written in every column that needs a new code for
  that reason, after merges, if it's safe there. A column that doesn't need it for that reason may
  still use it for another.
- A new code has a warning if it isn't the number that you named for its reason, after merges, or if
  you named it only for other reasons. The warning gives the code, the reason, the column and what
  you named.
- A column's entries in the codebook are for just the reasons that occur in it, and each gives the
  code that its reason's cells were written as.
- Two real values that differ in a column's source never leave as one value.
- Accepting any report makes unspecified just what a column would have written as a reason that the
  report shows as lost there, with a remedy. The other reasons, the rest of each column and the
  named numbers stay as they were. So two reasons are written alike only if the column's own merges
  say so, or each was shown as lost or was unspecified already.

## What's only tested
These are tested, mostly against slow models, but aren't proved.
- A number with a point or an exponent is read rightly, two fractions are compared rightly, and
  other texts aren't taken for numbers.
- A refusal has the right details.
- A loss names the last reasons, and no more than it has to, and a plan with its remedy succeeds.
- Codes are preferred in the order above, with 0 last, and a range's end has the right spelling.
- A number or an end is written if it fits only in its plain form, with or without the zero before
  its point.
- A table's report lists the right items. The proofs say only whether there's an obstacle.
- Accepting a table's own report ends each loss that has a remedy.
- New codes agree across a table, and are clear where they can be, so other reasons avoid a named
  number.
- A number that's named for two reasons goes to the earlier.
- A codebook has the right column names, and each entry has the right `reads_as` and `count`.
- A codebook warns of the new codes that columns read differently, and has no needless warnings.
- A codebook's conventions have no new code that wasn't written.
- Reports and codebooks are printed as shown.
- The right values are suspected, and a suspect's index is that of its first cell.

To check all of this yourself, run `stet prove --thorough` and then `stet test --thorough --scripts`
in this folder.
