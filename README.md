# missing
Datasets hide absent values behind blanks, negative numbers and strings of nines. This package reads
such codes as typed reasons for absence, chooses safe codes when you write to another convention,
and flags undeclared values that look like codes. It works on a column of text or on a whole table,
and leaves the files to you.

Add it with `stet add DIR data/missing`, where DIR is this folder.

```stet
import data/missing { Convention, Plan }

fn main() {
  column: List<Text> = ["042", "999", "N/A", "99"]
  source = Convention.numbers("0", "120", codes: [("999", :unknown), ("N/A", :not_applicable)])

  // Prints: "99" is a string of nines (1 cell). It stays a real value.
  for suspect in source.suspects(column) { Console.print("{suspect}") }

  cells = source.read_all(column)  // Each is :value(text) or :absent(reason).

  // This fails with a Loss if the target can't keep the reasons apart.
  plan = Plan.new(Convention.numbers("0", "99", width: 2), missing.reasons_in(cells))

  Console.print(plan.write_all(cells).join(" "))  // Prints: 42 -9 -8 99
  for reason, code in plan.codes { Console.print("{reason} is written as {code}") }
}
```

[demo/main.stet](demo/main.stet) converts the columns of a CSV file, and handles a loss.

## Declaring a field
| Call | What it does |
|-|-|
| `Convention.numbers(low, high, width, codes, new_codes)` | Declares a field of numbers. The code 999 also matches `999.0`, `0999` and `9.99e2`. Every argument is optional. |
| `Convention.categories(valid, width, codes, new_codes)` | Declares a field whose values come from a list. |
| `Convention.free_text(width, codes)` | Declares a field in which any text may be real. |
| `field.declare(code, reason)` | Adds a code. A blank is `""`. |
| `field.declare_range(reason, low, high)` | Adds a range of codes, as in `field.declare_range(:unknown, high: "-1")`. |
| `field.read(text)`, `field.read_all(column)` | Separates real values from reasons. |
| `field.suspects(column)` | Lists the real values that look like codes, each with a clue, a count and its first index. |

A reason is `:unknown`, `:refused`, `:not_applicable`, `:other("your own")`, or `:unspecified` for
an absence that doesn't say why. Spaces around a cell are ignored, and case matters.

A word that differs from a code only in its case is suspected. For suspicion alone, ß counts as ss,
and i, ı, I and İ as one letter. Other accents still tell words apart, so `NAO SEI` isn't suspected
when the code is `não sei`.

**A warning.** A field of text may have both `9` and `09` as codes, for two reasons, and they're
written as declared. A spreadsheet would merge them into one code, and no loss is reported.

## Exporting
`Plan.new(target, reasons)` settles every code before anything is written. Give it
`missing.reasons_in(cells)`, or `source.reasons()` to get the same codes for every file.

- **The target's own codes.** A reason gets its first single code, or else a whole number from one
  of its ranges, or else a range's end, such as 9.99 for 9.97 to 9.99.
- **New codes.** A reason that has none of those gets a whole number that fits the width and lies
  outside the valid range: 999, 998, 997, or else -9, -8, -7, or else any that's left, with 0 last.
  `new_codes: :unsigned` rules out negative ones, and `:forbidden` rules out all. No code is chosen
  for free text, or for numbers with no range, since any might be real.
- **The codebook.** `plan.codes` gives the code that each reason is written as, and
  `plan.convention` reads the result. After a merge, a code means the reason that was kept.
- **Losses.** If there are too few codes, `Plan.new` fails with a `Loss`, whose `reasons` are the
  ones that can't be kept. To accept that, pass its `remedy` as `merges`, which writes them as
  unspecified. Or choose for yourself, as in `merges: Map.of_pairs([(:refused, :unknown)])`.
- **Real values.** `plan.write(cell)` and `plan.write_all(cells)` fail on a value that is one of the
  target's codes, isn't valid there, or is too wide. A value is written exactly as it was read,
  unless it only fits without its padding, as a plain number, such as 42 for +042.0, or without the
  zero before its point, such as -.5 for -0.5.
- **Other spellings of a code.** Free text whose code is 999 also refuses a real `999.0` or `0999`
  with `:is_a_code`, since a spreadsheet would make it the code. It still reads them as real values.
  A listed category, such as `09` beside the code 9, is written.

**A limit.** A cell doesn't remember whether its source held numbers or text. A plan for a field of
numbers treats `01` and `1` as one value, even if they were two categories, and no loss is reported.
Such a column needs a target of categories or free text. A table knows the source, and reports this.

## Exporting a whole table
```stet
import data/missing { Column, Convention, Table }

fn main() {
  source = Convention.numbers(codes: [("DK", :unknown), ("REF", :refused)])
  rating = Convention.numbers("1", "5", width: 1)
  survey = Table.new([
    Column { name: "q1", source, target: rating },
    Column { name: "q2", source, target: rating },
  ])

  rows: List<List<Text>> = [["DK", "3"], ["REF", "REF"], ["4", "REF"]]
  exported = survey.export(rows) catch report {
    Console.print("{report}")  // It has a line for each obstacle and each suspect.
    return
  }

  for row in exported.rows { Console.print(row.join(",")) }  // Prints 9,3 and 8,8 and 4,8.

  // The first line is: q1: unknown is written as "9" (1 cell)
  Console.print("{exported.codebook}")
}
```

| Call | What it does |
|-|-|
| `Table.new(columns, named_codes)` | Declares the columns in order. Each has a `name`, a `source`, a `target` and any `merges`. A repeated name is refused. `named_codes` is optional, and is described below. |
| `survey.check(rows)` | Gives a `Report`, whose `obstacle_count()` is 0 if the rows can be exported. The rows have no header. |
| `survey.accept_remedies(report)` | Gives up just the reasons that the report shows as lost: whatever a column would write as one of those becomes unspecified. A loss with no remedy changes nothing. The report may be another file's or another table's. `survey` has to be a `var`. |
| `survey.export(rows)` | Gives the `rows` and a `codebook`, or fails with the report. Use `check` to see the suspects of rows that can be exported. |

**The report** has the `bad_rows`, which have too few or too many cells and are otherwise ignored.
Then each of its `columns` has:
- Its `reason_counts`, and the `loss` that it would have alone for those reasons.
- Its `bad_values`, by first row. A `:refusal` is one spelling of a real value that the target
  refuses, with its problem and its count. A `:collision` is a group of real values that differ in
  the source but are one value in the target, such as the categories `01` and `1` as numbers.
- Its `suspects`, which are no obstacle.

**New codes** agree across the table where they can. Reasons are settled after merges, in the order
of `reasons_in`, and columns from left to right. A number is *clear* for a reason if no column reads
it as another reason, and you haven't named it for another.
- A number that you named for the reason comes first. The rest is for columns that don't get one.
- If a clear number is safe in every column that needs one, they all get the same. Otherwise each
  gets a clear number that's safe there.
- A number that's already some column's single code for the reason comes before a fresh one.
- A 0 looks like a real value, so a column takes it only if no other number is safe and clear. Where
  only 0 could be shared, each column gets its own code. A 0 that you named for the reason, or that
  a target declares for it, is still preferred.
- A column with no clear number left takes any that's safe there, so sharing never causes a loss.

**The codebook** has `columns`, each with the `convention` that reads the result, and an entry for
each reason that occurs: its `code`, the reason that it `reads_as`, and its `count` of cells. Its
`warnings` are about new codes, and none is an obstacle. Each has the `code`, its `meanings`, which
are reasons with their columns, and a `cause`:
- `:read_differently`: another column reads the code as a different reason.
- `:named_for_others(reasons)`: it's a number that you named only for these other reasons.
- `:passed_over(number)`: you named this other number for its reason, after merges.

Exporting 500 columns and 10,000 rows takes about 3 seconds. So does exporting a few rows to 40
columns that each have 240,000 numeric categories.

### Naming a number for a reason
New codes depend on which reasons occur, so refused can be 8 one month and 9 the next. To keep a
reason's code the same in every file, name its number once for the table.

```stet
import data/missing { Column, Convention, Table }

fn main() {
  source = Convention.numbers(codes: [("DK", :unknown), ("REF", :refused)])
  rating = Convention.numbers("1", "5", width: 2)
  survey = Table.new(
    [Column { name: "q1", source, target: rating }, Column { name: "q2", source, target: rating }],
    named_codes: Map.of_pairs([(:unknown, -1), (:refused, -2), (:other("skipped"), 77)]),
  )

  exported = survey.export([["DK", "3"], ["REF", "REF"], ["4", "REF"]])
  for row in exported.rows { Console.print(row.join(",")) }  // Prints -1,3 and -2,-2 and 4,-2.

  // There are none here. Read any before you stack this file with others.
  for warning in exported.codebook.warnings { Console.print("warning: {warning}") }
}
```

- Your number is the first choice in each column that needs a new code for the reason, after merges.
  A target that has its own code for the reason still writes that.
- **A column passes over a number that isn't safe there:** one that's too wide, is valid, is already
  a code, is ruled out by `new_codes` or has more than 15 digits. So -1 is never written in a width
  of 1. That column gets a code as usual, which can change from file to file, so the codebook warns
  you.
- Other reasons avoid your number even if its reason doesn't occur. A column with no clear number
  left may still take it, and the codebook warns you.
- Naming one number for two reasons doesn't merge them. In a column that needs both, the earlier
  reason gets it, and the later has a warning. Use `merges` to write them alike.
- Your numbers stay with the table when you accept remedies.

## What's proved
Planning and writing never panic, and nor does a table's export if its check finds no obstacle. For
declaring, reading and checking, the rules below hold whenever the call doesn't panic.

**Declaring and reading**
- A field keeps the valid range or categories, the width, the codes and the `new_codes` that it was
  given, and later declarations change only its codes. A new field or a single code is refused
  exactly when the ends make no range, or a code is too wide or is declared with two reasons.
- A range of codes is refused exactly when the field isn't one of numbers, its ends make no range,
  or it shares a number with another reason's range.
- A cell is read as absent exactly when it matches a declared code or lies in a declared range.
  Any other cell keeps its exact text.
- `field.reasons()` has every reason that `read` can give, each once, and none that wasn't declared.
  `reasons_in` has just the reasons that occur, each once, in this order: unknown, refused, not
  applicable, your own by name, and unspecified.
- Every suspect is a cell that's read as a real value. Suspects are listed once each, in the
  column's order, and a count covers all the equal cells from the suspect's index on.

**Planning**
- A reason gets the target's own code if there is one. In a range of codes, that's a whole number
  that fits and has at most 15 digits, or else an end that fits and isn't another reason's code.
- A new code is *safe*: it fits the width, lies outside the valid range, isn't in use in that field,
  has at most 15 digits and obeys `new_codes`. In a field of text, 9 counts as in use if a category
  or a code is another spelling of it, such as 09.
- A plan succeeds whenever there's a different safe number for each reason that needs a new code.
- Each reason reads back as itself, or as what you merged it into. So two reasons never share a
  code unless you asked for that.
- A loss names only reasons that you asked to write and that the target has no code for. It has a
  remedy exactly when the target has a code for unspecified or room for one. The remedy writes those
  reasons as unspecified, and changes no others.

**Writing**
- A real value is never written as a code for absence, and an absence is never written as a real
  value. All that's written fits the width.
- Free text refuses a value as a code exactly when it is one, or spells the same number as one.
- Any other valid value that isn't a code is written unchanged if it fits, and is always written if
  it fits without its padding. One that's shortened is the same value, as the target compares them.
- A column is refused only if one of its cells is, and the first such cell is reported.

**Tables**
- A new table keeps the columns and the named numbers that it was given, and is refused exactly when
  a column's name is repeated.
- A check finds no obstacle exactly when all of these hold:
  - Every row has a cell for each column.
  - Each column, planned alone for the reasons in it, has no loss and refuses no real value.
  - No two real values that differ in a column's source are one value in its target.
- An export succeeds exactly when its check finds no obstacle, and otherwise fails with that report.
  So sharing codes never causes a loss, and nor does naming a number.
- The rows keep their order and their shape, and every cell fits its width. By the codebook's
  convention, an absence reads back as its reason, or as the one that you merged it into.
- A real value is valid in its target, and reads back as the same value, as that target compares
  them. It's written unchanged if it fits.
- A reason gets its target's own code if there is one, and otherwise a number that's safe there.
- A number that you named for just one reason is written in every column that needs a new code for
  that reason, after merges, if it's safe there. A column that doesn't need it for that reason may
  still use it for another.
- A new code has a warning if it isn't the number that you named for its reason, after merges, or if
  you named it only for other reasons. The warning gives the code, the reason, the column and what
  you named.
- A column's entries in the codebook are for just the reasons that occur in it, and each gives the
  code that its reason's cells were written as.
- Two real values that differ in a column's source never leave as one value.
- Accepting any report makes unspecified just what a column would have written as a reason that the
  report shows as lost there, with a remedy. The other reasons, the rest of each column and the
  named numbers stay as they were. So two reasons are written alike only if the column's own merges
  say so, or each was shown as lost or was unspecified already.

**Where the proofs stop**
- They're about how this package reads what's written. A spreadsheet may still merge two values, or
  a value and a code, such as the categories `9` and `09`, or two numbers of over 15 digits.
- They rely on the package's own way of reading and comparing numbers. That's proved right for whole
  numbers in plain digits. Reading a number with a point or an exponent is only tested, as are
  comparing two fractions and telling which texts aren't numbers.

**Only tested,** mostly against slow models:
- The details of a refusal.
- That a loss names the last reasons, and no more than it has to, and that a plan with its remedy
  succeeds.
- Which codes are preferred, including that 0 comes last, and how a range's end is spelled.
- That a number or an end is written if it fits only in its plain form, with or without the zero
  before its point.
- What a table's report lists, beyond whether there's an obstacle, and that accepting its own report
  ends each loss that has a remedy.
- That new codes agree across a table, and are clear where they can be. That covers other reasons
  avoiding a named number.
- Which reason gets a number that's named for two.
- A codebook's column names, and each entry's `reads_as` and `count`.
- Its warnings of codes that columns read differently, and that it has no needless warnings.
- That a codebook's conventions have no new code that wasn't written.
- How a report and a codebook are printed.
- Which values are suspected, and that a suspect's index is that of its first cell. Suspicion is a
  guess, so it can miss a code or flag a real value.
