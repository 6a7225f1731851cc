# missing
Datasets hide absent values behind blanks, negative numbers and strings of nines. This package reads
such codes as typed reasons for absence, chooses safe codes when you write to another convention,
and flags undeclared values that look like codes. It works on one column of text at a time, and
leaves the files to you.

Add it with `stet add DIR data/missing`, where DIR is this folder.

```stet
import data/missing { Convention, Plan }

fn main() {
  column: List<Text> = ["042", "999", "N/A", "99"]
  source = Convention.numbers("0", "120", codes: [("999", :unknown), ("N/A", :not_applicable)])

  // Prints: "99" is a string of nines (1 cell). It stays a real value.
  for suspect in source.suspects(column) { Console.print("{suspect}") }

  cells = source.read_all(column)  // Each is :value(text) or :absent(reason).

  // This fails with a Loss if the target can't keep the reasons apart.
  plan = Plan.new(Convention.numbers("0", "99", width: 2), missing.reasons_in(cells))

  Console.print(plan.write_all(cells).join(" "))  // Prints: 42 -9 -8 99
  for reason, code in plan.codes { Console.print("{code} means {reason}") }
}
```

[demo/main.stet](demo/main.stet) converts the columns of a CSV file, and handles a loss.

## Declaring a field
| Call | What it does |
|-|-|
| `Convention.numbers(low, high, width, codes, new_codes)` | Declares a field of numbers. The code 999 also matches `999.0`, `0999` and `9.99e2`. Every argument is optional. |
| `Convention.categories(valid, width, codes, new_codes)` | Declares a field whose values come from a list. |
| `Convention.free_text(width, codes)` | Declares a field in which any text may be real. |
| `field.declare(code, reason)` | Adds a code. A blank is `""`. |
| `field.declare_range(reason, low, high)` | Adds a range of codes, as in `field.declare_range(:unknown, high: "-1")`. |
| `field.read(text)`, `field.read_all(column)` | Separates real values from reasons. |
| `field.suspects(column)` | Lists the real values that look like codes, each with a clue, a count and its first index. |

A reason is `:unknown`, `:refused`, `:not_applicable`, `:other("your own")`, or `:unspecified` for
an absence that doesn't say why. Spaces around a cell are ignored, and case matters.

## Exporting
`Plan.new(target, reasons)` settles every code before anything is written. Give it
`missing.reasons_in(cells)`, or `source.reasons()` to get the same codes for every file.

- **Codes.** A reason gets the target's own code if it has one. Otherwise it gets a whole number that
  fits the width and lies outside the valid range: 999, 998, 997, or else -9, -8, -7, or else any
  that's left. `new_codes: :unsigned` rules out negative ones, and `:forbidden` rules out all. No
  code is chosen for free text, or for numbers with no range, since any might be real.
- **The codebook.** `plan.codes` gives each reason's code, and `plan.convention` reads the result.
- **Losses.** If there are too few codes, `Plan.new` fails with a `Loss`, whose `reasons` are the
  ones that can't be kept. To accept that, pass its `remedy` as `merges`, which writes them as
  unspecified. Or choose for yourself, as in `merges: Map.of_pairs([(:refused, :unknown)])`.
- **Real values.** `plan.write(cell)` and `plan.write_all(cells)` fail on a value that is one of the
  target's codes, isn't valid there, or is too wide. A value is written exactly as it was read,
  unless it only fits without its padding and needless zeros.

## What's proved
These are about calls that return.
- A real value is never written as a code for absence, and an absence is never written as a real
  value. All that's written fits the width.
- A valid value that fits, and isn't a code, is always written, and is unchanged.
- Each reason reads back as itself, or as what you merged it into. So two reasons never share a
  code unless you asked for that.
- A cell is read as absent exactly when it matches a declared code or lies in a declared range.
  Every suspect is a cell that's read as a real value.
- The search for spare whole numbers never repeats one, and comes up short only if none are left.

Those rest on the code's own definitions of when two cells are the same, what's in a range and what
fits a width. The definitions are only tested, with numbers compared against integer arithmetic.

**Checked on every call,** with a panic if it fails: a new code fits the width, lies outside the
valid range and isn't in use; a code that's taken from a declared range fits and reads back; and a
shortened value is the same value. The proofs rely on these checks.

**Only tested:** that those checks pass, that a loss is reported only when codes have run out, that
it names the right reasons and its remedy works (all against a model that tries every number), which
codes are preferred, and which values are suspected. Suspicion is a guess, so it can miss a code or
flag a real value.
