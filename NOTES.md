# Notes

## Rules that must always hold
They hold for a single column, and in each column of a table.

1. A real value is never written as a code for absence, and never comes out as a different value.
   In free text, it's never written as another spelling of a code's number either. One that the
   target can't hold refuses the export, and is never dropped, cut short or made absent.
2. An absence is never written as a real value. Its code fits the width, and reads back as its own
   reason, or as the one that I merged it into.
3. Two reasons are written alike in a column only if its own merges say so, or I accepted a report
   that showed their loss. If the target can't keep them apart, I'm told before anything is written.
4. A new code fits the target's width, lies outside its valid range, and doesn't already mean
   something else there, whether it was chosen for me or I named it.
5. Only the codes that I declared are read as absent. A suspected code is flagged, and stays a real
   value.
6. A table's export succeeds exactly when its check finds no obstacle, so neither sharing codes nor
   naming a number causes a loss.
7. Two real values that differ in a column's source never leave a table as one value.
8. The codebook gives the codes that were really written, and each cell reads back by it. It warns
   me whenever a new code goes against a number that I named.

## Other rules
These are the ones that neither SPEC.md nor README.md gives.

### Reading and writing values
- A single code inside a declared range keeps its own reason.
- A width counts characters. Only ASCII whitespace counts as padding.
- A number has a decimal point and no grouping, so `1,000` and `9,9` are text. So is one whose
  size needs an exponent at or past the limits of 64 bits.
- In a field of numbers, a value that's too wide is written in its plain form, as 42 for 042, or
  else in its own spelling without padding, as with 1e9, or else in its plain form without the zero
  before its point, as .5 for 0.50. It's never rounded or given an exponent, so 1000 doesn't fit a
  width of 3.

### Suspects
- Blanks, common placeholders, strings of nines, 777 and the like, and programs' fill values are
  suspected even inside the valid range. So is any text in a field of numbers. A listed category
  never is.
- A small code such as 9, 77, 9.999, the negative of one, or -1 is suspected only outside the valid
  range, or, where that end is open, beyond the column's ordinary numbers. Zero and other negative
  numbers are suspected where the field has no such values.
- Case is ignored in every alphabet, both for declared codes and for common placeholders. That
  includes a letter whose capital is several letters, such as the ligature ﬁ, and an i with a
  combining dot counts as İ.

### Reasons, merges and losses
- `:other("unknown")` prints as `:unknown` does, but is a different reason, and gets its own code.
- Merges don't chain: if A is merged into B, and B into C, then A is written as B.
- If codes are short, earlier reasons get them first. Writing even one reason as unspecified counts
  as a loss.
- Accepting a report matches its columns by name, and passes over a name that the table doesn't
  have. The reasons that it gives up are written alike with any cells that were unspecified already.

### A target's own codes
- One may lie inside the valid range, as 99 does among ages from 0 to 120. It's written as declared,
  and a real value equal to it is refused.
- A whole number from a reason's ranges lies outside the valid range where there is such a number.
- If a range's end has to be written, ranges are taken in the order declared, and each one's high
  end before its low end. An end is spelled as it was declared, or shortened as a real value would
  be. Of those that can be written, the first outside the valid range is taken, or else the first.
  It's written even where new codes are forbidden, and can be the code for unspecified in a remedy.
- Single codes, a range's ends and real values may have more than 15 digits. Other codes may not,
  because statistics programs hold numbers as floats and could merge longer ones.

### New codes
- **Fresh numbers.** They come from a series that's long enough for all of the column's new codes,
  named ones included. In a table, numbers that aren't clear are left out of it, except for the
  column's own new codes, and columns that get the same number use a series that's long enough for
  the one that needs most. If no series above or below the valid range is long enough, the order is
  the numbers above it, from the highest, then the negative ones, from the lowest, then 9 down to 1,
  99 down to 10 and so on.
- **Numbers that are already single codes for the reason.** Of several, the one that a column would
  prefer alone is taken, so 9 comes before 99, and 99 before -9. A column with no clear number left
  still prefers these.
- **0.** It counts as declared only if it's a single code for the reason, and not if it just lies in
  a range of codes. A declared 0 comes after the reason's other single codes that are negative or
  above the valid range, and before the rest. So if both 0 and 7 are declared for unknown, a weight
  from 30 to 250 takes 0, and a rating from 1 to 5 takes 7. A 0 that a column was given as a new
  code is never preferred by the others, even as a last resort.
- **Named numbers.** They're given out before any others, even if they aren't clear, so an earlier
  reason never takes one from a column that needs it. The columns that pass over one share a code
  among themselves, by the usual rules. I may name one number for two reasons, and that doesn't
  merge them: in a column that needs both, the earlier reason gets it, and the later has a warning.
- **Clear numbers.** A column reads a number as it would read that number's plain text in a cell,
  whether or not the reason occurs there. So a range of codes makes its numbers unclear for other
  reasons, but the code 09 in a field of text says nothing about 9 in other columns.

### Reports and codebooks
- Columns' names are compared exactly, so q1 and Q1 are two columns.
- Every index in a report, including a suspect's, counts the rows that have too few or too many
  cells.
- A real value's problem is judged by the target as declared. So a 9 among ratings from 1 to 5 isn't
  valid, whether or not 9 would have become a new code.
- Refused spellings are told apart by their exact text, padding included. A group that would become
  one value has the first spelling of each of its source's values, and can include a refused one.
  So the categories 012 and 12, with a target of 1 to 9, are three obstacles, and widening the
  target brings no surprise.
- In a column, the loss comes first, and a refusal comes before a group that starts in the same row.
- The codebook has one warning for each new code that columns read differently, which names every
  column that reads it as a reason. Two targets' own codes may disagree without a warning.
- Warnings about named numbers come after those. Each is for one code and one reason, and names just
  the columns in which it's that reason's new code. A code that was named for other reasons, and
  isn't the number that I named for its own, has a warning for each, in that order.
- In a printed report or codebook, a line break or another control character is written as an
  escape, so that each item stays on one line.
