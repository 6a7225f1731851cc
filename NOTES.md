# Notes

## Open questions
- **Does a declared 0 come before another number that's a code for the same reason?** For now it
  does, unless the other is negative or above the valid range. If both 0 and 7 are declared for
  unknown, a weight from 30 to 250 takes 0, and a rating from 1 to 5 takes 7. The alternative is to
  put 0 last among those too, as it is among fresh numbers.
- **May I name one number for two reasons?** For now I may, and it doesn't merge them. In a column
  that needs both, the earlier reason gets it. The alternative is to refuse such a table.

## Rules that must always hold
1. A real value is never written as a code for absence, and never comes out as a different value.
   In free text, it's never written as another spelling of a code's number either.
2. An absence is never written as a real value.
3. Two reasons are written alike in a column only if its own merges say so, or I accepted a report
   that showed their loss. If the target can't keep them apart, I'm told before anything is written.
4. A code that's chosen for me fits the target's width, lies outside its valid range, and doesn't
   already mean something else. So does a number that I named, wherever it's a new code.
5. Only the codes that I declared are read as absent. A suspected code is flagged, and stays a real
   value.
6. A real value that the target can't hold refuses the export. It's never dropped, cut short or made
   absent.
7. Every code that's written fits the width, and reads back as its own reason, or as the one that I
   merged it into.
8. Each of those rules holds in each column of a table.
9. A table's export succeeds exactly when its check finds no obstacle. Each cell then reads back, by
   the codebook, as its own value or reason, or as the reason that I merged it into.
10. Two real values that differ in a column's source never leave a table as one value.
11. Sharing codes across a table never causes a loss, and nor does naming a number.
12. The codebook gives the codes that were really written.
13. Whenever a new code goes against a number that I named, the codebook warns me.

## Other rules
- A target's own code may lie inside its valid range, as 99 does among ages from 0 to 120. It's
  written as declared, and a real value equal to it is refused.
- A cell doesn't remember whether its source held numbers or text, so in a plan for a single column
  the target alone decides what's the same value. To a field of numbers, 01 and 1 are one value,
  even if they were two categories. A table knows the source, and reports that as an obstacle.
- A chosen code has at most 15 digits, even in a wider field, because statistics programs hold
  numbers as floats and could merge longer ones. Single declared codes, a range's ends and real
  values have no such limit.
- If no series above or below the valid range is long enough, new codes are the numbers above it,
  from the highest, then the negative ones, from the lowest, then 9 down to 1, 99 down to 10 and so
  on, and last of all 0.
- A blank or a fraction is never chosen as a code. It's written only if the target declares it.
- If a reason has several codes, the first that was declared is written. If it has only a range, a
  whole number of at most 15 digits is chosen from that range, outside the valid range where there
  is one.
- If none of a reason's ranges has such a number that fits, one of their ends is written. Ranges are
  taken in the order declared, and each one's high end before its low end. An end is spelled as it
  was declared, or shortened as a real value would be. One that still doesn't fit, or is another
  reason's single code, is passed over. Of the rest, the first outside the valid range is written,
  or else the first. If none is left, the reason needs a new code.
- Such an end is the target's own code. It's written even where new codes are forbidden, and can be
  the code for unspecified in a remedy.
- Even in a field of text, 9 isn't chosen if a category or a code is another spelling of it, such as
  09, since a spreadsheet would make them the same.
- A single code inside a declared range keeps its own reason. Two ranges with different reasons
  can't overlap, one code can't have two reasons, and a code can't be wider than its field.
- If codes are short, earlier reasons get them first. `reasons_in` gives the order unknown, refused,
  not applicable, other reasons by name, and unspecified.
- Writing even one reason as unspecified counts as a loss. A `Loss` has no remedy if the target has
  no code for unspecified and no room for one.
- `:other("unknown")` prints as `:unknown` does, but is a different reason, and gets its own code.
- Merges don't chain: if A is merged into B, and B into C, then A is written as B.
- In a field of numbers, a value that's too wide is written in its plain form, as 42 for 042, or
  else in its own spelling without padding, as with 1e9, or else in its plain form without the zero
  before its point, as .5 for 0.50. It's never rounded or given an exponent, so 1000 doesn't fit a
  width of 3.
- A width counts characters. Only ASCII whitespace counts as padding.
- A number has a decimal point and no grouping, so `1,000` and `9,9` are text. So is one whose
  size needs an exponent at or past the limits of 64 bits.
- Blanks, common placeholders, strings of nines, 777 and the like, and programs' fill values are
  suspected even inside the valid range. So is any text in a field of numbers. A listed category
  never is.
- A small code such as 9, 77, 9.999, the negative of one, or -1 is suspected only outside the valid
  range, or, where that end is open, beyond the column's ordinary numbers. Zero and other negative
  numbers are suspected where the field has no such values.
- A word that differs from a declared code only in its case is suspected, in any alphabet. That
  includes a letter whose capital is several letters, such as the ligature ﬁ, and an i with a
  combining dot counts as İ. Common placeholders are compared in the same way.

## Other rules for a table
- Names are compared exactly, so q1 and Q1 are two columns.
- A row with too few or too many cells adds no reason, value or suspect. Every index in a report,
  including a suspect's, counts such rows.
- A real value's problem is judged by the target as declared. So a 9 among ratings from 1 to 5 isn't
  valid, whether or not 9 would have become a new code.
- Refused spellings are told apart by their exact text, padding included. A group that would become
  one value has the first spelling of each of its source's values.
- A refused value can also be in such a group. The categories 012 and 12, with a target of 1 to 9,
  are three obstacles, so that widening the target brings no surprise.
- In a column, the loss comes first. Refused values and groups follow in one list, by first row, and
  a refusal comes before a group that starts in the same row.
- Accepting a report matches its columns by name, and passes over a name that the table doesn't
  have. The reasons that it gives up are written alike with any cells that were unspecified already.
- A column reads a number as it would read that number's plain text in a cell, whether or not the
  reason occurs there. So a range of codes makes its numbers unclear for other reasons, but the code
  09 in a field of text says nothing about 9 in other columns.
- A number that I name for a reason is the first choice in each column that needs a new code for
  that reason, after merges, even if it isn't clear. Named numbers are given out before any others,
  so an earlier reason never takes one from a column that needs it.
- A column passes over a named number that isn't safe there as a new code, or that its `new_codes`
  rules out, or that has more than 15 digits. The columns that pass over it share a code among
  themselves, by the usual rules.
- A named number isn't clear for any other reason, even if its own reason occurs nowhere. A column
  with no clear number left may still take it, with a warning.
- A named number is in a column's entries and convention only if that column writes it.
- Of several numbers that are already single codes for a reason, the one that a column would prefer
  alone is shared, so 9 comes before 99, and 99 before -9. But a declared 0 comes before a positive
  number that isn't above the valid range.
- A 0 counts as declared only if it's a single code, and not if it just lies in a range of codes. A
  0 that a column was given as a new code is never preferred by the others, even as a last resort.
- A fresh number comes from a series that's long enough for all of the column's new codes, named
  ones included, as it does for a single column. Numbers that aren't clear are left out, except for
  the column's own new codes. Columns that get the same number use a series that's long enough for
  the one that needs most.
- A column with no clear number left still prefers one that's already a single code for the reason.
- The codebook has one warning for each new code that columns read differently, which names every
  column that reads it as a reason. Two targets' own codes may disagree without a warning.
- Warnings about named numbers come after those. Each is for one code and one reason, and names just
  the columns in which it's that reason's new code. A code that was named for other reasons, and
  isn't the number that I named for its own, has a warning for each, in that order.
- In a printed report or codebook, a line break or another control character is written as an
  escape, so that each item stays on one line.
