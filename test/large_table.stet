// Exports a table of 500 columns and 10,000 rows, which should take seconds.
import missing { Column, Convention, Table }

const column_count = 500
const row_count = 10_000

// The targets are ratings, ages and incomes, so no number is safe in all of them. Each source has a
// reason of its own, and half of them hold text, whose values have to be compared.
fn column(position: Int) -> Column {
  own = missing.Reason.other("skipped {position}")
  codes: List<(Str, missing.Reason)> = [("DK", :unknown), ("REF", :refused), ("SKIP", own)]
  Column {
    name: "q{position}",
    source: if position % 2 == 0 {
      Convention.numbers(codes: codes)
    } else {
      Convention.free_text(codes: codes)
    },
    target: match position % 3 {
      0 => Convention.numbers("1", "5", width: 1)
      1 => Convention.numbers("0", "120", width: 3)
      else => Convention.numbers("0", "999999", width: 8)
    },
  }
}

fn cell(index: Int, position: Int) -> Text {
  match ((index + position) % 50, position % 3) {
    (0, _) => "DK"
    (1, _) => "REF"
    (2, _) => "SKIP"
    (_, 0) => "{index % 5 + 1}"
    (_, 1) => "{index % 121}"
    else => "{index * 97}.5"
  }
}

fn main() -> u8 {
  survey = Table.new(List.filled_by(column_count, column))
  rows = List.filled_by(
    row_count,
    index => List.filled_by(column_count, position => cell(index, position)),
  )

  start = Clock.monotonic()
  exported = survey.export(rows)
  Console.print("exported in {Clock.monotonic() - start}")

  for index, row in rows {
    for position, text in row {
      read_back =
        exported.codebook.columns[position].convention.read(exported.rows[index][position])
      if read_back != survey.columns[position].source.read(text) {
        Console.print("the cell at index {index} of q{position} doesn't read back")
        return 1
      }
    }
  }

  0
}
