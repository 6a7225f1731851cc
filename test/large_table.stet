// Exports a table of 500 columns and 10,000 rows, with and without named numbers, which should
// take seconds.
import missing { Column, Convention, NamedCodes, Table }

const column_count = 500
const row_count = 10_000

// The targets are ratings, ages and incomes, so no number is safe in all of them. Each source has a
// reason of its own, and half of them hold text, whose values have to be compared.
fn column(position: Int) -> Column {
  own = missing.Reason.other("skipped {position}")
  codes: List<(Str, missing.Reason)> = [("DK", :unknown), ("REF", :refused), ("SKIP", own)]
  Column {
    name: "q{position}",
    source: if position % 2 == 0 {
      Convention.numbers(codes: codes)
    } else {
      Convention.free_text(codes: codes)
    },
    target: match position % 3 {
      0 => Convention.numbers("1", "5", width: 1)
      1 => Convention.numbers("0", "120", width: 3)
      else => Convention.numbers("0", "999999", width: 8)
    },
  }
}

fn cell(index: Int, position: Int) -> Text {
  match ((index + position) % 50, position % 3) {
    (0, _) => "DK"
    (1, _) => "REF"
    (2, _) => "SKIP"
    (_, 0) => "{index % 5 + 1}"
    (_, 1) => "{index % 121}"
    else => "{index * 97}.5"
  }
}

// Every reason has a number. The ratings are too narrow for any, and the ages for most of them.
fn named_codes() -> NamedCodes {
  var named: NamedCodes = Map.of_pairs([(:unknown, -1), (:refused, -2)])
  for position in 0..column_count { named[:other("skipped {position}")] = -3 - position }
  named
}

fn main() -> u8 {
  columns = List.filled_by(column_count, column)
  rows = List.filled_by(
    row_count,
    index => List.filled_by(column_count, position => cell(index, position)),
  )

  if reads_back(Table.new(columns), rows) and reads_back(Table.new(columns, named_codes()), rows) {
    0
  } else {
    1
  }
}

fn reads_back(survey: Table, rows: [List<Text>]) -> Bool {
  start = Clock.monotonic()
  exported = survey.export(rows)
  Console.print(
    "exported with {survey.named_codes.size} named numbers in {Clock.monotonic() - start}"
  )

  for index, row in rows {
    for position, text in row {
      read_back =
        exported.codebook.columns[position].convention.read(exported.rows[index][position])
      if read_back != survey.columns[position].source.read(text) {
        Console.print("the cell at index {index} of q{position} doesn't read back")
        return false
      }
    }
  }

  true
}
