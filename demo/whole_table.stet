// The README's first example, which checks a table and exports it.
import missing { Column, Convention, Table }

fn main() {
  // A column's source says how it's coded now, and its target says what the new file can hold.
  source = Convention.numbers(codes: [("DK", :unknown), ("REF", :refused)])
  survey = Table.new([
    Column { name: "age", source, target: Convention.numbers("0", "120", width: 3) },
    Column { name: "rating", source, target: Convention.numbers("1", "5", width: 1) },
  ])

  rows: List<List<Text>> = [["42", "DK"], ["REF", "4"], ["99", "REF"]]

  // Check first, since a successful export doesn't give its suspects.
  report = survey.check(rows)
  Console.print("{report}")
  if report.obstacle_count() > 0 { return }

  exported = survey.export(rows)
  for row in exported.rows { Console.print(row.join(",")) }
  Console.print("{exported.codebook}")
}
