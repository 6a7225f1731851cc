// The columns that the tests of tables are made from.
import missing { CodeEntry, Column, Convention, Reason, Table, Width }

pub const survey_codes: List<(Str, Reason)> = [
  ("DK", :unknown),
  ("REF", :refused),
  ("NA", :not_applicable),
  ("SKIP", :other("skipped")),
]

// A column whose source holds any number, and has the survey's codes.
pub fn column_to(name: Str, target: Convention) -> Column {
  Column { name, source: Convention.numbers(codes: survey_codes), target }
}

// Such a column, with a target of numbers.
pub fn column(
  name: Str,
  low: Int,
  high: Int,
  width: Width?,
  codes: [(Str, Reason)] = [],
) -> Column {
  column_to(name, Convention.numbers("{low}", "{high}", width, codes))
}

pub fn age_and_rating() -> Table {
  Table.new([column("age", 0, 99, 2), column("rating", 0, 7, 1)])
}

// These have five obstacles in that table.
pub const messy_rows: List<List<Text>> = [
  ["104", "DK"],
  ["50", "REF"],
  ["61"],
  ["104", "NA"],
  ["7.25", "12"],
]

pub fn region(source: Convention, target: Convention) -> Table {
  Table.new([Column { name: "region", source, target }])
}

pub fn entry(reason: Reason, code: Str, count: Int, reads_as: Reason? = none) -> CodeEntry {
  CodeEntry { reason, code, reads_as: reads_as else reason, count }
}
