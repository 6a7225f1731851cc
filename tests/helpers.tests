// What the tests of tables share: columns and tables to try, and ways to read an export.
import missing { CodeEntry, Column, Convention, Export, Merges, Reason, Table, Width }

pub const survey_codes: List<(Str, Reason)> = [
  ("DK", :unknown),
  ("REF", :refused),
  ("NA", :not_applicable),
  ("SKIP", :other("skipped")),
  ("UN", :unspecified),
]

// A column whose source holds any number, and has the survey's codes.
pub fn column_to(name: Str, target: Convention) -> Column {
  Column { name, source: Convention.numbers(codes: survey_codes), target }
}

// Such a column, with a target of numbers.
pub fn column(
  name: Str,
  low: Int,
  high: Int,
  width: Width?,
  codes: [(Str, Reason)] = [],
) -> Column {
  column_to(name, Convention.numbers("{low}", "{high}", width, codes))
}

pub fn age_and_rating() -> Table {
  Table.new([column("age", 0, 99, 2), column("rating", 0, 7, 1)])
}

// These have five obstacles in that table.
pub const messy_rows: List<List<Text>> = [
  ["104", "DK"],
  ["50", "REF"],
  ["61"],
  ["104", "NA"],
  ["7.25", "12"],
]

// The remedy for that table's rating, if it has unknown, refused and not applicable.
pub const rating_remedy: Merges =
  Map.of_pairs([(:refused, :unspecified), (:not_applicable, :unspecified)])

pub fn region(source: Convention, target: Convention) -> Table {
  Table.new([Column { name: "region", source, target }])
}

// A table in which these numbers are named.
pub fn naming(columns: [Column], numbers: [(Reason, Int)]) -> Table {
  Table.new(columns, named_codes: Map.of_pairs(numbers))
}

// Returns what some rows are written as.
pub fn written(columns: [Column], rows: [List<Text>]) -> List<List<Text>> {
  Table.new(columns).export(rows).rows
}

// Returns the lines that an export's warnings print as.
pub fn warnings(exported: Export) -> List<Text> {
  exported.codebook.warnings.map(warning => "{warning}")
}

pub fn entry(reason: Reason, code: Str, count: Int, reads_as: Reason? = none) -> CodeEntry {
  CodeEntry { reason, code, reads_as: reads_as else reason, count }
}
