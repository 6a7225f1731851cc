// The columns that the tests of tables are made from.
import missing { Column, Convention, Reason, Width }

pub const survey_codes: List<(Str, Reason)> = [
  ("DK", :unknown),
  ("REF", :refused),
  ("NA", :not_applicable),
]

// A column whose source holds any number, and has the survey's codes.
pub fn column_to(name: Str, target: Convention) -> Column {
  Column { name, source: Convention.numbers(codes: survey_codes), target }
}

// Such a column, with a target of numbers.
pub fn column(
  name: Str,
  low: Int,
  high: Int,
  width: Width?,
  codes: [(Str, Reason)] = [],
) -> Column {
  column_to(name, Convention.numbers("{low}", "{high}", width, codes))
}
