// When a table is exported, and what its cells are written as.
import missing { Column, Convention, Merges, Report, Table }
import ./helpers { age_and_rating, column, column_to, messy_rows, region }

test "a table with no columns keeps its empty rows" {
  expect Table.new([]).export([[], []]).rows == [[], []]
}

test "an export fails with the report that the check gives" {
  survey = age_and_rating()
  expect survey.export(messy_rows) fails survey.check(messy_rows)
}

test "one obstacle of any kind stops an export" {
  rows: List<List<Text>> = each([["1"]], [["104", "1"]], [["1", "DK"], ["1", "REF"], ["1", "NA"]])
  expect age_and_rating().export(rows) fails Report { .. }
  expect region(Convention.free_text(), Convention.numbers()).export([["01"], ["1"]]) fails Report {
    ..,
  }
}

test "real values and a target's own codes are written as they are in a single column" {
  survey = Table.new([
    column("age", 0, 99, 2, codes: [("", :unknown)]),
    column_to("note", Convention.free_text(codes: [("n/a", :not_applicable)])),
  ])

  expect survey.export([["042", "042"], ["DK", "NA"]]).rows == [["42", "042"], ["", "n/a"]]
}

test "01 and 1 are written unchanged if the target is free text, or the source holds numbers" {
  survey = each(
    region(Convention.categories(["01", "1", "2"]), Convention.free_text()),
    region(Convention.numbers(), Convention.numbers("1", "9")),
  )

  expect survey.export([["01"], ["2"], ["1"]]).rows == [["01"], ["2"], ["1"]]
}

test "merges don't chain" {
  merges: Merges = Map.of_pairs([(:unknown, :refused), (:refused, :not_applicable)])
  exported =
    Table.new([Column { ..column("q", 1, 5, 1), merges }]).export([["DK"], ["REF"], ["NA"]])
  expect exported.rows == [["9"], ["8"], ["8"]]
  expect exported.codebook.columns[0].convention.read_all(["9", "8"])
    == [:absent(:refused), :absent(:not_applicable)]
}
