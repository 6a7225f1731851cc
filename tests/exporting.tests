import missing { Convention, Report, Table }
import ./helpers { age_and_rating, column, column_to, entry, messy_rows, region }

test "a table with no rows is exported with no rows and no codes" {
  exported = Table.new([column("q1", 1, 5, 1), column("q2", 1, 5, 1)]).export([])
  expect exported.rows == []
  expect exported.codebook.columns.map(codes => codes.name) == ["q1", "q2"]
  expect exported.codebook.columns.all(
    codes => codes.entries == [] and codes.convention.codes() == []
  )
}

test "a table with no columns keeps its empty rows" {
  expect Table.new([]).export([[], []]).rows == [[], []]
}

test "an export fails with the report that the check gives" {
  survey = age_and_rating()
  expect survey.export(messy_rows) fails survey.check(messy_rows)
}

test "one obstacle of any kind stops an export" {
  rows: List<List<Text>> = each([["1"]], [["104", "1"]], [["1", "DK"], ["1", "REF"], ["1", "NA"]])
  expect age_and_rating().export(rows) fails Report { .. }
  expect region(Convention.free_text(), Convention.numbers()).export([["01"], ["1"]]) fails Report {
    ..,
  }
}

test "once the remedies are accepted, the codebook says what each reason reads back as" {
  var survey = age_and_rating()
  rows: List<List<Text>> = [["REF", "DK"], ["50", "REF"], ["NA", "NA"]]
  survey.accept_remedies(survey.check(rows))

  exported = survey.export(rows)
  expect exported.rows == [["-9", "9"], ["50", "8"], ["-8", "8"]]
  expect exported.codebook.columns.map(codes => codes.entries) == [
    [entry(:refused, "-9", 1), entry(:not_applicable, "-8", 1)],
    [
      entry(:unknown, "9", 1),
      entry(:refused, "8", 1, reads_as: :unspecified),
      entry(:not_applicable, "8", 1, reads_as: :unspecified),
    ],
  ]

  expect exported.codebook.columns[1].convention.read("8") == :absent(:unspecified)
}

test "a reason's count covers all of its codes and their spellings" {
  source = Convention.numbers(codes: [("-1", :refused), ("99", :unknown), ("", :unknown)])
  exported =
    region(source, Convention.numbers("1", "5")).export([["-1"], ["99"], ["99.0"], [""], [""]])
  expect exported.codebook.columns[0].entries == [entry(:unknown, "9", 4), entry(:refused, "8", 1)]
}

test "real values and a target's own codes are written as they are in a single column" {
  survey = Table.new([
    column("age", 0, 99, 2, codes: [("", :unknown)]),
    column_to("note", Convention.free_text(codes: [("n/a", :not_applicable)])),
  ])

  expect survey.export([["042", "042"], ["DK", "NA"]]).rows == [["42", "042"], ["", "n/a"]]
}

test "01 and 1 are written unchanged if the target is free text, or the source holds numbers" {
  survey = each(
    region(Convention.categories(["01", "1", "2"]), Convention.free_text()),
    region(Convention.numbers(), Convention.numbers("1", "9")),
  )

  expect survey.export([["01"], ["2"], ["1"]]).rows == [["01"], ["2"], ["1"]]
}
