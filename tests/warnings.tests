// The codebook's warnings of new codes that could be misread.
import missing { Column, Convention, Reason, Table, Warning }
import ./helpers { column, column_to, naming, warnings }

test "a new code that another column reads differently has one warning" {
  codebook =
    Table.new([column("a", 0, 8, 1), column("b", 0, 8, 1)]).export([["DK", "REF"]]).codebook
  expect codebook.warnings
    == [Warning { code: "9", meanings: Map.of_pairs([(:unknown, ["a"]), (:refused, ["b"])]) }]
  expect "{codebook.warnings[0]}" == `"9" means unknown in a and refused in b`
}

test "a range that no cell uses still reads a new code" {
  var target = Convention.numbers("1", "5")
  target.declare_range(:refused, low: "6")
  exported = Table.new([column_to("a", target), column("b", 0, 8, 1)]).export([["1", "DK"]])
  expect warnings(exported) == [`"9" means refused in a and unknown in b`]
}

test "two targets' own codes may disagree without a warning" {
  (a, b) = (column("a", 1, 5, 1, [("9", :unknown)]), column("b", 1, 5, 1, [("9", :refused)]))
  expect Table.new([a, b]).export([["DK", "REF"]]).codebook.warnings == []
}

test "a number that another column reads as another reason is written, with a warning" {
  columns = [column("a", 1, 5, 2, codes: [("-1", :refused)]), column("b", 1, 5, 2)]
  exported = naming(columns, [(:unknown, -1)]).export([["REF", "DK"]])
  expect exported.rows == [["-1", "-1"]]
  expect warnings(exported) == [`"-1" means refused in a and unknown in b`]
}

test "one number for two reasons is written for each in different columns, with a warning" {
  survey = naming([column("a", 1, 5, 2), column("b", 1, 5, 2)], [(:unknown, -1), (:refused, -1)])
  exported = survey.export([["DK", "REF"]])
  expect exported.rows == [["-1", "-1"]]
  expect warnings(exported) == [`"-1" means unknown in a and refused in b`]
}

test "a warning about a named number has the code, its reason, its columns and what was named" {
  survey = naming([column("a", 0, 8, 1), column("b", 0, 8, 1)], [(:unknown, 9), (:refused, -2)])
  expect survey.export([["REF", "REF"]]).codebook.warnings
      .map(warning => (warning.code, warning.meanings, warning.cause))
    == [
      ("9", Map.of_pairs([(:refused, ["a", "b"])]), :named_for_others([:unknown])),
      ("9", Map.of_pairs([(:refused, ["a", "b"])]), :passed_over(-2)),
    ]
}

test "a number that was named only for another reason is written with a warning" {
  survey = naming([column("q", 0, 7, 1)], [(:unknown, 9)])
  exported = survey.export([["NA"], ["REF"]])
  expect exported.rows == [["9"], ["8"]]
  expect warnings(exported)
    == [`"9" is written for not applicable in q, though it was named for unknown`]

  as_named = survey.export([["DK"], ["REF"]])
  expect as_named.rows == [["9"], ["8"]] and warnings(as_named) == []
}

test "a column with no clear number takes a named one that it doesn't need, and loses nothing" {
  exported = naming([column("a", 0, 8, 1)], [(:refused, 9)]).export([["DK"]])
  expect exported.rows == [["9"]]
  expect exported.codebook.columns[0].convention.read("9") == :absent(:unknown)
  expect warnings(exported) == [`"9" is written for unknown in a, though it was named for refused`]
}

test "a reason that gets a new code other than its named number has a warning" {
  named: List<(Reason, Int)> = [(:unknown, -1), (:refused, -2)]
  rows: List<List<Text>> = [["REF"], ["2"]]
  narrow = naming([column("q", 1, 5, 1)], named).export(rows)
  expect narrow.rows == [["9"], ["2"]]
  expect warnings(narrow) == [`refused is written as "9" in q, though -2 was named for it`]

  wide = naming([column("q", 1, 5, 2)], named).export(rows)
  expect wide.rows == [["-2"], ["2"]] and warnings(wide) == []

  declared = naming([column("q", 1, 5, 1, codes: [("7", :refused)])], named).export(rows)
  expect declared.rows == [["7"], ["2"]] and warnings(declared) == []
}

test "the later of two reasons with one number has a warning where it can't have it" {
  survey = naming([column("q", 1, 5, 1)], [(:unknown, 9), (:refused, 9)])
  expect warnings(survey.export([["DK"], ["REF"]]))
    == [`refused is written as "8" in q, though 9 was named for it`]
  expect warnings(survey.export([["REF"]])) == []
}

test "a code has a warning for each thing that's wrong, with the columns where it's new" {
  columns = [
    Column { ..column("a", 0, 8, 1), merges: Map.of_pairs([(:not_applicable, :refused)]) },
    column("b", 0, 8, 1, codes: [("9", :refused)]),
    column("c", 0, 8, 1),
    column("d", 0, 8, 1),
  ]

  survey = naming(columns, [(:unspecified, 9), (:refused, -2), (:unknown, 9)])
  expect warnings(survey.export([["NA", "REF", "REF", "DK"], ["REF", "1", "1", "1"]])) == [
    `"9" means refused in a, b, c and unknown in d`,
    `"9" is written for refused in a, c, though it was named for unknown and unspecified`,
    `refused is written as "9" in a, c, though -2 was named for it`,
  ]
}

test "a named number of more than 15 digits is passed over with a warning" {
  exported = naming([column("q", 1, 5, none)], [(:unknown, 1_000_000_000_000_000)]).export([["DK"]])
  expect exported.rows == [["9"]]
  expect warnings(exported)
    == [`unknown is written as "9" in q, though 1000000000000000 was named for it`]
}
