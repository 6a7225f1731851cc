import missing { Column, Convention, Table, Warning }
import ./helpers { column, column_to, naming, warnings }

test "a new code that another column reads differently has one warning" {
  codebook =
    Table.new([column("a", 0, 8, 1), column("b", 0, 8, 1)]).export([["DK", "REF"]]).codebook
  expect codebook.warnings
    == [Warning { code: "9", meanings: Map.of_pairs([(:unknown, ["a"]), (:refused, ["b"])]) }]
  expect "{codebook.warnings[0]}" == `"9" means unknown in a and refused in b`
}

test "a warning about a named number has the code, its reason, its columns and what was named" {
  survey = naming([column("a", 0, 8, 1), column("b", 0, 8, 1)], [(:unknown, 9), (:refused, -2)])
  expect survey.export([["REF", "REF"]]).codebook.warnings
      .map(warning => (warning.code, warning.meanings, warning.cause))
    == [
      ("9", Map.of_pairs([(:refused, ["a", "b"])]), :named_for_others([:unknown])),
      ("9", Map.of_pairs([(:refused, ["a", "b"])]), :passed_over(-2)),
    ]
}

test "a range that no cell uses still reads a new code" {
  var target = Convention.numbers("1", "5")
  target.declare_range(:refused, low: "6")
  exported = Table.new([column_to("a", target), column("b", 0, 8, 1)]).export([["1", "DK"]])
  expect warnings(exported) == [`"9" means refused in a and unknown in b`]
}

test "two targets' own codes may disagree without a warning" {
  (a, b) = (column("a", 1, 5, 1, [("9", :unknown)]), column("b", 1, 5, 1, [("9", :refused)]))
  expect Table.new([a, b]).export([["DK", "REF"]]).codebook.warnings == []
}

test "a codebook prints each column's codes by name, and then the warnings" {
  survey = Table.new([
    column("a", 0, 8, 1),
    Column { ..column("b", 0, 8, 1), merges: Map.of_pairs([(:not_applicable, :refused)]) },
    column("c", 0, 8, 1),
    column("two\nlines", 0, 8, 1, codes: [("", :unknown)]),
  ])

  expect "{survey.export([["DK", "NA", "DK", "DK"], ["DK", "REF", "1", "1"]]).codebook}" == """
    a: unknown is written as "9" (2 cells)
    b: refused is written as "9" (1 cell)
    b: not applicable is written as "9", which reads back as refused (1 cell)
    c: unknown is written as "9" (1 cell)
    two\\u\{a}lines: unknown is written as "" (1 cell)
    warning: "9" means unknown in a, c and refused in b
    """
}
