// The codebook's entries, and how it's printed.
import missing { Column, Convention, Table }
import ./helpers { column, entry, region }

test "a table with no rows is exported with no rows and no codes" {
  exported = Table.new([column("q1", 1, 5, 1), column("q2", 1, 5, 1)]).export([])
  expect exported.rows == []
  expect exported.codebook.columns.map(codes => codes.name) == ["q1", "q2"]
  expect exported.codebook.columns.all(
    codes => codes.entries == [] and codes.convention.codes() == []
  )
}

test "a reason's count covers all of its codes and their spellings" {
  source = Convention.numbers(codes: [("-1", :refused), ("99", :unknown), ("", :unknown)])
  exported =
    region(source, Convention.numbers("1", "5")).export([["-1"], ["99"], ["99.0"], [""], [""]])
  expect exported.codebook.columns[0].entries == [entry(:unknown, "9", 4), entry(:refused, "8", 1)]
}

test "a codebook prints each column's codes by name, and then the warnings" {
  survey = Table.new([
    column("a", 0, 8, 1),
    Column { ..column("b", 0, 8, 1), merges: Map.of_pairs([(:not_applicable, :refused)]) },
    column("c", 0, 8, 1),
    column("two\nlines", 0, 8, 1, codes: [("", :unknown)]),
  ])

  expect "{survey.export([["DK", "NA", "DK", "DK"], ["DK", "REF", "1", "1"]]).codebook}" == """
    a: unknown is written as "9" (2 cells)
    b: refused is written as "9" (1 cell)
    b: not applicable is written as "9", which reads back as refused (1 cell)
    c: unknown is written as "9" (1 cell)
    two\\u\{a}lines: unknown is written as "" (1 cell)
    warning: "9" means unknown in a, c and refused in b
    """
}
