// How new codes agree across a table's columns.
import missing { Column, Convention, Table }
import ./helpers { column, column_to, entry, written }

test "two ratings get the same code for a reason" {
  survey = Table.new([column("q1", 1, 5, 1), column("q2", 1, 5, 1)])
  exported = survey.export([["DK", "3"], ["REF", "REF"], ["4", "REF"]])
  expect exported.rows == [["9", "3"], ["8", "8"], ["4", "8"]]
  expect exported.codebook.columns.map(codes => codes.entries)
    == [[entry(:unknown, "9", 1), entry(:refused, "8", 1)], [entry(:refused, "8", 2)]]
  expect exported.codebook.warnings == []
}

test "a shared code is safe in every column that needs it" {
  (age, income) = (column("age", 0, 120, 3), column("income", 0, 999999, 6))
  expect written([age, income], [["DK", "REF"], ["REF", "DK"], ["042", "52000"]])
    == [["-9", "-8"], ["-8", "-9"], ["042", "52000"]]
  expect written([age, income, column("change", -50, 50, 3)], [["DK", "DK", "DK"]])
    == [["-99", "-99", "-99"]]
}

test "columns get their own codes if no number is safe in both" {
  survey = Table.new([column("rating", 1, 5, 1), column("age", 0, 120, 3)])
  rows: List<List<Text>> = [["DK", "DK"], ["REF", "REF"], ["2", "9"], ["3", "99"]]
  report = survey.check(rows)
  expect report.obstacle_count() == 0
  expect report.columns[1].suspects.any(suspect => suspect.value == "99")

  exported = survey.export(rows)
  expect exported.rows == [["9", "999"], ["8", "998"], ["2", "9"], ["3", "99"]]
  expect exported.codebook.columns[1].convention.read_all(["9", "99"])
    == [:value("9"), :value("99")]
  expect exported.codebook.warnings == []
}

test "a number that a target declares for the reason comes before a fresh one" {
  a = column("a", 0, 99, 2, codes: [("-7", :unknown), ("-9", :refused)])
  exported = Table.new([a, column("b", 0, 99, 2)]).export([["1", "DK"], ["2", "REF"], ["DK", "NA"]])
  expect exported.rows == [["1", "-7"], ["2", "-9"], ["-7", "-8"]]
  expect exported.codebook.warnings == []
}

test "a number that a column further left has just been given comes before a fresh one" {
  (rating, age, score) =
    (column("rating", 1, 5, 1), column("age", 0, 120, 3), column("score", 0, 50, 3))
  expect written([rating, age, score], [["DK", "DK", "DK"]]) == [["9", "999", "999"]]
  expect written([score, rating, age], [["DK", "DK", "DK"]]) == [["99", "9", "999"]]
}

test "of a reason's declared numbers, the one that a column would prefer alone is taken" {
  a = column("a", 1, 5, 3, codes: [("-1", :unknown), ("97", :unknown), ("7.0", :unknown)])
  expect written([a, column("b", 1, 5, 3)], [["DK", "DK"]]) == [["-1", "7"]]
}

test "a declared number is passed over if another column reads it as another reason" {
  a = column("a", 1, 5, 1, codes: [("7", :unknown)])
  b = column("b", 1, 5, 1, codes: [("7", :refused)])
  expect written([a, b, column("c", 1, 5, 1)], [["1", "1", "DK"]]) == [["1", "1", "9"]]
}

test "a declared number is passed over once a column has had to take it for an earlier reason" {
  columns = [column("a", 1, 5, 1, [("9", :refused)]), column("b", 0, 8, 1), column("c", 1, 5, 1)]
  expect written(columns, [["1", "DK", "REF"]]) == [["1", "9", "8"]]
}

test "a range is avoided by other reasons, except for a single code inside it" {
  var target = Convention.numbers("1", "5", codes: [("8", :refused)])
  target.declare_range(:other("skipped"), "7", "9")
  expect written([column_to("a", target), column("b", 1, 5, 1)], [["1", "DK"], ["1", "REF"]])
    == [["1", "6"], ["1", "8"]]
}

test "a field of text reads only the spelling that it declares" {
  note = column_to("note", Convention.free_text(codes: [("09", :refused), (" 8", :refused)]))
  expect written([note, column("b", 1, 5, 1)], [["1", "DK"], ["1", "REF"]])
    == [["1", "9"], ["1", "8"]]
}

test "a column with no clear number takes one that's safe, and loses nothing" {
  expect written([column("a", 0, 8, 1), column("b", 0, 8, 1)], [["DK", "REF"]]) == [["9", "9"]]
}

test "a column with no clear number still prefers one that its reason has" {
  a = column("a", 0, 7, 1, codes: [("9", :unknown), ("8", :refused)])
  b = column("b", 0, 7, 1, codes: [("8", :not_applicable)])
  expect written([a, b, column("c", 0, 7, 1)], [["1", "1", "REF"]]) == [["1", "1", "8"]]
}

test "reasons are settled in their usual order, after merges" {
  a = Column { ..column("a", 1, 5, 1), merges: Map.of_pairs([(:unknown, :unspecified)]) }
  expect written([a, column("b", 1, 5, 1)], [["DK", "NA"], ["REF", "1"]])
    == [["7", "8"], ["9", "1"]]
}

test "a series is long enough for all of a column's codes" {
  expect written(
    [column("a", 18, 97, 3), column("b", 18, 97, 3)],
    [["DK", "DK"], ["20", "REF"], ["20", "NA"]],
  ) == [["999", "999"], ["20", "998"], ["20", "997"]]
}

test "columns share a number even if they've used up a series between them" {
  columns = [column("a", 1, 5, 1), column("b", 1, 5, 1)]
  expect written(columns, [["DK", "REF"], ["NA", "NA"]]) == [["9", "8"], ["7", "7"]]
}
