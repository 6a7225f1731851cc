// Which columns get a number that's named for a reason.
import missing { Column, Convention }
import ./helpers { column, column_to, entry, naming }

test "a named number is written in each column that needs a code for its reason" {
  columns = [column("q1", 1, 5, 2), column("q2", 1, 5, 2)]
  rows: List<List<Text>> = [["DK", "3"], ["REF", "REF"], ["4", "REF"]]
  exported = naming(columns, [(:unknown, -1), (:refused, -2)]).export(rows)
  expect exported.rows == [["-1", "3"], ["-2", "-2"], ["4", "-2"]]
  expect exported.codebook.warnings == []
  expect naming(columns, []).export(rows).rows == [["9", "3"], ["8", "8"], ["4", "8"]]
}

test "a reason keeps its number whichever others occur, and the codebook has only what's written" {
  survey = naming([column("q1", 1, 5, 1)], [(:unknown, 9), (:refused, 8)])
  exported = survey.export([["REF"], ["2"]])
  expect exported.rows == [["8"], ["2"]]
  expect exported.codebook.columns[0].entries == [entry(:refused, "8", 1)]
  expect exported.codebook.columns[0].convention.read("9") == :value("9")
  expect survey.export([["REF"], ["DK"]]).rows == [["8"], ["9"]]
}

test "a target still writes its own code, and the other columns don't follow it" {
  columns = [column("a", 0, 99, 2, codes: [("-7", :unknown)]), column("b", 0, 99, 2)]
  exported = naming(columns, [(:unknown, -1)]).export([["DK", "DK"]])
  expect exported.rows == [["-7", "-1"]]
  expect exported.codebook.warnings == []
}

test "a merged reason gets the number of the one that it was merged into" {
  age = Column { ..column("age", 0, 120, 3), merges: Map.of_pairs([(:refused, :unknown)]) }
  survey = naming([age, column("income", 0, 999999, 6)], [(:unknown, -1), (:refused, -2)])
  exported = survey.export([["REF", "REF"]])
  expect exported.rows == [["-1", "-2"]]
  expect exported.codebook.columns[0].entries == [entry(:refused, "-1", 1, reads_as: :unknown)]
}

test "a reason of my own can have a number" {
  survey = naming([column("score", 0, 10, 2)], [(:other("skipped"), 77)])
  expect survey.export([["SKIP"], ["DK"], ["7"]]).rows == [["77"], ["99"], ["7"]]
}

test "a column passes over a number that isn't safe there, and the codebook says what it wrote" {
  target = each(
    Convention.numbers("1", "5", width: 1),
    Convention.numbers("-5", "5", width: 2),
    Convention.numbers("1", "5", width: 2, codes: [("-1", :refused)]),
    Convention.numbers("1", "5", width: 2, new_codes: :unsigned),
    Convention.categories(["1", "-01"]),
  )

  survey = naming([column_to("a", target), column("b", 1, 5, 2)], [(:unknown, -1)])
  exported = survey.export([["DK", "DK"]])
  expect exported.rows == [["9", "-1"]]
  expect exported.codebook.columns.map(codes => codes.entries)
    == [[entry(:unknown, "9", 1)], [entry(:unknown, "-1", 1)]]
  expect exported.codebook.columns[0].convention.reason_for("-1") == target.reason_for("-1")
}

test "the columns that pass over a number share another" {
  columns = [column("a", -5, 5, 3), column("b", 1, 5, 2), column("c", -50, 50, 3)]
  expect naming(columns, [(:unknown, -1)]).export([["DK", "DK", "DK"]]).rows == [["99", "-1", "99"]]
}

test "a number of more than 15 digits is passed over" {
  columns = [column("a", 1, 5, none)]
  expect naming(columns, [(:unknown, 999_999_999_999_999)]).export([["DK"]]).rows
    == [["999999999999999"]]

  too_long = each(1_000_000_000_000_000, -1_000_000_000_000_000, Int.max_value(), Int.min_value())
  expect naming(columns, [(:unknown, too_long)]).export([["DK"]]).rows == [["9"]]
}

test "a named number is no code for a target that allows no new ones" {
  target = each(Convention.numbers("1", "5", new_codes: :forbidden), Convention.free_text())
  report = naming([column_to("a", target)], [(:unknown, 9)]).check([["DK"]])
  expect report.columns[0].loss is some(loss) and loss.reasons == [:unknown]
}

test "an earlier reason with no clear number leaves a later one its named number" {
  columns = [column("a", 0, 7, 1), column("b", 1, 5, 1, codes: [("8", :not_applicable)])]
  expect naming(columns, [(:refused, 9)]).export([["DK", "1"], ["REF", "1"]]).rows
    == [["8", "1"], ["9", "1"]]
}

test "one number for two reasons goes to the earlier, after merges, in a column that needs both" {
  a = Column { ..column("a", 1, 5, 2), merges: Map.of_pairs([(:unknown, :unspecified)]) }
  survey = naming([a, column("b", 1, 5, 2)], [(:unspecified, -1), (:refused, -1)])
  exported = survey.export([["DK", "DK"], ["REF", "1"]])
  expect exported.rows == [["8", "9"], ["-1", "1"]]
}

test "a named number isn't clear for another reason, even if its own occurs nowhere" {
  survey = naming([column("q1", 1, 5, 1)], [(:refused, 9)])
  expect survey.export([["DK"], ["REF"]]).rows == [["8"], ["9"]]
  expect survey.export([["DK"]]).rows == [["8"]]
}

test "a named number isn't clear for another reason whose own number was passed over" {
  survey = naming([column("q1", 1, 5, 1)], [(:unknown, -1), (:refused, 9)])
  expect survey.export([["DK"]]).rows == [["8"]]
}

test "a named number isn't clear for another reason that has it as a code in another column" {
  columns = [column("a", 1, 5, 1, codes: [("7", :unknown)]), column("b", 1, 5, 1)]
  expect naming(columns, [(:refused, 7)]).export([["DK", "DK"]]).rows == [["7", "9"]]
}

test "a series goes on past a column's own named number" {
  survey = naming([column("a", 0, 97, 3)], [(:refused, 99)])
  expect survey.export([["DK"], ["REF"]]).rows == [["98"], ["99"]]
  expect survey.export([["DK"]]).rows == [["98"]]
}

test "a number that's named for a misspelled reason isn't written, and has no warning" {
  exported = naming([column("q", 1, 5, 2)], [(:other("Skipped"), 77)]).export([["SKIP"]])
  expect exported.rows == [["9"]]
  expect exported.codebook.warnings == []
}
