// A 0 looks like a real value, so it's the last number to be chosen as a code.
import missing { Convention, Plan, Table }
import ./helpers { column, column_to, naming, written }

const three_reasons: List<List<Text>> = [["DK", "DK"], ["REF", "REF"], ["NA", "NA"]]

test "a rating and a weight share the nines below the weight's range" {
  columns = [column("rating", 1, 5, 1), column("weight", 30, 250, 3)]
  expect written(columns, three_reasons) == [["9", "9"], ["8", "8"], ["7", "7"]]
}

test "a rating and a price get their own codes, since they could share only 0" {
  columns = [column("rating", 1, 5, 1), column("price", 1, 999999, 7)]
  expect written(columns, three_reasons) == [["9", "9999999"], ["8", "9999998"], ["7", "9999997"]]
}

test "a single column takes the nines below its range" {
  target = Convention.numbers("18", "99", width: 2, new_codes: :unsigned)
  expect Plan.new(target, [:unknown, :refused, :not_applicable]).codes.values() == ["9", "8", "7"]
}

test "a column that has only 0 takes it, and the others don't follow" {
  (a, b) = (column("a", 1, 9, 1), column("b", 1, 5, 1))
  expect written([a, b], [["DK", "DK"]]) == [["0", "9"]]
  expect written([b, a], [["DK", "DK"]]) == [["9", "0"]]
}

test "a column with no clear number doesn't follow another that had to take 0" {
  other = column("other", 1, 5, 1, codes: [("0", :refused), ("9", :not_applicable)])
  columns = [other, column("a", 1, 9, 1), column("b", 1, 8, 1)]
  expect written(columns, [["1", "DK", "DK"]]) == [["1", "0", "9"]]
}

test "0 is taken before a number that isn't clear" {
  columns = [column("a", 1, 5, 1, codes: [("9", :refused)]), column("b", 1, 8, 1)]
  expect written(columns, [["1", "DK"]]) == [["1", "0"]]
}

test "a 0 that's named or declared for the reason comes before a fresh number" {
  b = column("b", 1, 5, 1)
  survey = each(
    naming([column("a", 1, 9, 1), b], [(:unknown, 0)]),
    Table.new([column("a", 1, 9, 1, codes: [("0", :unknown)]), b]),
  )

  expect survey.export([["DK", "DK"]]).rows == [["0", "0"]]
}

test "a declared 0 comes after another declared number only if that one is above the range" {
  a = column("a", 1, 5, 1, codes: [("7", :unknown), ("0", :unknown)])
  expect written([a, column("b", 1, 5, 1)], [["DK", "DK"]]) == [["7", "7"]]
  expect written([a, column("b", 30, 250, 3)], [["DK", "DK"]]) == [["7", "0"]]
}

test "declared positive numbers below the range come in the order of fresh ones" {
  a = column("a", 3, 5, 2, codes: [("1", :unknown), ("19", :unknown), ("7", :unknown)])
  expect written([a, column("b", 30, 250, 3)], [["DK", "DK"]]) == [["1", "7"]]
}

test "a 0 that only lies in a range of codes isn't shared" {
  var target = Convention.numbers("1", "9", width: 1)
  target.declare_range(:unknown, "-5", "0")
  exported = Table.new([column_to("a", target), column("b", 1, 5, 1)]).export([["DK", "DK"]])
  expect exported.rows == [["0", "9"]]
  expect exported.codebook.warnings == []
}
