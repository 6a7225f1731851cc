import missing { Column, Merges, Table }
import ./helpers { column }

// A table whose one column has room for two codes.
fn tight(merges: Merges = Map()) -> Table { Table.new([Column { ..column("q", 0, 7, 1), merges }]) }

test "accepting another table's report doesn't bring in that table's merges" {
  rows: List<List<Text>> = [["DK"], ["REF"], ["NA"], ["SKIP"]]
  var second = tight()
  second.accept_remedies(tight(Map.of_pairs([(:refused, :unknown)])).check(rows))

  report = second.check(rows)
  expect report.obstacle_count() == 1
  expect report.columns[0].loss is some(loss) and loss.reasons == [:refused]

  second.accept_remedies(report)
  expect second.export(rows).rows == [["9"], ["8"], ["8"], ["8"]]
}

test "accepting two files' reports, in either order, lets both be exported" {
  january: List<List<Text>> = [["DK"], ["REF"], ["NA"]]
  february: List<List<Text>> = [["DK"], ["REF"], ["SKIP"]]
  var survey = tight()
  reports = [survey.check(january), survey.check(february)]
  first = each(0, 1)
  survey.accept_remedies(reports[first])
  survey.accept_remedies(reports[1 - first])

  expect survey.export(january).rows == [["9"], ["8"], ["8"]]
  expect survey.export(february).rows == [["9"], ["8"], ["8"]]
}

test "a column keeps its own merges, unless they lead to a reason that's shown as lost" {
  report = tight().check([["DK"], ["REF"], ["NA"]])
  var survey = tight(Map.of_pairs([(:refused, :unknown), (:other("skipped"), :not_applicable)]))
  survey.accept_remedies(report)
  expect survey.export([["DK"], ["REF"], ["NA"], ["SKIP"]]).rows == [["9"], ["9"], ["8"], ["8"]]
}

test "a loss with no remedy changes nothing, even in a table that has room for one" {
  var survey = tight()
  survey.accept_remedies(Table.new([column("q", 0, 9, 1)]).check([["DK"]]))
  expect survey.columns[0].merges == Map()
}
