// Accepting the remedies that a report offers.
import missing { Column, Convention, Loss, Merges, Table }
import ./helpers { age_and_rating, column, column_to, entry, naming, rating_remedy, warnings }

// A table whose one column has room for two codes.
fn tight(merges: Merges = Map()) -> Table { Table.new([Column { ..column("q", 0, 7, 1), merges }]) }

test "a column's loss is an obstacle until its remedy is accepted" {
  var survey = age_and_rating()
  rows: List<List<Text>> = [["REF", "DK"], ["50", "REF"], ["NA", "NA"]]
  report = survey.check(rows)
  expect report.obstacle_count() == 1
  expect report.columns[1].loss
    == Loss { reasons: [:refused, :not_applicable], remedy: rating_remedy }

  survey.accept_remedies(report)
  expect survey.columns.map(column => column.merges) == [Map(), rating_remedy]
  expect survey.check(rows).obstacle_count() == 0
}

test "all remedies are accepted at once, with the merges that were declared" {
  merges: Merges = Map.of_pairs([(:refused, :unknown)])
  var survey = Table.new([
    column("a", 0, 7, 1),
    Column { ..column("b", 0, 8, 1), merges },
    Column { ..column("c", 0, 7, 1), merges },
    Column { ..column_to("no_remedy", Convention.free_text()), merges },
  ])

  rows = ["DK", "REF", "NA"].map(code => List.filled(4, Text(code)))
  expect survey.check(rows).obstacle_count() == 3

  survey.accept_remedies(survey.check(rows))
  expect survey.columns[2].merges == merges and survey.columns[3].merges == merges
  expect survey.check(rows).columns.map(found => found.loss)
    == [none, none, none, Loss { reasons: [:unknown, :not_applicable], remedy: none }]
}

test "once the remedies are accepted, the codebook says what each reason reads back as" {
  var survey = age_and_rating()
  rows: List<List<Text>> = [["REF", "DK"], ["50", "REF"], ["NA", "NA"]]
  survey.accept_remedies(survey.check(rows))

  exported = survey.export(rows)
  expect exported.rows == [["-9", "9"], ["50", "8"], ["-8", "8"]]
  expect exported.codebook.columns.map(codes => codes.entries) == [
    [entry(:refused, "-9", 1), entry(:not_applicable, "-8", 1)],
    [
      entry(:unknown, "9", 1),
      entry(:refused, "8", 1, reads_as: :unspecified),
      entry(:not_applicable, "8", 1, reads_as: :unspecified),
    ],
  ]

  expect exported.codebook.columns[1].convention.read("8") == :absent(:unspecified)
}

test "named numbers stay when remedies are accepted" {
  var survey = naming([column("rating", 0, 7, 1)], [(:unspecified, 9)])
  rows: List<List<Text>> = [["DK"], ["REF"], ["NA"]]
  report = survey.check(rows)
  expect report.obstacle_count() == 1
  expect report.columns[0].loss is some(loss) and loss.reasons == [:refused, :not_applicable]

  survey.accept_remedies(report)
  expect survey.export(rows).rows == [["8"], ["9"], ["9"]]
}

test "accepting another table's report doesn't bring in that table's merges" {
  rows: List<List<Text>> = [["DK"], ["REF"], ["NA"], ["SKIP"]]
  var second = tight()
  second.accept_remedies(tight(Map.of_pairs([(:refused, :unknown)])).check(rows))

  report = second.check(rows)
  expect report.obstacle_count() == 1
  expect report.columns[0].loss is some(loss) and loss.reasons == [:refused]

  second.accept_remedies(report)
  expect second.export(rows).rows == [["9"], ["8"], ["8"], ["8"]]
}

test "accepting two files' reports, in either order, lets both be exported" {
  january: List<List<Text>> = [["DK"], ["REF"], ["NA"]]
  february: List<List<Text>> = [["DK"], ["REF"], ["SKIP"]]
  var survey = tight()
  reports = [survey.check(january), survey.check(february)]
  first = each(0, 1)
  survey.accept_remedies(reports[first])
  survey.accept_remedies(reports[1 - first])

  expect survey.export(january).rows == [["9"], ["8"], ["8"]]
  expect survey.export(february).rows == [["9"], ["8"], ["8"]]
}

test "a column keeps its own merges, unless they lead to a reason that's shown as lost" {
  report = tight().check([["DK"], ["REF"], ["NA"]])
  var survey = tight(Map.of_pairs([(:refused, :unknown), (:other("skipped"), :not_applicable)]))
  survey.accept_remedies(report)
  expect survey.export([["DK"], ["REF"], ["NA"], ["SKIP"]]).rows == [["9"], ["9"], ["8"], ["8"]]
}

test "a loss with no remedy changes nothing, even in a table that has room for one" {
  var survey = tight()
  survey.accept_remedies(Table.new([column("q", 0, 9, 1)]).check([["DK"]]))
  expect survey.columns[0].merges == Map()
}

test "accepting another table's report changes just the column that has the same name" {
  checked = Table.new([column("q", 0, 7, 1), column("gone", 0, 7, 1)])
  var survey = Table.new([column("r", 0, 7, 1), column("q", 0, 7, 1)])
  survey.accept_remedies(checked.check([["DK", "DK"], ["REF", "REF"], ["NA", "NA"]]))

  exported = survey.export([["DK", "DK"], ["REF", "REF"], ["1", "NA"]])
  expect exported.rows == [["9", "9"], ["8", "8"], ["1", "8"]]
  expect warnings(exported) == [`"8" means refused in r and unspecified in q`]
}

test "a reason that's given up is written alike with cells that were unspecified already" {
  var survey = tight()
  rows: List<List<Text>> = [["DK"], ["REF"], ["UN"]]
  report = survey.check(rows)
  expect report.obstacle_count() == 1
  expect report.columns[0].loss is some(loss) and loss.reasons == [:refused]

  survey.accept_remedies(report)
  exported = survey.export(rows)
  expect exported.rows == [["9"], ["8"], ["8"]]
  expect exported.codebook.columns[0].entries == [
    entry(:unknown, "9", 1),
    entry(:refused, "8", 1, reads_as: :unspecified),
    entry(:unspecified, "8", 1),
  ]
}
