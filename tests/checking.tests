import missing { BadRow, Column, Convention, Loss, Merges, RepeatedName, Suspect, Table }
import ./survey { column, column_to }

fn age_and_rating() -> Table {
  Table.new([column("age", 0, 99, 2), column("rating", 0, 7, 1)])
}

test "a repeated name is refused" {
  (q1, q2) = (column("q1", 1, 5, 1), column("q2", 1, 5, 1))
  expect Table.new([q1, q1]) fails RepeatedName { name: "q1" }
  expect Table.new([q2, q1, column("q2", 0, 9, 2)]) fails RepeatedName { name: "q2" }
  expect Table.new([q1, column("Q1", 1, 5, 1)]).columns.size == 2
  expect "{RepeatedName { name: "q1" }}" == `two columns are named "q1"`
}

test "each row with too few or too many cells is an obstacle" {
  report = age_and_rating().check([["61"], ["50", "1"], [], ["50", "1", ""]])
  expect report.obstacle_count() == 3
  expect report.bad_rows == [
    BadRow { index: 0, cell_count: 1, column_count: 2 },
    BadRow { index: 2, cell_count: 0, column_count: 2 },
    BadRow { index: 3, cell_count: 3, column_count: 2 },
  ]
}

test "a suspect is no obstacle" {
  report = age_and_rating().check([["50", "1"], ["99", "2"]])
  expect report.obstacle_count() == 0
  expect report.columns.map(found => (found.name, found.suspects.size))
    == [("age", 1), ("rating", 0)]
}

test "a suspect's index counts the bad rows, but its count doesn't" {
  report = age_and_rating().check([["99"], ["50", "1"], ["99", "2"], ["99", "2", "3"]])
  expect report.columns[0].suspects
    == [Suspect { value: "99", clue: :nines, first_index: 2, count: 1 }]
}

const rating_remedy: Merges =
  Map.of_pairs([(:refused, :unspecified), (:not_applicable, :unspecified)])

test "a column's loss is an obstacle until its remedy is accepted" {
  var survey = age_and_rating()
  rows: List<List<Text>> = [["REF", "DK"], ["50", "REF"], ["NA", "NA"]]
  report = survey.check(rows)
  expect report.obstacle_count() == 1
  expect report.columns[1].loss
    == Loss { reasons: [:refused, :not_applicable], remedy: rating_remedy }

  survey.accept_remedies(report)
  expect survey.columns.map(column => column.merges) == [Map(), rating_remedy]
  expect survey.check(rows).obstacle_count() == 0
}

test "a reason that's only declared, or only in a bad row, causes no loss" {
  report = age_and_rating().check([["1", "DK"], ["2", "REF"], ["3", "NA", ""]])
  expect report.columns.all(found => found.loss is none)
}

test "all remedies are accepted at once, with the merges that were declared" {
  merges: Merges = Map.of_pairs([(:refused, :unknown)])
  var survey = Table.new([
    column("a", 0, 7, 1),
    Column { ..column("b", 0, 8, 1), merges },
    Column { ..column("c", 0, 7, 1), merges },
    Column { ..column_to("no_remedy", Convention.free_text()), merges },
  ])

  rows = ["DK", "REF", "NA"].map(code => List.filled(4, Text(code)))
  expect survey.check(rows).obstacle_count() == 3

  survey.accept_remedies(survey.check(rows))
  expect survey.columns[2].merges == merges and survey.columns[3].merges == merges
  expect survey.check(rows).columns.map(found => found.loss)
    == [none, none, none, Loss { reasons: [:unknown, :not_applicable], remedy: none }]
}
