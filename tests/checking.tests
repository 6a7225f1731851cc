// Declaring a table, and what its check reports.
import missing {
  BadRow, BadValue, Collision, Convention, Loss, Problem, Refusal, RepeatedName, Suspect, Table,
}
import ./helpers { age_and_rating, column, column_to, messy_rows, rating_remedy, region }

test "a repeated name is refused" {
  (q1, q2) = (column("q1", 1, 5, 1), column("q2", 1, 5, 1))
  expect Table.new([q1, q1]) fails RepeatedName { name: "q1" }
  expect Table.new([q2, q1, column("q2", 0, 9, 2)]) fails RepeatedName { name: "q2" }
  expect Table.new([q1, column("Q1", 1, 5, 1)]).columns.size == 2
  expect "{RepeatedName { name: "q1" }}" == `two columns are named "q1"`
}

test "each row with too few or too many cells is an obstacle" {
  report = age_and_rating().check([["61"], ["50", "1"], [], ["50", "1", ""]])
  expect report.obstacle_count() == 3
  expect report.bad_rows == [
    BadRow { index: 0, cell_count: 1, column_count: 2 },
    BadRow { index: 2, cell_count: 0, column_count: 2 },
    BadRow { index: 3, cell_count: 3, column_count: 2 },
  ]
}

test "a suspect is no obstacle" {
  report = age_and_rating().check([["50", "1"], ["99", "2"]])
  expect report.obstacle_count() == 0
  expect report.columns.map(found => (found.name, found.suspects.size))
    == [("age", 1), ("rating", 0)]
}

test "a suspect's index counts the bad rows, but its count doesn't" {
  report = age_and_rating().check([["99"], ["50", "1"], ["99", "2"], ["99", "2", "3"]])
  expect report.columns[0].suspects
    == [Suspect { value: "99", clue: :nines, first_index: 2, count: 1 }]
}

test "a reason that's only declared, or only in a bad row, causes no loss" {
  report = age_and_rating().check([["1", "DK"], ["2", "REF"], ["3", "NA", ""]])
  expect report.columns.all(found => found.loss is none)
}

fn refusal(value: Str, problem: Problem, first_index: Size, count: Size = 1) -> BadValue {
  :refusal(Refusal { value, problem, first_index, count })
}

test "one report has every obstacle, even the values in a column with a loss" {
  report = age_and_rating().check(messy_rows)
  expect report.obstacle_count() == 5
  expect report.bad_rows == [BadRow { index: 2, cell_count: 1, column_count: 2 }]
  expect report.columns.map(found => found.loss)
    == [none, Loss { reasons: [:refused, :not_applicable], remedy: rating_remedy }]
  expect report.columns[0].bad_values
    == [refusal("104", :not_valid("104"), 0, count: 2), refusal("7.25", :too_wide("7.25"), 4)]
  expect report.columns[1].bad_values == [refusal("12", :not_valid("12"), 4)]
}

test "each spelling of a refused value is listed by itself" {
  survey = Table.new([column("age", 0, 120, 3, codes: [("99", :unknown)])])
  expect survey.check([["99.0"], ["99"], ["98"], [" 99"], ["99"]]).columns[0].bad_values == [
    refusal("99.0", :is_a_code("99.0"), 0),
    refusal("99", :is_a_code("99"), 1, count: 2),
    refusal(" 99", :is_a_code(" 99"), 3),
  ]
}

test "free text in a table refuses another spelling of a code" {
  survey = Table.new([column_to("note", Convention.free_text(codes: [("999", :unknown)]))])
  expect survey.check([["DK"], ["999.0"]]).columns[0].bad_values
    == [refusal("999.0", :is_a_code("999.0"), 1)]
}

test "a value that would have become a new code is refused as not valid" {
  expect Table.new([column("q1", 1, 5, 1)]).check([["DK"], ["9"]]).columns[0].bad_values
    == [refusal("9", :not_valid("9"), 1)]
}

fn collision(values: [Text], first_index: Size) -> BadValue {
  :collision(Collision { values, first_index })
}

test "categories that would become one number are an obstacle, if both occur" {
  survey = region(Convention.categories(["01", "1", "2"]), Convention.numbers("1", "9"))
  report = survey.check([["01"], ["2"], ["1"]])
  expect report.obstacle_count() == 1
  expect report.columns[0].bad_values == [collision(["01", "1"], 0)]
  expect survey.check([["01"], ["2"]]).obstacle_count() == 0
}

test "01 and 1 are no obstacle if the target keeps them apart, or the source doesn't" {
  survey = each(
    region(Convention.categories(["01", "1", "2"]), Convention.free_text()),
    region(Convention.numbers(), Convention.numbers("1", "9")),
  )

  expect survey.check([["01"], ["2"], ["1"]]).obstacle_count() == 0
}

test "padding doesn't make a second value, and a source's code isn't a value" {
  survey = region(Convention.free_text(codes: [("02", :unknown)]), Convention.numbers("1", "5"))
  report = survey.check([["3"], [" 3"], ["02"], ["2"], ["1 "], ["1"], ["1.0"], ["+1"]])
  expect report.columns[0].bad_values == [collision(["1 ", "1.0", "+1"], 4)]
}

test "refusals and groups are listed by first row, and a refused value can be in a group" {
  survey = region(Convention.free_text(), Convention.numbers("1", "9"))
  report = survey.check([[], ["2"], ["012"], ["1"], ["01"], ["12"], ["02"]])
  expect report.columns[0].bad_values == [
    collision(["2", "02"], 1),
    refusal("012", :not_valid("012"), 2),
    collision(["012", "12"], 2),
    collision(["1", "01"], 3),
    refusal("12", :not_valid("12"), 5),
  ]
}

test "a report prints its bad rows, and then each column by name" {
  expect "{age_and_rating().check(messy_rows + [["99", "1"], ["1", "2", "3"]])}" == """
    the row at index 2 has too few cells (1, not 2)
    the row at index 6 has too many cells (3, not 2)
    age: the real value "104" isn't valid in the target (2 cells, first at index 0)
    age: the real value "7.25" is too wide for the target (1 cell, at index 4)
    age: suspected, but no obstacle: "99" is a string of nines (1 cell)
    rating: the target can only write these reasons as unspecified: refused, not applicable
    rating: the real value "12" isn't valid in the target (1 cell, at index 4)
    """

  expect "{age_and_rating().check([])}" == ""
}

test "a cell with a line break stays on its line of a report" {
  survey = region(Convention.free_text(), Convention.numbers("1", "9"))
  expect "{survey.check([["01\n"], ["1"]])}".lines()
    == [`region: the real values "01\u{a}" and "1" would become one value (first at index 0)`]
}
