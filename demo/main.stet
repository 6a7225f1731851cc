// Moves a survey's CSV file to an archive whose fields are narrower, and have no codes yet.
import csv
import missing { Convention, Plan }

const survey = """
  age,rating
  042,5
  999,N/A
  -1,
  99,-1
  67,7
  """

fn main() {
  rows = csv.rows(survey, ',')[1..]

  convert(
    "age",
    rows.map(row => row[0]),
    source: Convention.numbers("0", "120", codes: [("999", :unknown), ("-1", :refused)]),
    target: Convention.numbers("0", "99", width: 2),
  )

  convert(
    "rating",
    rows.map(row => row[1]),
    source: Convention.numbers("0", "7", codes: [
      ("", :unknown),
      ("-1", :refused),
      ("N/A", :not_applicable),
    ]),
    target: Convention.numbers("0", "7", width: 1),
  )
}

fn convert(name: Str, column: [Text], source: Convention, target: Convention) {
  Console.print("{name}: {column.join(" | ")}")
  for suspect in source.suspects(column) { Console.print("  check: {suspect}") }

  cells = source.read_all(column)
  reasons = missing.reasons_in(cells)
  plan = Plan.new(target, reasons) catch loss {
    // A real program would ask its user before it gave up these reasons.
    Console.print("  loss: {loss}")
    Plan.new(target, reasons, merges: loss.remedy else fail loss)
  }

  Console.print("  written: {plan.write_all(cells).join(" | ")}")
  for code in plan.convention.codes() { Console.print("  {code.text} means {code.reason}") }
}
