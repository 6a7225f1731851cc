// Exports tables whose targets are long lists of numeric categories, which should take less than
// three times as long as checking them.
import missing { Column, Convention, Export, Reason, Table }

const codes: List<(Str, Reason)> = [
  ("DK", :unknown),
  ("REF", :refused),
  ("NA", :not_applicable),
  ("SKIP", :other("skipped")),
  ("UN", :unspecified),
]

fn categories(numbers: [Int], width: missing.Width) -> Convention {
  names = numbers.map(number => Text("{number}"))
  Convention.categories(names.map(name => name[..]), width)
}

// Forty columns of area codes share the four numbers that a rating has to spare, but not its 0.
fn exports_area_codes() -> Bool {
  areas =
    categories(List.filled_by(240_000, i => 10_000_000_000 + i * 7919 % 240_000 * 170_001), 11)
  targets = List.filled(40, areas) + [Convention.numbers("1", "5", width: 1)]
  exported = export_in_time("area codes", targets) else return false

  expected = ["9", "8", "7", "6"].map(code => List.filled(41, Text(code)))
    + [List.filled(40, Text("99999999999")) + ["0"]]
  if exported.rows != expected { Console.print("area codes: wrote {exported.rows}") }
  exported.rows == expected
}

// Exports a row for each reason, or returns none if that's too slow.
fn export_in_time(title: Str, targets: [Convention]) -> Export? {
  source = Convention.numbers(codes: codes)
  survey = Table.new(List.filled_by(targets.size, position => Column {
    name: "q{position}",
    source,
    target: targets[position],
  }))

  rows = codes.map(((code, _)) => List.filled(targets.size, Text(code)))

  start = Clock.monotonic()
  _ = survey.check(rows)
  checked = Clock.monotonic()
  exported = survey.export(rows)
  (check_time, export_time) = (checked - start, Clock.monotonic() - checked)
  Console.print("{title}: checked in {check_time}, and exported in {export_time}")
  if export_time < check_time * 3 { exported } else { none }
}

fn main() -> u8 {
  if exports_area_codes() { 0 } else { 1 }
}
