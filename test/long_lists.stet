// Exports tables whose targets are long lists of numeric categories, which should take less than
// three times as long as checking them.
import missing { Column, Convention, Export, NewCodes, Reason, Table }

const codes: List<(Str, Reason)> = [
  ("DK", :unknown),
  ("REF", :refused),
  ("NA", :not_applicable),
  ("SKIP", :other("skipped")),
  ("UN", :unspecified),
]

// The numbers are start + step × i, in a scrambled order, and then the others.
fn categories(
  size: Size,
  start: Int,
  step: Int,
  others: [Int] = [],
  new_codes: NewCodes = :allowed,
) -> Convention {
  numbers = List.filled_by(size, i => start + i * 7919 % size * step) + others
  names = numbers.map(number => Text("{number}"))
  Convention.categories(names.map(name => name[..]), width: 11, new_codes: new_codes)
}

// Forty columns of area codes share the four numbers that a rating has to spare, but not its 0.
fn exports_area_codes() -> Bool {
  areas = categories(240_000, 10_000_000_000, 170_001)
  targets = List.filled(40, areas) + [Convention.numbers("1", "5", width: 1)]
  exported = export_in_time("area codes", targets) else return false

  expected = ["9", "8", "7", "6"].map(code => List.filled(41, Text(code)))
    + [List.filled(40, Text("99999999999")) + ["0"]]
  if exported.rows != expected { Console.print("area codes: wrote {exported.rows}") }
  exported.rows == expected
}

// Exports a row for each reason, or returns none if that's too slow.
fn export_in_time(title: Str, targets: [Convention]) -> Export? {
  source = Convention.numbers(codes: codes)
  survey = Table.new(List.filled_by(targets.size, position => Column {
    name: "q{position}",
    source,
    target: targets[position],
  }))

  rows = codes.map(((code, _)) => List.filled(targets.size, Text(code)))

  start = Clock.monotonic()
  _ = survey.check(rows)
  checked = Clock.monotonic()
  exported = survey.export(rows)
  (check_time, export_time) = (checked - start, Clock.monotonic() - checked)
  Console.print("{title}: checked in {check_time}, and exported in {export_time}")
  if export_time < check_time * 3 { exported } else { none }
}

// Each kind of list sends the search for codes to a different place.
type Kind = series_above | series_below | small_numbers | past_a_long_run | between_categories

fn Kind.target(self, position: Int) -> Convention {
  (size, nines) = (40_000, 99_999_999_999)
  match self {
    :series_above => categories(size, 10_000_000_000 + position, 170_001)
    :series_below => categories(size, -position - 1, -1001, [nines])
    :small_numbers => categories(size, 1000 + position, 170_001, [nines], :unsigned)
    :past_a_long_run => categories(size, 0, 1, [nines], :unsigned)
    :between_categories => categories(size, position % 2, 2, [nines], :unsigned)
  }
}

// A rating leaves the columns few numbers to share, and a price leaves them none.
fn exports_every_kind() -> Bool {
  others = [Convention.numbers("1", "5", width: 1), Convention.numbers("1", "999999", width: 7)]
  var is_quick = true
  for kind in Kind.all {
    for count in 0..=others.size {
      targets = List.filled_by(10, position => kind.target(position)) + others[..count]
      if export_in_time("{kind.name}, beside {count} others", targets) is none { is_quick = false }
    }
  }

  is_quick
}

fn main() -> u8 {
  if exports_every_kind() and exports_area_codes() { 0 } else { 1 }
}
