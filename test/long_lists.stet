// Exports tables whose targets are long lists of numeric categories, which should take only a few
// times as long as checking them.
import missing { Column, Convention, NewCodes, Reason, Table }

const codes: List<(Str, Reason)> = [
  ("DK", :unknown),
  ("REF", :refused),
  ("NA", :not_applicable),
  ("SKIP", :other("skipped")),
  ("UN", :unspecified),
]

// The numbers are start + step × i, in a scrambled order, and then the others.
fn categories(
  size: Size,
  start: Int,
  step: Int,
  others: [Int] = [],
  new_codes: NewCodes = :allowed,
) -> Convention {
  numbers = List.filled_by(size, i => start + i * 7919 % size * step) + others
  names = numbers.map(number => Text("{number}"))
  Convention.categories(names.map(name => name[..]), width: 11, new_codes: new_codes)
}

// Forty columns of area codes share the four numbers that a rating has to spare, but not its 0.
fn exports_area_codes() -> Bool {
  areas = categories(240_000, 10_000_000_000, 170_001)
  targets = List.filled(40, areas) + [Convention.numbers("1", "5", width: 1)]
  written = export_in_time("area codes", targets, max_ratio: 3) else return false

  expected = ["9", "8", "7", "6"].map(code => List.filled(41, Text(code)))
    + [List.filled(40, Text("99999999999")) + ["0"]]
  if written != expected { Console.print("area codes: wrote {written}") }
  written == expected
}

// Exports a row for each reason, or returns none if that takes max_ratio times as long as a check.
fn export_in_time(title: Str, take targets: List<Convention>, max_ratio: Int) -> List<List<Text>>? {
  source = Convention.numbers(codes: codes)
  rows = codes.map(((code, _)) => List.filled(targets.size, Text(code)))
  var columns = List<Column>()
  for target in take targets {
    columns.push(Column { name: "q{columns.size}", source, target })
  }

  survey = Table.new(columns)

  // Other scripts run at the same time, so a slow export is timed again, and the best times count.
  var check_time = 24h, export_time = 24h
  for _ in 0..3 {
    start = Clock.monotonic()
    _ = survey.check(rows)
    checked = Clock.monotonic()
    written = survey.export(rows).rows
    export_time = min(export_time, Clock.monotonic() - checked)
    check_time = min(check_time, checked - start)

    Console.print("{title}: checked in {check_time}, and exported in {export_time}")
    if export_time < check_time * max_ratio { return written }
  }

  none
}

// Each kind of list sends the search for codes to a different place.
type Kind = series_above | series_below | small_numbers | past_a_long_run | between_categories

fn Kind.target(self, position: Int) -> Convention {
  (size, nines) = (40_000, 99_999_999_999)
  match self {
    :series_above => categories(size, 10_000_000_000 + position, 170_001)
    :series_below => categories(size, -position - 1, -1001, [nines])
    :small_numbers => categories(size, 1000 + position, 170_001, [nines], :unsigned)
    :past_a_long_run => categories(size, 0, 1, [nines], :unsigned)
    :between_categories => categories(size, position % 2, 2, [nines], :unsigned)
  }
}

// A rating leaves the columns few numbers to share, and a price leaves them none. Each
// reason's search has to get past a long run again, so these are allowed longer.
fn exports_every_kind() -> Bool {
  others = [Convention.numbers("1", "5", width: 1), Convention.numbers("1", "999999", width: 7)]
  var is_quick = true
  for kind in Kind.all {
    for count in 0..=others.size {
      targets = List.filled_by(10, position => kind.target(position)) + others[..count]
      title = "{kind.name}, beside {count} others"
      if export_in_time(title, targets, max_ratio: 8) is none { is_quick = false }
    }
  }

  is_quick
}

fn main() -> u8 {
  if exports_every_kind() and exports_area_codes() { 0 } else { 1 }
}
