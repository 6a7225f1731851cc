// Why a value is absent.
pub type Reason =
  | unknown
  | refused
  | not_applicable
  | other(Text)  // A dataset's own reason, such as "below the detection limit".
  | unspecified  // The value is absent, and nothing says why.

Reason is Shown {
  fn text(self) -> Text {
    match self {
      :unknown => "unknown"
      :refused => "refused"
      :not_applicable => "not applicable"
      :other(label) => label
      :unspecified => "unspecified"
    }
  }
}

// What a cell means, whichever convention it was written in. A real value keeps its exact text.
pub type Cell = value(Text) | absent(Reason)

// The order is fixed, so that sorting a file's rows doesn't change the codes that it gets.
pub fn reasons_in(cells: [Cell]) -> List<Reason> {
  claim every cell in cells {
    if cell is :absent(reason) { result.has(reason) }
  }

  claim every reason in result { cells.has(:absent(reason)) }
  claim every i in 0..result.size {
    every j in 0..i { comes_before(result[j], result[i]) }
  }

  var found = Set<Reason>()
  for index, cell in cells {
    invariant every seen in cells[..index] {
      if seen is :absent(reason) { found.has(reason) }
    }

    invariant every reason in found { cells.has(:absent(reason)) }

    if cell is :absent(reason) { found.add(reason) }
  }

  found.keys().sorted_by(reason => (reason.rank(), "{reason}"))
}

// Puts reasons in that same order, without repeats.
internal fn in_order(reasons: [Reason]) -> List<Reason> {
  claim result.all_distinct(reason => reason)
  claim every reason: Reason { result.has(reason) == reasons.has(reason) }

  reasons_in(reasons.map(reason => Cell.absent(reason)))
}

// When codes are short, the earlier of two reasons gets one first.
spec fn comes_before(first: Reason, second: Reason) -> Bool {
  match first {
    :unknown => second is not :unknown
    :refused => second is :not_applicable | :other(_) | :unspecified
    :not_applicable => second is :other(_) | :unspecified
    :other(name) => second is :unspecified or (second is :other(later) and name < later)
    :unspecified => false
  }
}

fn Reason.rank(self) -> Int {
  match self {
    :unknown => 0
    :refused => 1
    :not_applicable => 2
    :other(_) => 3
    :unspecified => 4
  }
}
