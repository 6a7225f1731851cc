// The order in which numbers are preferred as codes, and the whole rule for 0.
part of spare

// Where a number lies beside a field's valid range. A code in one of the range's gaps could pass
// for a value, so it counts as neither above nor below.
type Tier = above | below | other_negative | zero | other_positive

// A 0 looks like a real value. Unless a target declares it as a single code for the reason, it's a
// column's last choice, and no column takes it for another's sake.
pub table Zero | is_shared: Bool | tiers: [Tier; 5] {
  declared     | true            | [:above, :below, :other_negative, :zero, :other_positive]
  undeclared   | false           | [:above, :below, :other_negative, :other_positive, :zero]
}

// Says which it is for a reason, given the single codes that targets declare for that reason.
pub fn Zero.among(declared: Set<CodeNumber>) -> Zero {
  if declared.has(0) { :declared } else { :undeclared }
}

// Whether a column may take a number so as to agree with another.
pub fn Zero.may_share(self, number: CodeNumber) -> Bool { number != 0 or @is_shared }

// The numbers from the lowest valid one to the highest, stretched to reach 0, and cut off where the
// codes end.
data Extent { low: Whole, high: Whole } where -beyond_codes < low <= 0 <= high < beyond_codes

fn Extent.of(valid: [Span]) -> Extent {
  lowest = valid.map(span => span.low).min() else 0
  highest = valid.map(span => span.high).max() else 0
  Extent { low: lowest.clamp(1 - beyond_codes, 0), high: highest.clamp(0, beyond_codes - 1) }
}

// Every number is in the span of just one tier.
fn Tier.span(self, extent: Extent) -> Span {
  match self {
    :above => Span { low: extent.high + 1, high: beyond_codes }
    :below => Span { low: -beyond_codes, high: extent.low - 1 }
    :other_negative => Span { low: extent.low, high: -1 }
    :zero => Span.only(0)
    :other_positive => Span { low: 1, high: extent.high }
  }
}

// Chooses count numbers in the room that are neither valid nor reserved, or all that there are. It
// prefers a series that a reader will recognize, such as 999, 998, 997, and then -9, -8, -7.
pub fn choose(room: Span, valid: [Span], reserved: [Span], count: Size) -> List<Int> {
  claim result.size <= count and every number in result { is_free(number, room, valid + reserved) }
  claim every i in 0..result.size {
    every j in 0..i { result[j] != result[i] }
  }

  claim if result.size < count {
    every number in room.low..=room.high {
      if is_free(number, room, valid + reserved) { result.has(number) }
    }
  }

  taken = valid + reserved
  extent = Extent.of(valid)

  above = Tier.above.span(extent).within(room)
  for digits in 1..=max_digits {
    series = highest_free(with_digits(digits).within(above), taken, count)
    if series.size == count { return series }
  }

  below = Tier.below.span(extent).within(room)
  for digits in 1..=max_digits {
    series = lowest_free(with_digits(digits).mirrored().within(below), taken, count)
    if series.size == count { return series }
  }

  // No series is long enough, so any number will do.
  tiers = Zero.undeclared.tiers
  var codes = List<Int>()
  for index, tier in tiers {
    invariant every number in codes {
      is_free(number, room, taken) and any done in tiers[..index] { done.span(extent).has(number) }
    }

    invariant if codes.size < count {
      every done in tiers[..index] {
        every number in room.low..=room.high {
          if done.span(extent).has(number) and is_free(number, room, taken) { codes.has(number) }
        }
      }
    }

    if codes.size == count { break }
    codes += tier.free_numbers(extent, room, taken, count - codes.size)
  }

  codes
}

// Returns up to count of a tier's numbers that are in the room and aren't taken, with the best
// first.
fn Tier.free_numbers(self, extent: Extent, room: Span, taken: [Span], count: Size) -> List<Int> {
  claim result.size <= count and result.all_distinct(number => number)
  claim every number in result { @span(extent).has(number) and is_free(number, room, taken) }
  claim if result.size < count {
    every number in room.low..=room.high {
      if @span(extent).has(number) and is_free(number, room, taken) { result.has(number) }
    }
  }

  span = @span(extent).within(room)
  match self {
    :above => highest_free(span, taken, count)
    :below | :other_negative | :zero => lowest_free(span, taken, count)
    :other_positive => shortest_free(span, taken, count)
  }
}

// Returns the number that `choose` would take first if these were the only free ones, except that a
// declared 0 has its own place.
pub fn Space.best_of(self, numbers: [CodeNumber], zero: Zero) -> CodeNumber? {
  claim if result is some(best) { @has(best) and numbers.has(best) }

  free = numbers.filter(number => @has(number))
  if free.is_empty() { return none }

  extent = Extent.of(@valid)
  for tier in zero.tiers {
    span = tier.span(extent)
    best = free.filter(number => span.has(number)).min_by(number => tier.sort_key(number))
    if best is not none { return best }
  }

  none
}

// Puts the numbers of one tier in order, for a column that needs just one. That's 9, 8, 99, 98 or
// -9, -8, -99, -98, except that negative numbers that aren't below the range go from the lowest.
fn Tier.sort_key(self, number: CodeNumber) -> (Int, Int) {
  (if self is :other_negative { 0 } else { "{number}".size }, -number.abs())
}
