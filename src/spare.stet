// Finding whole numbers that a field has no other use for.

// Statistics programs hold numbers as floats, which can merge two codes that are any longer.
pub const max_digits = 15

// No code is this far from zero, so a bound that's further out can be moved here.
pub const beyond_codes = 1_000_000_000_000_000

pub type Whole = Int where -beyond_codes <= it <= beyond_codes

// The whole numbers from low to high. It's empty if high is below low.
pub data Span { low: Whole, high: Whole }

pub fn Span.has(self, number: Int) -> Bool { @low <= number <= @high }

pub fn Span.within(self, other: Span) -> Span {
  Span { low: max(@low, other.low), high: min(@high, other.high) }
}

fn Span.mirrored(self) -> Span { Span { low: -@high, high: -@low } }

// Returns the largest number that has this many digits, or the largest code.
pub fn nines(digits: Int) -> Int {
  var number = 0
  for _ in 0..min(digits, max_digits) { number = number * 10 + 9 }
  number
}

// Returns the lowest numbers in the room that aren't taken, up to count of them.
pub fn lowest_free(room: Span, taken: [Span], count: Size) -> List<Int> {
  // In this order, one pass gets past a whole run of spans.
  rising = taken.sorted_by(span => span.low)

  var found = List<Int>(), next: Int = room.low
  while found.size < count and next <= room.high {
    after = skip_taken(next, rising)
    if after == next { found.push(next) }
    next = max(after, next + 1)
  }

  found
}

fn skip_taken(from: Int, taken: [Span]) -> Int {
  var next = from
  for span in taken {
    if span.has(next) { next = span.high + 1 }
  }

  next
}

pub fn highest_free(room: Span, taken: [Span], count: Size) -> List<Int> {
  lowest_free(room.mirrored(), taken.map(span => span.mirrored()), count).map(number => -number)
}

// Chooses count numbers in the room that are neither valid nor reserved, or all that there are. It
// prefers a series that a reader will recognize, such as 999, 998, 997, and then -9, -8, -7.
pub fn choose(room: Span, valid: [Span], reserved: [Span], count: Size) -> List<Int> {
  taken = valid + reserved
  highest_valid = valid.map(span => span.high).max() else 0
  lowest_valid = valid.map(span => span.low).min() else 0

  // A series stays clear of the valid values' gaps, where a code would pass for a value.
  above = Span { low: min(max(highest_valid, 0) + 1, beyond_codes), high: room.high }.within(room)
  below = Span { low: room.low, high: max(min(lowest_valid, 0) - 1, -beyond_codes) }.within(room)

  for digits in 1..=max_digits {
    series = highest_free(with_digits(digits).within(above), taken, count)
    if series.size == count { return series }
  }

  for digits in 1..=max_digits {
    series = lowest_free(with_digits(digits).mirrored().within(below), taken, count)
    if series.size == count { return series }
  }

  // No series is long enough, so any number will do.
  high_codes = highest_free(above, taken, count)
  high_codes + lowest_free(room, taken + [above], count - high_codes.size)
}

// The positive numbers that have exactly this many digits.
fn with_digits(digits: Int) -> Span { Span { low: nines(digits - 1) + 1, high: nines(digits) } }
