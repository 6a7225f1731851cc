// Finding whole numbers that a field has no other use for.
part ranking

// Statistics programs hold numbers as floats, which can merge two codes that are any longer.
pub const max_digits = 15

// No code is this far from zero, so a bound that's further out can be moved here.
pub const beyond_codes = 1_000_000_000_000_000

// The numbers that are short enough to be codes.
pub type CodeNumber = Int where -beyond_codes < it < beyond_codes

pub type Whole = Int where -beyond_codes <= it <= beyond_codes

// The whole numbers from low to high. It's empty if high is below low.
pub data Span { low: Whole, high: Whole }

pub fn Span.only(number: Whole) -> Span { Span { low: number, high: number } }

pub fn Span.has(self, number: Int) -> Bool { @low <= number <= @high }

pub fn Span.within(self, other: Span) -> Span {
  Span { low: max(@low, other.low), high: min(@high, other.high) }
}

fn Span.mirrored(self) -> Span { Span { low: -@high, high: -@low } }

// Returns the largest number that has this many digits, or the largest code.
pub fn nines(digits: Int) -> Int {
  claim result == pow10(min(digits, max_digits)) - 1

  var number = 0
  for done in 0..min(digits, max_digits) {
    invariant number == pow10(done) - 1

    number = number * 10 + 9
  }

  number
}

// Returns the lowest numbers in the room that aren't taken, up to count of them.
pub fn lowest_free(room: Span, taken: [Span], count: Size) -> List<Int> {
  claim result.size <= count and every number in result { is_free(number, room, taken) }
  claim every i in 0..result.size {
    every j in 0..i { result[j] < result[i] }
  }

  claim if result.size < count {
    every number in room.low..=room.high {
      if is_free(number, room, taken) { result.has(number) }
    }
  }

  // In this order, one pass gets past a whole run of spans.
  rising = touching(room, taken).sorted_by(span => span.low)

  var found = List<Int>(), next: Int = room.low
  while found.size < count and next <= room.high {
    invariant room.low <= next and found.size <= count

    // No free number has been passed over, which is why a short result means that none are left.
    invariant every number in room.low..next {
      if is_free(number, room, taken) { found.has(number) }
    }

    decreases room.high - next

    after = skip_taken(next, rising)
    if after == next { found.push(next) }
    next = max(after, next + 1)
  }

  found
}

// Leaves out the spans that have no number in the room, since sorting a long list of them is slow.
fn touching(room: Span, spans: [Span]) -> List<Span> {
  claim every number in room.low..=room.high {
    result.any(span => span.has(number)) == spans.any(span => span.has(number))
  }

  if room.high < room.low { return [] }
  spans.filter(span => span.low <= room.high and room.low <= span.high)
}

spec fn is_free(number: Int, room: Span, taken: [Span]) -> Bool {
  room.low <= number <= room.high and every span in taken { not span.low <= number <= span.high }
}

// Returns the end of a run of taken numbers that starts at from, or from itself if that's free.
fn skip_taken(from: Int, taken: [Span]) -> Int {
  claim result >= from and (result == from) == not taken.any(span => span.has(from))
  claim every number in from..result {
    any span in taken { span.has(number) }
  }

  var next = from
  for span in taken {
    if span.has(next) { next = span.high + 1 }
  }

  next
}

pub fn highest_free(room: Span, taken: [Span], count: Size) -> List<Int> {
  claim result.size <= count and every number in result { is_free(number, room, taken) }
  claim every i in 0..result.size {
    every j in 0..i { result[j] > result[i] }
  }

  claim if result.size < count {
    every number in room.low..=room.high {
      if is_free(number, room, taken) { result.has(number) }
    }
  }

  lowest_free(room.mirrored(), touching(room, taken).map(span => span.mirrored()), count)
    .map(number => -number)
}

// Returns up to count free numbers, from 9 down to 1, then from 99 down to 10, and so on.
fn shortest_free(room: Span, taken: [Span], count: Size) -> List<Int> {
  claim result.size <= count and every number in result { is_free(number, room, taken) }
  claim result.all_distinct(number => number)
  claim if result.size < count {
    every number in 1..beyond_codes {
      if is_free(number, room, taken) { result.has(number) }
    }
  }

  var found = List<Int>()
  for done in 0..max_digits {
    invariant every number in found { is_free(number, room, taken) and number <= nines(done) }
    invariant if found.size < count {
      every number in 1..=nines(done) {
        if is_free(number, room, taken) { found.has(number) }
      }
    }

    if found.size == count { break }
    found += highest_free(with_digits(done + 1).within(room), taken, count - found.size)
  }

  found
}

// The positive numbers that have exactly this many digits.
fn with_digits(digits: Int) -> Span { Span { low: nines(digits - 1) + 1, high: nines(digits) } }

// The numbers in a room that are neither valid nor reserved. A long list of categories has a valid
// span for each, so copies of a Space share those.
pub data Space { room: Span, valid: Frozen<List<Span>>, reserved: List<Span> }
  where -beyond_codes < room.low and room.high < beyond_codes

pub fn Space.has(self, number: Int) -> Bool {
  @room.has(number)
    and not @valid.any(span => span.has(number))
    and not @reserved.any(span => span.has(number))
}

pub fn Space.choose(self, count: Size) -> List<Int> {
  claim result.size <= count and result.all_distinct(number => number)
  claim every number in result { @has(number) }
  claim if result.size < count {
    every number: Int {
      if @has(number) { result.has(number) }
    }
  }

  choose(@room, @valid, @reserved, count)
}

pub fn Space.without(self, spans: [Span]) -> Space {
  claim every number: Int {
    result.has(number) == (@has(number) and not any span in spans { span.has(number) })
  }

  Space { ..self, reserved: @reserved + spans }
}

// The numbers that are in all of these spaces.
pub fn Space.common(spaces: [Space]) -> Space {
  claim every number: Int {
    if result.has(number) {
      every space in spaces { space.has(number) }
    }
  }

  var room = Span { low: 1 - beyond_codes, high: beyond_codes - 1 }
  for index, space in spaces {
    invariant every done in spaces[..index] {
      done.room.low <= room.low and room.high <= done.room.high
    }

    room = room.within(space.room)
  }

  Space {
    room,
    valid: Frozen.of(spaces.flat_map(space => space.valid_for(room))),
    reserved: spaces.flat_map(space => space.reserved),
  }
}

// The valid spans that matter in a room: those that reach into it, and the outermost, which decide
// where a series may start.
fn Space.valid_for(self, room: Span) -> List<Span> {
  claim every number in room.low..=room.high {
    result.any(span => span.has(number)) == @valid.any(span => span.has(number))
  }

  var spans = touching(room, @valid)
  if @valid.min_by(span => span.low) is some(lowest) { spans.push(lowest) }
  if @valid.max_by(span => span.high) is some(highest) { spans.push(highest) }
  spans
}
