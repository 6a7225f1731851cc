// Exact decimal numbers of any length. A float would take 99999999999999998 for 99999999999999999,
// and so confuse a real value with a code.
part proofs/number

// The value is sign × 0.digits × 10^point. The digits have no zero at either end, and zero has no
// digits, so two Numbers are equal exactly when their values are.
pub type Number { pub readonly sign: Sign, digits: Text, point: Int }
  claim are_digits(@digits)
    and if @sign == 0 {
      @digits.is_empty() and @point == 0
    } else {
      not @digits.is_empty() and @digits[0] != '0' and @digits[@digits.size - 1] != '0'
    }

Number is Equal

pub type Sign = Int where -1 <= it <= 1

// Whether it's exactly this whole number.
pub spec fn Number.equals(self, value: Int) -> Bool {
  not @has_fraction() and @sign * @whole_size() == value
}

pub proof fn Number.is_the_only(self, value: Int, other: Number) {
  require @equals(value)
  claim other.equals(value) == (other == self)

  order_with_whole(self, value, other)
}

pub spec fn Number.floor(self) -> Int {
  if @sign >= 0 { @whole_size() } else { -@whole_size() - Int(@has_fraction()) }
}

pub spec fn Number.ceiling(self) -> Int { @floor() + Int(@has_fraction()) }

spec fn Number.whole_size(self) -> Int { leading(@digits, @point) }

spec fn Number.has_fraction(self) -> Bool { @digits.size > @point }

// The number that the first few digits spell, with zeros after them if they run out.
spec fn leading(digits: [u8], places: Int) -> Int {
  decreases max(places, 0)
  claim result >= 0

  if places <= 0 {
    0
  } else {
    leading(digits, places - 1) * 10 + digit_at(digits, places - 1)
  }
}

spec fn digit_at(digits: [u8], place: Int) -> Int {
  if 0 <= place < digits.size { digit_of(digits[place]) } else { 0 }
}

spec fn are_digits(text: [u8]) -> Bool {
  every byte in text { '0' <= byte <= '9' }
}

// Reads forms such as 999, +0999, -9.90, .5 and 9.99e2.
pub fn Number.parse(text: Str) -> Number? {
  claim if parsed_int(text) is some(value) { result is some(number) and number.equals(value) }

  is_negative = text.starts_with("-")
  unsigned = text.strip_prefix("-") else text.trim_prefix("+")
  (mantissa, exponent_text) = unsigned.cut_in(exponent_marks)
  exponent = if exponent_text is some(written) { try written.to_int() } else { 0 }
  (whole, fraction) = mantissa.cut('.')
  all_digits = whole + (fraction else "")
  if all_digits.is_empty() or not all_digits.bytes.all(byte => byte.is_digit()) { return none }

  significant = all_digits.trim_start_chars("0")

  // A whole number has no exponent or point, so only its zeros are dropped.
  spec first = all_digits.size - significant.size
  proof zeros_can_go(
    all_digits,
    first,
    first + significant.trim_end_chars("0").size,
    all_digits.size,
  )
  prove if parsed_int(text) is not none {
    exponent == 0 and whole == unsigned and all_digits == unsigned
  }

  if significant.is_empty() { return Number { sign: 0, digits: "", point: 0 } }

  leading_zeros = all_digits.size - significant.size
  Number {
    sign: if is_negative { -1 } else { 1 },
    digits: significant.trim_end_chars("0"),
    point: try exponent.checked_add(whole.size - leading_zeros),
  }
}

const exponent_marks = ascii_set("eE")

pub proof fn printed_ints_keep_their_order(a: Int, b: Int) {
  claim Number.parse("{a}".trim()) is some(first)
    and Number.parse("{b}".trim()) is some(second)
    and first.is_below(second) == (a < b)

  int_reads_back(a, 0)
  int_reads_back(b, 0)
  prove "{a}".trim() == "{a}" and "{b}".trim() == "{b}"
  if Number.parse("{a}") is some(first) and Number.parse("{b}") is some(second) {
    order_with_whole(first, a, second)
  }
}

pub fn Number.abs(self) -> Number { Number { ..self, sign: @sign.abs() } }

pub fn Number.is_below(self, other: Number) -> Bool {
  if @sign != other.sign { return @sign < other.sign }
  if @sign < 0 { other.is_nearer_zero(self) } else { @is_nearer_zero(other) }
}

// Neither number may be zero, unless both are.
fn Number.is_nearer_zero(self, other: Number) -> Bool {
  if @point != other.point { @point < other.point } else { @digits < other.digits }
}

// Spells the number with no exponent and no needless zeros, if that takes at most max_size
// characters. The limit keeps a cell such as 1e999999999999 from filling memory.
pub fn Number.plain_text(self, max_size: Size) -> Text? {
  claim if result is some(text) { Number.parse(text.trim()) == self }

  if not -max_size <= @point <= max_size { return none }

  proof ascii_takes_one_byte(@digits)
  unsigned = if @sign == 0 {
    "0"
  } else if @point <= 0 {
    "0.{"0".repeat(-@point)}{@digits}"
  } else if @point < @digits.size {
    "{@digits[..@point]}.{@digits[@point..]}"
  } else {
    @digits.pad_end(@point, '0')
  }

  spec without_sign = unsigned
  text = if @sign < 0 { "-{unsigned}" } else { unsigned }
  prove text.trim() == text
  proof plain_spelling_reads_back(self, text, without_sign)
  if text.size <= max_size { text } else { none }
}

// Spells a fraction between -1 and 1 as plain_text does, but with no zero before its point, as in
// .5 and -.05. Any other number has no such zero to lose.
pub fn Number.fraction_text(self, max_size: Size) -> Text? {
  claim if result is some(text) { Number.parse(text.trim()) == self }

  if @sign == 0 or not -max_size <= @point <= 0 { return none }

  zeros = "0".repeat(-@point)
  unsigned = ".{zeros}{@digits}"
  spec without_sign = unsigned
  text = if @sign < 0 { "-{unsigned}" } else { unsigned }
  proof digits_read_back(self, text, without_sign, [], zeros.bytes + @digits.bytes, -@point)
  if text.size <= max_size { text } else { none }
}

// Rounds down to a whole number, and moves one that's past a limit to that limit.
pub fn Number.floor_within(self, limit: Size) -> Int {
  claim result == max(-limit, min(@floor(), limit))

  (size, has_fraction) = @whole_part(limit)
  if @sign >= 0 { size } else if has_fraction and size < limit { -size - 1 } else { -size }
}

pub fn Number.ceiling_within(self, limit: Size) -> Int {
  claim result == max(-limit, min(@ceiling(), limit))

  -Number { ..self, sign: -@sign }.floor_within(limit)
}

// Returns the size of the part before the point, up to a limit, and whether a fraction follows it.
fn Number.whole_part(self, limit: Size) -> (Int, Bool) {
  claim result.0 == min(@whole_size(), limit) and result.1 == @has_fraction()

  var size = 0
  for place in 0..@point {
    // More places only make it larger, so the loop can stop at the limit.
    invariant size == leading(@digits, place) and size <= limit

    size = size * 10 + (if @digits.get(place) is some(digit) { Int(digit - '0') } else { 0 })
    proof leading_grows(@digits, place + 1, @point)
    if size >= limit { break }
  }

  (min(size, limit), @digits.size > @point)
}

// The numbers from low to high, including both. An end that's none is open.
pub data Range { low: Number?, high: Number? }

pub fn Range.has(self, number: Number) -> Bool {
  is_in_order(@low, number) and is_in_order(number, @high)
}

// Whether it has a whole number, going by arithmetic alone.
pub spec fn Range.has_whole(self, value: Int) -> Bool {
  (if @low is some(low) { low.ceiling() <= value })
    and if @high is some(high) { value <= high.floor() }
}

pub proof fn Range.agrees_with_arithmetic(self, number: Number, value: Int) {
  require number.equals(value)
  claim @has(number) == @has_whole(value)

  if @low is some(low) { order_with_whole(number, value, low) }
  if @high is some(high) { order_with_whole(number, value, high) }
}

pub fn Range.is_empty(self) -> Bool { not is_in_order(@low, @high) }

// Neither range may be empty.
pub fn Range.overlaps(self, other: Range) -> Bool {
  claim every number: Number {
    if @has(number) and other.has(number) { result }
  }

  claim if result and not @is_empty() and not other.is_empty() {
    any number: Number { @has(number) and other.has(number) }
  } by {
    // They share one of their ends, or every number if neither has an end.
    zero = Number { sign: 0, digits: "", point: 0 }
    may_be_shared(@low else (@high else zero), self, other)
    may_be_shared(other.low else (other.high else zero), self, other)
  }

  is_in_order(@low, other.high) and is_in_order(other.low, @high)
}

fn is_in_order(low: Number?, high: Number?) -> Bool {
  not (low is some(first) and high is some(last) and last.is_below(first))
}
