// Exact decimal numbers of any length. A float would take 99999999999999998 for 99999999999999999,
// and so confuse a real value with a code.

// The value is sign × 0.digits × 10^point. The digits have no zero at either end, and zero has no
// digits, so two Numbers are equal exactly when their values are.
pub type Number { pub readonly sign: Sign, digits: Text, point: Int }

Number is Equal

pub type Sign = Int where -1 <= it <= 1

// Reads forms such as 999, +0999, -9.90, .5 and 9.99e2.
pub fn Number.parse(text: Str) -> Number? {
  is_negative = text.starts_with("-")
  unsigned = text.strip_prefix("-") else text.trim_prefix("+")
  (mantissa, exponent_text) = unsigned.cut_in(exponent_marks)
  exponent = if exponent_text is some(written) { try written.to_int() } else { 0 }
  (whole, fraction) = mantissa.cut('.')
  all_digits = whole + (fraction else "")
  if all_digits.is_empty() or not all_digits.bytes.all(byte => byte.is_digit()) { return none }

  significant = all_digits.trim_start_chars("0")
  if significant.is_empty() { return Number { sign: 0, digits: "", point: 0 } }

  leading_zeros = all_digits.size - significant.size
  Number {
    sign: if is_negative { -1 } else { 1 },
    digits: significant.trim_end_chars("0"),
    point: try exponent.checked_add(whole.size - leading_zeros),
  }
}

const exponent_marks = ascii_set("eE")

pub fn Number.is_below(self, other: Number) -> Bool {
  if @sign != other.sign { return @sign < other.sign }
  if @sign < 0 { other.is_nearer_zero(self) } else { @is_nearer_zero(other) }
}

// Neither number may be zero, unless both are.
fn Number.is_nearer_zero(self, other: Number) -> Bool {
  if @point != other.point { @point < other.point } else { @digits < other.digits }
}

// Spells the number with no exponent and no needless zeros, if that takes at most max_size
// characters. The limit keeps a cell such as 1e999999999999 from filling memory.
pub fn Number.plain_text(self, max_size: Size) -> Text? {
  if not -max_size <= @point <= max_size { return none }

  unsigned = if @sign == 0 {
    "0"
  } else if @point <= 0 {
    "0.{"0".repeat(-@point)}{@digits}"
  } else if @point < @digits.size {
    "{@digits[..@point]}.{@digits[@point..]}"
  } else {
    @digits.pad_end(@point, '0')
  }

  text = if @sign < 0 { "-{unsigned}" } else { unsigned }
  if text.size <= max_size { text } else { none }
}

// Rounds down to a whole number, and moves one that's past a limit to that limit.
pub fn Number.floor_within(self, limit: Size) -> Int {
  (size, has_fraction) = @whole_part(limit)
  if @sign >= 0 { size } else if has_fraction and size < limit { -size - 1 } else { -size }
}

pub fn Number.ceiling_within(self, limit: Size) -> Int {
  -Number { ..self, sign: -@sign }.floor_within(limit)
}

// Returns the size of the part before the point, up to a limit, and whether a fraction follows it.
fn Number.whole_part(self, limit: Size) -> (Int, Bool) {
  var size = 0
  for place in 0..@point {
    size = size * 10 + (if @digits.get(place) is some(digit) { Int(digit - '0') } else { 0 })
    if size >= limit { break }
  }

  (min(size, limit), @digits.size > @point)
}

// The numbers from low to high, including both. An end that's none is open.
pub data Range { low: Number?, high: Number? }

pub fn Range.has(self, number: Number) -> Bool {
  is_in_order(@low, number) and is_in_order(number, @high)
}

pub fn Range.is_empty(self) -> Bool { not is_in_order(@low, @high) }

// Neither range may be empty.
pub fn Range.overlaps(self, other: Range) -> Bool {
  is_in_order(@low, other.high) and is_in_order(other.low, @high)
}

fn is_in_order(low: Number?, high: Number?) -> Bool {
  not (low is some(first) and high is some(last) and last.is_below(first))
}
