// Why comparing digits gives the same answers as arithmetic does.
part of number

// A whole number is at or above a Number exactly when it's at or above that Number's ceiling, and
// likewise for below and its floor.
proof fn order_with_whole(whole: Number, value: Int, other: Number) {
  require whole.equals(value)
  claim whole.is_below(other) == (value < other.ceiling())
  claim other.is_below(whole) == (other.floor() < value)

  leading_has_its_places(whole.digits, whole.point)
  leading_has_its_places(other.digits, other.point)
  nearer_zero_is_smaller(whole, other)
  nearer_zero_is_smaller(other, whole)
}

proof fn may_be_shared(candidate: Number, a: Range, b: Range) {
  claim if a.has(candidate) and b.has(candidate) {
    any number: Number { a.has(number) and b.has(number) }
  }
}

proof fn nearer_zero_is_smaller(a: Number, b: Number) {
  claim if a.sign != 0 and b.sign != 0 and a.is_nearer_zero(b) {
    a.whole_size() <= b.whole_size() and (b.has_fraction() or a.whole_size() < b.whole_size())
  }

  if a.sign == 0 or b.sign == 0 { return }

  if a.point < b.point {
    leading_has_its_places(a.digits, a.point)
    leading_has_its_places(b.digits, b.point)
    pow10_grows(a.point, b.point - 1)
  } else if a.point == b.point and a.digits < b.digits {
    earlier_digits_lead_lower(a.digits, b.digits, a.point)
    if b.digits.size <= b.point and a.whole_size() == b.whole_size() {
      less_past(a.digits, b.digits, b.digits.size)
    }
  }
}

proof fn leading_has_its_places(digits: [u8], places: Int) {
  require are_digits(digits)
  decreases max(places, 0)
  claim leading(digits, places) < pow10(places)
  claim if places > 0 and digit_at(digits, 0) > 0 { leading(digits, places) >= pow10(places - 1) }

  if places > 0 { leading_has_its_places(digits, places - 1) }
}

proof fn earlier_digits_lead_lower(a: [u8], b: [u8], places: Int) {
  require are_digits(a), are_digits(b), a < b
  decreases max(places, 0)
  claim leading(a, places) <= leading(b, places)
  claim if leading(a, places) == leading(b, places) {
    every i in 0..places { digit_at(a, i) == digit_at(b, i) }
  }

  if places <= 0 { return }

  earlier_digits_lead_lower(a, b, places - 1)
  if leading(a, places - 1) == leading(b, places - 1) {
    shared = min(places - 1, min(a.size, b.size))
    less_past(a, b, shared)
  }
}

proof fn leading_grows(digits: [u8], fewer: Int, places: Int) {
  require are_digits(digits), fewer <= places
  decreases places - fewer
  claim leading(digits, fewer) <= leading(digits, places)

  if fewer < places { leading_grows(digits, fewer, places - 1) }
}

// Dropping the zeros at both ends of some digits keeps their value, if the places are counted from
// the first that's kept.
proof fn zeros_can_go(written: [u8], from: Int, to: Int, end: Int) {
  require are_digits(written), 0 <= from <= to <= written.size, 0 <= end <= written.size
  require every i in 0..written.size { from <= i < to or written[i] == '0' }
  decreases end
  claim leading(written[from..to], end - from) == value_of_digits(written[..end], 10)

  if end > 0 { zeros_can_go(written, from, to, end - 1) }
}

proof fn plain_spelling_reads_back(number: Number, text: Str, unsigned: Str) {
  require text.bytes == if number.sign < 0 { ['-'] + unsigned.bytes } else { unsigned.bytes }
  require unsigned.bytes
    == if number.sign == 0 {
      ['0']
    } else if number.point <= 0 {
      ['0', '.'] + repeated_byte('0', -number.point) + number.digits.bytes
    } else if number.point < number.digits.size {
      number.digits.bytes[..number.point] + ['.'] + number.digits.bytes[number.point..]
    } else {
      number.digits.bytes + repeated_byte('0', number.point - number.digits.size)
    }

  claim Number.parse(text) == number

  if number.sign == 0 { return }

  if number.point <= 0 {
    digits_read_back(
      number,
      text,
      unsigned,
      ['0'],
      repeated_byte('0', -number.point) + number.digits.bytes,
      1 - number.point,
    )
  } else if number.point < number.digits.size {
    digits_read_back(
      number,
      text,
      unsigned,
      number.digits.bytes[..number.point],
      number.digits.bytes[number.point..],
      0,
    )
  } else {
    digits_read_back(number, text, unsigned, unsigned.bytes, none, 0)
  }
}

// A number's digits read back as that number, whatever zeros are around them.
proof fn digits_read_back(
  number: Number,
  text: Str,
  unsigned: Str,
  whole: [u8],
  fraction: [u8]?,
  zeros: Int,
) {
  spec written = whole + (fraction else [])

  require text.bytes == if number.sign < 0 { ['-'] + unsigned.bytes } else { unsigned.bytes }
  require unsigned.bytes == if fraction is some(places) { whole + ['.'] + places } else { whole }
  require written.size > 0, are_digits(written), whole.size - zeros == number.point
  require 0 <= zeros <= written.size - number.digits.size
  require written[zeros..zeros + number.digits.size] == number.digits.bytes
  require every i in 0..written.size {
    zeros <= i < zeros + number.digits.size or written[i] == '0'
  }

  claim Number.parse(text) == number

  prove are_digits(whole)
  prove every byte in unsigned.bytes { byte == '.' or '0' <= byte <= '9' }
  prove unsigned[0] == '.' or '0' <= unsigned[0] <= '9'
  prove text.starts_with("-") == (number.sign < 0)
  prove unsigned.bytes.find_in(exponent_marks) is none
  prove unsigned.bytes.find('.') == if fraction is none { none } else { some(whole.size) }
  prove unsigned.bytes.cut('.').0 == whole and unsigned.bytes.cut('.').1 == fraction
  if number.sign != 0 {
    prove written[zeros] != '0' and written[zeros + number.digits.size - 1] != '0'
    prove written.skip(0, "0") == zeros
    prove written[zeros..].skip_back("0") == number.digits.size
    prove written.trim_start_chars("0").trim_end_chars("0") == number.digits.bytes
  }
}

internal proof fn ascii_takes_one_byte(text: [u8]) {
  require every byte in text { byte < 128 }
  claim text.char_count() == text.size
}
