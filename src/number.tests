fn number(text: Str) -> Number { Number.parse(text) else panic("{text} is a number") }

test "a number has many spellings" {
  spelling = each("+999", "0999", "999.", "999.00", "9.99e2", "9.99E+02", "9990e-1", ".0999e4")
  expect number(spelling) == number("999")
  expect number(spelling).plain_text(3) == "999"
}

test "zero has no sign or scale" {
  expect number(each("-0", "+0.0", "000", ".0", "0e7")) == number("0")
}

test "other text isn't a number" {
  text = each("", "-", ".", "e1", "1e", "1e1.5", "1.2.3", "-+1", "--1", "1,000", " 1", "NaN", "٩")
  expect Number.parse(text) is none
}

// The text has to be short enough for a float to hold its value.
fn expect_like_a_float(text: Str) {
  plain = Number.parse(text).map(parsed => parsed.plain_text(200) else panic("it's short"))
  expect (plain is none) == (text.to_float() is none)
  if plain is some(spelled) { expect spelled.to_float() == text.to_float() }
}

test "a short text is a number exactly when it's a float, and has the same value" {
  var texts: List<Text> = [""]
  for _ in 0..5 {
    texts = texts.flat_map(text => "01+-.eE".char_list().map(char => Text("{text}{char}")))
    for text in texts { expect_like_a_float(text) }
  }
}

test "no other character can be part of a number" {
  text = each("12", "-1.5", "+1.5e-3")
  for at in 0..=text.size {
    for byte in 0..256 {
      expect_like_a_float("{text[..at]}{Char(u8(byte))}{text[at..]}")
    }
  }
}

test "numbers that a float would confuse are kept apart" {
  expect number("99999999999999999998").is_below(number("99999999999999999999"))
  expect number("999").is_below(number("999.00000000000000000001"))
}

test "a huge exponent costs nothing" {
  expect number("9").is_below(number("1e999999999999"))
  expect number("1e999999999999").plain_text(80) is none
  expect number("1e-999999999999").plain_text(80) is none
  expect number("1e-999999999999").fraction_text(80) is none
  expect Number.parse("1e9223372036854775807") is none
}

type Places = Int where 0 <= it <= 6

test "order and equality agree with integer arithmetic" (a: i16, p: Places, b: i16, q: Places) {
  left = number("{a}e-{p}")
  right = number("{b}e-{q}")
  difference = Int(a) * 10.pow(q) - Int(b) * 10.pow(p)
  expect left.is_below(right) == (difference < 0)
  expect (left == right) == (difference == 0)
}

test "moving the point and adding zeros keeps a number's value" (
  units: i32,
  places: Places,
  zeros_before: Places,
  zeros_after: Places,
) {
  sign = if units < 0 { "-" } else { "" }
  digits = "0".repeat(zeros_before) + Int(units).abs().zero_pad(places)
  point = digits.size - places
  text = "{sign}{digits[..point]}.{digits[point..]}{"0".repeat(zeros_after)}"
  expect number(text) == number("{units}e-{places}")
  expect number("{text}e{places}") == number("{units}")
}

type Thousandths = Decimal(3)

test "the plain spelling is a Decimal's, without its last zeros" (units: i32) {
  expected = Thousandths.units(units).text().without_trailing_zeros()
  expect number("{units}e-3").plain_text(expected.size) == expected
  expect number("{units}e-3").plain_text(expected.size - 1) is none
}

test "a range includes its ends" {
  range = Range { low: number("-1.5"), high: number("120") }
  expect range.has(number(each("-1.5", "0", "120")))
  expect not range.has(number(each("-1.51", "120.01")))
  expect Range { low: none, high: none }.has(number("-1e99"))
}

test "rounding agrees with integer arithmetic" (units: i32, places: Places, limit: u16) {
  exact = number("{units}e-{places}")
  bound = Int(limit)
  expect exact.floor_within(bound) == Int(units).floor_div(10.pow(places)).clamp(-bound, bound)
  expect exact.ceiling_within(bound) == Int(units).ceil_div(10.pow(places)).clamp(-bound, bound)
}

test "rounding copes with huge exponents" {
  expect number("1e999999999999").floor_within(1000) == 1000
  expect number("-1e-999999999999").floor_within(1000) == -1
}
