fn clue_of(text: Str) -> Clue? {
  number = Number.parse(text) else return placeholder_clue(caseless(text))
  number_clue(text, number)
}

test "common codes are recognized by their look" {
  expect clue_of(each("", "  ", "\u{a0}")) == :blank
  expect clue_of(each("N/A", "NULL", "NaN", `\N`, "Don't know", ".", "--", "?", ".a"))
    == :placeholder
  expect clue_of(each("99", "98", "997", "-999", "999.0", "0999", "-99.9", "9.999e3")) == :nines
  expect clue_of("9".repeat(400)) == :nines
  expect clue_of(each("777", "-8888", "6666.0")) == :repeated_digit
  expect clue_of(each("-32768", "65535", "-999.25", "1e+20", "9.96921e36", "-3.4028235e38"))
    == :fill_value
  expect clue_of(
    each("9999-12-31", "0000-00-00 00:00:00", "99/99/9999", "1900-01-01T00:00Z", "99991231")
  ) == :placeholder_date
}

test "a fill value is recognized when printing has rounded it up" {
  expect clue_of(each("1.79769313486232E+308", "-1.7977e308", "1.0000000200408773e+20"))
    == :fill_value
}

// The first 18 digits of each float that programs fill gaps with.
table FloatFill  | digits: Int             | exponent: Int {
  largest_double | 179_769_313_486_231_571 | 308
  largest_single | 340_282_346_638_528_860 | 38
  net_cdf        | 996_920_996_838_686_905 | 36
  single_1e20    | 100_000_002_004_087_734 | 20
  single_1e30    | 100_000_001_504_746_622 | 30
}

test "a float's fill value is recognized at any precision, and its neighbors aren't" {
  (fill, places, sign) = (each(FloatFill.all), each(2..=17), each("", "-"))
  unit = 10.pow(17 - places)
  rounded = (fill.digits + unit / 2) / unit
  expect clue_of("{sign}{rounded}e{fill.exponent - places}") == :fill_value

  neighbor = rounded + each(-rounded, rounded) / 50
  expect clue_of("{sign}{neighbor}e{fill.exponent - places}") is none
}

test "ordinary values don't look like codes" {
  expect clue_of(each("0", "9", "9.99", "99.7", "199", "979", "77", "-1", "1e21", "1e999")) is none
  expect clue_of(each("Nancy", "n", "a.", "1999-12-31", "--x", "é")) is none
}

fn is_common(text: Str) -> Bool {
  Number.parse(text) is some(number) and is_common_code(text, number)
}

test "small codes are known, though their look isn't enough" {
  expect is_common(each("9", "8.0", "77", "-1", "-9", "9.9"))
  expect not is_common(each("0", "1", "42", "-12", "-0.5"))
}

test "any text can be judged" (text: Text) { _ = clue_of(text) }
