// Which values are suspected. `ages` is in convention.tests, whose names this part shares.
import unicode

fn flagged(field: Convention, column: [Text]) -> List<Text> {
  field.suspects(column).map(suspect => suspect.value)
}

test "a suspect stays a real value until it's declared" {
  var field = ages()
  column: List<Text> = ["42", "998", "999", "998.0"]
  expect field.suspects(column)
    == [Suspect { value: "998", clue: :nines, first_index: 1, count: 2 }]
  expect field.read("998") == :value("998")

  field.declare("998", :refused)
  expect field.suspects(column) == []
  expect field.read("998") == :absent(:refused)
}

test "each suspect says why" {
  expect ages().suspects(["n/a", "", "R", "-40", "130"]).map(suspect => "{suspect}") == [
    `"n/a" differs from a declared code only in its case (1 cell)`,
    `"" is blank (1 cell)`,
    `"R" is text in a field of numbers (1 cell)`,
    `"-40" is a common code, and lies apart from the field's values (1 cell)`,
  ]
}

test "nines are suspected even among valid values" {
  expect flagged(Convention.numbers("0", "500000"), ["12000", "9999", "480000"]) == ["9999"]
}

test "a small number is suspected only outside the declared range" {
  column: List<Text> = ["1", "2", "9", "0", "-1", "6"]
  expect flagged(Convention.numbers("1", "5"), column) == ["9", "0", "-1"]
  expect flagged(Convention.numbers("-5", "10"), column) == []
  expect flagged(Convention.categories(["1", "2"]), column) == ["9", "0", "-1"]
}

test "a zero is suspected in a field of negative numbers" {
  signal_strength = each(Convention.numbers("-120", "-30"), Convention.numbers(high: "-0.5"))
  expect flagged(signal_strength, ["-60", "0", "-45"]) == ["0"]
}

test "nines around a point are suspected outside the range, whatever their sign" {
  column: List<Text> = ["0.25", "-9.99", "-1.5", "9.999"]
  expect flagged(Convention.numbers("-3", "3"), column) == ["-9.99", "9.999"]
  expect flagged(Convention.numbers("-40", "50"), column) == []
}

// This field has values of every sign, so only a number's look can make it a suspect.
fn is_flagged_out_of_range(text: Str) -> Bool {
  not flagged(Convention.numbers("-0.5", "0.5"), [text]).is_empty()
}

test "every string of nines is suspected outside the range" {
  (sign, whole, places) = (each("", "-"), each(1..=20), each(0..=20))
  expect is_flagged_out_of_range("{sign}{"9".repeat(whole)}.{"9".repeat(places)}")
}

test "if a number is suspected outside the range, so is its negative" {
  places = each(0..=3)
  for units in 1..=10_000 {
    text = "{units}e-{places}"
    if is_flagged_out_of_range(text) { expect is_flagged_out_of_range("-{text}") }
  }
}

test "with no range, a small number is suspected if it's beyond the other values" {
  field = each(Convention.numbers(), Convention.free_text())
  expect flagged(field, ["9", "-1", "0", "3"]) == ["9", "-1"]
  expect flagged(field, ["9", "-1", "-12", "30"]) == []
  expect flagged(field, ["9", "20", "30"]) == []
  expect flagged(field, ["9"]) == ["9"]
  expect flagged(field, []) == []
}

test "a value outside the range isn't suspected unless it looks like a code" {
  expect flagged(ages(), ["42", "995"]) == []
}

test "in an open range, one missed code hides the smaller suspects" {
  field = Convention.numbers(low: "0")
  expect flagged(field, ["1", "5", "8", "9"]) == ["8", "9"]
  expect flagged(field, ["1", "5", "8", "9", "95"]) == []
}

test "free text doesn't suspect a number just for spelling one of its codes another way" {
  expect flagged(Convention.free_text(codes: [("95", :unknown)]), ["95", "95.0"]) == []
}

type Small = Int where -12 <= it <= 12

test "the small numbers that are suspected agree with a model" (
  low: Small?,
  high: Small?,
  cells: List<(Small, Bool)>,
) {
  if low is some(first) and high is some(last) and last < first { return }

  var valid_signs = Set<Int>()
  for valid in (low else -13)..=(high else 13) { valid_signs.add(valid.sign()) }

  numbers = cells.map(cell => cell.0)
  doubtful = numbers.filter(
    number => number is -9..=-1 | 7..=9 or (number <= 0 and not valid_signs.has(number.sign()))
  )
  ordinary = numbers.filter(number => not doubtful.has(number))
  apart = doubtful.filter(
    number => not (low else number) <= number <= (high else number)
      or (number < 0 and low is none and ordinary.all(other => number < other))
      or (number > 0 and high is none and ordinary.all(other => number > other))
  )

  (low_text, high_text) = (low.map(end => Text("{end}")), high.map(end => Text("{end}")))
  field = Convention.numbers(low_text, high_text)
  column = cells.map(((number, is_padded)) => if is_padded { " {number}" } else { "{number}" })
  expect flagged(field, column)
      .map(value => value.trim().to_int() else panic("it's from the column"))
    == Set.of(apart).keys()
}

test "a padded code is still known in another case" {
  field = Convention.free_text(codes: [("XX ", :unknown)])
  expect field.suspects(["xx"]).map(suspect => suspect.clue) == [:like_a_code]
}

test "a code is known in another case in any alphabet" {
  field = Convention.free_text(codes: [("não sei", :unknown), ("отказ", :refused)])
  expect field.suspects([each("NÃO SEI", "Отказ")]).map(suspect => suspect.clue) == [:like_a_code]
}

test "a German or Turkish code is suspected in capitals, and stays a real value" {
  field = Convention.free_text(codes: [
    ("weiß nicht", :unknown),
    ("bilmiyorum", :unknown),
    ("yanıt yok", :refused),
  ])

  capitals: List<Text> = ["WEISS NICHT", "BİLMİYORUM", "YANIT YOK"]
  expect field.suspects(["Bäcker", "weiß nicht"] + capitals).map(found => (found.value, found.clue))
    == capitals.map(text => (text, Clue.like_a_code))
  expect field.read_all(capitals) == capitals.map(text => Cell.value(text))
}

test "a German or Turkish code that was declared in capitals is suspected in small letters" {
  field = Convention.free_text(codes: [
    ("WEISS NICHT", :unknown),
    ("BİLMİYORUM", :unknown),
    ("YANIT YOK", :refused),
  ])

  expect field.suspects([each("weiß nicht", "bilmiyorum", "yanıt yok")]).map(found => found.clue)
    == [:like_a_code]
}

test "a placeholder is suspected in Turkish capitals too" {
  expect Convention.free_text().suspects(["MİSSİNG"]).map(found => found.clue) == [:placeholder]
}

test "a word that differs from a code in its accents isn't suspected" {
  field = Convention.free_text(codes: [("não sei", :unknown), ("boş", :refused), ("sí", :refused)])
  expect flagged(field, ["NAO SEI", "BOS", "SI", "Sİ", "SÌ"]) == []
}

fn is_like_code(text: Str, code: Str) -> Bool {
  Convention.free_text(codes: [(code, :unknown)])
    .suspects([text])
    .any(found => found.clue == :like_a_code)
}

// Unicode has no letter with a case beyond its first two planes.
test "a code with any letter at all is suspected in capitals and in small letters" {
  for point in 0..0x20000 {
    code = "x{Char.of(u32(point)) else continue}"
    for other in [unicode.upper(code), unicode.lower(code)] {
      if other[1..] != code[1..] {
        expect is_like_code(other, code) and is_like_code(code, other)
      }
    }
  }
}

// Letters that are easily confused, and what each counts as.
table Letter        | text: Str | counts_as: Str {
  small_s           | "s"       | "s"
  capital_s         | "S"       | "s"
  small_sharp_s     | "ß"       | "ss"
  capital_sharp_s   | "ẞ"       | "ss"
  small_cedilla_s   | "ş"       | "ş"
  capital_cedilla_s | "Ş"       | "ş"
  small_i           | "i"       | "i"
  capital_i         | "I"       | "i"
  dotless_i         | "ı"       | "i"
  dotted_i          | "İ"       | "i"
  small_acute_i     | "í"       | "í"
  capital_acute_i   | "Í"       | "í"
}

test "a word is like a code exactly when its letters count as the code's" {
  var words = List<(Text, Text)>()
  for first in Letter.all {
    words.push((first.text, first.counts_as))
    for second in Letter.all {
      words.push((first.text + second.text, first.counts_as + second.counts_as))
    }
  }

  for (code, code_counts_as) in words {
    for (text, counts_as) in words {
      expect is_like_code(text, code) == (text != code and counts_as == code_counts_as)
    }
  }
}

test "a listed category is never suspected" {
  expect flagged(Convention.categories(["NA", "99", "ZA"]), ["NA", "99", "N/A", "ZW"]) == ["N/A"]
}

test "a suspect is a real value from the column" (column: List<Text>) {
  field = each(ages(), Convention.free_text(), Convention.categories(["1"]))
  for suspect in field.suspects(column) {
    expect field.read(column[suspect.first_index]) == :value(suspect.value)
  }
}

// Cells of a field of ages. Those that have the same value are spellings of one another.
table Sample     | text: Str | value: Str | clue: Clue? {
  age            | "42"      | "42"       | none
  oldest         | "120"     | "120"      | none
  small          | "9"       | "9"        | none
  code           | "999.0"   | "999"      | none
  nines          | "998"     | "998"      | :nines
  padded_nines   | " 0998"   | "998"      | :nines
  float_nines    | "9.98e2"  | "998"      | :nines
  fill           | "32767"   | "32767"    | :fill_value
  float_fill     | "32767."  | "32767"    | :fill_value
  negative       | "-3"      | "-3"       | :stray_number
  float_negative | "-3.0"    | "-3"       | :stray_number
  empty          | ""        | ""         | :blank
  spaces         | "  "      | ""         | :blank
}

test "a suspect is listed once, with its first cell and a count of them all" (cells: List<Sample>) {
  var expected = List<Suspect>()
  for index, cell in cells {
    if cell.clue is some(clue) and not cells[..index].any(earlier => earlier.value == cell.value) {
      count = cells.count(other => other.value == cell.value)
      expected.push(Suspect { value: cell.text, clue, first_index: index, count })
    }
  }

  expect ages().suspects(cells.map(cell => Text(cell.text))) == expected
}

test "a suspect's count has no limit" {
  expect ages().suspects(List.filled(70_000, Text("998"))).map(suspect => "{suspect}")
    == [`"998" is a string of nines (70,000 cells)`]
}
