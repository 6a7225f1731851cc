fn ages() -> Convention {
  Convention.numbers("0", "120", codes: [
    ("999", :unknown),
    ("-1", :refused),
    ("N/A", :not_applicable),
  ])
}

test "a declared code is read as its reason, and the rest as real values" {
  expect ages().read_all(["42", "999", "-1", "N/A"])
    == [:value("42"), :absent(:unknown), :absent(:refused), :absent(:not_applicable)]
}

test "a numeric code is found however it's spelled" {
  expect ages().read(each("999.0", " 999 ", "0999", "+999", "9.99E2")) == :absent(:unknown)
}

test "what isn't declared stays a real value, with its exact text" {
  text = each("", " ", "998", "9999", "-999", "999.5", "n/a", " 042")
  expect ages().read(text) == :value(text)
}

test "a blank code matches a cell of spaces" {
  field = Convention.free_text(codes: [("", :unspecified)])
  expect field.read(each("", "   ", "\t")) == :absent(:unspecified)
}

test "only ASCII whitespace is padding" {
  text = each("\u{a0}999", "999\u{3000}")
  expect ages().read(text) == :value(text)
}

test "text is compared as text" {
  field = Convention.free_text(codes: [("9", :unknown), ("NA", :other("not asked"))])
  expect field.read_all(["9", "09", "NA ", "Na"])
    == [:absent(:unknown), :value("09"), :absent(:other("not asked")), :value("Na")]
}

test "a code inside the valid range is still a code" {
  expect Convention.numbers("0", "120", codes: [("99", :unknown)]).read("99") == :absent(:unknown)
}

test "one code can't have two reasons" {
  var field = ages()
  expect field.declare("999.0", :refused) fails :already_declared(Code {
    text: "999",
    reason: :unknown,
  })

  field.declare("999.0", :unknown)
  expect field.codes() == ages().codes()
}

test "a declaration that makes no sense is refused" {
  expect Convention.numbers("ten", "20") fails :not_a_number("ten")
  expect Convention.numbers("2", "1") fails :empty_range
  expect Convention.numbers(width: 2, codes: [("999", :unknown)]) fails :code_too_wide("999")
}

test "a field knows its valid values" {
  expect ages().is_valid(each("0", "120.0", " 7"))
  expect not ages().is_valid(each("-1", "120.5", "", "old"))
  expect Convention.categories(["M ", "F"]).is_valid(each("M", " F"))
  expect not Convention.categories(["M", "1"]).is_valid(each("m", "01", ""))
}

test "a width counts characters" {
  field = Convention.free_text(width: 3)
  expect field.fits("née") and not field.fits("nées")
}

test "a range of codes covers every number in it, apart from single codes" {
  var field = Convention.numbers(codes: [("-7", :refused)])
  field.declare_range(:unknown, high: "-1")
  field.declare_range(:not_applicable, "990", "999")
  expect field.read(each("-1", "-2.5", "-1e40")) == :absent(:unknown)
  expect field.read("-7") == :absent(:refused)
  expect field.read(each("990", "999.0")) == :absent(:not_applicable)
  expect field.read(each("-0.5", "-0", "989", "999.1", "-x")) is :value(_)
  expect field.reasons() == [:refused, :unknown, :not_applicable]
}

test "ranges may overlap only if they have the same reason" {
  var field = Convention.numbers()
  field.declare_range(:unknown, "990", "999")
  expect field.declare_range(:refused, low: "999") fails :ranges_overlap(:unknown)
  expect field.declare_range(:refused, high: "990") fails :ranges_overlap(:unknown)
  field.declare_range(:unknown, low: "999")
  expect field.reasons() == [:unknown]
}

test "a field lists the reasons of its single codes, and then those of all its ranges" {
  var field = Convention.numbers(codes: [("9", :refused), ("8", :unknown), ("7", :refused)])
  field.declare_range(:not_applicable, high: "-1")
  field.declare_range(:unknown, "90", "99")
  field.declare_range(:other("lost"), "990", "999")
  field.declare_range(:unspecified, low: "9990")
  expect field.reasons() == [:refused, :unknown, :not_applicable, :other("lost"), :unspecified]
}

test "a field of text has no ranges" {
  var field = Convention.free_text()
  expect field.declare_range(:unknown, "1", "9") fails :range_in_text_field
}

fn refusal_of(declare: fn() -> Convention fails DeclarationError) -> Text {
  _ = declare() catch refusal { return "{refusal}" }
  panic("the declaration should have been refused")
}

fn Convention.with_range(take self, reason: Reason, low: Str?, high: Str? = none) -> Convention {
  var field = self
  field.declare_range(reason, low, high)
  field
}

test "a refused declaration says why" {
  expect refusal_of(() => Convention.numbers("ten", "20"))
    == `a range ends at "ten", which isn't a number`
  expect refusal_of(() => Convention.numbers("2", "1")) == "a range's low end is above its high end"
  expect refusal_of(() => Convention.numbers(width: 2, codes: [("999", :unknown)]))
    == `the code "999" is wider than its field`
  expect refusal_of(() => Convention.numbers(codes: [("99", :unknown), ("99", :refused)]))
    == `the code "99" already means unknown`

  nineties = Convention.numbers().with_range(:unknown, "90", "98")
  expect refusal_of(() => nineties.with_range(:refused, low: "95"))
    == "part of the range already means unknown"
  expect refusal_of(() => Convention.free_text().with_range(:unknown, "1", "9"))
    == "only a field of numbers can have a range of codes"
}
