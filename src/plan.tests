test "a reason is written as the first code that the target has for it" {
  target =
    Convention.numbers("0", "120", codes: [("", :unknown), ("NA", :unknown), ("-1", :refused)])
  plan = Plan.new(target, [:refused, :unknown, :refused])
  expect plan.write_all([:value("42.50"), :absent(:unknown), :absent(:refused)])
    == ["42.50", "", "-1"]
}

test "a real value that the target would take for a code is refused" {
  var target = Convention.numbers("0", "120", codes: [("99", :unknown)])
  target.declare_range(:refused, "110", "115")
  value = each("99", "99.0", " 099", "9.9e1", "112")
  expect Plan.new(target, []).write(:value(value)) fails :is_a_code(value)
}

test "Namibia isn't written to a file in which NA is absent" {
  plan = Plan.new(Convention.free_text(codes: [("NA", :unknown)]), [:unknown])
  expect plan.write_all([:value("ZA"), :absent(:unknown), :value("NA")]) fails BadCell {
    index: 2,
    problem: :is_a_code("NA"),
  }
}

test "a real value that isn't valid in the target is refused" {
  value = each("999", "-1", "", "N/A")
  expect Plan.new(Convention.numbers("0", "120"), []).write(:value(value)) fails :not_valid(value)
}

test "a value loses its padding to fit, and nothing else" {
  plan = Plan.new(Convention.numbers(width: 2), [])
  expect plan.write(:value(each("042", "  42", "42.0", "+42", "4.2e1"))) == "42"
  expect plan.write(:value("07")) == "07"

  value = each("420", "4.2", "-42", "1e999999999999")
  expect plan.write(:value(value)) fails :too_wide(value)

  text_plan = Plan.new(Convention.free_text(width: 2), [])
  expect text_plan.write(:value("ab  ")) == "ab"
  expect text_plan.write(:value("042")) fails :too_wide("042")
}

test "a number with an exponent is spelled out if only that fits" {
  plan = Plan.new(Convention.numbers(width: 4), [])
  expect plan.write(:value("1.0e3")) == "1000"
}

test "a reason that wasn't planned for is refused" {
  plan = Plan.new(Convention.free_text(codes: [("NA", :unknown)]), [:unknown])
  expect plan.write(:absent(:refused)) fails :unplanned(:refused)
}

test "a reason that has no code is reported before anything is written" {
  target = Convention.free_text(codes: [("NA", :unknown)])
  expect Plan.new(target, [:refused, :unknown]) fails Loss { reasons: [:refused] }
}
