import ./convention { Code }

test "a reason is written as the first code that the target has for it" {
  target =
    Convention.numbers("0", "120", codes: [("", :unknown), ("NA", :unknown), ("-1", :refused)])
  plan = Plan.new(target, [:refused, :unknown, :refused])
  expect plan.write_all([:value("42.50"), :absent(:unknown), :absent(:refused)])
    == ["42.50", "", "-1"]
}

test "a real value that the target would take for a code is refused" {
  var target = Convention.numbers("0", "120", codes: [("99", :unknown)])
  target.declare_range(:refused, "110", "115")
  value = each("99", "99.0", " 099", "9.9e1", "112")
  expect Plan.new(target, []).write(:value(value)) fails :is_a_code(value)
}

test "Namibia isn't written to a file in which NA is absent" {
  plan = Plan.new(Convention.free_text(codes: [("NA", :unknown)]), [:unknown])
  expect plan.write_all([:value("ZA"), :absent(:unknown), :value("NA")]) fails BadCell {
    index: 2,
    problem: :is_a_code("NA"),
  }
}

test "free text refuses another spelling of a code, but reads it as a real value" {
  target = Convention.free_text(codes: [("999", :unknown)])
  plan = Plan.new(target, [:unknown])
  for value in ["999", "999.0", "0999", "9.99e2"] {
    expect plan.write(:value(value)) fails :is_a_code(value)
  }

  for value in ["999.5", "9990", "999 Elm St"] { expect plan.write(:value(value)) == value }

  expect each(target, plan.convention).read("999.0") == :value("999.0")
}

test "a listed category is written even if it's another spelling of a code" {
  plan = Plan.new(Convention.categories(["09", "10"], codes: [("9", :unknown)]), [:unknown])
  expect plan.write_all([:value("09"), :absent(:unknown)]) == ["09", "9"]
  expect plan.write(:value("9.0")) fails :not_valid("9.0")
}

test "a field of text writes the codes 9 and 09 as they were declared" {
  codes: List<(Str, Reason)> = [("9", :unknown), ("09", :refused)]
  target = each(Convention.free_text(codes: codes), Convention.categories(["M"], codes: codes))
  plan = Plan.new(target, [:unknown, :refused])
  expect plan.codes.values() == ["9", "09"]
  expect plan.convention.read_all(["9", "09"]) == [:absent(:unknown), :absent(:refused)]
}

test "a real value that isn't valid in the target is refused" {
  value = each("999", "-1", "", "N/A")
  expect Plan.new(Convention.numbers("0", "120"), []).write(:value(value)) fails :not_valid(value)
}

test "a value loses its padding to fit, and nothing else" {
  plan = Plan.new(Convention.numbers(width: 2), [])
  expect plan.write(:value(each("042", "  42", "42.0", "+42", "4.2e1"))) == "42"
  expect plan.write(:value("07")) == "07"

  value = each("420", "4.2", "-42", "1e999999999999")
  expect plan.write(:value(value)) fails :too_wide(value)

  text_plan = Plan.new(Convention.free_text(width: 2), [])
  expect text_plan.write(:value("ab  ")) == "ab"
  expect text_plan.write(:value("042")) fails :too_wide("042")
}

test "a padded number keeps its own spelling if the plain one is too wide" {
  expect Plan.new(Convention.numbers(width: 2), []).write(:value(" .5")) == ".5"
  expect Plan.new(Convention.numbers(width: 3), []).write(:value("1e9 ")) == "1e9"
}

test "a number loses the zero before its point if only that fits" {
  plan = Plan.new(Convention.numbers("-1", "1", width: 3), [])
  expect plan.write(:value(each("-0.5", "-.50"))) == "-.5"
  expect plan.write(:value(each("0.25", ".250"))) == ".25"
  expect plan.write(:value("0.50")) == "0.5"
  expect plan.write(:value("0.125")) fails :too_wide("0.125")

  narrow_plan = Plan.new(Convention.numbers("-1", "1", width: 2), [])
  expect narrow_plan.write(:value(each("0.5", ".50", "5e-1"))) == ".5"
}

test "a number isn't shortened into a code, or given an exponent" {
  target = Convention.numbers("-1", "5000", width: 3, codes: [("-.5", :unknown)])
  plan = Plan.new(target, [:unknown])
  expect plan.write(:value("-0.5")) fails :is_a_code("-0.5")
  expect plan.write(:value("1000")) fails :too_wide("1000")
}

test "a padded number keeps its exponent, even if it would fit with no zero before its point" {
  expect Plan.new(Convention.numbers(width: 4), []).write(:value(" 5e-3")) == "5e-3"
}

test "a field of text keeps the zero before a point" {
  target = each(Convention.free_text(width: 2), Convention.categories(["0.5"], width: 2))
  expect Plan.new(target, []).write(:value("0.5")) fails :too_wide("0.5")
}

test "a number with an exponent is spelled out if only that fits" {
  plan = Plan.new(Convention.numbers(width: 4), [])
  expect plan.write(:value("1.0e3")) == "1000"
}

test "a reason that wasn't planned for is refused" {
  plan = Plan.new(Convention.free_text(codes: [("NA", :unknown)]), [:unknown])
  expect plan.write(:absent(:refused)) fails :unplanned(:refused)
}

test "a reason that has no code is reported before anything is written" {
  target = Convention.free_text(codes: [("NA", :unknown)])
  expect Plan.new(target, [:refused, :unknown]) fails Loss { reasons: [:refused], remedy: none }
}

const three_reasons: List<Reason> = [:unknown, :refused, :not_applicable]

fn codes_for(target: Convention) -> List<Text> { Plan.new(target, three_reasons).codes.values() }

test "chosen codes fit the width and lie outside the valid range" {
  expect codes_for(Convention.numbers("1", "5", width: 1)) == ["9", "8", "7"]
  expect codes_for(Convention.numbers("0", "120", width: 8)) == ["999", "998", "997"]
  expect codes_for(Convention.numbers("0", "96.5", width: 4)) == ["99", "98", "97"]
  expect codes_for(Convention.numbers("0", "999", width: 3)) == ["-9", "-8", "-7"]
  expect codes_for(Convention.numbers(low: "-273.15")) == ["-999", "-998", "-997"]
  expect codes_for(Convention.numbers("1", "7", width: 1)) == ["9", "8", "0"]
}

test "chosen codes avoid the target's own" {
  var target = Convention.numbers("0", "120", codes: [("999.0", :refused)])
  target.declare_range(:other("lost"), "990", "997")
  expect codes_for(target) == ["998", "999.0", "989"]
}

test "chosen codes avoid categories, however they're padded" {
  expect codes_for(Convention.categories(["M", "F"], width: 1)) == ["9", "8", "7"]
  expect codes_for(Convention.categories(["01", "09"], width: 2)) == ["99", "98", "97"]
  expect codes_for(Convention.categories(["0", "1", "2", "9"], width: 1)) == ["8", "7", "6"]
}

test "a chosen code is short enough for a float to hold" {
  expect codes_for(Convention.numbers("0", "1e14"))[0] == "999999999999999"
  expect codes_for(Convention.numbers("0", "1e15", width: Int.max_value()))[0] == "-9"
}

test "the plan's convention declares the chosen codes" {
  plan = Plan.new(Convention.numbers("0", "120"), [:refused])
  expect plan.convention.codes() == [Code { text: "999", reason: :refused }]
  expect plan.write(:value("999")) fails :is_a_code("999")
}

test "a reason of my own that prints as unknown does gets its own code" {
  plan = Plan.new(Convention.numbers("1", "5", width: 1), [:unknown, :other("unknown")])
  cells: List<Cell> = [:absent(:unknown), :absent(:other("unknown"))]
  expect plan.write_all(cells) == ["9", "8"]
  expect plan.convention.read_all(["9", "8"]) == cells
}

test "a reason with only a range is written as a number from it" {
  var target = Convention.numbers("0", "120", width: 3, codes: [("-1", :other("lost"))])
  target.declare_range(:unknown, high: "-1")
  target.declare_range(:refused, "900", "5000")
  target.declare_range(:not_applicable, "110", "130")
  expect codes_for(target) == ["-2", "999", "130"]

  var any_number = Convention.numbers(new_codes: :forbidden)
  any_number.declare_range(:unknown, low: "990")
  expect Plan.new(any_number, [:unknown]).codes.values() == ["990"]
}

test "the whole number just past a fractional end is spare" {
  expect codes_for(Convention.numbers("0.5", "7.5", width: 1)) == ["9", "8", "0"]
  expect codes_for(Convention.numbers("-6.5", "99", width: 2)) == ["-9", "-8", "-7"]
}

test "chosen codes avoid a code that's padded with spaces" {
  target = Convention.numbers("1", "5", width: 2, codes: [(" 9", :unspecified)])
  expect codes_for(target) == ["8", "7", "6"]
}

test "a later range is used if the first has no whole number that fits" {
  var target = Convention.numbers("1", "5", width: 1, new_codes: :forbidden)
  target.declare_range(:unknown, "990", "999")
  target.declare_range(:unknown, "6.2", "6.8")
  target.declare_range(:unknown, "7.5", "8.5")
  expect Plan.new(target, [:unknown]).codes.values() == ["8"]
}

test "a range with no whole number of at most 15 digits gives its end, unless there's a code" {
  (low, high) = each(("1e20", "1e30"), ("-999.25", "-999.25"), ("1e15", "9999999999999999"))
  var target = Convention.numbers()
  target.declare_range(:unknown, low, high)
  expect Plan.new(target, [:unknown]).write(:absent(:unknown)) == high

  target.declare(low, :unknown)
  expect Plan.new(target, [:unknown]).write(:absent(:unknown)) == low
}

// Returns what unknown is written as, once these ranges are declared for it.
fn unknown_among(take target: Convention, ranges: [(Str?, Str?)]) -> Text {
  for (low, high) in ranges { target.declare_range(:unknown, low, high) }
  Plan.new(target, [:unknown]).write(:absent(:unknown))
}

test "a range's high end is written, unless it's another reason's code" {
  var target = Convention.numbers("0", "4", width: 4, new_codes: each(:allowed, :forbidden))
  target.declare_range(:unknown, "9.97", "9.99")
  expect Plan.new(target, [:unknown]).codes.values() == ["9.99"]

  target.declare("9.99", :refused)
  expect Plan.new(target, [:unknown, :refused]).codes.values() == ["9.97", "9.99"]
}

test "an end is spelled as it was declared, or else shortened, or else passed over" {
  target = Convention.numbers("0", "4", width: 3, new_codes: :forbidden)
  expect unknown_among(target, [("9.70", "9.90")]) == "9.9"
  expect unknown_among(target, [("9.70", "9.99")]) == "9.7"
  expect unknown_among(target, [("-0.7", "-0.5")]) == "-.5"
  expect unknown_among(target, [("1000", " 2E3")]) == "2E3"
  expect unknown_among(Convention.numbers("0", "4"), [("9.7", " +9.90")]) == " +9.90"
}

test "a reason needs a new code if no end fits" {
  ends: List<(Str?, Str?)> = [("9.97", "9.99")]
  expect unknown_among(Convention.numbers("0", "4", width: 3), ends) == "9"
  expect unknown_among(
    Convention.numbers("0", "4", width: 3, new_codes: :forbidden),
    ends,
  ) fails Loss { reasons: [:unknown], remedy: none }
}

test "an end is written only if no range has a whole number" {
  target = Convention.numbers("-100", "100")
  expect unknown_among(target, [("1e20", none)]) == "1e20"
  expect unknown_among(target, [("990.5", "999.5")]) == "999"
  expect unknown_among(target, [("1e20", none), ("98.5", "99.5")]) == "99"
}

test "the first end outside the valid range is written, or else the first of all" {
  target = Convention.numbers("0", "4")
  expect unknown_among(target, [("1.1", "1.2"), ("9.1", "9.2"), ("8.1", "8.2")]) == "9.2"
  expect unknown_among(target, [("2.1", "2.2"), ("1.1", "1.2")]) == "2.2"
}

test "an end can be the code for unspecified in a remedy" {
  var target = Convention.numbers("0.5", "4", width: 4, new_codes: :forbidden)
  target.declare_range(:unspecified, "0.25", "0.75")
  merges: Merges = Map.of_pairs([(:refused, :unspecified)])
  expect loss_of(target, [:refused]) == Loss { reasons: [:refused], remedy: merges }
  expect Plan.new(target, [:refused], merges).write(:absent(:refused)) == "0.25"
}

test "the target decides whether two spellings are one value, whatever the source did" {
  cells = Convention.categories(["01", "1"]).read_all(["01", "1"])
  expect Plan.new(Convention.numbers(width: 1), []).write_all(cells) == ["1", "1"]

  text_plan = Plan.new(Convention.free_text(codes: [("999", :unknown)]), [])
  expect text_plan.write(Convention.numbers().read("999.0")) fails :is_a_code("999.0")
}

test "a target of categories or free text keeps 01 and 1 apart, or else refuses" {
  cells = Convention.categories(["01", "1"]).read_all(["01", "1"])
  target = each(Convention.categories(["01", "1"]), Convention.free_text())
  expect Plan.new(target, []).write_all(cells) == ["01", "1"]
  expect Plan.new(Convention.free_text(width: 1), []).write_all(cells) fails BadCell {
    index: 0,
    problem: :too_wide("01"),
  }
}

test "a target's own code is written even inside its valid range, where it displaces a value" {
  plan = Plan.new(Convention.numbers("0", "120", codes: [("99", :unknown)]), [:unknown])
  expect plan.write_all([:value("98"), :absent(:unknown)]) == ["98", "99"]
  expect plan.write(:value("99")) fails :is_a_code("99")
}

test "no code is chosen where none is safe or allowed" {
  target = each(
    Convention.numbers(),
    Convention.free_text(),
    Convention.numbers("0", "9", width: 1),
    Convention.numbers("0", "99", width: 2, new_codes: :unsigned),
    Convention.numbers("0", "5", new_codes: :forbidden),
    Convention.categories(["M", "F"], new_codes: :forbidden),
  )

  expect Plan.new(target, [:refused]) fails Loss { reasons: [:refused], remedy: none }
}

fn loss_of(target: Convention, reasons: [Reason], merges: Merges = Map()) -> Loss {
  _ = Plan.new(target, reasons, merges) catch loss { return loss }
  panic("the plan should have been refused")
}

test "reasons that would share a code are reported, and merged only when that's accepted" {
  target = Convention.numbers("0", "7", width: 1)
  loss = loss_of(target, three_reasons)
  expect loss.reasons == [:refused, :not_applicable]
  expect "{loss}"
    == "the target can only write these reasons as unspecified: refused, not applicable"

  plan = Plan.new(target, three_reasons, loss.remedy else panic("there are two spare codes"))
  expect plan.codes.values() == ["9", "8", "8"]
  expect plan.convention.read_all(["9", "8"]) == [:absent(:unknown), :absent(:unspecified)]
}

test "even one reason isn't silently written as a plain NA" {
  target = Convention.free_text(codes: [("NA", :unspecified)])
  expect loss_of(target, [:unspecified, :refused])
    == Loss { reasons: [:refused], remedy: Map.of_pairs([(:refused, :unspecified)]) }
}

test "only the caller may write one reason as another" {
  target = Convention.free_text(codes: [("DK", :unknown)])
  expect "{loss_of(target, [:unknown, :refused])}"
    == "the target has no code for these reasons: refused"

  plan = Plan.new(target, [:unknown, :refused], Map.of_pairs([(:refused, :unknown)]))
  expect plan.codes.values() == ["DK", "DK"]
}

test "a remedy keeps the caller's merges, unless they lead to a lost reason" {
  target = Convention.free_text(codes: [("DK", :unknown), ("", :unspecified)])
  merges: Merges = Map.of_pairs([(:refused, :unknown), (:other("skipped"), :not_applicable)])
  reasons: List<Reason> = [:refused, :other("skipped")]
  remedy = loss_of(target, reasons, merges).remedy else panic("a blank is unspecified")
  expect Plan.new(target, reasons, remedy).codes.values() == ["DK", ""]
}

fn refusal_of(plan: Plan, cell: Cell) -> Text {
  _ = plan.write_all([:value("1"), cell]) catch bad { return "{bad}" }
  panic("the cell should have been refused")
}

test "a refusal says which cell it was, and why" {
  plan = Plan.new(Convention.numbers(low: "0", width: 2, codes: [("99", :unknown)]), [:unknown])
  expect refusal_of(plan, :value("99"))
    == `at index 1, the real value "99" would be read as a code for absence`
  expect refusal_of(plan, :value("-1"))
    == `at index 1, the real value "-1" isn't valid in the target`
  expect refusal_of(plan, :value("100"))
    == `at index 1, the real value "100" is too wide for the target`
  expect refusal_of(plan, :absent(:refused))
    == "at index 1, the plan wasn't made for the reason refused"
}
