// Compares exports with a model that works on plain Ints, and tries every number that fits.

type Small = Int where -12 <= it <= 102
type Narrow = Int where 1 <= it <= 2
type Pick = Int where 0 <= it <= 4

const reasons: List<Reason> = [:unknown, :refused, :not_applicable, :other("lost"), :unspecified]

data Model { low: Int, high: Int, width: Width, new_codes: NewCodes, codes: Map<Int, Reason> }

fn Model.fits(self, number: Int) -> Bool { "{number}".size <= @width }

fn Model.is_real(self, number: Int) -> Bool {
  @low <= number <= @high and @fits(number) and not @codes.has(number)
}

fn Model.spare_numbers(self) -> List<Int> {
  var spare = List<Int>()
  for number in -99..=999 {
    is_allowed = @new_codes == :allowed or (@new_codes == :unsigned and number >= 0)
    is_outside = number < @low or number > @high
    if is_allowed and is_outside and @fits(number) and not @codes.has(number) { spare.push(number) }
  }

  spare
}

fn Model.convention(self) -> Convention {
  var target = Convention.numbers("{@low}", "{@high}", @width, new_codes: @new_codes)
  for number, reason in @codes { target.declare("{number}", reason) }
  target
}

// Checks the plan's codes, and every real value in and around the field.
fn Model.expect_safe(self, plan: Plan, wanted: [Reason], merges: Merges) {
  for reason in wanted {
    meant = merges.get(reason) else reason
    code = plan.write(:absent(reason))
    number = code.to_int() else panic("a code is a whole number")
    expect plan.convention.read(code) == :absent(meant)
    if @codes.values().has(meant) {
      expect @codes.get(number) == meant
    } else {
      expect @spare_numbers().has(number)
    }
  }

  for number in -12..=102 {
    written = some(plan.write(:value("{number}.00"))) catch _ { none }
    expect written == if @is_real(number) { some("{number}") } else { none }
    if written is some(text) { expect plan.convention.read(text) == :value(text) }
  }
}

fn Model.expect_export(self, wanted: [Reason], merges: Merges) {
  target = @convention()
  meant = Set.of(wanted.map(reason => merges.get(reason) else reason))
  uncoded = meant.count(reason => not @codes.values().has(reason))
  spare = @spare_numbers().size

  plan = Plan.new(target, wanted, merges) catch loss {
    expect uncoded > spare
    expect (loss.remedy is not none) == (spare > 0 or @codes.values().has(:unspecified))
    remedy = loss.remedy else return

    // The remedy gives up just the reasons that were reported.
    for reason in wanted {
      before = merges.get(reason) else reason
      expect (remedy.get(reason) else reason)
        == if loss.reasons.has(before) { :unspecified } else { before }
    }

    @expect_safe(Plan.new(target, wanted, remedy), wanted, remedy)
    return
  }

  expect uncoded <= spare
  @expect_safe(plan, wanted, merges)
}

test "an export agrees with the model" (
  ends: (Small, Small),
  width: Narrow,
  new_codes: NewCodes,
  codes: List<(Small, Pick)>,
  wanted: List<Pick>,
  merges: List<(Pick, Pick)>,
) {
  var model = Model {
    low: min(ends.0, ends.1),
    high: max(ends.0, ends.1),
    width,
    new_codes,
    codes: Map(),
  }

  for (number, pick) in codes {
    if model.fits(number) { model.codes[number] = reasons[pick] }
  }

  model.expect_export(
    wanted.map(pick => reasons[pick]),
    Map.of(merges, ((from, to)) => (reasons[from], reasons[to])),
  )
}

// Generated fields seldom run short of codes, so this tries all the ranges of one digit.
test "every field of one digit agrees with the model" {
  for low in 0..=9 {
    for high in low..=9 {
      for count in 1..=reasons.size {
        for declared in [Reason.unknown, Reason.unspecified] {
          var model = Model { low, high, width: 1, new_codes: :allowed, codes: Map() }
          model.expect_export(reasons[..count], Map())
          model.codes[9] = declared
          model.expect_export(reasons[..count], Map())
        }
      }
    }
  }
}

test "any text is either refused or written as a real value" (
  text: Text,
  code: Text,
  width: Width?,
) {
  var target = each(Convention.numbers(width: width), Convention.free_text(width))
  target.declare(code, :unknown) catch :code_too_wide(_) { return }
  plan = Plan.new(target, [:unknown])
  expect plan.write(:value(code)) fails :is_a_code(code)

  written = plan.write(:value(text)) catch _ { return }
  expect target.read(written) == :value(written)
  expect written.trim() == text.trim()
    or (written.to_float() is some(number) and text.trim().to_float() == number)
}
