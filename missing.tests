// Compares declarations, reading and exports with the model in model.tests.
import ./model { Declaration, Ends, Model, Spelling, Token, Values, spelled, whole }

const reasons: List<Reason> = [:unknown, :refused, :not_applicable, :other("lost"), :unspecified]

// A model, and the convention that was given the same declarations.
data Field { model: Model, convention: Convention }

fn Field.new(take model: Model, declarations: [Declaration] = []) -> Field {
  var convention = model.blank_convention(), declared = model
  for declaration in declarations { declared.declare(edit convention, declaration) }
  Field { model: declared, convention }
}

// Returns the cells that are worth trying in a field: some words, the small whole numbers, and the
// numbers around each one that it declares.
fn Field.probes(self) -> List<Token> {
  var tokens = @model.codes.map(code => code.0), ends = @model.ranges.map(range => range.0)
  if @model.values is :categories(names) { tokens.extend(names) }
  if @model.values is :numbers(valid) { ends.push(valid) }

  marks = tokens.filter_map(token => token.tenths)
    + ends.filter_map(end => end.low)
    + ends.filter_map(end => end.high)
  for mark in marks {
    for tenths in mark - 1..=mark + 1 {
      tokens.append(Spelling.all.map(spelling => spelled(tenths, spelling)))
    }
  }

  tokens.append(Word.all.map(word => Token { bare: word.text }))
  tokens.append(tokens.map(token => Token { ..token, is_padded: not token.is_padded }))
  for number in -12..=102 { tokens.push(spelled(number * 10, :zeros_behind)) }
  tokens
}

// Checks each of a plan's codes, and returns the model with those that are new.
fn Field.expect_codes(self, plan: Plan, wanted: [Reason], merges: Merges) -> Model {
  var planned = copy @model
  for reason in wanted {
    meant = merges.get(reason) else reason
    code = plan.write(:absent(reason))
    expect plan.convention.read(code) == :absent(meant)

    if planned.codes.first_where(single => single.1 == meant) is some(single) {
      expect code == single.0.text()
      continue
    }

    from_ranges = @model.whole_codes(meant)
    if from_ranges.is_empty() and @model.end_code(meant) is some(end) {
      expect code == end
      continue
    }

    token = whole(code.to_int() else panic("a code that wasn't declared is a whole number"))
    expect code == token.bare and @model.fits(code) and code.trim_prefix("-").size <= 15

    if from_ranges.is_empty() {
      expect planned.is_spare(token)
      planned.codes.push((token, meant))
    } else {
      expect @model.reason_for(token) == meant
      expect @model.is_valid(token) == from_ranges.all(other => @model.is_valid(other))
    }
  }

  planned
}

// Checks a plan's codes, and what it does with real values.
fn Field.expect_safe(self, plan: Plan, wanted: [Reason], merges: Merges) {
  planned = @expect_codes(plan, wanted, merges)
  for token in @probes() + planned.codes.map(code => code.0) {
    text = token.text()
    if planned.passes_for_code(token) {
      expect plan.write(:value(text)) fails :is_a_code(text)
    } else if not planned.is_valid(token) {
      expect plan.write(:value(text)) fails :not_valid(text)
    } else if planned.fitted(token) is some(written) {
      expect plan.write(:value(text)) == written
      expect plan.convention.read(written) == :value(written)
    } else {
      expect plan.write(:value(text)) fails :too_wide(text)
    }
  }
}

fn Field.expect_export(self, wanted: [Reason], merges: Merges = Map()) {
  meant = Set.of(wanted.map(reason => merges.get(reason) else reason)).keys()
  uncoded = meant.filter(reason => not @model.has_code(reason))
  spare = @model.spare_count()

  plan = Plan.new(@convention, wanted, merges) catch loss {
    expect uncoded.size > spare

    has_unspecified = @model.has_code(:unspecified)
    expect (loss.remedy is not none) == (spare > 0 or has_unspecified)
    remedy = loss.remedy else {
      expect loss.reasons == uncoded
      return
    }

    // The last reasons are lost, and no more of them than have to be.
    specific = uncoded.filter(reason => reason != :unspecified)
    expect loss.reasons == specific[if has_unspecified { spare } else { spare - 1 }..]

    // The remedy gives up just the reasons that were reported.
    for reason in wanted {
      before = merges.get(reason) else reason
      expect (remedy.get(reason) else reason)
        == if loss.reasons.has(before) { :unspecified } else { before }
    }

    @expect_safe(Plan.new(@convention, wanted, remedy), wanted, remedy)
    return
  }

  expect uncoded.size <= spare
  @expect_safe(plan, wanted, merges)
}

// Codes run short, and rounding matters, only where a width or a sign runs out. So most generated
// numbers are within 3.5 of such an edge.
table Edge          | at: Int {
  zero              | 0
  nine              | 9
  ninety_nine       | 99
  minus_nine        | -9
  three_nines       | 999
  minus_ninety_nine | -99
}

type Offset = Int where -35 <= it <= 35
type Small = Int where -12 <= it <= 102
type Point = near(Edge, Offset) | whole_near(Edge, Offset) | small(Small)

fn Point.tenths(self) -> Int {
  match self {
    :near(edge, offset) => edge.at * 10 + offset
    :whole_near(edge, offset) => (edge.at + offset / 10) * 10
    :small(number) => number * 10
  }
}

table Word | text: Str {
  blank    | ""
  upper    | "NA"
  lower    | "na"
  letter   | "M"
}

type DrawnToken = number(Point, Spelling, Bool) | word(Word, Bool)

fn DrawnToken.token(self) -> Token {
  match self {
    :number(point, spelling, is_padded) => Token { ..spelled(point.tenths(), spelling), is_padded }
    :word(word, is_padded) => Token { bare: word.text, is_padded }
  }
}

type DrawnEnds = between(Point, Point) | at_least(Point) | at_most(Point) | unbounded

fn DrawnEnds.ends(self) -> Ends {
  match self {
    :between(a, b) => Ends { low: min(a.tenths(), b.tenths()), high: max(a.tenths(), b.tenths()) }
    :at_least(low) => Ends { low: low.tenths(), high: none }
    :at_most(high) => Ends { low: none, high: high.tenths() }
    :unbounded => Ends { low: none, high: none }
  }
}

type Pick = Int where 0 <= it <= 4
type Narrow = Int where 1 <= it <= 5
type DrawnValues = numbers(DrawnEnds) | categories(List<DrawnToken>) | free_text
type DrawnDeclaration = single(DrawnToken, Pick) | range(DrawnEnds, Pick)

data DrawnField {
  values: DrawnValues,
  width: Narrow?,
  new_codes: NewCodes,
  declarations: List<DrawnDeclaration>,
}

fn DrawnField.field(self) -> Field {
  values: Values = match @values {
    :numbers(drawn) => :numbers(drawn.ends())
    :categories(names) => :categories(names.map(name => name.token()))
    :free_text => :free_text
  }

  declarations = @declarations.map(declaration => match declaration {
    :single(code, pick) => Declaration.single(code.token(), reasons[pick])
    :range(drawn, pick) => Declaration.range(drawn.ends(), reasons[pick])
  })

  Field.new(Model { values, width: @width, new_codes: @new_codes }, declarations)
}

test "declaring and reading agree with the model" (drawn: DrawnField) {
  field = drawn.field()
  for token in field.probes() {
    expect field.convention.is_valid(token.text()) == field.model.is_valid(token)
    expect field.convention.reason_for(token.text()) == field.model.reason_for(token)
  }
}

test "an export agrees with the model" (
  drawn: DrawnField,
  wanted: List<Pick>,
  merges: List<(Pick, Pick)>,
) {
  drawn.field().expect_export(
    wanted.map(pick => reasons[pick]),
    Map.of(merges, ((from, to)) => (reasons[from], reasons[to])),
  )
}

// Generated fields seldom run short of codes, so this tries all the ranges of one digit.
test "every field of one digit agrees with the model" {
  for low in 0..=9 {
    for high in low..=9 {
      model = Model { values: :numbers(Ends { low: low * 10, high: high * 10 }), width: 1 }
      for count in 1..=reasons.size {
        Field.new(model).expect_export(reasons[..count])
        for declared in [Reason.unknown, Reason.unspecified] {
          Field.new(model, [:single(whole(9), declared)]).expect_export(reasons[..count])
        }
      }
    }
  }
}

// Tenths on both sides of 0 and of 1, so that a short range may or may not have a whole number.
type Fraction = Int where -9 <= it <= 15
type Stretch = Int where 0 <= it <= 4

data ShortRange { low: Fraction, stretch: Stretch, spelling: Spelling, is_padded: Bool }

fn ShortRange.ends(self) -> Ends {
  Ends { low: @low, high: @low + @stretch, spelling: @spelling, is_padded: @is_padded }
}

// Other generated ranges nearly always have a whole number, so their ends are seldom written.
test "an export from short ranges agrees with the model" (
  valid: (Fraction, Fraction),
  width: Narrow?,
  new_codes: NewCodes,
  ranges: List<(ShortRange, Pick)>,
  singles: List<(Fraction, Pick)>,
) {
  values = Values.numbers(Ends { low: min(valid.0, valid.1), high: max(valid.0, valid.1) })
  declarations = ranges.map(((range, pick)) => Declaration.range(range.ends(), reasons[pick]))
    + singles.map(((tenths, pick)) => Declaration.single(spelled(tenths), reasons[pick]))

  Field.new(Model { values, width, new_codes }, declarations).expect_export(reasons)
}

test "any text is either refused or written as a real value" (
  text: Text,
  code: Text,
  width: Width?,
) {
  var target = each(Convention.numbers(width: width), Convention.free_text(width))
  target.declare(code, :unknown) catch :code_too_wide(_) { return }
  plan = Plan.new(target, [:unknown])
  expect plan.write(:value(code)) fails :is_a_code(code)

  written = plan.write(:value(text)) catch _ { return }
  expect target.read(written) == :value(written)
  expect written.trim() == text.trim()
    or (written.to_float() is some(number) and text.trim().to_float() == number)
}

// This tries every short text, so it needs no list of the forms that a number can be shortened to.
test "a number is too wide exactly when it doesn't fit as it is, or in any way with no exponent" {
  var texts: List<Text> = [""], numbers = List<(Text, F64)>()
  for _ in 0..5 {
    texts = texts.flat_map(text => "015+-.e".char_list().map(char => Text("{text}{char}")))
    for text in texts {
      // Adding zero turns -0 into 0.
      if text.to_float() is some(value) { numbers.push((text, value + 0.0)) }
    }
  }

  for width in 1..=4 {
    plan = Plan.new(Convention.numbers(width: width), [])
    fitting = numbers.filter(((text, _)) => text.size <= width and not text.has('e'))
    fitting_values = Set.of(fitting.map(((_, value)) => value.bits()))
    for (text, value) in numbers {
      if text.size <= width {
        expect plan.write(:value(text)) == text
      } else if fitting_values.has(value.bits()) {
        written = plan.write(:value(text))
        expect written.size <= width and written.to_float() == value and not written.has('e')
      } else {
        expect plan.write(:value(text)) fails :too_wide(text)
      }
    }
  }
}
