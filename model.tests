// A slow model of a field, for tests to compare with. It holds numbers as Ints that count tenths,
// and finds a code by trying every number. It shares no code with the package.
import ./missing { Convention, NewCodes, Reason, Width }

// A cell or a code, whose value is known because it was made from it.
pub data Token { bare: Text, is_padded: Bool = false, tenths: Int? = none }

pub fn Token.text(self) -> Text {
  if @is_padded { " {@bare} " } else { @bare }
}

pub type Spelling = plain | zero_in_front | zeros_behind | exponent

pub fn spelled(tenths: Int, spelling: Spelling = :plain) -> Token {
  sign = if tenths < 0 { "-" } else { "" }
  (units, tenth) = (tenths.abs() / 10, tenths.abs() % 10)
  digits = if tenth == 0 { "{units}" } else { "{units}.{tenth}" }
  bare = match spelling {
    :plain => "{sign}{digits}"
    :zero_in_front => "{sign}0{digits}"
    :zeros_behind => "{sign}{units}.{tenth}0"
    :exponent => "{tenths}e-1"
  }

  Token { bare, tenths }
}

pub fn whole(number: Int) -> Token { spelled(number * 10) }

// A range in tenths. An end that's none is open.
pub data Ends { low: Int?, high: Int?, spelling: Spelling = :plain, is_padded: Bool = false }

pub fn Ends.has(self, token: Token) -> Bool {
  token.tenths is some(tenths) and (@low else tenths) <= tenths <= (@high else tenths)
}

fn Ends.token(self, end: Int?) -> Token? {
  end.map(tenths => Token { ..spelled(tenths, @spelling), is_padded: @is_padded })
}

fn Ends.texts(self) -> (Text?, Text?) {
  (@token(@low).map(token => token.text()), @token(@high).map(token => token.text()))
}

pub type Values = numbers(Ends) | categories(List<Token>) | free_text

pub data Model {
  values: Values,
  width: Width?,
  new_codes: NewCodes = :allowed,
  codes: List<(Token, Reason)> = [],
  ranges: List<(Ends, Reason)> = [],
}

pub fn Model.fits(self, text: Str) -> Bool { text.size <= (@width else text.size) }

pub fn Model.is_same(self, a: Token, b: Token) -> Bool {
  a.bare == b.bare or (@values is :numbers(_) and is_same_number(a, b))
}

fn is_same_number(a: Token, b: Token) -> Bool { a.tenths is not none and a.tenths == b.tenths }

pub fn Model.is_valid(self, token: Token) -> Bool {
  match @values {
    :numbers(ends) => ends.has(token)
    :categories(names) => names.any(name => name.bare == token.bare)
    :free_text => true
  }
}

pub fn Model.single_reason(self, token: Token) -> Reason? {
  @codes.first_where(((code, _)) => @is_same(code, token))?.1
}

pub fn Model.reason_for(self, token: Token) -> Reason? {
  @single_reason(token) else @ranges.first_where(((ends, _)) => ends.has(token))?.1
}

// Whether a real value has to be refused, because it's a code or a spreadsheet could make it one.
pub fn Model.passes_for_code(self, token: Token) -> Bool {
  @reason_for(token) is not none
    or (@values is :free_text and @codes.any(code => is_same_number(code.0, token)))
}

// Returns a convention with the model's values, and none of its codes.
pub fn Model.blank_convention(self) -> Convention {
  match @values {
    :numbers(ends) => {
      (low, high) = ends.texts()
      Convention.numbers(low, high, @width, new_codes: @new_codes)
    }
    :categories(names) => {
      texts = names.map(name => name.text())
      Convention.categories(texts.map(text => text[..]), @width, new_codes: @new_codes)
    }
    :free_text => Convention.free_text(@width)
  }
}

pub type Declaration = single(Token, Reason) | range(Ends, Reason)

// Makes a declaration in both the model and a convention, which have to agree on whether it's
// taken.
pub fn Model.declare(edit self, edit field: Convention, declaration: Declaration) {
  match declaration {
    :single(code, reason) => if not @fits(code.text()) {
      expect field.declare(code.text(), reason) fails :code_too_wide(code.text())
    } else if (@single_reason(code) else reason) != reason {
      expect field.declare(code.text(), reason) fails :already_declared(_)
    } else {
      field.declare(code.text(), reason)
      if @single_reason(code) is none { @codes.push((code, reason)) }
    }
    :range(ends, reason) => {
      (low, high) = ends.texts()
      if @values is not :numbers(_) {
        expect field.declare_range(reason, low, high) fails :range_in_text_field
      } else if @ranges.first_where(
        ((other, its_reason)) => its_reason != reason and overlap(ends, other)
      ) is some((_, earlier)) {
        expect field.declare_range(reason, low, high) fails :ranges_overlap(earlier)
      } else {
        field.declare_range(reason, low, high)
        @ranges.push((ends, reason))
      }
    }
  }
}

fn overlap(a: Ends, b: Ends) -> Bool {
  max(a.low else Int.min_value(), b.low else Int.min_value())
    <= min(a.high else Int.max_value(), b.high else Int.max_value())
}

// No test declares a number outside -103 to 1003, or needs more than five codes. So if a field has
// enough whole numbers of some kind, it has enough of them here.
const whole_numbers: List<Token> = List.filled_by(1121, index => whole(index - 110))

// Whether a reason can be written without a new code.
pub fn Model.has_code(self, reason: Reason) -> Bool {
  @codes.any(code => code.1 == reason)
    or not @whole_codes(reason).is_empty()
    or @end_code(reason) is not none
}

// The whole numbers that fit and stand for a reason, if it has a range.
pub fn Model.whole_codes(self, reason: Reason) -> List<Token> {
  if not @ranges.any(range => range.1 == reason) { return [] }

  whole_numbers.filter(token => @fits(token.bare) and @reason_for(token) == reason)
}

// The end that's written for a reason that has neither a single code nor a whole number.
pub fn Model.end_code(self, reason: Reason) -> Text? {
  var first: Text? = none
  for (ends, its_reason) in @ranges {
    if its_reason != reason { continue }

    for end in [ends.high, ends.low] {
      token = ends.token(end) else continue
      written = @fitted(token) else continue
      if (@single_reason(token) else reason) != reason { continue }
      if not @is_valid(token) { return written }
      if first is none { first = written }
    }
  }

  first
}

// Whether a whole number may be chosen as a new code.
pub fn Model.is_spare(self, token: Token) -> Bool {
  is_allowed = match @new_codes {
    :allowed => true
    :unsigned => not token.bare.starts_with("-")
    :forbidden => false
  }

  is_allowed
    and @fits(token.bare)
    and not @is_valid(token)
    and @reason_for(token) is none
    and not @codes.any(code => is_same_number(code.0, token))
    and not (@values is :categories(names) and names.any(name => is_same_number(name, token)))
}

pub fn Model.spare_count(self) -> Size { whole_numbers.count(token => @is_spare(token)) }

// Returns the spelling of a real value that fits, if there is one.
pub fn Model.fitted(self, token: Token) -> Text? {
  var spellings: List<Text> = [token.text()]
  if @values is :numbers(_) and token.tenths is some(tenths) {
    spellings.push(spelled(tenths).bare)
  }

  spellings.push(token.bare)
  if @values is :numbers(_) and token.tenths is some(tenths) and 1 <= tenths.abs() <= 9 {
    spellings.push(if tenths < 0 { "-.{-tenths}" } else { ".{tenths}" })
  }

  spellings.first_where(text => @fits(text))
}
