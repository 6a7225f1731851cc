// What one field's cells mean: which real values it can hold, and which codes stand for absence.
part choosing, suspects, proofs/choosing

import ./number { Number, Range, ascii_takes_one_byte }
import ./reason { Cell, Reason }
import ./shapes { Clue }
import ./spare { CodeNumber, Space, Span }

// A number of characters.
pub type Width = Int where it >= 1

// Whether codes may be chosen for a target, beyond those that it declares. With unsigned, they may
// be, but can't be negative.
pub type NewCodes = allowed | unsigned | forbidden

pub data Code { text: Text, reason: Reason }

pub type Convention {
  values: Values,
  pub readonly width: Width?,
  new_codes: NewCodes,
  declared: Map<Meaning, Code> = Map(),
  code_ranges: List<CodeRange> = [],
}
  claim every meaning, code in @declared {
    @values.meaning(code.text) == meaning and fits_width(code.text, @width)
  }
  claim @values is :numbers(_) or @code_ranges.is_empty()
  claim every codes in @code_ranges { not codes.range.is_empty() }
  claim every codes in @code_ranges {
    every end in codes.ends {
      Number.parse(end.trim()) is some(number) and codes.range.has(number)
    }
  }
  claim every a in @code_ranges {
    every b in @code_ranges { a.reason == b.reason or not a.range.overlaps(b.range) }
  }

// The ends are spelled as they were declared, with the high one first, in case one is written.
data CodeRange { range: Range, reason: Reason, ends: List<Text> }

// The real values that a field can hold.
type Values = numbers(Range) | categories(Set<Text>) | any_text

// A cell without the details of its spelling. Two cells of a field are the same value, or the same
// code, exactly when their Meanings are equal.
internal type Meaning = number(Number) | word(Text)

pub type DeclarationError =
  | not_a_number(Text)
  | empty_range
  | code_too_wide(Text)
  | already_declared(Code)
  | ranges_overlap(Reason)
  | range_in_text_field

DeclarationError is Shown {
  fn text(self) -> Text {
    match self {
      :not_a_number(bound) => "a range ends at \"{bound}\", which isn't a number"
      :empty_range => "a range's low end is above its high end"
      :code_too_wide(code) => "the code \"{code}\" is wider than its field"
      :already_declared(code) => "the code \"{code.text}\" already means {code.reason}"
      :ranges_overlap(reason) => "part of the range already means {reason}"
      :range_in_text_field => "only a field of numbers can have a range of codes"
    }
  }
}

// A field of numbers from low to high, including both. Leave out an end that's open. Its cells are
// compared by value, so the code 999 also matches 999.0 and 0999.
pub fn Convention.numbers(
  low: Str? = none,
  high: Str? = none,
  width: Width? = none,
  codes: [(Str, Reason)] = [],
  new_codes: NewCodes = :allowed,
) -> Convention fails DeclarationError {
  claim if succeeds {
    result.was_given(width, codes, new_codes) and result.compares(by_value: true)
  }

  claim if succeeds {
    every text: Text { result.is_valid(text) == lies_between(text, low, high) }
  }

  claim succeeds == (are_ends(low, high) and can_declare(codes, width, by_value: true))

  Convention { values: :numbers(parse_range(low, high)), width, new_codes }.with_codes(codes)
}

// A field whose real values are all in a list. Its cells are compared as text.
pub fn Convention.categories(
  valid: [Str],
  width: Width? = none,
  codes: [(Str, Reason)] = [],
  new_codes: NewCodes = :allowed,
) -> Convention fails DeclarationError {
  claim if succeeds {
    result.was_given(width, codes, new_codes) and result.compares(by_value: false)
  }

  claim if succeeds {
    every text: Text {
      result.is_valid(text) == any name in valid { name.trim() == text.trim() }
    }
  }

  claim succeeds == can_declare(codes, width, by_value: false)

  names = Set.of(valid.map(name => Text(name.trim())))
  Convention { values: :categories(names), width, new_codes }.with_codes(codes)
}

// A field in which any text may be a real value, so no code can be chosen for it.
pub fn Convention.free_text(width: Width? = none, codes: [(Str, Reason)] = []) -> Convention
    fails DeclarationError {
  claim if succeeds {
    result.was_given(width, codes, :forbidden) and result.compares(by_value: false)
  }

  claim if succeeds {
    every text: Text { result.is_valid(text) }
  }

  claim succeeds == can_declare(codes, width, by_value: false)

  Convention { values: :any_text, width, new_codes: :forbidden }.with_codes(codes)
}

fn Convention.with_codes(take self, codes: [(Str, Reason)]) -> Convention fails DeclarationError {
  require @declared.is_empty() and @code_ranges.is_empty()
  claim if succeeds { result.is_like(old self) and result.has_just(codes) }
  claim succeeds == can_declare(codes, old @width, by_value: old @values is :numbers(_))

  spec by_value = @values is :numbers(_)
  var convention = self
  for index, (code, reason) in codes {
    invariant convention.has_just(codes[..index]) and convention.is_like(old self)
    invariant convention.code_ranges.is_empty()
      and can_declare(codes[..index], convention.width, by_value)

    convention.declare(code, reason)
  }

  convention
}

spec fn Convention.was_given(
  self,
  width: Width?,
  codes: [(Str, Reason)],
  new_codes: NewCodes,
) -> Bool {
  @width == width and @new_codes == new_codes and @has_just(codes)
}

// Whether two conventions differ at most in their codes.
internal spec fn Convention.is_like(self, other: Convention) -> Bool {
  identical(@values, other.values) and @width == other.width and @new_codes == other.new_codes
}

spec fn Convention.compares(self, by_value: Bool) -> Bool {
  every a: Text {
    every b: Text { @is_same(a, b) == are_alike(a, b, by_value) }
  }
}

spec fn are_alike(a: Str, b: Str, by_value: Bool) -> Bool {
  a.trim() == b.trim()
    or (by_value and Number.parse(a.trim()) is some(number) and Number.parse(b.trim()) == number)
}

// Whether each code fits, and has only one reason.
spec fn can_declare(codes: [(Str, Reason)], width: Width?, by_value: Bool) -> Bool {
  every a in codes {
    (if width is some(limit) { a.0.char_count() <= limit })
      and every b in codes { a.1 == b.1 or not are_alike(a.0, b.0, by_value) }
  }
}

// Whether each end that's given is a number, and they're in order.
spec fn are_ends(low: Str?, high: Str?) -> Bool {
  if low is some(end) { return lies_between(end, low, high) }
  if high is some(end) { lies_between(end, low, high) } else { true }
}

// Whether a cell is a number from low to high, with the ends as the user wrote them.
spec fn lies_between(text: Str, low: Str?, high: Str?) -> Bool {
  Number.parse(text.trim()) is some(number) and is_between(number, low, high)
}

spec fn is_between(number: Number, low: Str?, high: Str?) -> Bool {
  (if low is some(end) {
    Number.parse(end.trim()) is some(first) and not number.is_below(first)
  })
    and (if high is some(end) {
      Number.parse(end.trim()) is some(last) and not last.is_below(number)
    })
}

// Whether each of these codes is read as its reason, and nothing else is read as absent.
spec fn Convention.has_just(self, codes: [(Str, Reason)]) -> Bool {
  (every entry in codes { @reason_for(entry.0) == entry.1 }) and every text: Text {
    @reason_for(text) is none or any entry in codes { @is_same(entry.0, text) }
  }
}

fn parse_range(low: Str?, high: Str?) -> Range fails DeclarationError {
  range = Range { low: parse_end(low), high: parse_end(high) }
  if range.is_empty() { fail :empty_range }
  range
}

fn parse_end(end: Str?) -> Number? fails DeclarationError {
  text = end else return none
  Number.parse(text.trim()) else fail :not_a_number(text)
}

// Declares that a code stands for a reason. A blank is the code "". A reason may have several
// codes, and the first is the one that's written.
pub fn Convention.declare(edit self, code: Str, reason: Reason) fails DeclarationError {
  claim if succeeds { @reason_for(code) == reason } else { identical(self, old self) }
  claim succeeds
    == ((old self).fits(code) and every _, earlier in old @declared {
      earlier.reason == reason or not @is_same(earlier.text, code)
    })

  claim @is_like(old self)
  claim every other: Text {
    @is_same(other, code) or @reason_for(other) == (old self).reason_for(other)
  }

  if not @fits(code) { fail :code_too_wide(code) }

  meaning = @values.meaning(code)
  if @declared.get(meaning) is some(earlier) {
    if earlier.reason != reason { fail :already_declared(earlier) }
  } else {
    @declared[meaning] = Code { text: code, reason }
  }
}

// Declares that every number from low to high stands for a reason, as when all negative numbers
// mean unknown. A single code that's declared inside the range keeps its own reason.
pub fn Convention.declare_range(edit self, reason: Reason, low: Str? = none, high: Str? = none)
    fails DeclarationError {
  claim if fails { identical(self, old self) }
  claim @is_like(old self)

  // It's refused only if it makes no sense, or shares a number with another reason's range.
  claim succeeds
    == (@values is :numbers(_) and are_ends(low, high) and every earlier in old @code_ranges {
      earlier.reason == reason
        or not any number: Number { earlier.range.has(number) and is_between(number, low, high) }
    })

  // A number in the range gets its reason, unless it was a code already. Nothing else changes.
  claim if succeeds {
    every text: Text {
      @reason_for(text)
        == if (old self).reason_for(text) is none and lies_between(text, low, high) {
          some(reason)
        } else {
          (old self).reason_for(text)
        }
    }
  }

  // Either end can be written, if the reason has no better code.
  claim if succeeds and low is some(end) and @can_write_end(end, reason) { @has_code_for(reason) }
  claim if succeeds and high is some(end) and @can_write_end(end, reason) { @has_code_for(reason) }

  if @values is not :numbers(_) { fail :range_in_text_field }

  range = parse_range(low, high)
  for earlier in @code_ranges {
    if earlier.reason != reason and earlier.range.overlaps(range) {
      fail :ranges_overlap(earlier.reason)
    }
  }

  var ends = List<Text>()
  if high is some(end) { ends.push(end) }
  if low is some(end) { ends.push(end) }
  @code_ranges.push(CodeRange { range, reason, ends })
}

// Lists the reasons that a cell of this field can be read as.
pub fn Convention.reasons(self) -> List<Reason> {
  claim every text: Text {
    if @read(text) is :absent(reason) { result.has(reason) }
  }

  // A reason that wasn't declared, or a repeat, would use up one of a target's codes.
  claim result.all_distinct(reason => reason) and every reason in result {
    (any _, code in @declared { code.reason == reason })
      or any codes in @code_ranges { codes.reason == reason }
  }

  Set.of(@codes().map(code => code.reason) + @code_ranges.map(codes => codes.reason)).keys()
}

// Lists the single codes in the order that they were declared.
pub fn Convention.codes(self) -> List<Code> { @declared.values() }

// The numbers that a real value may not spell, though it would be read as real: a spreadsheet would
// make 999.0 in free text into the code 999. Other fields need none, since they compare numbers by
// value, or list each real value.
internal fn Convention.reserved_numbers(self) -> Set<Number> {
  claim every number: Number { result.has(number) == @reserves(number) }

  if @values is not :any_text { return Set() }
  Set.of(@codes().filter_map(code => Number.parse(code.text.trim())))
}

internal spec fn Convention.reserves(self, number: Number) -> Bool {
  @values is :any_text and any code: Text {
    @reason_for(code) is not none and Number.parse(code.trim()) == number
  }
}

// Only a declared code is absent. Anything else is a real value, even if it's blank or out of
// range.
pub fn Convention.read(self, text: Str) -> Cell {
  claim match result {
    :value(value) => value == text and every reason: Reason { not @declares(text, reason) }
    :absent(reason) => @declares(text, reason)
  }

  if @reason_for(text) is some(reason) { :absent(reason) } else { :value(text) }
}

pub fn Convention.read_all(self, column: [Text]) -> List<Cell> {
  claim result.size == column.size and every index, text in column { result[index] == @read(text) }

  column.map(text => @read(text))
}

spec fn Convention.declares(self, text: Str, reason: Reason) -> Bool {
  (any _, code in @declared { code.reason == reason and @is_same(code.text, text) })
    or (@values.meaning(text) is :number(number)
      and any codes in @code_ranges { codes.reason == reason and codes.range.has(number) })
}

// Returns the reason that a cell's text stands for, or none if it isn't a declared code.
pub fn Convention.reason_for(self, text: Str) -> Reason? {
  meaning = @values.meaning(text)
  if @declared.get(meaning) is some(code) { return code.reason }
  :number(number) = meaning else return none
  @code_ranges.first_where(codes => codes.range.has(number))?.reason
}

// Whether a text is in the valid range, or is one of the categories. It may be a code as well.
pub fn Convention.is_valid(self, text: Str) -> Bool {
  match (@values, @values.meaning(text)) {
    (:numbers(range), :number(number)) => range.has(number)
    (:categories(names), :word(word)) => names.has(word)
    (:any_text, _) => true
    else => false
  }
}

pub fn Convention.fits(self, text: Str) -> Bool { fits_width(text, @width) }

fn fits_width(text: Str, width: Width?) -> Bool {
  if width is some(limit) { text.char_count() <= limit } else { true }
}

// Spaces around a cell are ignored, since fixed-width files pad with them.
fn Values.meaning(self, text: Str) -> Meaning {
  trimmed = text.trim()
  if self is :numbers(_) and Number.parse(trimmed) is some(number) { return :number(number) }
  :word(trimmed)
}

internal fn Convention.meaning(self, text: Str) -> Meaning { @values.meaning(text) }

internal fn Convention.holds_numbers(self) -> Bool { @values is :numbers(_) }

// Whether two texts differ only in their padding, or in how they spell a number.
internal fn Convention.is_same(self, a: Str, b: Str) -> Bool {
  @values.meaning(a) == @values.meaning(b)
}

// Returns a text as it is if it fits the field, and otherwise without its padding and needless
// zeros, so that 042 fits a width of 2. It never rounds or cuts a value.
internal fn Convention.fitted(self, text: Str) -> Text? {
  claim if result is some(short) { @fits(short) and @is_same(short, text) }
  claim if @fits(text) { result == text }
  claim if @fits(text.trim()) { result is not none }

  if @fits(text) { return text }

  meaning = @values.meaning(text)
  if meaning is :number(number) and number.plain_text(text.size) is some(plain) and @fits(plain) {
    return plain
  }

  // A number's own spelling can be the shorter one, as with .5 and 1e9.
  if @fits(text.trim()) { return text.trim() }

  :number(number) = meaning else return none
  fraction = try number.fraction_text(text.size)
  if @fits(fraction) { fraction } else { none }
}
