// Which codes a convention can write, both from those that it declares and beyond them.
part of convention

// Returns the first code that was declared for a reason, or else a whole number from one of its
// ranges, or else one of their ends.
internal fn Convention.code_for(self, reason: Reason) -> Text? {
  claim (result is not none) == @has_code_for(reason)
  claim if result is some(code) { @fits(code) and @reason_for(code) == reason }
  claim if @codes().first_where(code => code.reason == reason) is some(first) {
    result == first.text
  }

  claim if not @has_single_code(reason) and @has_whole_code(reason) {
    any number: CodeNumber { result == "{number}" }
  }

  // A range's code could be mistaken for a real value only if all of its whole numbers could.
  claim if result is some(code) and @is_valid(code) and not @has_single_code(reason) {
    every number: CodeNumber {
      if @stands_for(number, reason) { @is_valid("{number}") }
    }
  }

  if @codes().first_where(code => code.reason == reason) is some(code) { return code.text }
  if @whole_code(reason) is some(number) { return "{number}" }
  @end_code(reason)
}

// Returns a whole number from a reason's ranges, outside the valid range if there's one.
fn Convention.whole_code(self, reason: Reason) -> CodeNumber? {
  proved require not @has_single_code(reason)
  claim if result is some(number) {
    @stands_for(number, reason)
  } else {
    not @has_whole_code(reason)
  }

  claim if result is some(code) and @is_valid("{code}") {
    every number: CodeNumber {
      if @stands_for(number, reason) { @is_valid("{number}") }
    }
  }

  ranges = @code_ranges.filter(codes => codes.reason == reason).map(codes => codes.range)
  if ranges.is_empty() { return none }

  single_codes = number_spans(@codes().map(code => code.text))
  valid = @valid_spans()

  // The spans leave just the reason's own numbers free, as ranges with other reasons can't overlap.
  prove every number: CodeNumber {
    @stands_for(number, reason) == @is_free(number, ranges, single_codes)
      and (@stands_for(number, reason) and not @is_valid("{number}"))
        == @is_free(number, ranges, single_codes + valid)
  } by {
    @judges_whole(number)
    prove covers(single_codes, number) == any _, code in @declared { spells(code.text, number) }
    prove (any range in ranges { range.has_whole(number) })
      == any codes in @code_ranges { codes.reason == reason and codes.range.has_whole(number) }
  }

  @first_free(ranges, single_codes + valid) else @first_free(ranges, single_codes)
}

// Returns the first end of a reason's ranges that can be written, outside the valid range if
// there's one.
fn Convention.end_code(self, reason: Reason) -> Text? {
  proved require not @has_single_code(reason)
  claim (result is not none) == @has_end_code(reason)
  claim if result is some(code) { @fits(code) and @reason_for(code) == reason }

  // It could be mistaken for a real value only if every end that can be written could.
  claim if result is some(code) and @is_valid(code) {
    every codes in @code_ranges {
      every end in codes.ends {
        if @can_write_end(end, reason) { @is_valid(end) }
      }
    }
  }

  ranges = @code_ranges.filter(codes => codes.reason == reason)
  ends = ranges.flat_map(codes => codes.ends)
  prove every codes in @code_ranges {
    if codes.reason == reason {
      every end in codes.ends { ends.has(end) }
    }
  }

  // The reason has no single code, so an end that is one belongs to another reason.
  own = ends.filter(end => not @declared.has(@values.meaning(end)))
  prove every end in own {
    any codes in @code_ranges { codes.reason == reason and codes.ends.has(end) }
  }

  prove every end in own { @reason_for(end) == reason }
  prove every codes in @code_ranges {
    every end in codes.ends {
      if @reason_for(end) == reason { own.has(end) }
    }
  }

  written = own.filter_map(end => @fitted(end))
  written.first_where(code => not @is_valid(code)) else written.first()
}

// Whether a reason can be written without a new code.
internal spec fn Convention.has_code_for(self, reason: Reason) -> Bool {
  @has_single_code(reason) or @has_whole_code(reason) or @has_end_code(reason)
}

spec fn Convention.has_single_code(self, reason: Reason) -> Bool {
  any _, code in @declared { code.reason == reason }
}

spec fn Convention.has_whole_code(self, reason: Reason) -> Bool {
  any number: CodeNumber { @stands_for(number, reason) }
}

spec fn Convention.has_end_code(self, reason: Reason) -> Bool {
  any codes in @code_ranges {
    any end in codes.ends { @can_write_end(end, reason) }
  }
}

spec fn Convention.can_write_end(self, end: Str, reason: Reason) -> Bool {
  @reason_for(end) == reason and @fitted(end) is not none
}

spec fn Convention.stands_for(self, number: CodeNumber, reason: Reason) -> Bool {
  @fits("{number}") and @reason_for("{number}") == reason
}

spec fn Convention.is_free(self, number: CodeNumber, ranges: [Range], taken: [Span]) -> Bool {
  @fits("{number}")
    and not covers(taken, number)
    and any range in ranges { range.has_whole(number) }
}

// Takes a range's high end where it can, which is 999 for 990 to 999, and -1 for negative numbers.
fn Convention.first_free(self, ranges: [Range], taken: [Span]) -> CodeNumber? {
  claim if result is some(number) {
    @is_free(number, ranges, taken)
  } else {
    every number: CodeNumber { not @is_free(number, ranges, taken) }
  }

  for range in ranges {
    room = span_of(range).within(@room())
    free = if range.high is none {
      spare.lowest_free(room, taken, 1)
    } else {
      spare.highest_free(room, taken, 1)
    }

    if free.first() is some(number) { return number }
  }

  none
}

// Chooses up to count new codes. It returns fewer only if the field has no more.
internal fn Convention.spare_numbers(self, count: Size) -> List<Int> {
  claim result.size <= count and result.all_distinct(number => number)
  claim every number in result { @may_choose(number) }
  claim if result.size < count {
    every number: CodeNumber {
      if @may_choose(number) { result.has(number) }
    }
  }

  @code_space().choose(count)
}

// The numbers that new codes can be chosen from.
internal fn Convention.code_space(self) -> Space {
  claim every number: Int { result.has(number) == @may_choose(number) }

  room = match @new_codes {
    :allowed => @room()
    :unsigned => Span { ..@room(), low: 0 }
    :forbidden => {
      return Space { room: Span { low: 1, high: 0 }, valid: Frozen.of([]), reserved: [] }
    }
  }

  valid = @valid_spans()
  singles = number_spans(@codes().map(code => code.text))
  ranges = @code_ranges.map(codes => span_of(codes.range))

  // The search works on spans, which leave free just the numbers that the field itself allows.
  prove every number: CodeNumber {
    @may_choose(number) == (room.has(number) and not covers(valid + (singles + ranges), number))
  } by {
    @judges_whole(number)
    prove covers(singles, number) == any _, code in @declared { spells(code.text, number) }
    prove covers(ranges, number) == any codes in @code_ranges { codes.range.has_whole(number) }
    prove covers(valid + (singles + ranges), number)
      == (covers(valid, number) or covers(singles, number) or covers(ranges, number))
  }

  Space { room, valid: Frozen.of(valid), reserved: singles + ranges }
}

internal data SingleCode { number: CodeNumber, reason: Reason }

// The whole numbers that are read as single codes. In a field of text, the code 09 isn't one.
internal fn Convention.single_numbers(self) -> List<SingleCode> {
  @declared.filter_map((_, code) => {
    number =
      try CodeNumber.of((try Number.parse(code.text.trim())).floor_within(spare.beyond_codes))
    if @is_same(code.text, "{number}") { SingleCode { number, reason: code.reason } } else { none }
  })
}

internal data SpanOfCodes { span: Span, reason: Reason }

// The whole numbers in each range of codes.
internal fn Convention.range_spans(self) -> List<SpanOfCodes> {
  @code_ranges.map(codes => SpanOfCodes { span: span_of(codes.range), reason: codes.reason })
}

// Whether a number is safe as a new code, and the field allows it.
internal spec fn Convention.may_choose(self, number: Int) -> Bool {
  -spare.beyond_codes < number < spare.beyond_codes
    and (@new_codes == :allowed or (@new_codes == :unsigned and number >= 0))
    and @fits("{number}")
    and not @is_valid("{number}")
    and @reason_for("{number}") is none
    and not (any _, code in @declared { spells(code.text, number) })
    and not (@values is :categories(names) and any name in names { spells(name, number) })
}

// The whole numbers that fit the width. A minus sign takes up a character.
fn Convention.room(self) -> Span {
  claim -spare.beyond_codes < result.low and result.high < spare.beyond_codes
  claim every number: CodeNumber { result.has(number) == @fits("{number}") } by {
    @judges_whole(number)
  }

  width = @width else (spare.max_digits + 1)
  proof pow10_grows(min(width - 1, 15), width - 1)
  Span { low: -spare.nines(width - 1), high: spare.nines(width) }
}

fn Convention.valid_spans(self) -> List<Span> {
  claim every number: CodeNumber {
    covers(result, number) == match @values {
      :numbers(range) => range.has_whole(number)
      :categories(names) => any name in names { spells(name, number) }
      :any_text => true
    }
  }

  match @values {
    :numbers(range) => [span_of(range)]
    :categories(names) => number_spans(names.keys())
    :any_text => [span_of(Range { low: none, high: none })]
  }
}

// Even in a field of text, 09 takes up 9, since a spreadsheet would make them the same.
fn number_spans(texts: [Text]) -> List<Span> {
  claim every number: CodeNumber {
    covers(result, number) == any text in texts { spells(text, number) }
  }

  texts
    .filter_map(text => Number.parse(text.trim()))
    .map(number => span_of(Range { low: number, high: number }))
}

// The whole numbers in a range.
fn span_of(range: Range) -> Span {
  claim every number: CodeNumber { result.has(number) == range.has_whole(number) }

  limit = spare.beyond_codes
  Span {
    low: range.low.map(low => low.ceiling_within(limit)) else -limit,
    high: range.high.map(high => high.floor_within(limit)) else limit,
  }
}

spec fn covers(spans: [Span], number: Int) -> Bool {
  any span in spans { span.low <= number <= span.high }
}

// Whether a text is a way to write a whole number, as 09 and 9.0 are for 9.
spec fn spells(text: Str, number: Int) -> Bool {
  Number.parse(text.trim()) is some(parsed) and parsed.equals(number)
}
