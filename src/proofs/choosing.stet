// Why a search among Ints gives the answer that the field gives for their text.
part of convention

// What a field's own tests say of a whole number's text.
internal proof fn Convention.judges_whole(self, number: Int) {
  claim @fits("{number}") == if @width is some(width) { -pow10(width - 1) < number < pow10(width) }
  claim Number.parse("{number}".trim()) is some(parsed) and parsed.equals(number)
  claim "{number}".trim() == "{number}"
  claim if @values is :numbers(range) { @is_valid("{number}") == range.has_whole(number) }
  claim if @values is :numbers(_) {
    @declared.has(@values.meaning("{number}"))
      == any _, code in @declared { spells(code.text, number) }
  }

  claim if Number.parse("{number}") is some(parsed) {
    every codes in @code_ranges { codes.range.has(parsed) == codes.range.has_whole(number) }
  }

  int_reads_back(number, 0)
  prove "{number}".char_count() == "{number}".size by {
    ascii_takes_one_byte(signed_decimal(number))
  }

  if @width is some(width) {
    digits_fit(number.abs(), width)
    digits_fit(number.abs(), width - 1)
  }

  if Number.parse("{number}") is some(parsed) {
    if @values is :numbers(range) { range.agrees_with_arithmetic(parsed, number) }

    prove every other: Number { other.equals(number) == (other == parsed) } by {
      parsed.is_the_only(number, other)
    }
  }
}

proof fn digits_fit(number: Int, width: Int) {
  require number >= 0
  decreases number
  claim (decimal(number).size <= width) == (width >= 1 and number < pow10(width))

  if number >= 10 { digits_fit(number / 10, width - 1) }
}
