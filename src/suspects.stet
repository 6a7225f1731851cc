// Flagging the undeclared values in a column that look like codes.
part of convention

// A value that looks like a code. Its spellings, such as 999 and 999.0, are counted together.
pub data Suspect { value: Text, clue: Clue, first_index: Size, count: Size }

Suspect is Shown {
  fn text(self) -> Text {
    "\"{@value}\" {@clue.description} ({@count.with_noun("cell", "cells")})"
  }
}

// Lists the real values that look like codes, in the order that they first appear. This is a guess,
// so it changes nothing, and they're read as real values until they're declared.
pub fn Convention.suspects(self, column: [Text]) -> List<Suspect> {
  claim every suspect in result {
    suspect.first_index < column.size
      and @read(column[suspect.first_index]) == :value(suspect.value)
  }

  // Every later cell that's the same value is counted, and isn't listed again.
  claim every suspect in result {
    suspect.first_index < column.size
      and suspect.count == @occurrences(suspect.value, column[suspect.first_index..])
  }

  claim every i in 0..result.size {
    every j in 0..i {
      result[j].first_index < result[i].first_index
        and not @is_same(result[j].value, result[i].value)
    }
  }

  caseless_codes = Set.of(@codes().map(code => shapes.caseless(code.text.trim())))
  var found = Map<Meaning, Suspect>(), ordinary: Range? = none
  for index, text in column {
    invariant every meaning, suspect in found {
      suspect.first_index < index
        and @values.meaning(suspect.value) == meaning
        and suspect.count == @occurrences(suspect.value, column[suspect.first_index..index])
        and column[suspect.first_index] == suspect.value
        and @reason_for(suspect.value) is none
    }

    invariant every i in 0..found.size {
      every j in 0..i {
        found.values()[j].first_index < found.values()[i].first_index
      }
    }

    if @reason_for(text) is not none { continue }

    meaning = @values.meaning(text)
    if edit found.get(meaning) is some(suspect) {
      suspect.count += 1
    } else if @clue(text.trim(), caseless_codes) is some(clue) {
      found[meaning] = Suspect { value: text, clue, first_index: index, count: 1 }
    } else if Number.parse(text.trim()) is some(number) {
      ordinary = widened(ordinary, number)
    }
  }

  // Whether a number lies apart is only known once the whole column has been seen.
  found.values()
    .filter(suspect => suspect.clue != :stray_number or @lies_apart(suspect.value.trim(), ordinary))
}

spec fn Convention.occurrences(self, value: Str, column: [Text]) -> Int {
  column.count(text => @is_same(text, value))
}

// Judges one cell by itself.
fn Convention.clue(self, text: Str, caseless_codes: Set<Text>) -> Clue? {
  // The user has vouched for each category.
  if @values is :categories(_) and @is_valid(text) { return none }

  number = Number.parse(text) else return @word_clue(text, caseless_codes)
  if shapes.number_clue(text, number) is some(clue) { return clue }
  if shapes.is_common_code(text, number) or @is_ruled_out_sign(number) {
    :stray_number
  } else {
    none
  }
}

// Judges a cell that isn't a number.
fn Convention.word_clue(self, text: Str, caseless_codes: Set<Text>) -> Clue? {
  word = shapes.caseless(text)
  if caseless_codes.has(word) { return :like_a_code }
  if shapes.placeholder_clue(word) is some(clue) { return clue }
  if @values is :numbers(_) { :not_a_number } else { none }
}

// Whether it's a negative number or a zero, in a field that has no such values.
fn Convention.is_ruled_out_sign(self, number: Number) -> Bool {
  number.sign <= 0 and match @values {
    :numbers(range) => (range.low is some(low) and low.sign > number.sign)
      or (range.high is some(high) and high.sign < number.sign)
    :categories(_) => true
    :any_text => false
  }
}

// What the user declared decides. Where they left the range open, the column's ordinary numbers do.
fn Convention.lies_apart(self, text: Str, ordinary: Range?) -> Bool {
  if not @is_valid(text) { return true }

  number = Number.parse(text) else panic("only a number can be a stray number")
  if @values is :numbers(range)
      and (if number.sign < 0 { range.low } else { range.high }) is not none {
    return false
  }

  seen = ordinary else return true
  not (if number.sign < 0 {
    Range { ..seen, high: none }
  } else {
    Range { ..seen, low: none }
  }).has(number)
}

fn widened(take range: Range?, number: Number) -> Range {
  var wider = range else Range { low: number, high: number }
  if wider.low is some(low) and number.is_below(low) { wider.low = number }
  if wider.high is some(high) and high.is_below(number) { wider.high = number }
  wider
}
