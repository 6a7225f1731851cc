// The harms that must never happen, stated about a whole conversion. This file is only here for its
// proofs, and the package's users can't import it.
import ./missing { Column, Convention, NewCodes, Plan, Reason, Report, Table, Width }
import ./src/number { Number }
import ./src/sharing

// Converts a column, and returns it with the convention that describes it.
pub fn convert(source: Convention, column: [Text], target: Convention) -> (List<Text>, Convention) {
  // Each cell means what it did: a value is still a value, and an absence has the same reason.
  claim if succeeds {
    result.0.size == column.size and every index, text in column {
      result.1.reason_for(result.0[index]) == source.reason_for(text)
    }
  }

  // A real value comes out as it went in. If it has to be shortened, it's the same text without its
  // padding, or the same number.
  claim if succeeds {
    result.0.size == column.size and every index, text in column {
      if source.reason_for(text) is none {
        if target.fits(text) {
          result.0[index] == text
        } else {
          is_same_value(result.0[index], text)
        }
      }
    }
  }

  // Someone who knows only the target never takes a value for a code, or a code for a value.
  claim if succeeds {
    every index, written in result.0 {
      target.fits(written)
        and (target.is_valid(written) and target.read(written) is :value(_))
          == (source.read(column[index]) is :value(_))
    }
  }

  cells = source.read_all(column)
  plan = Plan.new(target, missing.reasons_in(cells))
  prove every cell in cells {
    if cell is :absent(reason) {
      plan.codes.get(reason) is some(code) and plan.convention.reason_for(code) == reason
    }
  }

  (plan.write_all(cells), plan.convention)
}

spec fn is_same_value(a: Str, b: Str) -> Bool {
  a.trim() == b.trim()
    or (Number.parse(a.trim()) is some(value) and Number.parse(b.trim()) == value)
}

// Writes a real value as free text, which a spreadsheet may open and save before it's read.
pub fn write_as_free_text(value: Str, width: Width?, codes: [(Str, Reason)]) -> Text? {
  // However its numbers are then spelled, what was written isn't one of the codes.
  claim if succeeds and result is some(written) {
    every code in codes { not is_same_value(written, code.0) }
  }

  // Every spelling of a code is refused as one, and no other value is.
  claim if Convention.free_text(width, codes) succeeds {
    (succeeds and result is none) == any code in codes { is_same_value(value, code.0) }
  }

  plan = Plan.new(Convention.free_text(width, codes), [])
  written = plan.write(:value(value)) catch :is_a_code(_) { return none }

  // Free text only ever drops a value's padding, so what's written spells what was checked.
  prove written.trim() == value.trim()
  prove every code: Text {
    if plan.convention.reason_for(code) is not none { not is_same_value(written, code) }
  }

  written
}

// Plans from the source's declaration, as a user does to get the same codes for every file.
pub fn plan_for_all(source: Convention, target: Convention) -> Plan {
  // No file can then hold an absence that the plan can't write.
  claim if succeeds {
    every text: Text {
      if source.read(text) is :absent(reason) {
        result.write(:absent(reason)) returns code
          and result.convention.read(code) == :absent(reason)
      }
    }
  }

  Plan.new(target, source.reasons())
}

pub fn codes_of(target: Convention, first: Reason, second: Reason) -> (Text, Text) {
  // Two reasons never share a code unless the caller merges them.
  claim if succeeds and first != second { result.0 != result.1 }

  plan = Plan.new(target, [first, second])
  (plan.write(:absent(first)), plan.write(:absent(second)))
}

// Adds a range of codes to any target, and returns what its reason is written as, or none if it's
// lost.
pub fn code_with_range(edit target: Convention, reason: Reason, low: Str?, high: Str?) -> Text? {
  // If either end would do as a code, there's no loss, and no code is made up: someone who has only
  // the target's codebook can read what's written.
  claim if succeeds and (is_code_for(low, reason, target) or is_code_for(high, reason, target)) {
    is_code_for(result, reason, target)
  }

  target.declare_range(reason, low, high)
  plan = Plan.new(target, [reason]) catch loss {
    prove loss.reasons[0] == reason
    return none
  }

  plan.write(:absent(reason)) catch _ { none }
}

spec fn is_code_for(text: Str?, reason: Reason, target: Convention) -> Bool {
  text is some(code) and target.fits(code) and target.read(code) == :absent(reason)
}

// Chooses a code for a field that's declared by its ends alone. The claims are in the user's own
// terms, so they don't share the package's definitions of a range, a width or a safe code.
pub fn code_between(
  low: Int,
  high: Int,
  width: Width,
  new_codes: NewCodes,
  reason: Reason,
) -> Text {
  claim if succeeds {
    result.char_count() <= width
      and result.to_int() is some(code)
      and (code < low or high < code)
      and code.abs() <= 999_999_999_999_999
      and new_codes != :forbidden
      and (code >= 0 or new_codes != :unsigned)
  }

  target = Convention.numbers("{low}", "{high}", width, new_codes: new_codes)
  prove every code: Int { target.is_valid("{code}") == (low <= code <= high) } by {
    number.printed_ints_keep_their_order(code, low)
    number.printed_ints_keep_their_order(high, code)
  }

  Plan.new(target, [reason]).write(:absent(reason))
}

// Exports two texts from a column of text to a field of numbers, and returns what they become.
pub fn export_as_numbers(a: Str, b: Str, width: Width?) -> (Text, Text) {
  // Two different texts never leave a table as the same number, however that's spelled.
  claim if succeeds and a.trim() != b.trim() { not is_same_value(result.0, result.1) }

  column = Column {
    name: "",
    source: Convention.free_text(),
    target: Convention.numbers(width: width),
  }

  rows = Table.new([column]).export([[a], [b]]).rows
  (rows[0][0], rows[1][0])
}

// Exports a table, and returns what one column has in two of its rows.
pub fn export_cells(
  survey: Table,
  rows: [List<Text>],
  position: Size,
  i: Size,
  j: Size,
) -> (Text, Text) {
  require position < survey.columns.size, i < rows.size, j < rows.size
  spec column = survey.columns[position]

  // Whatever codes the other columns share, a column with no merges writes two cells alike only if
  // both are real, or both are absent for the same reason.
  claim if succeeds and result.0 == result.1 and column.merges.is_empty() {
    rows[i].get(position) is some(a)
      and rows[j].get(position) is some(b)
      and column.source.reason_for(a) == column.source.reason_for(b)
  }

  written = survey.export(rows).rows
  (written[i][position], written[j][position])
}

// Accepts any report at all, and then does the same.
pub fn export_after_accepting(
  survey: Table,
  report: Report,
  rows: [List<Text>],
  position: Size,
  i: Size,
  j: Size,
) -> (Text, Text) {
  require position < survey.columns.size, i < rows.size, j < rows.size
  spec column = survey.columns[position]

  // Two reasons are written alike only if the column's own merges say so, or if each was either
  // shown as lost or unspecified already.
  claim if succeeds
      and result.0 == result.1
      and rows[i].get(position) is some(a)
      and rows[j].get(position) is some(b)
      and meant_by(a, column) is some(first)
      and meant_by(b, column) is some(second) {
    first == second
      or ((first == :unspecified or shows_as_lost(report, column.name, first))
        and (second == :unspecified or shows_as_lost(report, column.name, second)))
  }

  var accepted = survey
  accepted.accept_remedies(report)
  written = accepted.export(rows).rows
  (written[i][position], written[j][position])
}

// The reason that a cell has after its column's own merges.
spec fn meant_by(text: Str, column: Column) -> Reason? {
  reason = try column.source.reason_for(text)
  column.merges.get(reason) else reason
}

spec fn shows_as_lost(report: Report, name: Str, reason: Reason) -> Bool {
  any found in report.columns {
    found.name == name and found.loss is some(loss) and loss.reasons.has(reason)
  }
}

// Exports a column whose target is declared by its ends alone, with a number named for one reason,
// and returns one row's cell. As in `code_between`, the claim is in the user's own terms.
pub fn export_named(
  source: Convention,
  low: Int,
  high: Int,
  width: Width,
  reason: Reason,
  code: Int,
  rows: [List<Text>],
  index: Size,
) -> Text {
  require index < rows.size
  spec is_safe = "{code}".char_count() <= width
    and (code < low or high < code)
    and -999_999_999_999_999 <= code <= 999_999_999_999_999

  // Each month's file has that number for the reason, whatever its other rows hold.
  claim if succeeds
      and rows[index].get(0) is some(text)
      and source.reason_for(text) == reason
      and is_safe {
    result == "{code}"
  }

  target = Convention.numbers("{low}", "{high}", width)
  prove target.is_valid("{code}") == (low <= code <= high) by {
    number.printed_ints_keep_their_order(code, low)
    number.printed_ints_keep_their_order(high, code)
  }

  prove every declared in target.codes() { target.reason_for(declared.text) is not none }
  prove target.codes().is_empty()
  prove target.reason_for("{code}") is none
  prove target.fits("{code}") == ("{code}".char_count() <= width)

  survey = Table.new([Column { name: "", source, target }], Map.of_pairs([(reason, code)]))
  prove survey.named_codes.get(reason) == code
  prove every other, _ in survey.named_codes { other == reason }
  prove survey.columns.size == 1 and survey.columns[0].merges.get(reason) is none
  prove identical(survey.columns[0].source, source)
  prove if is_safe {
    sharing.number_due(reason, survey.named_codes, survey.columns[0].target) == code
  }

  survey.export(rows).rows[index][0]
}
