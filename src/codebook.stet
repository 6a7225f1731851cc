// What the codes in an exported table mean.
import ./convention { Convention }
import ./lines
import ./plan { Plan }
import ./reason { Reason, in_order }
import ./sharing { NamedCodes }

pub data Codebook {
  // There's one for each of the table's columns, in order.
  columns: List<ColumnCodes>,
  warnings: List<Warning>,
}

pub data ColumnCodes {
  name: Text,
  // The target, with the codes that were chosen for it. It reads the column that was written.
  convention: Convention,
  // There's one for each reason that occurs in the column.
  entries: List<CodeEntry>,
}

// It reads back as another reason only if it was merged into that one.
pub data CodeEntry { reason: Reason, code: Text, reads_as: Reason, count: Int }

// A new code that could be misread, beside another column or another file.
pub data Warning {
  code: Text,
  // Each reason that it's read as, with the names of the columns that read it so. A warning about a
  // named number has one reason, with the columns in which it's that reason's new code.
  meanings: Map<Reason, List<Text>>,
  cause: Cause = :read_differently,
}

pub type Cause =
  | read_differently                // Another column reads it as a different reason.
  | named_for_others(List<Reason>)  // It's the number that was named for these reasons instead.
  | passed_over(Int)                // This other number was named for its reason.

// A code that a column writes, and that its target didn't declare. Its reason is after merges.
internal data NewCode { code: Text, reason: Reason, column: Text }

internal fn Codebook.of(
  take columns: List<ColumnCodes>,
  new_codes: [NewCode],
  named: NamedCodes,
) -> Codebook {
  claim identical(result.columns, old columns)
  claim every new in new_codes {
    warns(result.warnings, named, new.code, new.reason, new.column)
  }

  codes = Set.of(new_codes.map(new => new.code))
  clashes = codes.filter_map(code => warning_if_read_differently(code, columns))
  Codebook { columns, warnings: clashes + naming_warnings(new_codes, named) }
}

fn warning_if_read_differently(code: Str, columns: [ColumnCodes]) -> Warning? {
  var meanings = Map<Reason, List<Text>>()
  for column in columns {
    if column.convention.reason_for(code) is some(reason) {
      meanings.get_or_insert(reason, []).push(column.name)
    }
  }

  if meanings.size > 1 { Warning { code, meanings } } else { none }
}

fn naming_warnings(new_codes: [NewCode], named: NamedCodes) -> List<Warning> {
  claim every new in new_codes { warns(result, named, new.code, new.reason, new.column) }

  owners = owners_by_code(named)
  groups = new_codes.group_by(new => (new.code, new.reason))
  var warnings = List<Warning>()
  for key, group in groups {
    invariant every done, members in groups {
      _rest.has(done)
        or every new in members { warns(warnings, named, new.code, new.reason, new.column) }
    }

    (code, reason) = key
    columns = Set.of(group.map(new => new.column)).keys()
    warnings.append(warnings_against(named, owners.get(code) else [], code, reason, columns))
  }

  warnings
}

// The reasons that each number was named for.
fn owners_by_code(named: NamedCodes) -> Map<Text, List<Reason>> {
  claim every code: Text {
    every reason: Reason {
      (result.get(code) is some(reasons) and reasons.has(reason)) == is_owner(reason, code, named)
    }
  }

  var owners = Map<Text, List<Reason>>()
  for reason, number in named {
    invariant every code: Text {
      every done: Reason {
        (owners.get(code) is some(reasons) and reasons.has(done))
          == (is_owner(done, code, named) and not _rest.has(done))
      }
    }

    owners.get_or_insert("{number}", []).push(reason)
  }

  owners
}

spec fn is_owner(reason: Reason, code: Str, named: NamedCodes) -> Bool {
  named.get(reason) is some(number) and code == "{number}"
}

// Judges the new code that a reason has in some columns. Its owners are the reasons that it was
// named for.
fn warnings_against(
  named: NamedCodes,
  owners: [Reason],
  code: Str,
  reason: Reason,
  columns: [Text],
) -> List<Warning> {
  proved require every other: Reason { owners.has(other) == is_owner(other, code, named) }
  claim every column in columns { warns(result, named, code, reason, column) }

  if owners.has(reason) { return [] }

  meanings: Map<Reason, List<Text>> = Map.of_pairs([(reason, columns)])
  var warnings = List<Warning>()
  if not owners.is_empty() {
    warnings.push(Warning { code, meanings, cause: :named_for_others(in_order(owners)) })
  }

  if named.get(reason) is some(number) {
    warnings.push(Warning { code, meanings, cause: :passed_over(number) })
  }

  warnings
}

// Whether a column's new code for a reason has a warning for each named number that it goes
// against: the reason's own, if it's a different one, and any that was named only for others.
internal spec fn warns(
  warnings: [Warning],
  named: NamedCodes,
  code: Str,
  reason: Reason,
  column: Str,
) -> Bool {
  every other, number in named {
    goes_against = if other == reason {
      code != "{number}"
    } else {
      code == "{number}" and named.get(reason) != number
    }

    if goes_against {
      any warning in warnings {
        warning.code == code
          and warning.meanings.get(reason) is some(names)
          and names.has(column)
          and if other == reason {
            warning.cause == :passed_over(number)
          } else {
            warning.cause is :named_for_others(owners) and owners.has(other)
          }
      }
    }
  }
}

internal fn ColumnCodes.of(name: Str, plan: Plan, reason_counts: Map<Reason, Int>) -> ColumnCodes {
  proved require every reason, _ in reason_counts { plan.codes.has(reason) }
  claim result.name == name and identical(result.convention, plan.convention)
  claim result.lists(plan, reason_counts)

  entries = reason_counts.map((reason, count) => {
    code = plan.codes[reason]
    reads_as = plan.convention.reason_for(code) else panic("a plan's code is read as absent")
    CodeEntry { reason, code, reads_as, count }
  })

  ColumnCodes { name, convention: plan.convention, entries }
}

// Whether it has entries for just the reasons that were counted, with the plan's codes.
internal spec fn ColumnCodes.lists(self, plan: Plan, reason_counts: Map<Reason, Int>) -> Bool {
  opaque
  (every reason, _ in reason_counts {
    any entry in @entries { entry.reason == reason }
  })
    and every entry in @entries {
      reason_counts.has(entry.reason) and plan.codes.get(entry.reason) == entry.code
    }
}

// It has a line for each entry, and then for each warning.
Codebook is Shown {
  fn text(self) -> Text {
    entries = @columns.flat_map(column => column.entries.map(entry => "{column.name}: {entry}"))
    lines.join(entries + @warnings.map(warning => "warning: {warning}"))
  }
}

CodeEntry is Shown {
  fn text(self) -> Text {
    merge = if @reads_as == @reason { "" } else { ", which reads back as {@reads_as}" }
    "{@reason} is written as \"{@code}\"{merge} ({@count.with_noun("cell", "cells")})"
  }
}

Warning is Shown {
  fn text(self) -> Text {
    match @cause {
      :read_differently => "\"{@code}\" means {@list_meanings("in")}"
      :named_for_others(owners) => {
        others = owners.map(owner => "{owner}").join(" and ")
        "\"{@code}\" is written for {@list_meanings("in")}, though it was named for {others}"
      }
      :passed_over(number) => {
        written = @list_meanings("is written as \"{@code}\" in")
        "{written}, though {number} was named for it"
      }
    }
  }
}

// Lists each reason and its columns, with some words between the two.
fn Warning.list_meanings(self, between: Str) -> Text {
  @meanings.map((reason, names) => "{reason} {between} {names.join(", ")}").join(" and ")
}
