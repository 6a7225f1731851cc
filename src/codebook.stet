// What the codes in an exported table mean.
import ./convention { Convention }
import ./lines
import ./plan { Plan }
import ./reason { Reason }
import ./sharing { NamedCodes }

pub data Codebook {
  // There's one for each of the table's columns, in order.
  columns: List<ColumnCodes>,
  warnings: List<Warning>,
}

pub data ColumnCodes {
  name: Text,
  // The target, with the codes that were chosen for it. It reads the column that was written.
  convention: Convention,
  // There's one for each reason that occurs in the column.
  entries: List<CodeEntry>,
}

// It reads back as another reason only if it was merged into that one.
pub data CodeEntry { reason: Reason, code: Text, reads_as: Reason, count: Int }

// A new code that another column reads as a different reason.
pub data Warning {
  code: Text,
  // Each reason that it's read as, with the names of the columns that read it so.
  meanings: Map<Reason, List<Text>>,
}

internal fn Codebook.of(take columns: List<ColumnCodes>, new_codes: [Text]) -> Codebook {
  warnings = Set.of(new_codes).filter_map(code => warning_for(code, columns))
  Codebook { columns, warnings }
}

// Whether a column's new code for a reason has a warning for each named number that it goes
// against: the reason's own, if it's a different one, and any that was named only for others.
internal spec fn warns(
  warnings: [Warning],
  named: NamedCodes,
  code: Str,
  reason: Reason,
  column: Str,
) -> Bool {
  every other, number in named {
    goes_against = if other == reason {
      code != "{number}"
    } else {
      code == "{number}" and named.get(reason) != number
    }

    if goes_against {
      any warning in warnings {
        warning.code == code and warning.meanings.get(reason) is some(names) and names.has(column)
      }
    }
  }
}

fn warning_for(code: Str, columns: [ColumnCodes]) -> Warning? {
  var meanings = Map<Reason, List<Text>>()
  for column in columns {
    if column.convention.reason_for(code) is some(reason) {
      meanings.get_or_insert(reason, []).push(column.name)
    }
  }

  if meanings.size > 1 { Warning { code, meanings } } else { none }
}

internal fn ColumnCodes.of(name: Str, plan: Plan, reason_counts: Map<Reason, Int>) -> ColumnCodes {
  proved require every reason, _ in reason_counts { plan.codes.has(reason) }
  claim result.name == name and identical(result.convention, plan.convention)
  claim result.lists(plan, reason_counts)

  entries = reason_counts.map((reason, count) => {
    code = plan.codes[reason]
    reads_as = plan.convention.reason_for(code) else panic("a plan's code is read as absent")
    CodeEntry { reason, code, reads_as, count }
  })

  ColumnCodes { name, convention: plan.convention, entries }
}

// Whether it has entries for just the reasons that were counted, with the plan's codes.
internal spec fn ColumnCodes.lists(self, plan: Plan, reason_counts: Map<Reason, Int>) -> Bool {
  opaque
  (every reason, _ in reason_counts {
    any entry in @entries { entry.reason == reason }
  })
    and every entry in @entries {
      reason_counts.has(entry.reason) and plan.codes.get(entry.reason) == entry.code
    }
}

// It has a line for each entry, and then for each warning.
Codebook is Shown {
  fn text(self) -> Text {
    entries = @columns.flat_map(column => column.entries.map(entry => "{column.name}: {entry}"))
    lines.join(entries + @warnings.map(warning => "warning: {warning}"))
  }
}

CodeEntry is Shown {
  fn text(self) -> Text {
    merge = if @reads_as == @reason { "" } else { ", which reads back as {@reads_as}" }
    "{@reason} is written as \"{@code}\"{merge} ({@count.with_noun("cell", "cells")})"
  }
}

Warning is Shown {
  fn text(self) -> Text {
    meanings = @meanings.map((reason, names) => "{reason} in {names.join(", ")}")
    "\"{@code}\" means {meanings.join(" and ")}"
  }
}
