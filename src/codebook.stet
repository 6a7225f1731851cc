// What the codes in an exported table mean.
import ./convention { Convention }
import ./plan { Plan }
import ./reason { Reason }

pub data Codebook {
  // There's one for each of the table's columns, in order.
  columns: List<ColumnCodes>,
}

pub data ColumnCodes {
  name: Text,
  // The target, with the codes that were chosen for it. It reads the column that was written.
  convention: Convention,
  // There's one for each reason that occurs in the column.
  entries: List<CodeEntry>,
}

// It reads back as another reason only if it was merged into that one.
pub data CodeEntry { reason: Reason, code: Text, reads_as: Reason, count: Int }

internal fn ColumnCodes.of(name: Str, plan: Plan, reason_counts: Map<Reason, Int>) -> ColumnCodes {
  require every reason, _ in reason_counts { plan.codes.has(reason) }

  entries = reason_counts.map((reason, count) => {
    code = plan.codes[reason]
    reads_as = plan.convention.reason_for(code) else panic("a plan's code is read as absent")
    CodeEntry { reason, code, reads_as, count }
  })

  ColumnCodes { name, convention: plan.convention, entries }
}
