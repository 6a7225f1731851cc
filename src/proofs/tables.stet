// Why rows that are written by the plans have the named numbers, and agree with the codebook.
part of tables

proof fn Table.keeps_named_codes(
  self,
  rows: [List<Text>],
  written: [List<Text>],
  plans: [Plan],
  report: Report,
) {
  require @is_judged_by(report, rows), @writes_planned_codes(plans, rows, written)
  require every position, column in @columns {
    column.plans_due_numbers(
      @named_codes,
      report.columns[position].reason_counts.keys(),
      plans[position],
    )
  }

  claim @writes_named_codes(rows, written)

  prove every position, column in @columns {
    every row in rows {
      if column.source.reason_for(row[position]) is some(reason) {
        report.columns[position].reason_counts.keys().has(reason)
      }
    }
  } by {
    prove cells_at(rows, position).has(row[position])
  }
}

proof fn Table.lists_what_it_writes(
  self,
  rows: [List<Text>],
  written: [List<Text>],
  plans: [Plan],
  report: Report,
  listed: [ColumnCodes],
) {
  require @is_judged_by(report, rows), @writes_planned_codes(plans, rows, written)
  require listed.size == @columns.size and every position, codes in listed {
    codes.lists(plans[position], report.columns[position].reason_counts)
  }

  claim @lists_its_codes(rows, written, listed)
}

proof fn Table.warns_of_what_it_writes(
  self,
  rows: [List<Text>],
  written: [List<Text>],
  plans: [Plan],
  new_codes: [NewCode],
  warnings: [Warning],
) {
  require @writes_planned_codes(plans, rows, written)
  require every position, column in @columns {
    column.has_new_codes_among(new_codes, plans[position])
  }

  require every new in new_codes {
    codebook.warns(warnings, @named_codes, new.code, new.reason, new.column)
  }

  claim @warns_of_named_codes(rows, written, warnings)
}
