// The terms in which claims state the rules for a whole table.
part of tables

// Whether a report judges each column by that column's cells.
spec fn Table.is_judged_by(self, report: Report, rows: [List<Text>]) -> Bool {
  report.columns.size == @columns.size and every position, column in @columns {
    column.is_judged_by(report.columns[position], cells_at(rows, position))
  }
}

spec fn cells_at(rows: [List<Text>], position: Int) -> [Text] {
  rows.map(row => row.get(position) else "")
}

// Whether the rows keep their shape, and a rule holds of each cell. The rule is given the cell's
// column, that column's position, the cell's text and what it was written as.
spec fn Table.every_cell(
  self,
  rows: [List<Text>],
  written: [List<Text>],
  holds: fn(Column, Int, Str, Str) -> Bool,
) -> Bool {
  written.size == rows.size and every index, row in rows {
    row.size == @columns.size
      and written[index].size == row.size
      and every position, column in @columns {
        holds(column, position, row[position], written[index][position])
      }
  }
}

// Whether each cell reads back by the codebook.
pub spec fn Table.is_faithful(self, rows: [List<Text>], exported: Export) -> Bool {
  listed = exported.codebook.columns
  listed.size == @columns.size
    and @every_cell(
      rows,
      exported.rows,
      (column, position, text, cell) => column.is_faithful(text, cell, listed[position].convention),
    )
}

// Whether each absence is written as its named number, wherever that's due.
pub spec fn Table.writes_named_codes(self, rows: [List<Text>], written: [List<Text>]) -> Bool {
  @every_cell(
    rows,
    written,
    (column, _, text, cell) => column.writes_due_number(text, cell, @named_codes),
  )
}

// Whether the codebook's entries give the code that each absence was written as, and no others.
pub spec fn Table.lists_its_codes(
  self,
  rows: [List<Text>],
  written: [List<Text>],
  listed: [ColumnCodes],
) -> Bool {
  opaque
  listed.size == @columns.size
    and @every_cell(
      rows,
      written,
      (column, position, text, cell) => column.is_listed(text, cell, listed[position].entries),
    )
    and every position, column in @columns {
      every entry in listed[position].entries {
        any text in cells_at(rows, position) { column.source.reason_for(text) == entry.reason }
      }
    }
}

// Whether there's a warning for each new code that goes against a named number.
pub spec fn Table.warns_of_named_codes(
  self,
  rows: [List<Text>],
  written: [List<Text>],
  warnings: [Warning],
) -> Bool {
  opaque
  @every_cell(
    rows,
    written,
    (column, _, text, cell) => column.is_warned_of(text, cell, @named_codes, warnings),
  )
}

// Whether each absence is written as the code that its column's plan has for it.
spec fn Table.writes_planned_codes(
  self,
  plans: [Plan],
  rows: [List<Text>],
  written: [List<Text>],
) -> Bool {
  plans.size == @columns.size
    and @every_cell(
      rows,
      written,
      (column, position, text, cell) => column.writes_planned_code(plans[position], text, cell),
    )
}
