// Checking and exporting all of a table's columns together.
part rules/tables, proofs/tables

import ./codebook { Codebook, ColumnCodes, NewCode, Warning }
import ./column { Column }
import ./plan { Plan }
import ./report { BadRow, Report }
import ./reason { Reason }
import ./sharing { NamedCodes }

pub type Table { pub readonly columns: List<Column>, pub readonly named_codes: NamedCodes }

pub data RepeatedName { name: Text }

RepeatedName is Shown {
  fn text(self) -> Text { "two columns are named \"{@name}\"" }
}

// Declares a table whose rows have a cell for each of these columns, in this order. A named code is
// the first choice for its reason in each column that needs a new one, if it's safe there.
pub fn Table.new(take columns: List<Column>, take named_codes: NamedCodes = Map()) -> Table
    fails RepeatedName {
  claim succeeds == (old columns).all_distinct(column => column.name)
  claim if succeeds { identical(result.columns, old columns) }
  claim if succeeds { identical(result.named_codes, old named_codes) }

  var names = Set<Text>()
  for index, column in columns {
    invariant columns[..index].all_distinct(done => done.name) and every name: Text {
      names.has(name) == any done in columns[..index] { done.name == name }
    }

    if not names.add(column.name) { fail RepeatedName { name: column.name } }
  }

  Table { columns, named_codes }
}

// Finds every obstacle to exporting some rows, which have no header.
pub fn Table.check(self, rows: [List<Text>]) -> Report {
  claim result.bad_rows.is_empty() == every row in rows { row.size == @columns.size }
  claim if result.bad_rows.is_empty() { @is_judged_by(result, rows) }

  var bad_rows = List<BadRow>(), good_indexes = List<Size>()
  for index, row in rows {
    invariant bad_rows.is_empty() == every done in rows[..index] { done.size == @columns.size }
    invariant if bad_rows.is_empty() {
      good_indexes.size == index and every at, good in good_indexes { good == at }
    }

    if row.size == @columns.size {
      good_indexes.push(index)
    } else {
      bad_rows.push(BadRow { index, cell_count: row.size, column_count: @columns.size })
    }
  }

  columns = List.filled_by(@columns.size, position => {
    @columns[position].check(good_indexes.map(index => rows[index][position]), good_indexes)
  })

  prove if bad_rows.is_empty() {
    every position in 0..@columns.size {
      good_indexes.map(index => rows[index][position]) == cells_at(rows, position)
    }
  }

  Report { bad_rows, columns }
}

// Writes as unspecified the reasons that a report shows as lost, in the columns that it names. A
// loss that has no remedy changes nothing.
pub fn Table.accept_remedies(edit self, report: Report) {
  // Whichever table or file the report is from, a column gives up just what it shows as lost.
  claim @columns.size == (old @columns).size and every position, column in @columns {
    column.gives_up_just(report, (old @columns)[position])
  }

  claim identical(@named_codes, old @named_codes)

  // A remedy's own merges include those of the table that was checked, which may not be this one.
  lost = report.reasons_to_give_up()
  for edit column in @columns {
    if lost.get(column.name) is some(reasons) {
      column.merges = plan.giving_up(reasons, column.merges)
    }
  }
}

pub data Export { rows: List<List<Text>>, codebook: Codebook }

// Writes some rows to the columns' targets, or else fails with the report that `check` gives.
pub fn Table.export(self, rows: [List<Text>]) -> Export fails Report {
  claim succeeds == (@check(rows).obstacle_count() == 0)
  claim if fails report { identical(report, @check(rows)) }
  claim if succeeds { @is_faithful(rows, result) }
  claim if succeeds { @writes_named_codes(rows, result.rows) }
  claim if succeeds { @lists_its_codes(rows, result.rows, result.codebook.columns) }
  claim if succeeds {
    @warns_of_named_codes(rows, result.rows, result.codebook.warnings)
  }

  // Two real values that differ in a column's source never leave as one value. The condition on
  // faithfulness always holds, and is only here to keep the indexes in range.
  claim if succeeds and @is_faithful(rows, result) {
    every position, column in @columns {
      every i, a in rows {
        every j, b in rows {
          column.source.reason_for(a[position]) is not none
            or column.source.reason_for(b[position]) is not none
            or column.source.is_same(a[position], b[position])
            or not column.target.is_same(result.rows[i][position], result.rows[j][position])
        }
      }
    }
  }

  report = @check(rows)
  if report.obstacle_count() > 0 { fail report }

  prove every position, column in @columns {
    every a in rows {
      every b in rows {
        if column.source.reason_for(a[position]) is none
            and column.source.reason_for(b[position]) is none {
          not column.confuses(a[position], b[position])
        }
      }
    }
  }

  @write(rows, report)
}

// Plans the columns of a table that has no obstacle, and writes its rows and its codebook.
fn Table.write(self, rows: [List<Text>], report: Report) -> Export {
  proved require (every row in rows { row.size == @columns.size }) and @is_judged_by(report, rows)
  proved require every found in report.columns {
    found.loss is none and found.bad_values.is_empty()
  }

  claim never panics
  claim @is_faithful(rows, result)
  claim @writes_named_codes(rows, result.rows)
  claim @lists_its_codes(rows, result.rows, result.codebook.columns)
  claim @warns_of_named_codes(rows, result.rows, result.codebook.warnings)

  plans = @plan(report.columns.map(found => found.reason_counts.keys()))
  written = @write_rows(rows, report, plans)
  new_codes = @new_codes(plans)
  codebook = Codebook.of(column_codes(plans, report), new_codes, @named_codes)

  proof {
    @keeps_named_codes(rows, written, plans, report)
    @lists_what_it_writes(rows, written, plans, report, codebook.columns)
    @warns_of_what_it_writes(rows, written, plans, new_codes, codebook.warnings)
  }

  Export { rows: written, codebook }
}

// Plans each column for the reasons that occur in it.
fn Table.plan(self, reasons: [List<Reason>]) -> List<Plan> {
  proved require reasons.size == @columns.size and every position, column in @columns {
    plan.has_enough_codes(column.target, reasons[position], column.merges)
  }

  claim never panics
  claim result.size == @columns.size and every position, column in @columns {
    result[position].is_made_for(column.target, reasons[position], column.merges)
      and column.plans_due_numbers(@named_codes, reasons[position], result[position])
  }

  var needs = List<List<Reason>>()
  for position, column in @columns {
    invariant needs.size == position and every done, wanted in needs {
      @columns[done].target.spare_numbers(wanted.size).size == wanted.size
        and every reason in reasons[done] { not @columns[done].lacks_code(reason, wanted) }
    }

    needs.push(column.needs(reasons[position]))
  }

  choices = sharing.choose_codes(@columns.map(column => column.target), needs, @named_codes)
  var plans = List<Plan>()
  for position, column in @columns {
    invariant plans.size == position and every done, planned in plans {
      planned.is_made_for(@columns[done].target, reasons[done], @columns[done].merges)
        and @columns[done].plans_due_numbers(@named_codes, reasons[done], planned)
    }

    prove every reason in needs[position] { choices[position].keys().has(reason) }
    plans.push(column.plan(reasons[position], choices[position]))
  }

  plans
}

// Writes rows that passed their check, by the plans for the reasons in its report.
fn Table.write_rows(self, rows: [List<Text>], report: Report, plans: [Plan]) -> List<List<Text>> {
  proved require (every row in rows { row.size == @columns.size }) and @is_judged_by(report, rows)
  proved require every found in report.columns { found.bad_values.is_empty() }
  proved require plans.size == report.columns.size == @columns.size
    and every position, column in @columns {
      plans[position].is_made_for(
        column.target,
        report.columns[position].reason_counts.keys(),
        column.merges,
      )
    }

  claim @writes_planned_codes(plans, rows, result)
  claim plans.size == @columns.size
    and @every_cell(
      rows,
      result,
      (column, position, text, cell) => column.is_faithful(text, cell, plans[position].convention),
    )

  prove every row in rows {
    every position, column in @columns { column.can_write_with(row[position], plans[position]) }
  } by {
    found = report.columns[position]
    column.can_write_checked_cell(found, cells_at(rows, position), plans[position], row[position])
  }

  rows.map(row => @write_row(row, plans))
}

fn Table.write_row(self, row: [Text], plans: [Plan]) -> List<Text> {
  proved require row.size == plans.size == @columns.size
    and every position, column in @columns { column.can_write_with(row[position], plans[position]) }

  claim result.size == row.size and every position, column in @columns {
    column.is_faithful(row[position], result[position], plans[position].convention)
      and column.writes_planned_code(plans[position], row[position], result[position])
  }

  List.filled_by(
    @columns.size,
    position => @columns[position].write(row[position], plans[position]),
  )
}

// Lists the codes that the plans write, and that their own targets didn't declare.
fn Table.new_codes(self, plans: [Plan]) -> List<NewCode> {
  proved require plans.size == @columns.size
  claim every position, column in @columns { column.has_new_codes_among(result, plans[position]) }

  var codes = List<NewCode>()
  for position, column in @columns { codes.append(column.new_codes(plans[position])) }

  codes
}

// Gives each column's part of the codebook.
fn column_codes(plans: [Plan], report: Report) -> List<ColumnCodes> {
  proved require plans.size == report.columns.size and every position, found in report.columns {
    every reason, _ in found.reason_counts { plans[position].codes.has(reason) }
  }

  claim result.size == plans.size and every position, codes in result {
    identical(codes.convention, plans[position].convention)
      and codes.lists(plans[position], report.columns[position].reason_counts)
  }

  List.filled_by(plans.size, position => {
    found = report.columns[position]
    ColumnCodes.of(found.name, plans[position], found.reason_counts)
  })
}
