// Checking and exporting all of a table's columns together.
import ./codebook { Codebook, ColumnCodes }
import ./column { Column }
import ./plan { Plan }
import ./report { BadRow, Report }
import ./reason { Reason }
import ./sharing

pub type Table { pub readonly columns: List<Column> }

pub data RepeatedName { name: Text }

RepeatedName is Shown {
  fn text(self) -> Text { "two columns are named \"{@name}\"" }
}

// Declares a table whose rows have a cell for each of these columns, in this order.
pub fn Table.new(take columns: List<Column>) -> Table fails RepeatedName {
  var names = Set<Text>()
  for column in columns {
    if not names.add(column.name) { fail RepeatedName { name: column.name } }
  }

  Table { columns }
}

// Finds every obstacle to exporting some rows, which have no header.
pub fn Table.check(self, rows: [List<Text>]) -> Report {
  var bad_rows = List<BadRow>(), good_indexes = List<Size>()
  for index, row in rows {
    if row.size == @columns.size {
      good_indexes.push(index)
    } else {
      bad_rows.push(BadRow { index, cell_count: row.size, column_count: @columns.size })
    }
  }

  columns = List.filled_by(@columns.size, position => {
    @columns[position].check(good_indexes.map(index => rows[index][position]), good_indexes)
  })

  Report { bad_rows, columns }
}

// Gives each column the merges that a report offers for its loss. A loss that has no remedy stays.
pub fn Table.accept_remedies(edit self, report: Report) {
  remedies = Map.of(report.columns, found => (found.name, found.loss?.remedy))
  for edit column in @columns {
    if remedies.get(column.name) is some(some(remedy)) { column.merges = remedy }
  }
}

pub data Export { rows: List<List<Text>>, codebook: Codebook }

// Writes some rows to the columns' targets, or else fails with the report that `check` gives.
pub fn Table.export(self, rows: [List<Text>]) -> Export fails Report {
  report = @check(rows)
  if report.obstacle_count() > 0 { fail report }

  plans = @plan(report.columns.map(found => found.reason_counts.keys()))
  columns = List.filled_by(@columns.size, position => {
    found = report.columns[position]
    ColumnCodes.of(found.name, plans[position], found.reason_counts)
  })

  Export {
    rows: rows.map(row => @write_row(row, plans)),
    codebook: Codebook.of(columns, @new_codes(plans)),
  }
}

// Lists the codes that the plans write, and that their own targets didn't declare.
fn Table.new_codes(self, plans: [Plan]) -> List<Text> {
  var codes = List<Text>()
  for position, column in @columns {
    for _, code in plans[position].codes {
      if column.target.reason_for(code) is none { codes.push(code) }
    }
  }

  codes
}

// Plans each column for the reasons that occur in it. No column may have a loss.
fn Table.plan(self, reasons: [List<Reason>]) -> List<Plan> {
  needs = List.filled_by(@columns.size, position => {
    plan.uncoded_reasons(@columns[position].target, reasons[position], @columns[position].merges)
  })

  choices = sharing.choose_codes(@columns.map(column => column.target), needs)
  List.filled_by(@columns.size, position => {
    (column, choice) = (@columns[position], choices[position])
    numbers = choice.values().map(number => Int(number))
    Plan.with_numbers(column.target, reasons[position], column.merges, choice.keys(), numbers)
  })
}

fn Table.write_row(self, row: [Text], plans: [Plan]) -> List<Text> {
  List.filled_by(@columns.size, position => {
    plans[position].write(@columns[position].source.read(row[position])) catch _ {
      panic("the check found no cell that's refused")
    }
  })
}
