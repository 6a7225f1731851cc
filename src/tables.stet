// Checking and exporting all of a table's columns together.
import ./column { Column }
import ./report { BadRow, Report }

pub type Table { pub readonly columns: List<Column> }

pub data RepeatedName { name: Text }

RepeatedName is Shown {
  fn text(self) -> Text { "two columns are named \"{@name}\"" }
}

// Declares a table whose rows have a cell for each of these columns, in this order.
pub fn Table.new(take columns: List<Column>) -> Table fails RepeatedName {
  var names = Set<Text>()
  for column in columns {
    if not names.add(column.name) { fail RepeatedName { name: column.name } }
  }

  Table { columns }
}

// Finds every obstacle to exporting some rows, which have no header.
pub fn Table.check(self, rows: [List<Text>]) -> Report {
  var bad_rows = List<BadRow>(), good_indexes = List<Size>()
  for index, row in rows {
    if row.size == @columns.size {
      good_indexes.push(index)
    } else {
      bad_rows.push(BadRow { index, cell_count: row.size, column_count: @columns.size })
    }
  }

  columns = List.filled_by(@columns.size, position => {
    @columns[position].check(good_indexes.map(index => rows[index][position]), good_indexes)
  })

  Report { bad_rows, columns }
}

// Gives each column the merges that a report offers for its loss. A loss that has no remedy stays.
pub fn Table.accept_remedies(edit self, report: Report) {
  remedies = Map.of(report.columns, found => (found.name, found.loss?.remedy))
  for edit column in @columns {
    if remedies.get(column.name) is some(some(remedy)) { column.merges = remedy }
  }
}
