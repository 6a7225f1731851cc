// What a table's check finds.
import ./convention { Suspect }
import ./lines
import ./plan { Loss, Problem }
import ./reason { Reason }

pub data Report {
  bad_rows: List<BadRow>,
  // There's one for each of the table's columns, in order.
  columns: List<ColumnReport>,
}

// A row with too few or too many cells.
pub data BadRow { index: Size, cell_count: Size, column_count: Size }

pub data ColumnReport {
  name: Text,
  // How many cells have each reason that occurs, in the order that `reasons_in` gives.
  reason_counts: Map<Reason, Int>,
  // It's what a plan for those reasons fails with, in this column alone.
  loss: Loss?,
  // These are in the order of their first rows.
  bad_values: List<BadValue>,
  // These are only flagged, and are no obstacle.
  suspects: List<Suspect>,
}

pub type BadValue = refusal(Refusal) | collision(Collision)

// One spelling of a real value that the target refuses.
pub data Refusal { value: Text, problem: Problem, first_index: Size, count: Size }

// Real values that differ in the source, but are one value in the target. It has the first spelling
// of each.
pub data Collision { values: List<Text>, first_index: Size }

pub fn BadValue.first_index(self) -> Size {
  match self {
    :refusal(refusal) => refusal.first_index
    :collision(collision) => collision.first_index
  }
}

pub fn Report.obstacle_count(self) -> Int {
  claim result >= 0
  claim (result == 0)
    == (@bad_rows.is_empty()
      and every column in @columns { column.loss is none and column.bad_values.is_empty() })

  @bad_rows.size + @columns.sum(column => column.obstacle_count())
}

pub fn ColumnReport.obstacle_count(self) -> Int { Int(@loss is not none) + @bad_values.size }

// The reasons of each loss that has a remedy, by the name of its column.
internal fn Report.reasons_to_give_up(self) -> Map<Text, List<Reason>> {
  claim every name: Text {
    every reason: Reason {
      (result.get(name) is some(lost) and lost.has(reason)) == @offers_to_give_up(name, reason)
    }
  }

  var lost = Map<Text, List<Reason>>()
  for position, found in @columns {
    invariant every name: Text {
      every reason: Reason {
        (lost.get(name) is some(reasons) and reasons.has(reason))
          == any done in @columns[..position] { done.offers_to_give_up(name, reason) }
      }
    }

    if found.loss is some(loss) and loss.remedy is not none {
      lost.get_or_insert(found.name, []).extend(loss.reasons)
    }
  }

  lost
}

// Whether it shows a reason as lost in a column of this name, in a loss that has a remedy.
internal spec fn Report.offers_to_give_up(self, name: Str, reason: Reason) -> Bool {
  any found in @columns { found.offers_to_give_up(name, reason) }
}

spec fn ColumnReport.offers_to_give_up(self, name: Str, reason: Reason) -> Bool {
  @name == name and @loss is some(loss) and loss.remedy is not none and loss.reasons.has(reason)
}

// It has a line for each obstacle and each suspect.
Report is Shown {
  fn text(self) -> Text {
    lines.join(@bad_rows.map(row => "{row}") + @columns.flat_map(column => column.lines()))
  }
}

fn ColumnReport.lines(self) -> List<Text> {
  var found = List<Text>()
  if @loss is some(loss) { found.push("{@name}: {loss}") }
  for bad in @bad_values { found.push("{@name}: {bad}") }
  for suspect in @suspects { found.push("{@name}: suspected, but no obstacle: {suspect}") }
  found
}

BadRow is Shown {
  fn text(self) -> Text {
    amount = if @cell_count < @column_count { "few" } else { "many" }
    "the row at index {@index} has too {amount} cells ({@cell_count}, not {@column_count})"
  }
}

BadValue is Shown {
  fn text(self) -> Text {
    match self {
      :refusal(refusal) => if refusal.count == 1 {
        "{refusal.problem} (1 cell, at index {refusal.first_index})"
      } else {
        "{refusal.problem} ({refusal.count} cells, first at index {refusal.first_index})"
      }
      :collision(collision) => {
        values = collision.values.map(value => "\"{value}\"").join(" and ")
        "the real values {values} would become one value (first at index {collision.first_index})"
      }
    }
  }
}
