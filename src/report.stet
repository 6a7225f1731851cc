// What a table's check finds.
import ./convention { Suspect }
import ./plan { Loss, Problem }

pub data Report {
  bad_rows: List<BadRow>,
  // There's one for each of the table's columns, in order.
  columns: List<ColumnReport>,
}

// A row with too few or too many cells.
pub data BadRow { index: Size, cell_count: Size, column_count: Size }

pub data ColumnReport {
  name: Text,
  // It's what a plan for this column alone fails with, given the reasons that occur in it.
  loss: Loss?,
  // These are in the order of their first rows.
  bad_values: List<BadValue>,
  // These are only flagged, and are no obstacle.
  suspects: List<Suspect>,
}

pub type BadValue = refusal(Refusal) | collision(Collision)

// One spelling of a real value that the target refuses.
pub data Refusal { value: Text, problem: Problem, first_index: Size, count: Size }

// Real values that differ in the source, but are one value in the target. It has the first spelling
// of each.
pub data Collision { values: List<Text>, first_index: Size }

pub fn BadValue.first_index(self) -> Size {
  match self {
    :refusal(refusal) => refusal.first_index
    :collision(collision) => collision.first_index
  }
}

pub fn Report.obstacle_count(self) -> Int {
  @bad_rows.size + @columns.sum(column => column.obstacle_count())
}

pub fn ColumnReport.obstacle_count(self) -> Int { Int(@loss is not none) + @bad_values.size }
