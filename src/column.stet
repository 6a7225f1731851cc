// One column of a table, and the checks that don't depend on the other columns.
import ./convention { Convention, Suspect }
import ./plan { Loss, Merges, Plan }
import ./reason { Reason }
import ./report { ColumnReport }

pub data Column { name: Text, source: Convention, target: Convention, merges: Merges = Map() }

// Checks a column's cells. Each has its row's index, since bad rows leave gaps.
internal fn Column.check(self, texts: [Text], row_indexes: [Size]) -> ColumnReport {
  require row_indexes.size == texts.size

  suspects = @source.suspects(texts)
    .map(suspect => Suspect { ..suspect, first_index: row_indexes[suspect.first_index] })
  ColumnReport { name: @name, loss: @loss(reason.reasons_in(@source.read_all(texts))), suspects }
}

fn Column.loss(self, reasons: [Reason]) -> Loss? {
  _ = Plan.new(@target, reasons, @merges) catch loss { return loss }
  none
}
