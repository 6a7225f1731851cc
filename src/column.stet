// One column of a table, and the checks that don't depend on the other columns.
import ./convention { Convention, Suspect }
import ./plan { Loss, Merges, Plan }
import ./reason { Reason }
import ./report { BadValue, Collision, ColumnReport, Refusal }

pub data Column { name: Text, source: Convention, target: Convention, merges: Merges = Map() }

// Checks a column's cells. Each has its row's index, since bad rows leave gaps.
internal fn Column.check(self, texts: [Text], row_indexes: [Size]) -> ColumnReport {
  require row_indexes.size == texts.size

  spellings = spellings_in(texts, row_indexes)
  reason_counts = @count_reasons(spellings)
  values = spellings.filter(spelling => @source.reason_for(spelling.text) is none)
  var bad_values = @refusals(values).map(refusal => BadValue.refusal(refusal))
    + @collisions(values).map(collision => BadValue.collision(collision))
  bad_values.sort_by(bad => bad.first_index())

  suspects = @source.suspects(texts)
    .map(suspect => Suspect { ..suspect, first_index: row_indexes[suspect.first_index] })
  ColumnReport {
    name: @name,
    reason_counts,
    loss: @loss(reason_counts.keys()),
    bad_values,
    suspects,
  }
}

// All the cells of a column that have exactly this text.
data Spelling { text: Str, first_index: Size, count: Size }

fn spellings_in(texts: [Text], row_indexes: [Size]) -> List<Spelling> {
  require row_indexes.size == texts.size

  var found = Map<Str, Spelling>()
  for position, text in texts {
    found.get_or_insert(text, Spelling {
      text,
      first_index: row_indexes[position],
      count: 0,
    }).count += 1
  }

  found.values()
}

fn Column.count_reasons(self, spellings: [Spelling]) -> Map<Reason, Int> {
  var counts = Map<Reason, Int>()
  for spelling in spellings {
    if @source.reason_for(spelling.text) is some(reason) {
      counts.get_or_insert(reason, 0) += spelling.count
    }
  }

  Map.of(reason.in_order(counts.keys()), reason => (reason, counts[reason]))
}

fn Column.loss(self, reasons: [Reason]) -> Loss? {
  _ = Plan.new(@target, reasons, @merges) catch loss { return loss }
  none
}

// A new code is never a valid value, so the target refuses the same values whichever codes it gets.
// A plan for no reasons can therefore judge them, even in a column with a loss.
fn Column.refusals(self, values: [Spelling]) -> List<Refusal> {
  plan = Plan.new(@target, []) catch _ { panic("a plan for no reasons loses none") }
  values.filter_map(value => {
    _ = plan.write(:value(value.text)) catch problem {
      return Refusal {
        value: value.text,
        problem,
        first_index: value.first_index,
        count: value.count,
      }
    }

    none
  })
}

fn Column.collisions(self, values: [Spelling]) -> List<Collision> {
  // Only a field of numbers takes two texts for one value, and only a field of text tells them
  // apart.
  if @source.holds_numbers() or not @target.holds_numbers() { return [] }

  values.group_by(value => @target.meaning(value.text)).filter_map((_, group) => {
    if group.size == 1 { return none }

    different = group.group_by(value => @source.meaning(value.text))
    if different.size == 1 { return none }
    Collision {
      values: different.map((_, same) => Text(same[0].text)),
      first_index: group[0].first_index,
    }
  })
}
