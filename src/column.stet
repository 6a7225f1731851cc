// One column of a table, and the checks that don't depend on the other columns.
part writing, rules/column, proofs/column

import ./codebook { CodeEntry, NewCode, Warning }
import ./convention { Convention, Suspect }
import ./plan { Loss, Merges, Plan }
import ./reason { Reason }
import ./report { BadValue, Collision, ColumnReport, Refusal, Report }
import ./sharing { Choice, NamedCodes }

pub data Column { name: Text, source: Convention, target: Convention, merges: Merges = Map() }

// Checks a column's cells. Each has its row's index, since bad rows leave gaps.
internal fn Column.check(self, texts: [Text], row_indexes: [Size]) -> ColumnReport {
  require row_indexes.size == texts.size
  claim @is_judged_by(result, texts)

  spellings = spellings_in(texts, row_indexes)
  reason_counts = @count_reasons(spellings)
  values = spellings.filter(spelling => @source.reason_for(spelling.text) is none)
  var bad_values = @refusals(values).map(refusal => BadValue.refusal(refusal))
    + @collisions(values).map(collision => BadValue.collision(collision))
  bad_values.sort_by(bad => bad.first_index())

  suspects = @source.suspects(texts)
    .map(suspect => Suspect { ..suspect, first_index: row_indexes[suspect.first_index] })
  ColumnReport {
    name: @name,
    reason_counts,
    loss: @loss(reason_counts.keys()),
    bad_values,
    suspects,
  }
}

// All the cells of a column that have exactly this text.
data Spelling { text: Str, first_index: Size, count: Size }

fn spellings_in(texts: [Text], row_indexes: [Size]) -> List<Spelling> {
  require row_indexes.size == texts.size
  claim every text in texts {
    any spelling in result { spelling.text == text }
  }

  claim every spelling in result {
    any text in texts { spelling.text == text }
  }

  var found = Map<Str, Spelling>()
  for position, text in texts {
    invariant every done in texts[..position] { found.has(done) }
    invariant every key, spelling in found {
      spelling.text == key and any done in texts { key == done }
    }

    found.get_or_insert(text, Spelling {
      text,
      first_index: row_indexes[position],
      count: 0,
    }).count += 1
  }

  found.values()
}

fn Column.count_reasons(self, spellings: [Spelling]) -> Map<Reason, Int> {
  claim every reason: Reason {
    result.has(reason) == any spelling in spellings { @source.reason_for(spelling.text) == reason }
  }

  var counts = Map<Reason, Int>()
  for index, spelling in spellings {
    invariant every reason: Reason {
      counts.has(reason)
        == any done in spellings[..index] { @source.reason_for(done.text) == reason }
    }

    if @source.reason_for(spelling.text) is some(reason) {
      counts.get_or_insert(reason, 0) += spelling.count
    }
  }

  Map.of(reason.in_order(counts.keys()), reason => (reason, counts[reason]))
}

fn Column.loss(self, reasons: [Reason]) -> Loss? {
  claim (result is none) == plan.has_enough_codes(@target, reasons, @merges)

  _ = Plan.new(@target, reasons, @merges) catch loss { return loss }
  none
}

// A new code is never a valid value, so the target refuses the same values whichever codes it gets.
// A plan for no reasons can therefore judge them, even in a column with a loss.
fn Column.refusals(self, values: [Spelling]) -> List<Refusal> {
  claim result.is_empty() == every value in values { plan.can_hold(@target, value.text) }

  judge = Plan.new(@target, []) catch _ { panic("a plan for no reasons loses none") }
  proof judge.holds_what_its_target_does(@target, [], Map())
  values.filter_map(value => {
    _ = judge.write(:value(value.text)) catch problem {
      return Refusal {
        value: value.text,
        problem,
        first_index: value.first_index,
        count: value.count,
      }
    }

    none
  })
}

fn Column.collisions(self, values: [Spelling]) -> List<Collision> {
  claim result.is_empty() == every a in values {
    every b in values { not @confuses(a.text, b.text) }
  }

  // Only a field of numbers takes two texts for one value, and only a field of text tells them
  // apart.
  if @source.holds_numbers() or not @target.holds_numbers() { return [] }

  groups = values.group_by(value => @target.meaning(value.text))
  prove every _, group in groups {
    every a in group {
      values.has(a) and every b in group { @target.is_same(a.text, b.text) }
    }
  }

  groups.filter_map((_, group) => @collision(group))
}

// Judges the spellings of one of the target's values.
fn Column.collision(self, group: [Spelling]) -> Collision? {
  claim (result is none) == every a in group {
    every b in group { @source.is_same(a.text, b.text) }
  }

  if group.size <= 1 or group.all(value => @source.is_same(value.text, group[0].text)) {
    return none
  }

  different = group.group_by(value => @source.meaning(value.text))
  Collision {
    values: different.map((_, same) => Text(same[0].text)),
    first_index: group[0].first_index,
  }
}
