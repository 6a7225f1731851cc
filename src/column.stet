// One column of a table, and the checks that don't depend on the other columns.
import ./codebook { CodeEntry, NewCode, Warning }
import ./convention { Convention, Suspect }
import ./plan { Loss, Merges, Plan }
import ./reason { Reason }
import ./report { BadValue, Collision, ColumnReport, Refusal, Report }
import ./sharing { Choice, NamedCodes }

pub data Column { name: Text, source: Convention, target: Convention, merges: Merges = Map() }

// Checks a column's cells. Each has its row's index, since bad rows leave gaps.
internal fn Column.check(self, texts: [Text], row_indexes: [Size]) -> ColumnReport {
  require row_indexes.size == texts.size
  claim @is_judged_by(result, texts)

  spellings = spellings_in(texts, row_indexes)
  reason_counts = @count_reasons(spellings)
  values = spellings.filter(spelling => @source.reason_for(spelling.text) is none)
  var bad_values = @refusals(values).map(refusal => BadValue.refusal(refusal))
    + @collisions(values).map(collision => BadValue.collision(collision))
  bad_values.sort_by(bad => bad.first_index())

  suspects = @source.suspects(texts)
    .map(suspect => Suspect { ..suspect, first_index: row_indexes[suspect.first_index] })
  ColumnReport {
    name: @name,
    reason_counts,
    loss: @loss(reason_counts.keys()),
    bad_values,
    suspects,
  }
}

// Whether a report has the column's name and the reasons that occur, has a loss exactly when a plan
// for them does, and has bad values exactly when there are some.
internal spec fn Column.is_judged_by(self, found: ColumnReport, texts: [Text]) -> Bool {
  found.name == @name
    and (every reason: Reason {
      found.reason_counts.has(reason) == any text in texts { @source.reason_for(text) == reason }
    })
    and (found.loss is none) == plan.has_enough_codes(@target, found.reason_counts.keys(), @merges)
    and found.bad_values.is_empty() == (@can_write(texts) and @keeps_apart(texts))
}

internal spec fn Column.can_write(self, texts: [Text]) -> Bool {
  every text in texts {
    @source.reason_for(text) is not none or plan.can_hold(@target, text)
  }
}

internal spec fn Column.keeps_apart(self, texts: [Text]) -> Bool {
  every a in texts {
    every b in texts {
      if @source.reason_for(a) is none and @source.reason_for(b) is none { not @confuses(a, b) }
    }
  }
}

internal spec fn Column.confuses(self, a: Str, b: Str) -> Bool {
  @target.is_same(a, b) and not @source.is_same(a, b)
}

// All the cells of a column that have exactly this text.
data Spelling { text: Str, first_index: Size, count: Size }

fn spellings_in(texts: [Text], row_indexes: [Size]) -> List<Spelling> {
  require row_indexes.size == texts.size
  claim every text in texts {
    any spelling in result { spelling.text == text }
  }

  claim every spelling in result {
    any text in texts { spelling.text == text }
  }

  var found = Map<Str, Spelling>()
  for position, text in texts {
    invariant every done in texts[..position] { found.has(done) }
    invariant every key, spelling in found {
      spelling.text == key and any done in texts { key == done }
    }

    found.get_or_insert(text, Spelling {
      text,
      first_index: row_indexes[position],
      count: 0,
    }).count += 1
  }

  found.values()
}

fn Column.count_reasons(self, spellings: [Spelling]) -> Map<Reason, Int> {
  claim every reason: Reason {
    result.has(reason) == any spelling in spellings { @source.reason_for(spelling.text) == reason }
  }

  var counts = Map<Reason, Int>()
  for index, spelling in spellings {
    invariant every reason: Reason {
      counts.has(reason)
        == any done in spellings[..index] { @source.reason_for(done.text) == reason }
    }

    if @source.reason_for(spelling.text) is some(reason) {
      counts.get_or_insert(reason, 0) += spelling.count
    }
  }

  Map.of(reason.in_order(counts.keys()), reason => (reason, counts[reason]))
}

fn Column.loss(self, reasons: [Reason]) -> Loss? {
  claim (result is none) == plan.has_enough_codes(@target, reasons, @merges)

  _ = Plan.new(@target, reasons, @merges) catch loss { return loss }
  none
}

// A new code is never a valid value, so the target refuses the same values whichever codes it gets.
// A plan for no reasons can therefore judge them, even in a column with a loss.
fn Column.refusals(self, values: [Spelling]) -> List<Refusal> {
  claim result.is_empty() == every value in values { plan.can_hold(@target, value.text) }

  judge = Plan.new(@target, []) catch _ { panic("a plan for no reasons loses none") }
  proof judge.holds_what_its_target_does(@target, [], Map())
  values.filter_map(value => {
    _ = judge.write(:value(value.text)) catch problem {
      return Refusal {
        value: value.text,
        problem,
        first_index: value.first_index,
        count: value.count,
      }
    }

    none
  })
}

fn Column.collisions(self, values: [Spelling]) -> List<Collision> {
  claim result.is_empty() == every a in values {
    every b in values { not @confuses(a.text, b.text) }
  }

  // Only a field of numbers takes two texts for one value, and only a field of text tells them
  // apart.
  if @source.holds_numbers() or not @target.holds_numbers() { return [] }

  groups = values.group_by(value => @target.meaning(value.text))
  prove every _, group in groups {
    every a in group {
      values.has(a) and every b in group { @target.is_same(a.text, b.text) }
    }
  }

  groups.filter_map((_, group) => @collision(group))
}

// Judges the spellings of one of the target's values.
fn Column.collision(self, group: [Spelling]) -> Collision? {
  claim (result is none) == every a in group {
    every b in group { @source.is_same(a.text, b.text) }
  }

  if group.size <= 1 or group.all(value => @source.is_same(value.text, group[0].text)) {
    return none
  }

  different = group.group_by(value => @source.meaning(value.text))
  Collision {
    values: different.map((_, same) => Text(same[0].text)),
    first_index: group[0].first_index,
  }
}

// Whether it writes each reason as it did before, except that what a report offers to give up is
// now unspecified.
internal spec fn Column.gives_up_just(self, report: Report, before: Column) -> Bool {
  identical(self, Column { ..before, merges: @merges }) and every reason: Reason {
    meant = before.merges.get(reason) else reason
    (@merges.get(reason) else reason)
      == if report.offers_to_give_up(@name, meant) { :unspecified } else { meant }
  }
}

// Lists the reasons that need a new code, after merges.
internal fn Column.needs(self, reasons: [Reason]) -> List<Reason> {
  claim every reason in reasons { not @lacks_code(reason, result) }

  plan.uncoded_reasons(@target, reasons, @merges)
}

internal spec fn Column.lacks_code(self, reason: Reason, given: [Reason]) -> Bool {
  meant = @merges.get(reason) else reason
  not @target.has_code_for(meant) and not given.has(meant)
}

internal fn Column.plan(self, reasons: [Reason], choice: Choice) -> Plan {
  proved require sharing.are_different(choice)
    and every _, number in choice { @target.may_choose(number) }
  proved require every reason in reasons { not @lacks_code(reason, choice.keys()) }
  claim result.is_made_for(@target, reasons, @merges)
  claim every reason in reasons {
    meant = @merges.get(reason) else reason
    @target.has_code_for(meant)
      or (choice.get(meant) is some(number) and result.codes.get(reason) == "{number}")
  }

  numbers = choice.values().map(number => Int(number))
  Plan.with_numbers(@target, reasons, @merges, choice.keys(), numbers)
}

internal fn Column.new_codes(self, planned: Plan) -> List<NewCode> {
  claim @is_covered_by(result, planned)

  planned.codes.filter_map((reason, code) => if @target.reason_for(code) is none {
    NewCode { code, reason: @merges.get(reason) else reason, column: @name }
  } else {
    none
  })
}

// Whether a list has each of a plan's codes that the target didn't declare.
internal spec fn Column.is_covered_by(self, new_codes: [NewCode], planned: Plan) -> Bool {
  every reason, code in planned.codes {
    @target.reason_for(code) is not none or any new in new_codes {
      new.code == code and new.reason == (@merges.get(reason) else reason) and new.column == @name
    }
  }
}

// The named number that a reason has to be written as, after merges, if there is one.
internal spec fn Column.number_due(self, reason: Reason, named: NamedCodes) -> Int? {
  meant = @merges.get(reason) else reason
  if @target.has_code_for(meant) { none } else { sharing.number_due(meant, named, @target) }
}

internal spec fn Column.honors(self, named: NamedCodes, reasons: [Reason], planned: Plan) -> Bool {
  every reason in reasons {
    if @number_due(reason, named) is some(number) { planned.codes.get(reason) == "{number}" }
  }
}

// A plan for the reasons in a report can write any cell that the report found nothing wrong with.
internal proof fn Column.readies(
  self,
  found: ColumnReport,
  texts: [Text],
  planned: Plan,
  text: Text,
) {
  require @is_judged_by(found, texts), found.bad_values.is_empty(), texts.has(text)
  require planned.is_made_for(@target, found.reason_counts.keys(), @merges)
  claim @is_ready(text, planned)

  planned.holds_what_its_target_does(@target, found.reason_counts.keys(), @merges)
  if @source.reason_for(text) is some(reason) { prove found.reason_counts.keys().has(reason) }
}

internal fn Column.write(self, text: Str, planned: Plan) -> Text {
  proved require @is_ready(text, planned)
  claim @is_faithful(text, result, planned.convention)
  claim @follows(planned, text, result)

  planned.write(@source.read(text)) catch _ { panic("the check found no cell that's refused") }
}

internal spec fn Column.follows(self, planned: Plan, text: Str, written: Str) -> Bool {
  opaque
  if @source.reason_for(text) is some(reason) { planned.codes.get(reason) == written }
}

// Whether a cell is written as the named number that's due to it, if there is one.
internal spec fn Column.is_named(self, text: Str, written: Str, named: NamedCodes) -> Bool {
  if @source.reason_for(text) is some(reason) and @number_due(reason, named) is some(number) {
    written == "{number}"
  }
}

// Whether an absence has an entry, and every entry for its reason gives what it was written as.
internal spec fn Column.is_listed(self, text: Str, written: Str, entries: [CodeEntry]) -> Bool {
  if @source.reason_for(text) is some(reason) {
    (any entry in entries { entry.reason == reason })
      and every entry in entries { entry.reason != reason or entry.code == written }
  }
}

// Whether an absence that's written as a new code has the warnings that the named numbers call for.
internal spec fn Column.is_warned_of(
  self,
  text: Str,
  written: Str,
  named: NamedCodes,
  warnings: [Warning],
) -> Bool {
  if @source.reason_for(text) is some(reason) and @target.reason_for(written) is none {
    codebook.warns(warnings, named, written, @merges.get(reason) else reason, @name)
  }
}

// Whether a plan is for this column's target, and can write a cell.
internal spec fn Column.is_ready(self, text: Str, planned: Plan) -> Bool {
  planned.convention.is_like(@target)
    and if @source.reason_for(text) is some(reason) {
      planned.codes.get(reason) is some(code)
        and planned.convention.reason_for(code) == (@merges.get(reason) else reason)
        and plan.is_safe_for(code, @merges.get(reason) else reason, @target)
    } else {
      plan.can_hold(planned.convention, text) and plan.can_hold(@target, text)
    }
}

// Whether what's written for a cell fits, and is read as the cell's own value or reason, or as the
// reason that it was merged into.
internal spec fn Column.is_faithful(self, text: Str, written: Str, reader: Convention) -> Bool {
  reader.is_like(@target)
    and @target.fits(written)
    and if @source.reason_for(text) is some(reason) {
      meant = @merges.get(reason) else reason
      reader.reason_for(written) == meant and plan.is_safe_for(written, meant, @target)
    } else {
      reader.reason_for(written) is none
        and plan.can_hold(@target, written)
        and @target.is_same(written, text)
        and if @target.fits(text) { written == text }
    }
}
