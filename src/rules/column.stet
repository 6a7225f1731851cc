// The terms in which claims state the rules for one column of a table.
part of column

// The reason that an absence is written as. Merges don't chain.
spec fn Column.after_merges(self, reason: Reason) -> Reason { @merges.get(reason) else reason }

// Whether a report has the column's name and the reasons that occur, has a loss exactly when a plan
// for them does, and has bad values exactly when there are some.
internal spec fn Column.is_judged_by(self, found: ColumnReport, texts: [Text]) -> Bool {
  found.name == @name
    and (every reason: Reason {
      found.reason_counts.has(reason) == any text in texts { @source.reason_for(text) == reason }
    })
    and (found.loss is none) == plan.has_enough_codes(@target, found.reason_counts.keys(), @merges)
    and found.bad_values.is_empty() == (@can_write(texts) and @keeps_apart(texts))
}

// Whether the target can hold each real value.
internal spec fn Column.can_write(self, texts: [Text]) -> Bool {
  every text in texts {
    @source.reason_for(text) is not none or plan.can_hold(@target, text)
  }
}

// Whether real values that differ in the source still differ in the target.
internal spec fn Column.keeps_apart(self, texts: [Text]) -> Bool {
  every a in texts {
    every b in texts {
      if @source.reason_for(a) is none and @source.reason_for(b) is none { not @confuses(a, b) }
    }
  }
}

internal spec fn Column.confuses(self, a: Str, b: Str) -> Bool {
  @target.is_same(a, b) and not @source.is_same(a, b)
}

// Whether it writes each reason as it did before, except that what a report offers to give up is
// now unspecified.
internal spec fn Column.gives_up_just(self, report: Report, before: Column) -> Bool {
  identical(self, Column { ..before, merges: @merges }) and every reason: Reason {
    meant = before.after_merges(reason)
    @after_merges(reason)
      == if report.offers_to_give_up(@name, meant) { :unspecified } else { meant }
  }
}

// Whether a reason, after merges, has no code in the target and isn't among those given a new one.
internal spec fn Column.lacks_code(self, reason: Reason, given: [Reason]) -> Bool {
  meant = @after_merges(reason)
  not @target.has_code_for(meant) and not given.has(meant)
}

// The named number that a reason has to be written as, after merges, if there is one.
internal spec fn Column.number_due(self, reason: Reason, named: NamedCodes) -> Int? {
  meant = @after_merges(reason)
  if @target.has_code_for(meant) { none } else { sharing.number_due(meant, named, @target) }
}

// Whether a plan gives each reason the named number that's due to it, if there is one.
internal spec fn Column.plans_due_numbers(
  self,
  named: NamedCodes,
  reasons: [Reason],
  planned: Plan,
) -> Bool {
  every reason in reasons {
    if @number_due(reason, named) is some(number) { planned.codes.get(reason) == "{number}" }
  }
}

// Whether a list has each of a plan's codes that the target didn't declare.
internal spec fn Column.has_new_codes_among(self, new_codes: [NewCode], planned: Plan) -> Bool {
  every reason, code in planned.codes {
    @target.reason_for(code) is not none or any new in new_codes {
      new.code == code and new.reason == @after_merges(reason) and new.column == @name
    }
  }
}

// Whether a plan is for this column's target, and can write a cell.
internal spec fn Column.can_write_with(self, text: Str, planned: Plan) -> Bool {
  planned.convention.is_like(@target)
    and if @source.reason_for(text) is some(reason) {
      planned.codes.get(reason) is some(code)
        and planned.convention.reason_for(code) == @after_merges(reason)
        and plan.is_safe_for(code, @after_merges(reason), @target)
    } else {
      plan.can_hold(planned.convention, text) and plan.can_hold(@target, text)
    }
}

// Whether what's written for a cell fits, and is read as the cell's own value or reason, or as the
// reason that it was merged into.
internal spec fn Column.is_faithful(self, text: Str, written: Str, reader: Convention) -> Bool {
  reader.is_like(@target)
    and @target.fits(written)
    and if @source.reason_for(text) is some(reason) {
      meant = @after_merges(reason)
      reader.reason_for(written) == meant and plan.is_safe_for(written, meant, @target)
    } else {
      reader.reason_for(written) is none
        and plan.can_hold(@target, written)
        and @target.is_same(written, text)
        and if @target.fits(text) { written == text }
    }
}

// Whether an absence is written as the code that the plan has for its reason.
internal spec fn Column.writes_planned_code(self, planned: Plan, text: Str, written: Str) -> Bool {
  opaque
  if @source.reason_for(text) is some(reason) { planned.codes.get(reason) == written }
}

// Whether a cell is written as the named number that's due to it, if there is one.
internal spec fn Column.writes_due_number(
  self,
  text: Str,
  written: Str,
  named: NamedCodes,
) -> Bool {
  if @source.reason_for(text) is some(reason) and @number_due(reason, named) is some(number) {
    written == "{number}"
  }
}

// Whether an absence has an entry, and every entry for its reason gives what it was written as.
internal spec fn Column.is_listed(self, text: Str, written: Str, entries: [CodeEntry]) -> Bool {
  if @source.reason_for(text) is some(reason) {
    (any entry in entries { entry.reason == reason })
      and every entry in entries { entry.reason != reason or entry.code == written }
  }
}

// Whether an absence that's written as a new code has the warnings that the named numbers call for.
internal spec fn Column.is_warned_of(
  self,
  text: Str,
  written: Str,
  named: NamedCodes,
  warnings: [Warning],
) -> Bool {
  if @source.reason_for(text) is some(reason) and @target.reason_for(written) is none {
    codebook.warns(warnings, named, written, @after_merges(reason), @name)
  }
}
