// Why a column that passed its check can be written, and then has its named numbers.
part of column

// A plan for the reasons in a report can write any cell that the report found nothing wrong with.
internal proof fn Column.can_write_checked_cell(
  self,
  found: ColumnReport,
  texts: [Text],
  planned: Plan,
  text: Text,
) {
  require @is_judged_by(found, texts), found.bad_values.is_empty(), texts.has(text)
  require planned.is_made_for(@target, found.reason_counts.keys(), @merges)
  claim @can_write_with(text, planned)

  planned.holds_what_its_target_does(@target, found.reason_counts.keys(), @merges)
  if @source.reason_for(text) is some(reason) { prove found.reason_counts.keys().has(reason) }
}

// If a plan has the named numbers that are due, so does a cell that's written by it.
internal proof fn Column.planned_code_is_due_number(
  self,
  named: NamedCodes,
  reasons: [Reason],
  planned: Plan,
  text: Str,
  written: Str,
) {
  require @plans_due_numbers(named, reasons, planned), @writes_planned_code(planned, text, written)
  require if @source.reason_for(text) is some(reason) { reasons.has(reason) }

  about @plans_due_numbers(named, reasons, planned), @writes_due_number(text, written, named)
  claim @writes_due_number(text, written, named)
}
