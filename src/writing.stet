// Planning and writing one column of a table, once its check has found no obstacle.
part of column

// Lists the reasons that need a new code, after merges.
internal fn Column.needs(self, reasons: [Reason]) -> List<Reason> {
  claim every reason in reasons { not @lacks_code(reason, result) }

  plan.uncoded_reasons(@target, reasons, @merges)
}

internal fn Column.plan(self, reasons: [Reason], choice: Choice) -> Plan {
  proved require sharing.are_different(choice)
    and every _, number in choice { @target.may_choose(number) }
  proved require every reason in reasons { not @lacks_code(reason, choice.keys()) }
  claim result.is_made_for(@target, reasons, @merges)
  claim every reason in reasons {
    meant = @after_merges(reason)
    @target.has_code_for(meant)
      or (choice.get(meant) is some(number) and result.codes.get(reason) == "{number}")
  }

  numbers = choice.values().map(number => Int(number))
  Plan.with_numbers(@target, reasons, @merges, choice.keys(), numbers)
}

internal fn Column.new_codes(self, planned: Plan) -> List<NewCode> {
  claim @has_new_codes_among(result, planned)

  planned.codes.filter_map((reason, code) => if @target.reason_for(code) is none {
    NewCode { code, reason: @merges.get(reason) else reason, column: @name }
  } else {
    none
  })
}

internal fn Column.write(self, text: Str, planned: Plan) -> Text {
  proved require @can_write_with(text, planned)
  claim @is_faithful(text, result, planned.convention)
  claim @writes_planned_code(planned, text, result)

  planned.write(@source.read(text)) catch _ { panic("the check found no cell that's refused") }
}
