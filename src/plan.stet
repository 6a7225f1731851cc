// Writing cells to a target convention. Whatever would be lost is found when the plan is made.
import ./convention { Convention }
import ./reason { Cell, Reason }

pub type Plan {
  // The target, with the codes that were chosen for it. It reads what the plan writes.
  pub readonly convention: Convention,
  // The code that each reason is written as.
  pub readonly codes: Map<Reason, Text>,
}

// The target has no way to keep these reasons.
pub data Loss { reasons: List<Reason> }

Loss is Shown {
  fn text(self) -> Text { "the target has no code for {listed(@reasons)}" }
}

fn listed(reasons: [Reason]) -> Text { reasons.map(reason => "{reason}").join(", ") }

// Why a cell can't be written.
pub type Problem = is_a_code(Text) | not_valid(Text) | too_wide(Text) | unplanned(Reason)

Problem is Shown {
  fn text(self) -> Text {
    match self {
      :is_a_code(value) => "the real value \"{value}\" would be read as a code for absence"
      :not_valid(value) => "the real value \"{value}\" isn't valid in the target"
      :too_wide(value) => "the real value \"{value}\" is too wide for the target"
      :unplanned(reason) => "the plan wasn't made for the reason {reason}"
    }
  }
}

pub data BadCell { index: Size, problem: Problem }

BadCell is Shown {
  fn text(self) -> Text { "at index {@index}, {@problem}" }
}

// Settles which code each of these reasons will be written as. It uses the target's own code where
// there is one, and otherwise chooses one, in the order of the reasons.
pub fn Plan.new(target: Convention, reasons: [Reason]) -> Plan fails Loss {
  uncoded = Set.of(reasons).keys().filter(reason => target.code_for(reason) is none)
  spare = target.spare_codes(uncoded.size)
  if spare.size < uncoded.size { fail Loss { reasons: uncoded[spare.size..] } }

  var convention = target
  for index, reason in uncoded {
    convention.declare(spare[index], reason) catch _ { panic("a spare code fits, and is new") }
  }

  var codes = Map<Reason, Text>()
  for reason in reasons {
    codes[reason] = convention.code_for(reason) else panic("every reason has a code by now")
  }

  Plan { convention, codes }
}

pub fn Plan.write(self, cell: Cell) -> Text fails Problem {
  match cell {
    :absent(reason) => @codes.get(reason) else fail :unplanned(reason)
    :value(value) => {
      if @convention.reason_for(value) is not none { fail :is_a_code(value) }
      if not @convention.is_valid(value) { fail :not_valid(value) }
      @convention.fitted(value) else fail :too_wide(value)
    }
  }
}

// Writes a whole column, or else fails at the first cell that can't be written.
pub fn Plan.write_all(self, cells: [Cell]) -> List<Text> fails BadCell {
  var column = List<Text>()
  for index, cell in cells {
    column.push(@write(cell) catch problem { fail BadCell { index, problem } })
  }

  column
}
