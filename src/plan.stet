// Writing cells to a target convention. Whatever would be lost is found when the plan is made.
import ./convention { Convention }
import ./number { Number }
import ./reason { Cell, Reason }

pub type Plan {
  // The target, with the codes that were chosen for it. It reads what the plan writes.
  pub readonly convention: Convention,
  // The code that each reason is written as.
  pub readonly codes: Map<Reason, Text>,
  // These are kept so that the codes aren't parsed again for each cell.
  reserved_numbers: Set<Number>,
}
  claim every number: Number {
    @reserved_numbers.has(number) == @convention.reserves(number)
  }
  claim every _, code in @codes {
    @convention.fits(code) and @convention.reason_for(code) is not none
  }

// Gives up reasons on purpose. Each key is written as the reason that it maps to.
pub type Merges = Map<Reason, Reason>

// The target has too few codes.
pub data Loss {
  // The reasons that it can't keep.
  reasons: List<Reason>,
  // Merges that make the plan work, by writing those reasons as unspecified. It's none if the
  // target has no code for that either.
  remedy: Merges?,
}

// Whether the remedy writes each reason as before, except that those it names become unspecified.
spec fn Loss.gives_up_no_more(self, merges: Merges) -> Bool {
  remedy = @remedy else return true
  every reason: Reason {
    merged(reason, remedy)
      == if @reasons.has(merged(reason, merges)) { :unspecified } else { merged(reason, merges) }
  }
}

Loss is Shown {
  fn text(self) -> Text {
    names = @reasons.map(reason => "{reason}").join(", ")
    if @remedy is none {
      "the target has no code for these reasons: {names}"
    } else {
      "the target can only write these reasons as unspecified: {names}"
    }
  }
}

// Why a cell can't be written.
pub type Problem = is_a_code(Text) | not_valid(Text) | too_wide(Text) | unplanned(Reason)

Problem is Shown {
  fn text(self) -> Text {
    match self {
      :is_a_code(value) => "the real value \"{value}\" would be read as a code for absence"
      :not_valid(value) => "the real value \"{value}\" isn't valid in the target"
      :too_wide(value) => "the real value \"{value}\" is too wide for the target"
      :unplanned(reason) => "the plan wasn't made for the reason {reason}"
    }
  }
}

pub data BadCell { index: Size, problem: Problem }

BadCell is Shown {
  fn text(self) -> Text { "at index {@index}, {@problem}" }
}

// Settles which code each of these reasons will be written as. It uses the target's own code where
// there is one, and otherwise chooses one. If codes are short, earlier reasons come first.
pub fn Plan.new(target: Convention, reasons: [Reason], merges: Merges = Map()) -> Plan fails Loss {
  claim never panics

  // Each reason reads back as itself, unless the caller merged it.
  claim if succeeds {
    every reason in reasons {
      result.codes.get(reason) is some(code)
        and result.convention.reason_for(code) == (merges.get(reason) else reason)
    }
  }

  // The target's own codes and valid values mean what they did.
  claim if succeeds { result.convention.is_like(target) }
  claim if succeeds {
    every text: Text {
      result.convention.is_valid(text) == target.is_valid(text)
        and result.convention.fits(text) == target.fits(text)
        and if target.is_valid(text) or target.reason_for(text) is not none {
          result.convention.reason_for(text) == target.reason_for(text)
        }
    }
  }

  claim if succeeds {
    every reason, code in result.codes { is_safe_for(code, merged(reason, merges), target) }
  }

  claim if succeeds { result.is_made_for(target, reasons, merges) }
  claim succeeds == has_enough_codes(target, reasons, merges)

  // There's a loss only if no choice of new codes would have avoided one.
  claim every choice: Map<Reason, Int> {
    if is_enough(choice, target, reasons, merges) { succeeds }
  }

  // A loss names only reasons that were asked for, and that the target has no code for.
  claim if fails loss {
    not loss.reasons.is_empty() and loss.gives_up_no_more(merges) and every lost in loss.reasons {
      not target.has_code_for(lost) and any reason in reasons { merged(reason, merges) == lost }
    }
  }

  // A loss has a remedy unless the target has no code for unspecified, and no room for one.
  claim if fails loss {
    (loss.remedy is not none)
      == (target.has_code_for(:unspecified) or any number: Int { target.may_choose(number) })
  }

  uncoded = uncoded_reasons(target, reasons, merges)
  spare = target.spare_numbers(uncoded.size)
  if spare.size < uncoded.size {
    // Any choice would need more different numbers than there are spare ones.
    prove every choice: Map<Reason, Int> { not is_enough(choice, target, reasons, merges) } by {
      if is_enough(choice, target, reasons, merges) {
        prove every reason in uncoded {
          choice.get(reason) is some(number) and target.may_choose(number) and spare.has(number)
        }

        pigeonhole(uncoded, reason => choice.get(reason) else 0, spare)
      }
    }

    prove if spare.size > 0 { target.may_choose(spare[0]) }

    has_fallback = target.code_for(:unspecified) is not none
    fail shortage(uncoded, spare.size, has_fallback, merges)
  }

  Plan.with_numbers(target, reasons, merges, uncoded, spare)
}

// Lists the reasons, after merges, that need a new code.
internal fn uncoded_reasons(target: Convention, reasons: [Reason], merges: Merges) -> List<Reason> {
  claim result.all_distinct(reason => reason)
  claim every reason in reasons {
    target.has_code_for(merged(reason, merges)) or result.has(merged(reason, merges))
  }

  claim every lost in result {
    not target.has_code_for(lost) and any reason in reasons { merged(reason, merges) == lost }
  }

  wanted = Set.of(reasons.map(reason => merged(reason, merges))).keys()
  wanted.filter(reason => target.code_for(reason) is none)
}

internal spec fn has_enough_codes(target: Convention, reasons: [Reason], merges: Merges) -> Bool {
  count = uncoded_reasons(target, reasons, merges).size
  target.spare_numbers(count).size == count
}

// Makes the plan in which each uncoded reason has the number at the same position.
internal fn Plan.with_numbers(
  target: Convention,
  reasons: [Reason],
  merges: Merges,
  uncoded: [Reason],
  numbers: [Int],
) -> Plan {
  proved require numbers.size == uncoded.size and numbers.all_distinct(number => number)
  proved require every number in numbers { target.may_choose(number) }
  proved require every reason in reasons {
    target.has_code_for(merged(reason, merges)) or uncoded.has(merged(reason, merges))
  }

  claim never panics
  claim result.is_made_for(target, reasons, merges)
  claim every reason, code in result.codes {
    target.has_code_for(merged(reason, merges)) or any position, given in uncoded {
      given == merged(reason, merges) and code == "{numbers[position]}"
    }
  }

  convention = with_new_codes(target, uncoded, numbers)
  var codes = Map<Reason, Text>()
  for index, reason in reasons {
    invariant every done in reasons[..index] { codes.has(done) }
    invariant every done, code in codes {
      is_safe_for(code, merged(done, merges), target)
        and convention.fits(code)
        and convention.reason_for(code) == merged(done, merges)
    }

    invariant every done, code in codes {
      target.has_code_for(merged(done, merges)) or any position, given in uncoded {
        given == merged(done, merges) and code == "{numbers[position]}"
      }
    }

    meant = merged(reason, merges)
    codes[reason] = target.code_for(meant) else {
      position = uncoded.find(meant) else panic("a reason has a code or was given one")
      "{numbers[position]}"
    }
  }

  Plan { reserved_numbers: convention.reserved_numbers(), convention, codes }
}

// Whether it does all that `Plan.new` claims of a plan that it returns.
internal spec fn Plan.is_made_for(
  self,
  target: Convention,
  reasons: [Reason],
  merges: Merges,
) -> Bool {
  @convention.is_like(target)
    and (every reason in reasons {
      @codes.get(reason) is some(code) and @convention.reason_for(code) == merged(reason, merges)
    })
    and (every text: Text {
      if target.is_valid(text) or target.reason_for(text) is not none {
        @convention.reason_for(text) == target.reason_for(text)
      }
    })
    and every reason, code in @codes { is_safe_for(code, merged(reason, merges), target) }
}

// Whether a code is the target's own for a reason, or is a safe new one if the target has none.
internal spec fn is_safe_for(code: Str, reason: Reason, target: Convention) -> Bool {
  if target.has_code_for(reason) { return target.code_for(reason) == code }
  any number: Int { code == "{number}" and target.may_choose(number) }
}

// Declares each number as the code for the reason at the same position.
fn with_new_codes(target: Convention, reasons: [Reason], numbers: [Int]) -> Convention {
  proved require numbers.size == reasons.size and numbers.all_distinct(number => number)
  proved require every number in numbers { target.may_choose(number) }
  claim result.is_like(target)
  claim every index, reason in reasons { result.reason_for("{numbers[index]}") == reason }
  claim every text: Text {
    if target.is_valid(text) or target.reason_for(text) is not none {
      result.reason_for(text) == target.reason_for(text)
    }
  }

  var convention = target
  for index, reason in reasons {
    invariant every done in 0..index { convention.reason_for("{numbers[done]}") == reasons[done] }
    invariant every text: Text {
      convention.reason_for(text) == target.reason_for(text)
        or any done in 0..index { target.is_same(text, "{numbers[done]}") }
    }

    code = "{numbers[index]}"
    prove every done in 0..index { not target.is_same(code, "{numbers[done]}") } by {
      target.judges_whole(numbers[index])
      target.judges_whole(numbers[done])
    }

    convention.declare(code, reason) catch _ { panic("a spare code fits, and is new") }
  }

  convention
}

// Whether a choice gives a different safe number to each reason that has no code in the target.
spec fn is_enough(
  choice: Map<Reason, Int>,
  target: Convention,
  reasons: [Reason],
  merges: Merges,
) -> Bool {
  (every reason in reasons {
    target.has_code_for(merged(reason, merges)) or choice.has(merged(reason, merges))
  })
    and every reason, number in choice {
      target.may_choose(number)
        and every other, its_number in choice { other == reason or its_number != number }
    }
}

fn merged(reason: Reason, merges: Merges) -> Reason { merges.get(reason) else reason }

// Reports that only spare_count of the uncoded reasons can have a code. The remedy never passes one
// reason off as another, so it needs a code for unspecified. That takes one of the spare ones,
// unless the target has its own as a fallback.
fn shortage(uncoded: [Reason], spare_count: Size, has_fallback: Bool, merges: Merges) -> Loss {
  proved require spare_count < uncoded.size and uncoded.all_distinct(reason => reason)
  proved require not (has_fallback and uncoded.has(:unspecified))
  claim not result.reasons.is_empty() and every reason in result.reasons { uncoded.has(reason) }
  claim result.gives_up_no_more(merges)
  claim (result.remedy is not none) == (spare_count > 0 or has_fallback)

  if spare_count == 0 and not has_fallback { return Loss { reasons: uncoded, remedy: none } }

  kept_count = if has_fallback { spare_count } else { spare_count - 1 }
  lost = uncoded.filter(reason => reason != :unspecified).split_off(kept_count)
  Loss { remedy: giving_up(lost, merges), reasons: lost }
}

// Returns merges that write as unspecified whatever these would write as a lost reason.
internal fn giving_up(lost: [Reason], merges: Merges) -> Merges {
  claim every reason: Reason {
    merged(reason, result)
      == if lost.has(merged(reason, merges)) { :unspecified } else { merged(reason, merges) }
  }

  // Merges don't chain, so one that led to a lost reason has to lead to unspecified too.
  var remedy = copy merges
  for reason, into in merges {
    invariant every other: Reason {
      remedy.get(other)
        == if not _rest.has(other) and merges.get(other) is some(meant) and lost.has(meant) {
          some(:unspecified)
        } else {
          merges.get(other)
        }
    }

    if lost.has(into) { remedy[reason] = :unspecified }
  }

  for index, reason in lost {
    invariant every other: Reason {
      merged(other, remedy)
        == if (if merges.has(other) { lost } else { lost[..index] }).has(merged(other, merges)) {
          :unspecified
        } else {
          merged(other, merges)
        }
    }

    if not merges.has(reason) { remedy[reason] = :unspecified }
  }

  remedy
}

pub fn Plan.write(self, cell: Cell) -> Text fails Problem {
  claim never panics
  claim if succeeds { @is_faithful(cell, result) }
  claim if cell is :absent(reason) { fails == not @codes.has(reason) }
  claim if cell is :value(value) { (fails :is_a_code(_)) == @could_be_code(value) }
  claim if cell is :value(value) { succeeds == can_hold(@convention, value) }
  claim if cell is :value(value) and not @could_be_code(value) and @convention.is_valid(value) {
    (if @convention.fits(value) { succeeds and result == value })
      and if @convention.fits(value.trim()) { succeeds }
  }

  match cell {
    :absent(reason) => @codes.get(reason) else fail :unplanned(reason)
    :value(value) => {
      if @passes_for_code(value) { fail :is_a_code(value) }
      if not @convention.is_valid(value) { fail :not_valid(value) }
      @convention.fitted(value) else fail :too_wide(value)
    }
  }
}

// Whether a real value can be written to a field.
internal spec fn can_hold(field: Convention, value: Str) -> Bool {
  field.reason_for(value) is none
    and not (Number.parse(value.trim()) is some(number) and field.reserves(number))
    and field.is_valid(value)
    and field.fitted(value) is not none
}

// New codes make no difference to which values can be written.
internal proof fn Plan.holds_what_its_target_does(
  self,
  target: Convention,
  reasons: [Reason],
  merges: Merges,
) {
  require @is_made_for(target, reasons, merges)
  claim every value: Text { can_hold(@convention, value) == can_hold(target, value) }
}

// Whether a real value is a code, or could become one in a spreadsheet.
fn Plan.passes_for_code(self, value: Str) -> Bool {
  if @convention.reason_for(value) is not none { return true }
  if @reserved_numbers.is_empty() { return false }
  Number.parse(value.trim()) is some(number) and @reserved_numbers.has(number)
}

// Writes a whole column, or else fails at the first cell that can't be written.
pub fn Plan.write_all(self, cells: [Cell]) -> List<Text> fails BadCell {
  claim never panics
  claim if succeeds {
    result.size == cells.size and every index, cell in cells { @is_faithful(cell, result[index]) }
  }

  claim if succeeds {
    every index, cell in cells { result[index] == @write(cell) }
  }

  claim if every cell in cells { @write(cell) returns _ } { succeeds }
  claim if fails bad {
    bad.index < cells.size
      and (@write(cells[bad.index]) fails problem and problem == bad.problem)
      and every cell in cells[..bad.index] { @write(cell) succeeds }
  }

  var column = List<Text>()
  for index, cell in cells {
    column.push(@write(cell) catch problem { fail BadCell { index, problem } })
  }

  column
}

// Whether a reader of the plan's convention would take this text for this cell.
spec fn Plan.is_faithful(self, cell: Cell, text: Str) -> Bool {
  @convention.fits(text) and match cell {
    :value(value) =>
      not @could_be_code(text) and @convention.is_valid(text) and @convention.is_same(text, value)
    :absent(reason) => @convention.read(text) is :absent(_) and @codes.get(reason) == text
  }
}

// Whether a text is read as absent, or would be if a spreadsheet spelled its number another way.
spec fn Plan.could_be_code(self, text: Str) -> Bool {
  @convention.read(text) is :absent(_)
    or (Number.parse(text.trim()) is some(number) and @convention.reserves(number))
}
