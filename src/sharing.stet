// Choosing new codes that agree across a table's columns.
import ./convention { Convention }
import ./preference { CodesInUse, Preference }
import ./reason { Reason }
import ./spare { CodeNumber, Space, Span }

// A column's new codes, in the order that they were settled.
pub type Choice = Map<Reason, CodeNumber>

// The number to try first for a reason, in each column that needs a new code for it.
pub type NamedCodes = Map<Reason, Int>

// Gives each target a number for each of the reasons that it needs one for.
pub fn choose_codes(
  targets: [read Convention],
  needs: [List<Reason>],
  named: NamedCodes,
) -> List<Choice> {
  proved require needs.size == targets.size and every position, target in targets {
    target.spare_numbers(needs[position].size).size == needs[position].size
  }

  // Whatever the other columns take, one that has enough numbers by itself gets all that it needs.
  claim never panics
  claim result.size == targets.size and every position, choice in result {
    are_different(choice)
      and (every _, number in choice { targets[position].may_choose(number) })
      and every reason in needs[position] { choice.has(reason) }
  }

  claim result.size == targets.size and every position, choice in result {
    gives_due_numbers(choice, named, targets[position], needs[position])
  }

  // Named numbers are given out first, or an earlier reason with no clear number could take one.
  var columns = List.filled_by(
    targets.size,
    position => Progress.new(targets[position], needs[position], named),
  )
  spec start = columns

  var in_use = CodesInUse.new(targets, named)
  reasons = reason.in_order(needs.flat_map(wanted => wanted))
  for index, reason in reasons {
    invariant columns.size == start.size and every position, column in columns {
      column.keeps_codes_of(start[position])
        and every done in reasons[..index] { not column.waits_for(done) }
    }

    settle(edit columns, reason, in_use.clear_for(reason, targets), in_use.last_resort_for(reason))
    in_use.allot(columns.filter_map(column => column.choice.get(reason)))
  }

  columns.map(column => column.choice)
}

pub spec fn are_different(choice: Choice) -> Bool {
  every reason, number in choice {
    every other, its_number in choice { other == reason or its_number != number }
  }
}

// Whether each reason that needs a number has the one that's due to it.
pub spec fn gives_due_numbers(
  choice: Choice,
  named: NamedCodes,
  target: Convention,
  needs: [Reason],
) -> Bool {
  every reason in needs {
    if number_due(reason, named, target) is some(number) {
      choice.get(reason) is some(given) and given == number
    }
  }
}

// The number that's named for a reason and for no other, if it's safe as a new code in a target.
pub spec fn number_due(reason: Reason, named: NamedCodes, target: Convention) -> Int? {
  number = try named.get(reason)
  is_unshared = every other, its_number in named { other == reason or its_number != number }
  if is_unshared and target.may_choose(number) { number } else { none }
}

// Gives one reason a number in each column that needs it, from left to right.
fn settle(
  edit columns: List<Progress>,
  reason: Reason,
  take clear: Preference,
  take last_resort: Preference,
) {
  proved require last_resort.avoids_nothing()
  claim columns.size == (old columns).size and every position, column in columns {
    column.keeps_codes_of((old columns)[position]) and not column.waits_for(reason)
  }

  demands =
    columns.filter_map(column => if column.waits_for(reason) { column.demand() } else { none })
  var common = Demand.joint(demands).pick(clear)
  if common is some(number) and not clear.zero.may_share(number) { common = none }

  for position, edit column in columns {
    if not column.waits_for(reason) { continue }

    number = if (common else column.demand().pick(clear)) is some(found) {
      clear.pass_on(found)
      found
    } else {
      proof column.has_a_number_left(reason)
      column.demand().pick(last_resort) else panic("a column with no loss has a number left")
    }

    last_resort.pass_on(number)
    column.choice[reason] = number
  }
}

// A column's spare numbers, the reasons that need one, and those that have one so far.
type Progress { space: Space, needs: List<Reason>, choice: Choice = Map() }
  claim @space.choose(@needs.size).size == @needs.size
  claim are_different(@choice)
    and every reason, number in @choice { @needs.has(reason) and @space.has(number) }

// Starts a column with each named number that it needs, and that's safe there. If two reasons have
// the same one, the earlier gets it.
fn Progress.new(target: Convention, needs: [Reason], named: NamedCodes) -> Progress {
  proved require target.spare_numbers(needs.size).size == needs.size
  claim identical(result.space, target.code_space()) and result.needs == needs
  claim gives_due_numbers(result.choice, named, target, needs)

  space = target.code_space()
  var choice = Choice()
  reasons = reason.in_order(needs)
  for index, reason in reasons {
    invariant are_different(choice) and gives_due_numbers(choice, named, target, reasons[..index])
    invariant every done, number in choice {
      needs.has(done) and space.has(number) and named.get(done) == Int(number)
    }

    number = named.get(reason) else continue
    if space.has(number) and not choice.any((_, taken) => taken == number) {
      choice[reason] = CodeNumber(number)
    }
  }

  Progress { space, needs, choice }
}

fn Progress.waits_for(self, reason: Reason) -> Bool {
  @needs.has(reason) and not @choice.has(reason)
}

fn Progress.demand(self) -> Demand {
  Demand { space: @space, count: @needs.size, used: Set.of(@choice.values()) }
}

// Whether it's the same column, with at least the codes that it had.
spec fn Progress.keeps_codes_of(self, earlier: Progress) -> Bool {
  identical(@space, earlier.space)
    and @needs == earlier.needs
    and every reason, number in earlier.choice { @choice.has(reason) and @choice[reason] == number }
}

// It has taken fewer numbers than it needs, and there were enough.
proof fn Progress.has_a_number_left(self, reason: Reason) {
  require @waits_for(reason)
  claim any number: CodeNumber { @space.has(number) and not @choice.values().has(number) }

  pigeonhole(@choice.keys() + [reason], other => other, @needs)
  numbers = @space.choose(@needs.size)
  if every number in numbers { @choice.values().has(CodeNumber(number)) } {
    pigeonhole(numbers, number => CodeNumber(number), @choice.values())
  }
}

// What a column asks of a new code, or what several do that are to get the same one.
data Demand {
  space: Space,
  // How many new codes it needs in all, and those that it has so far.
  count: Size,
  used: Set<CodeNumber>,
}

spec fn Demand.accepts(self, number: CodeNumber) -> Bool {
  @space.has(number) and not @used.has(number)
}

fn Demand.joint(demands: [Demand]) -> Demand {
  claim every number: CodeNumber {
    if result.accepts(number) {
      every demand in demands { demand.accepts(number) }
    }
  }

  Demand {
    space: Space.common(demands.map(demand => demand.space)),
    count: demands.map(demand => demand.count).max() else 0,
    used: Set.of(demands.flat_map(demand => demand.used.keys())),
  }
}

fn Demand.pick(self, preference: Preference) -> CodeNumber? {
  claim if result is some(number) { @accepts(number) }
  claim if result is none and preference.avoids_nothing() {
    every number: CodeNumber { not @accepts(number) }
  }

  familiar = preference.familiar.difference(@used).keys()
  if @space.best_of(familiar, preference.zero) is some(number) { return number }

  // Its own codes stay in the series, so that it goes on from 999 to 998 as it would alone.
  space =
    @space.without(preference.declared_for_others + spans_of(preference.allotted.difference(@used)))
  number = try (space.choose(@count).first_where(number => not @used.has(CodeNumber(number)))
    else space.without(spans_of(@used)).choose(1).first())

  CodeNumber(number)
}

fn spans_of(numbers: Set<CodeNumber>) -> List<Span> {
  claim every number: CodeNumber {
    numbers.has(number) == any span in result { span.has(number) }
  }

  numbers.map(number => Span.only(number))
}
