// Choosing new codes that agree across a table's columns.
import ./convention { Convention }
import ./reason { Reason }
import ./spare { CodeNumber, Space, Span }

// A column's new codes, in the order that they were settled.
pub type Choice = Map<Reason, CodeNumber>

// Gives each target a number for each of the reasons that it needs one for. It must have enough
// spare numbers for them by itself.
pub fn choose_codes(targets: [Convention], needs: [List<Reason>]) -> List<Choice> {
  spaces = targets.map(target => target.code_space())
  singles = Set.of(targets.flat_map(target => target.single_numbers())).keys()
  ranges = Set.of(targets.flat_map(target => target.range_spans())).keys()

  var choices = List.filled(targets.size, Choice()), chosen = Set<CodeNumber>()
  for reason in reason.in_order(needs.flat_map(reasons => reasons)) {
    positions = List
      .filled_by(needs.size, position => position)
      .filter(position => needs[position].has(reason))
    demands = positions.map(position => Demand {
      space: spaces[position],
      count: needs[position].size,
      used: Set.of(choices[position].values()),
    })

    familiar = singles.filter(single => single.1 == reason).map(single => single.0)
    clear = Preference {
      familiar: Set.of(familiar.filter(number => is_clear(number, reason, targets, chosen))),
      declared: singles.filter(single => single.1 != reason).map(single => Span.only(single.0))
        + ranges.filter(range => range.1 != reason).map(range => range.0),
      chosen,
    }

    for index, number in settle(demands, clear, Preference { familiar: Set.of(familiar) }) {
      choices[positions[index]][reason] = number
      chosen.add(number)
    }
  }

  choices
}

// Whether no column reads a number as another reason. Those chosen so far are for earlier reasons.
fn is_clear(
  number: CodeNumber,
  reason: Reason,
  targets: [Convention],
  chosen: Set<CodeNumber>,
) -> Bool {
  not chosen.has(number)
    and targets.all(target => (target.reason_for("{number}") else reason) == reason)
}

// Gives one reason a number in each column that needs it, from left to right.
fn settle(
  demands: [Demand],
  take clear: Preference,
  take last_resort: Preference,
) -> List<CodeNumber> {
  if Demand.joint(demands).pick(clear) is some(number) { return List.filled(demands.size, number) }

  var numbers = List<CodeNumber>()
  for demand in demands {
    number = if demand.pick(clear) is some(found) {
      clear.familiar.add(found)
      found
    } else {
      demand.pick(last_resort) else panic("a column with no loss has a spare number left")
    }

    last_resort.familiar.add(number)
    numbers.push(number)
  }

  numbers
}

// Which numbers to try first for a reason, and which to avoid.
data Preference {
  // Single codes that the reason has already. They're never avoided, since one may lie inside
  // another reason's range.
  familiar: Set<CodeNumber>,
  // The codes that the targets declare for other reasons, and those that were chosen for them.
  declared: List<Span> = [],
  chosen: Set<CodeNumber> = Set(),
}

// What a column asks of a new code, or what several do that are to get the same one.
data Demand {
  space: Space,
  // How many new codes it needs in all, and those that it has so far.
  count: Size,
  used: Set<CodeNumber>,
}

fn Demand.joint(demands: [Demand]) -> Demand {
  Demand {
    space: Space.common(demands.map(demand => demand.space)),
    count: demands.map(demand => demand.count).max() else 0,
    used: Set.of(demands.flat_map(demand => demand.used.keys())),
  }
}

fn Demand.pick(self, preference: Preference) -> CodeNumber? {
  if @space.best_of(preference.familiar.difference(@used).keys()) is some(number) { return number }

  // Its own codes stay in the series, so that it goes on from 999 to 998 as it would alone.
  space = @space.without(preference.declared + spans_of(preference.chosen.difference(@used)))
  number = try (space.choose(@count).first_where(number => not @used.has(CodeNumber(number)))
    else space.without(spans_of(@used)).choose(1).first())

  CodeNumber(number)
}

fn spans_of(numbers: Set<CodeNumber>) -> List<Span> { numbers.map(number => Span.only(number)) }
