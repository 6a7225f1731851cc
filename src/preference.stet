// Which numbers a reason should have or avoid, given what they already mean in a table.
import ./convention { Convention, SingleCode, SpanOfCodes }
import ./reason { Reason }
import ./sharing { NamedCodes }
import ./spare { CodeNumber, Span, Zero }

// The whole numbers that have a meaning somewhere in a table.
pub type CodesInUse {
  // The targets declare these.
  singles: List<SingleCode>,
  ranges: List<SpanOfCodes>,
  // The numbers that were named, even if no column needs them, and those given out so far.
  allotted: Set<CodeNumber>,
}

pub fn CodesInUse.new(targets: [read Convention], named: NamedCodes) -> CodesInUse {
  CodesInUse {
    singles: Set.of(targets.flat_map(target => target.single_numbers())).keys(),
    ranges: Set.of(targets.flat_map(target => target.range_spans())).keys(),
    allotted: Set.of(named.filter_map((_, number) => CodeNumber.of(number))),
  }
}

pub fn CodesInUse.allot(edit self, numbers: [CodeNumber]) { @allotted.extend(numbers) }

// Keeps a reason to the numbers that are clear for it.
pub fn CodesInUse.clear_for(self, reason: Reason, targets: [read Convention]) -> Preference {
  familiar = @declared_for(reason).filter(number => @is_clear(number, reason, targets))
  Preference {
    ..Preference.for_declared(familiar),
    declared_for_others: @declared_for_others(reason),
    allotted: @allotted,
  }
}

// Lets a reason have any number, in a column that has no clear one left.
pub fn CodesInUse.last_resort_for(self, reason: Reason) -> Preference {
  claim result.avoids_nothing()

  Preference.for_declared(@declared_for(reason))
}

// Whether no column reads a number as another reason, and it isn't named for one. A column that
// still waits has passed over its own reason's named number, so every allotted one can count as
// another's.
fn CodesInUse.is_clear(
  self,
  number: CodeNumber,
  reason: Reason,
  targets: [read Convention],
) -> Bool {
  not @allotted.has(number)
    and targets.all(target => (target.reason_for("{number}") else reason) == reason)
}

fn CodesInUse.declared_for(self, reason: Reason) -> List<CodeNumber> {
  @singles.filter(code => code.reason == reason).map(code => code.number)
}

fn CodesInUse.declared_for_others(self, reason: Reason) -> List<Span> {
  @singles.filter_map(code => if code.reason != reason { Span.only(code.number) } else { none })
    + @ranges.filter_map(codes => if codes.reason != reason { codes.span } else { none })
}

// Which numbers to try first for one reason, and which to avoid.
pub data Preference {
  // The single codes that the reason has already, from a target or from a column further left.
  // They're never avoided, since one may lie inside another reason's range.
  familiar: Set<CodeNumber>,
  zero: Zero,
  // A fresh number avoids the targets' codes for other reasons, and any number that's been named or
  // given to an earlier reason.
  declared_for_others: List<Span> = [],
  allotted: Set<CodeNumber> = Set(),
}

// Prefers these single codes, which targets declare for the reason, and avoids nothing.
fn Preference.for_declared(numbers: [CodeNumber]) -> Preference {
  familiar = Set.of(numbers)
  Preference { zero: Zero.among(familiar), familiar }
}

// Has later columns prefer a number that one has just been given, if it may be shared.
pub fn Preference.pass_on(edit self, number: CodeNumber) {
  if @zero.may_share(number) { @familiar.add(number) }
}

pub spec fn Preference.avoids_nothing(self) -> Bool {
  @declared_for_others.is_empty() and @allotted.is_empty()
}
