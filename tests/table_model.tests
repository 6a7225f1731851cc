// Compares tables with the model of a field, by trying every number and every pair of cells.
import missing {
  BadRow, BadValue, Collision, Column, ColumnReport, Convention, Export, Loss, Merges, NamedCodes,
  NewCodes, Plan, Problem, Reason, Refusal, Table,
}
import ../model { Declaration, Ends, Model, Spelling, Token, Values, spelled, whole }

// These are in the usual order, and each source's code for one is its name.
const reasons: List<Reason> = [:unknown, :refused, :not_applicable, :other("lost"), :unspecified]

// No target here is wider than 2, so these are all the numbers that could be codes.
const numbers: List<Token> = List.filled_by(109, index => whole(index - 9))

type Pick = Int where 0 <= it <= 4
type Narrow = Int where 1 <= it <= 2

// Columns compete for the numbers that they'd take first, so most that are drawn are near those.
type Step = Int where 0 <= it <= 4
type Near = below_nine(Step) | below_ninety_nine(Step) | above_minus_nine(Step) | above_zero(Step)

fn Near.number(self) -> Int {
  match self {
    :below_nine(step) => 9 - step
    :below_ninety_nine(step) => 99 - step
    :above_minus_nine(step) => step - 9
    :above_zero(step) => step
  }
}

fn named_codes(drawn: [(Pick, Near)]) -> NamedCodes {
  Map.of(drawn, ((pick, near)) => (reasons[pick], near.number()))
}

type DrawnValues =
  | up_to(Near)
  | between(Near, Near)
  | categories(List<(Near, Spelling)>)
  | free_text

type DrawnCode = single(Near, Pick) | respelled(Near, Spelling, Pick) | range(Near, Step, Pick)

data DrawnColumn {
  source_holds_numbers: Bool,
  values: DrawnValues,
  width: Narrow,
  new_codes: NewCodes?,
  codes: (DrawnCode?, DrawnCode?),
  merge: (Pick, Pick)?,
}

// A column, and the models of its source and its target.
data Modeled { column: Column, source: Model, target: Model }

fn DrawnColumn.modeled(self, name: Str) -> Modeled {
  codes = reasons.map(reason => (Token { bare: "{reason}" }, reason))
  source_values: Values = if @source_holds_numbers {
    :numbers(Ends { low: none, high: none })
  } else {
    :free_text
  }

  source_model = Model { values: source_values, width: none, codes }
  var source = source_model.blank_convention()
  for (code, reason) in codes { source.declare(code.bare, reason) }

  values: Values = match @values {
    :up_to(end) =>
      :numbers(Ends { low: min(end.number(), 0) * 10, high: max(end.number(), 1) * 10 })
    :between(a, b) => {
      (low, high) = (min(a.number(), b.number()), max(a.number(), b.number()))
      :numbers(Ends { low: low * 10, high: high * 10 })
    }
    :categories(names) => :categories(names.map(((near, how)) => spelled(near.number() * 10, how)))
    :free_text => :free_text
  }

  var model = Model { values, width: @width, new_codes: @new_codes else :allowed }
  var target = model.blank_convention()
  for code in [@codes.0, @codes.1] {
    model.declare(edit target, match code else continue {
      :single(near, pick) => Declaration.single(whole(near.number()), reasons[pick])
      :respelled(near, how, pick) =>
        Declaration.single(spelled(near.number() * 10, how), reasons[pick])
      :range(near, size, pick) => {
        Declaration.range(
          Ends { low: (near.number() - size) * 10, high: near.number() * 10 },
          reasons[pick],
        )
      }
    })
  }

  var merges = Merges()
  if @merge is some((from, to)) { merges[reasons[from]] = reasons[to] }
  Modeled { column: Column { name, source, target, merges }, source: source_model, target: model }
}

fn Modeled.loss(self, occurring: [Reason]) -> Loss? {
  _ = Plan.new(@column.target, occurring, @column.merges) catch loss { return loss }
  none
}

fn Modeled.problem(self, token: Token) -> Problem? {
  if @target.passes_for_code(token) { return :is_a_code(token.text()) }
  if not @target.is_valid(token) { return :not_valid(token.text()) }
  if @target.fitted(token) is none { :too_wide(token.text()) } else { none }
}

// Checks what's reported of a column. Each cell has its row's index.
fn Modeled.expect_report(self, cells: [(Size, Token)], found: ColumnReport) {
  occurring = reasons.filter(reason => cells.any(cell => @source.reason_for(cell.1) == reason))
  expect found.loss == @loss(occurring)
  expect found.reason_counts.map((reason, count) => (reason, count))
    == occurring.map(reason => (reason, cells.count(cell => @source.reason_for(cell.1) == reason)))

  values = cells.filter(cell => @source.reason_for(cell.1) is none)
  var expected = List<BadValue>()
  for (first_index, token) in values {
    alike = values.filter(other => other.1.text() == token.text())
    if alike[0].0 == first_index and @problem(token) is some(problem) {
      expected.push(:refusal(Refusal {
        value: token.text(),
        problem,
        first_index,
        count: alike.size,
      }))
    }

    group = values.filter(other => @target.is_same(other.1, token))
    firsts = group.filter(a => not group.any(b => b.0 < a.0 and @source.is_same(a.1, b.1)))
    if group[0].0 == first_index and firsts.size > 1 {
      expected.push(:collision(Collision {
        values: firsts.map(cell => cell.1.text()),
        first_index,
      }))
    }
  }

  expect found.bad_values == expected
}

type DrawnCell = absent(Pick) | one(Spelling, Bool) | number(Near, Spelling)

fn DrawnCell.token(self) -> Token {
  match self {
    :absent(pick) => Token { bare: "{reasons[pick]}" }
    :one(how, is_padded) => Token { ..spelled(10, how), is_padded }
    :number(near, how) => spelled(near.number() * 10, how)
  }
}

type Misshapen = short | long

test "a check agrees with the model, and an export succeeds exactly when it finds nothing" (
  left: DrawnColumn,
  right: DrawnColumn,
  drawn: List<(DrawnCell, DrawnCell, Misshapen?)>,
  named: List<(Pick, Near)>,
) {
  columns = [left.modeled("left"), right.modeled("right")]
  survey = Table.new(columns.map(modeled => modeled.column), named_codes(named))
  var tokens = List<List<Token>>()
  for (a, b, shape) in drawn {
    tokens.push(match shape {
      some(:short) => [a.token()]
      some(:long) => [a.token(), b.token(), a.token()]
      else => [a.token(), b.token()]
    })
  }

  rows = tokens.map(row => row.map(token => token.text()))
  indexes = List.filled_by(rows.size, index => Size(index))
  report = survey.check(rows)
  expect report.bad_rows == indexes
    .filter(index => rows[index].size != 2)
    .map(index => BadRow { index, cell_count: rows[index].size, column_count: 2 })

  for position, modeled in columns {
    cells =
      indexes.filter(index => rows[index].size == 2).map(index => (index, tokens[index][position]))
    modeled.expect_report(cells, report.columns[position])
  }

  // Once its own report is accepted, a table has just the losses that had no remedy.
  var accepted = copy survey
  accepted.accept_remedies(report)
  expect accepted.check(rows).columns.map(found => found.loss)
    == report.columns.map(found => if found.loss?.remedy is none { found.loss } else { none })

  // Few tables have no obstacle, so this exports as many of the rows as it can.
  var kept = List<List<Token>>()
  for row in tokens {
    more = kept + [row]
    texts = more.map(cells => cells.map(token => token.text()))
    exported = survey.export(texts) catch refusal {
      expect refusal == survey.check(texts) and refusal.obstacle_count() > 0
      continue
    }

    expect survey.check(texts).obstacle_count() == 0
    expect_cells(columns, more, exported)
    kept = more
  }
}

fn expect_cells(columns: [Modeled], rows: [List<Token>], exported: Export) {
  expect exported.rows.map(row => row.size) == rows.map(row => row.size)
  for position, modeled in columns {
    codes = exported.codebook.columns[position]
    for index, row in rows {
      written = exported.rows[index][position]
      if modeled.source.reason_for(row[position]) is some(reason) {
        meant = modeled.column.merges.get(reason) else reason
        expect codes.convention.read(written) == :absent(meant) and modeled.target.fits(written)
        expect codes.entries.any(
          entry => (entry.reason, entry.code, entry.reads_as) == (reason, written, meant)
        )
      } else {
        expect written == modeled.target.fitted(row[position])
        expect codes.convention.read(written) == :value(written)
      }
    }

    expect codes.entries.map(entry => entry.count)
      == reasons
        .map(reason => rows.count(row => modeled.source.reason_for(row[position]) == reason))
        .filter(count => count > 0)
  }
}

// Checks that each named number is written wherever it's needed and safe, and returns the targets
// with those codes.
fn expect_naming(columns: [Modeled], named: NamedCodes, exported: Export) -> List<Model> {
  var targets = columns.map(modeled => modeled.target)
  for reason in reasons {
    number = whole(named.get(reason) else continue)
    for position, codes in exported.codebook.columns {
      entry = codes.entries.first_where(entry => entry.reads_as == reason) else continue
      if targets[position].has_code(reason) or not targets[position].is_spare(number) { continue }

      expect entry.code == number.bare
      targets[position].codes.push((number, reason))
    }
  }

  targets
}

// Checks each new code against the rules for sharing, and returns the targets with those codes.
fn expect_sharing(columns: [Modeled], named: NamedCodes, exported: Export) -> List<Model> {
  var targets = expect_naming(columns, named, exported)
  for reason in reasons {
    given = codes_given(reason, targets, exported)
    turn = Turn.new(reason, given, targets, named, columns)
    for (position, code) in given {
      expect targets[position].is_spare(code)
      expect turn.common.is_empty() or code == given[0].1
      turn.expect_preferred(code, targets[position], targets)
      turn.expect_zero_last(code, targets[position])
      targets[position].codes.push((code, reason))
    }
  }

  targets
}

// Returns the code that was written in each column whose target still has none for a reason, with
// the column's position.
fn codes_given(reason: Reason, targets: [Model], exported: Export) -> List<(Size, Token)> {
  var given = List<(Size, Token)>()
  for position, codes in exported.codebook.columns {
    entry = codes.entries.first_where(entry => entry.reads_as == reason) else continue
    if targets[position].has_code(reason) { continue }

    code = numbers.first_where(number => number.bare == entry.code) else panic("it's a number")
    given.push((position, code))
  }

  given
}

// The numbers that a reason can have when its turn comes.
data Turn {
  reason: Reason,
  is_zero_declared: Bool,
  clear: List<Token>,
  // The clear numbers, without 0 unless a target declares it for the reason.
  preferred: List<Token>,
  // The preferred numbers that are safe in every column that needs one.
  common: List<Token>,
}

fn Turn.new(
  reason: Reason,
  given: [(Size, Token)],
  targets: [Model],
  named: NamedCodes,
  columns: [Modeled],
) -> Turn {
  clear = numbers.filter(
    number => targets.all(target => (target.reason_for(number) else reason) == reason)
      and named.all((other, its_number) => other == reason or whole(its_number) != number)
  )

  is_zero_declared = columns.any(modeled => modeled.target.single_reason(whole(0)) == reason)
  preferred = clear.filter(number => number != whole(0) or is_zero_declared)
  common =
    preferred.filter(number => given.all(((position, _)) => targets[position].is_spare(number)))
  Turn { reason, is_zero_declared, clear, preferred, common }
}

// A column has to take a common number if there's one, and otherwise a preferred one that's safe.
fn Turn.open_to(self, target: Model) -> List<Token> {
  if @common.is_empty() { @preferred.filter(number => target.is_spare(number)) } else { @common }
}

// Of the numbers that are open to a column, one that's already a code for the reason comes first.
fn Turn.expect_preferred(self, code: Token, target: Model, targets: [Model]) {
  open = @open_to(target)
  familiar = open.filter(number => targets.any(other => other.single_reason(number) == @reason))
  expect open.is_empty() or open.has(code)
  expect familiar.is_empty() or familiar.has(code)
}

// With no number open to it, a column takes 0 if that's clear. It takes a 0 that isn't clear only
// if that was declared, or is all that's left.
fn Turn.expect_zero_last(self, code: Token, target: Model) {
  if not @open_to(target).is_empty() { return }

  spare = numbers.filter(number => target.is_spare(number))
  if @clear.has(whole(0)) and spare.has(whole(0)) {
    expect code == whole(0)
  } else if code == whole(0) {
    expect @is_zero_declared or spare.size == 1
  }
}

// A column's convention has its target's codes and those that it wrote, and no others.
fn expect_conventions(targets: [Model], exported: Export) {
  for position, target in targets {
    convention = exported.codebook.columns[position].convention
    expect numbers.all(number => convention.reason_for(number.bare) == target.reason_for(number))
  }
}

// The lines of the warnings about named numbers, from the codes that each target has gained.
fn naming_warnings(columns: [Modeled], targets: [Model], named: NamedCodes) -> List<Text> {
  var lines = List<Text>()
  for reason in reasons {
    for code in numbers {
      var names = List<Text>()
      for position, target in targets {
        new_codes = target.codes[columns[position].target.codes.size..]
        if new_codes.has((code, reason)) { names.push(columns[position].column.name) }
      }

      if names.is_empty() { continue }

      place = names.join(", ")
      owners = reasons.filter(other => named.get(other) is some(number) and whole(number) == code)
      if owners.has(reason) { continue }

      if not owners.is_empty() {
        others = owners.map(other => "{other}").join(" and ")
        lines.push(
          "\"{code.bare}\" is written for {reason} in {place}, though it was named for {others}"
        )
      }

      if named.get(reason) is some(number) {
        lines.push(
          "{reason} is written as \"{code.bare}\" in {place}, though {number} was named for it"
        )
      }
    }
  }

  lines
}

fn expect_warnings(columns: [Modeled], targets: [Model], named: NamedCodes, exported: Export) {
  var expected = Map<Text, Map<Reason, List<Text>>>()
  for position, target in targets {
    for (code, reason) in target.codes[columns[position].target.codes.size..] {
      if targets.all(other => (other.reason_for(code) else reason) == reason) { continue }

      var meanings = Map<Reason, List<Text>>()
      for at, other in targets {
        meanings.get_or_insert(other.reason_for(code) else continue, [])
          .push(columns[at].column.name)
      }

      expected[code.bare] = meanings
    }
  }

  // The warnings of codes that columns read differently come first.
  warnings = exported.codebook.warnings
  expect Map.of(warnings.first_items(expected.size), warning => (warning.code, warning.meanings))
    == expected
  expect warnings[expected.size..].map(warning => "{warning}").sorted()
    == naming_warnings(columns, targets, named).sorted()
}

// A column in which some reasons occur.
data Occurring { column: DrawnColumn, first: Pick, others: (Pick?, Pick?, Pick?) }

fn Occurring.reasons(self) -> List<Reason> {
  [@first, @others.0 else @first, @others.1 else @first, @others.2 else @first].map(
    pick => reasons[pick]
  )
}

test "new codes follow the rules for sharing, and never cause a loss" (drawn: List<Occurring>) {
  expect_new_codes(drawn, Map())
}

test "new codes follow the rules for sharing when some numbers are named" (
  drawn: List<Occurring>,
  named: List<(Pick, Near)>,
) {
  expect_new_codes(drawn, named_codes(named))
}

type Digit = Int where 0 <= it <= 9

// A column whose codes are single digits, where other drawn ones seldom come down to 0.
data Tight {
  low: Step,
  high: Step,
  code: (Digit, Pick)?,
  first: Pick,
  others: (Pick?, Pick?, Pick?),
}

fn digit(number: Digit) -> Near {
  if number <= 4 { :above_zero(number) } else { :below_nine(9 - number) }
}

fn Tight.occurring(self) -> Occurring {
  column = DrawnColumn {
    source_holds_numbers: true,
    values: :between(:above_zero(@low), :below_nine(@high)),
    width: 1,
    new_codes: none,
    codes: (@code.map(((number, pick)) => DrawnCode.single(digit(number), pick)), none),
    merge: none,
  }

  Occurring { column, first: @first, others: @others }
}

test "new codes follow the rules for sharing when columns have only a few digits to spare" (
  drawn: List<Tight>,
  named: (Pick, Digit)?,
) {
  expect_new_codes(
    drawn.map(tight => tight.occurring()),
    if named is some((pick, number)) { named_codes([(pick, digit(number))]) } else { Map() },
  )
}

fn expect_new_codes(drawn: [Occurring], named: NamedCodes) {
  var columns = List<Modeled>(), rows = List.filled(4, List<Token>())
  for occurring in drawn.first_items(8) {
    var modeled = occurring.column.modeled("column {columns.size}")
    if modeled.loss(reasons.filter(reason => occurring.reasons().has(reason))) is some(loss) {
      modeled.column.merges = loss.remedy else continue
    }

    columns.push(modeled)
    for index, reason in occurring.reasons() { rows[index].push(Token { bare: "{reason}" }) }
  }

  survey = Table.new(columns.map(modeled => modeled.column), named)
  exported = survey.export(rows.map(row => row.map(token => token.text())))
  expect_cells(columns, rows, exported)

  targets = expect_sharing(columns, named, exported)
  expect_conventions(targets, exported)
  expect_warnings(columns, targets, named, exported)
}

type Copies = Int where 1 <= it <= 3

test "a column gets the codes that it would alone, by itself or beside its copies" (
  drawn: Occurring,
  copies: Copies,
) {
  column = Column { ..drawn.column.modeled("").column, merges: Map() }
  cells = column.source.read_all(drawn.reasons().map(reason => "{reason}"))
  plan = Plan.new(column.target, missing.reasons_in(cells)) catch _ { return }

  survey = Table.new(List.filled_by(copies, index => Column { ..column, name: "copy {index}" }))
  exported = survey.export(drawn.reasons().map(reason => List.filled(copies, "{reason}")))
  expect exported.rows == plan.write_all(cells).map(code => List.filled(copies, code))
}
