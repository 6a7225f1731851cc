fn span(low: Whole, high: Whole) -> Span { Span { low, high } }

test "the shortest series of nines above the valid range comes first" {
  expect choose(span(-999, 9999), [span(1, 5)], [], 3) == [9, 8, 7]
  expect choose(span(-999, 9999), [span(18, 96)], [], 3) == [99, 98, 97]
  expect choose(span(-999, 9999), [span(18, 97)], [], 3) == [999, 998, 997]
  expect choose(span(-999, 9999), [span(0, 120)], [span(998, 998)], 2) == [999, 997]
}

test "a negative series is chosen if none above the valid range is long enough" {
  expect choose(span(-9, 99), [span(0, 97)], [], 3) == [-9, -8, -7]
  expect choose(span(-99, 999), [span(-40, 999)], [], 2) == [-99, -98]
  expect choose(span(-99, 999), [span(-20, -20), span(0, 999)], [], 2) == [-99, -98]
}

test "a tight field gives up every number that it has" {
  expect choose(span(0, 9), [span(1, 3), span(5, 8)], [], 5) == [9, 4, 0]
  expect choose(span(0, 9), [span(0, 9)], [], 1) == []
}

type Small = Int where -12 <= it <= 12
type Count = Int where 0 <= it <= 26

test "codes run out only when every number is taken" (
  low: Small,
  high: Small,
  valid: List<(Small, Small)>,
  reserved: List<Small>,
  count: Count,
) {
  var free = List<Int>()
  for number in low..=high {
    if not reserved.has(number) and not valid.any(((a, b)) => a <= number <= b) {
      free.push(number)
    }
  }

  chosen =
    choose(span(low, high), valid.map(((a, b)) => span(a, b)), reserved.map(n => span(n, n)), count)
  expect Set.of(chosen).size == chosen.size == min(count, free.size)
  expect chosen.all(number => free.has(number))
}

type Wide = Int where -120 <= it <= 120

data DrawnSpace { room: (Wide, Wide), valid: List<(Small, Small)>, reserved: List<Wide> }

fn DrawnSpace.space(self) -> Space {
  Space {
    room: span(-@room.0.abs(), @room.1.abs()),
    valid: Frozen.of(@valid.map(((a, b)) => span(a, b))),
    reserved: @reserved.map(n => span(n, n)),
  }
}

test "a common space has just the numbers that every space has" (drawn: List<DrawnSpace>) {
  spaces = drawn.map(one => one.space())
  common = Space.common(spaces)
  for number in -121..=121 {
    expect common.has(number) == spaces.all(space => space.has(number))
  }
}

test "a common space prefers the numbers that it would with every valid span" (
  drawn: List<DrawnSpace>,
  count: Count,
) {
  spaces = drawn.map(one => one.space())
  common = Space.common(spaces)
  whole = Space { ..common, valid: Frozen.of(spaces.flat_map(space => copy space.valid[..])) }
  expect common.choose(count) == whole.choose(count)
}

test "the best of some numbers is the one that would be chosen if no others were free" (
  drawn: DrawnSpace,
  numbers: List<Wide>,
) {
  others = List.filled_by(241, index => index - 120).filter(n => not numbers.any(mine => mine == n))
  space = drawn.space()
  first = space.without(others.map(n => span(n, n))).choose(1).first()

  // A declared 0 comes before a positive number that isn't above the range.
  zero = each(Zero.all)
  yields_to_zero = zero is :declared
    and numbers.has(0)
    and space.has(0)
    and first is some(number)
    and number > 0
    and space.valid.any(valid => number <= valid.high)
  expect space.best_of(numbers.map(n => CodeNumber(n)), zero).map(n => Int(n))
    == if yields_to_zero { some(0) } else { first }
}

// The free numbers in the order that they're preferred, by trying every one.
fn model_choice(space: Space, count: Count) -> List<Int> {
  free = List.filled_by(241, index => index - 120).filter(number => space.has(number))
  above = free.filter(number => number > 0 and space.valid.all(valid => number > valid.high))
  below = free.filter(number => number < 0 and space.valid.all(valid => number < valid.low))
  for numbers in [above.reversed(), below] {
    for digits in 1..=3 {
      series = numbers.filter(number => "{number.abs()}".size == digits)
      if series.size >= count { return series[..count] }
    }
  }

  var order = above.reversed() + free.filter(number => number < 0)
  for (low, high) in [(1, 9), (10, 99), (100, 999), (0, 0)] {
    order += free.filter(number => low <= number <= high and not above.has(number)).reversed()
  }

  order.first_items(count)
}

test "numbers are chosen in the model's order, with 0 last" (
  drawn: DrawnSpace,
  valid: (Wide, Wide),
  count: Count,
) {
  var space = drawn.space()
  space.valid.edit_value(spans => spans.push(span(min(valid.0, valid.1), max(valid.0, valid.1))))
  if each(false, true) { space.room.low = 0 }
  expect space.choose(count) == model_choice(space, count)
}
