// The settings that a try is known by in the comparison.
import ./land { Land }
import ./numbers { Numbers }

pub data Setup {
  goats: Size,
  days_between_moves: Size,
  days_of_feed: Size,
  days_of_rest: Size,
  open_gates: Size,
}

pub fn Setup.of(land: Land, numbers: Numbers) -> Setup {
  claim result.goats == numbers.goats and result.days_between_moves == numbers.days_between_moves
  claim result.days_of_feed == numbers.days_of_feed and result.days_of_rest == numbers.days_of_rest

  Setup {
    goats: numbers.goats,
    days_between_moves: numbers.days_between_moves,
    days_of_feed: numbers.days_of_feed,
    days_of_rest: numbers.days_of_rest,
    open_gates: land.gates().count(((square, side)) => land.barrier(square, side) == :open_gate),
  }
}

spec fn days_with(days: [Size], setting: Size) -> Int { days.count(day => day == setting) }

// No setting was in force on more days, and any that came after it was in force on fewer.
spec fn is_commonest(setting: Size, days: [Size]) -> Bool {
  every other in days { days_with(days, other) <= days_with(days, setting) }
    and any last in 0..days.size {
      days[last] == setting and every later in last + 1..days.size {
        days_with(days, days[later]) < days_with(days, setting)
      }
    }
}

pub spec fn is_usual(setup: Setup, days: [Setup]) -> Bool {
  is_commonest(setup.goats, days.map(day => day.goats))
    and is_commonest(setup.days_between_moves, days.map(day => day.days_between_moves))
    and is_commonest(setup.days_of_feed, days.map(day => day.days_of_feed))
    and is_commonest(setup.days_of_rest, days.map(day => day.days_of_rest))
    and is_commonest(setup.open_gates, days.map(day => day.open_gates))
}

// Each setting is taken separately, so there may be no day that had them all.
pub fn Setup.usual(days: [Setup]) -> Setup {
  require not days.is_empty()
  claim is_usual(result, days)

  Setup {
    goats: commonest(days.map(day => day.goats)),
    days_between_moves: commonest(days.map(day => day.days_between_moves)),
    days_of_feed: commonest(days.map(day => day.days_of_feed)),
    days_of_rest: commonest(days.map(day => day.days_of_rest)),
    open_gates: commonest(days.map(day => day.open_gates)),
  }
}

fn commonest(days: [Size]) -> Size {
  require not days.is_empty()
  claim is_commonest(result, days)

  var best: Size = 0, most: Size = 0
  for at, setting in days {
    // `best` is the latest day so far whose setting has the most days.
    invariant if at == 0 { most == 0 } else { best < at and most == days_with(days, days[best]) }
    invariant every later in best + 1..at { days_with(days, days[later]) < most }

    count = days.count(day => day == setting)
    if count >= most { (best, most) = (at, count) }
  }

  days[best]
}

test "the days needn't be in a row, and a tie goes to the tied setting that came last" {
  expect commonest([1, 1, 2, 2, 2, 1, 1, 3]) == 1
  expect commonest([1, 2, 2, 1, 3]) == 1
  expect commonest([1, 1, 2, 2, 3]) == 2
}
