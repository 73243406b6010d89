// A try is a season that was run to its end. This is what's kept of one, to compare routines by.
import ./barn { BaleWeight }
import ./farm { Farm }
import ./land { Land }
import ./numbers { Numbers }
import ./season { day_count }
import ./survey { Cover, is_cover_of }
import ./tally { Feed }
import ./words { Pounds }

pub data Try {
  usual: Setup,
  has_varied: Bool,
  // On any day, even if both of the usual numbers are 0.
  has_used_feed_or_rest: Bool,
  fence: Size,
  bales: Size,
  weights: Weights?,
  shortfall: Pounds,
  cover: Cover,
}

pub fn Try.of(farm: Farm) -> Try {
  require farm.season.is_over()
  claim is_usual(result.usual, farm.setups)
  claim result.has_varied == any setup in farm.setups { setup != farm.setups[0] }
  claim result.has_used_feed_or_rest
    == any setup in farm.setups { setup.days_of_feed != 0 or setup.days_of_rest != 0 }

  // A try without a star had just what's shown, on every day.
  claim result.has_varied or every day in 0..day_count { farm.setups[day] == result.usual }

  claim result.bales == farm.season.barn.bales.size and result.fence == farm.most_fence
  claim are_weights_of(result.weights, farm.season.barn.bales)
  claim is_cover_of(result.cover, farm.season.patches)

  // A try's shortfall reads the same here as in its record, where `Feed.of` claims that it's
  // rounded well.
  claim result.shortfall == Feed.of(farm.season).ration.shortfall

  usual = Setup.usual(farm.setups)
  Try {
    usual,
    has_varied: farm.setups.any(setup => setup != usual),
    has_used_feed_or_rest: farm.setups.any(setup => setup.days_of_feed + setup.days_of_rest > 0),
    fence: farm.most_fence,
    bales: farm.season.barn.bales.size,
    weights: Weights.of(farm.season.barn.bales),
    shortfall: Feed.of(farm.season).ration.shortfall,
    cover: Cover.of(farm.season.patches),
  }
}

// The settings that a try is known by. The farm notes them as each day is run.
pub data Setup {
  goats: Size,
  days_between_moves: Size,
  days_of_feed: Size,
  days_of_rest: Size,
  open_gates: Size,
}

pub fn Setup.of(land: Land, numbers: Numbers) -> Setup {
  claim result.goats == numbers.goats and result.days_between_moves == numbers.days_between_moves
  claim result.days_of_feed == numbers.days_of_feed and result.days_of_rest == numbers.days_of_rest

  Setup {
    goats: numbers.goats,
    days_between_moves: numbers.days_between_moves,
    days_of_feed: numbers.days_of_feed,
    days_of_rest: numbers.days_of_rest,
    open_gates: land.gates().count(((square, side)) => land.barrier(square, side) == :open_gate),
  }
}

spec fn days_with(days: [Size], setting: Size) -> Int { days.count(day => day == setting) }

// No setting was in force on more days, and any that came after it was in force on fewer.
spec fn is_commonest(setting: Size, days: [Size]) -> Bool {
  every other in days { days_with(days, other) <= days_with(days, setting) }
    and any last in 0..days.size {
      days[last] == setting and every later in last + 1..days.size {
        days_with(days, days[later]) < days_with(days, setting)
      }
    }
}

spec fn is_usual(setup: Setup, days: [Setup]) -> Bool {
  is_commonest(setup.goats, days.map(day => day.goats))
    and is_commonest(setup.days_between_moves, days.map(day => day.days_between_moves))
    and is_commonest(setup.days_of_feed, days.map(day => day.days_of_feed))
    and is_commonest(setup.days_of_rest, days.map(day => day.days_of_rest))
    and is_commonest(setup.open_gates, days.map(day => day.open_gates))
}

// Each setting is taken separately, so there may be no day that had them all.
fn Setup.usual(days: [Setup]) -> Setup {
  require not days.is_empty()
  claim is_usual(result, days)

  Setup {
    goats: commonest(days.map(day => day.goats)),
    days_between_moves: commonest(days.map(day => day.days_between_moves)),
    days_of_feed: commonest(days.map(day => day.days_of_feed)),
    days_of_rest: commonest(days.map(day => day.days_of_rest)),
    open_gates: commonest(days.map(day => day.open_gates)),
  }
}

fn commonest(days: [Size]) -> Size {
  require not days.is_empty()
  claim is_commonest(result, days)

  var best: Size = 0, most: Size = 0
  for at, setting in days {
    // `best` is the latest day so far whose setting has the most days.
    invariant if at == 0 { most == 0 } else { best < at and most == days_with(days, days[best]) }
    invariant every later in best + 1..at { days_with(days, days[later]) < most }

    count = days.count(day => day == setting)
    if count >= most { (best, most) = (at, count) }
  }

  days[best]
}

test "the days needn't be in a row, and a tie goes to the tied setting that came last" {
  expect commonest([1, 1, 2, 2, 2, 1, 1, 3]) == 1
  expect commonest([1, 2, 2, 1, 3]) == 1
  expect commonest([1, 1, 2, 2, 3]) == 2
}

// Of a season's bales, in pounds.
pub data Weights { lightest: BaleWeight, heaviest: BaleWeight, total: Size }

// Returns none if no bale was bought.
pub fn Weights.of(bales: [BaleWeight]) -> Weights? {
  claim are_weights_of(result, bales)

  Weights { lightest: try bales.min(), heaviest: try bales.max(), total: bales.sum() }
}

spec fn are_weights_of(found: Weights?, bales: [BaleWeight]) -> Bool {
  weights = found else return bales.is_empty()
  bales.has(weights.lightest)
    and bales.has(weights.heaviest)
    and every bale in bales { weights.lightest <= bale <= weights.heaviest }
    and weights.total == bales.sum()
}

pub fn Weights.range(self) -> Text {
  if @lightest == @heaviest { "{@lightest} lb" } else { "{@lightest}-{@heaviest} lb" }
}
