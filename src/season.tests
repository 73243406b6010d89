import ./grid { Side }
import ./land { Barrier, Ground }

// Square 0 is a pen, with a gate to the rest of the land.
fn with_pen(gate: Barrier) -> Land {
  var land = Land.new()
  land.build(0, :east, gate)
  land.build(0, :south, :fence)
  land
}

test "penned goats eat what's there, then hay, and then go short" {
  (land, numbers) = (with_pen(:closed_gate), Numbers { goats: 15, bale_limit: 1 })
  var season = Season.new(land, numbers, 0)
  season.run_day(land, numbers)
  meal = Meal { bites: [11_505, 5229, 3137], grazed: [0], last_bite: 0 }
  expect season.diary == [Day { appetite: 75_000, meal, hay: 50_000, shortfall: 5129 }]
}

test "a rest count climbs behind a closed gate, and restarts when the goats get in" {
  numbers = Numbers { goats: 999 }
  var season = Season.new(with_pen(:closed_gate), numbers, 1), counts = List<Int>()
  for gate in [Barrier.closed_gate, :closed_gate, :open_gate, :closed_gate] {
    season.run_day(with_pen(gate), numbers)
    counts.push(rest_count(season.diary, [0]))
  }

  expect counts == [1, 2, 0, 1]
}

test "the herd can be led through a closed gate, but not over a fence" {
  var season = Season.new(Land.new(), Numbers {}, 0)
  expect not season.lead_herd(with_pen(:fence), 50) and season.herd == 0
  expect season.lead_herd(with_pen(:closed_gate), 50) and season.herd == 50
}

test "the largest and smallest numbers last a whole season" {
  habit = plants.Habit { growth: each(0, 999), recovery: each(1, 999) }
  herd = each(1, 999)
  numbers = Numbers {
    goats: herd,
    tenths_per_goat: herd,
    habits: [habit; 3],
    square_side: each(10, 999),
  }

  var season = Season.new(Land.new(), numbers, 0)
  while not season.is_over() { season.run_day(Land.new(), numbers) }
  expect season.diary.sum(day => day.appetite) == herd * herd * 100 * 210
}

// SPEC.md's rule for a day's feed, worked out from the morning's totals. It returns the bites of
// bramble, clover, grass and hay, and then the shortfall.
fn plain_ration(season: Season, reachable: [Square], numbers: Numbers) -> List<Int> {
  var supplies = List<Int>(), ration = List<Int>()
  for plant in [Plant.bramble, :clover, :grass] {
    supplies.push(reachable.sum(square => season.patches[square].stand(plant).bites()))
  }

  supplies.push(numbers.bale_limit * numbers.bale_weight * 1000 - season.diary.sum(day => day.hay))

  var hunger = numbers.goats * numbers.tenths_per_goat * 100
  for supply in supplies {
    ration.push(min(supply, hunger))
    hunger -= min(supply, hunger)
  }

  ration + [hunger]
}

test "each day's feed matches a plain model, as fences move" (
  numbers: Numbers,
  painted: List<(Square, Ground)>,
  changes: List<(Square, Side, Barrier)>,
  herd: Square,
) {
  var land = Land.new()
  for (square, ground) in painted { land.ground[square] = ground }
  var season = Season.new(land, numbers, herd)
  for (square, side, barrier) in changes.first_items(day_count) {
    if land.across(square, side) is not none { land.build_run(square, side, barrier) }
    expected = plain_ration(season, reach.walk(land, :as_set, season.herd), numbers)
    season.run_day(land, numbers)
    day = season.diary[season.diary.size - 1]
    [grass, clover, bramble] = day.meal.bites
    expect expected == [bramble, clover, grass, day.hay, day.shortfall]
  }
}

// NOTES.md's order of squares: by the length of the way there, and then by the way's steps.
fn nearest_first(land: Land, start: Square) -> List<Square> {
  var ways = Map<Square, List<Int>>(), is_settled = false
  ways[start] = []
  while not is_settled {
    is_settled = true
    for from in ways.keys().sorted() {
      for rank, side in [Side.north, :east, :south, :west] {
        if land.barrier(from, side) is :fence | :closed_gate { continue }
        to = grid.neighbor(from, side) else panic("the boundary is fenced")
        way = (ways.get(from) else panic("it's a key")) + [rank]
        if ways.get(to) is some(best) and (best.size, best) <= (way.size, way) { continue }
        ways[to] = way
        is_settled = false
      }
    }
  }

  ways.entry_list().sorted_by(entry => (entry.value.size, entry.value)).map(entry => entry.key)
}

// Follows the herd from stand to stand through the coming day.
fn plain_bed(season: Season, land: Land, numbers: Numbers) -> Square {
  squares = nearest_first(land, season.herd)
  var bed = season.herd, hunger = numbers.goats * numbers.tenths_per_goat * 100
  for plant in [Plant.bramble, :clover, :grass] {
    for square in squares {
      on_offer = season.patches[square].stand(plant).bites()
      if hunger > 0 and on_offer > 0 { bed = square }
      hunger -= on_offer
    }
  }

  bed
}

test "the herd sleeps where a plain model takes its last bite, as fences move" (
  numbers: Numbers,
  painted: List<(Square, Ground)>,
  changes: List<(Square, Side, Barrier)>,
  herd: Square,
) {
  var land = Land.new()
  for (square, ground) in painted { land.ground[square] = ground }
  var season = Season.new(land, numbers, herd)
  for (square, side, barrier) in changes.first_items(day_count) {
    if land.across(square, side) is not none { land.build_run(square, side, barrier) }
    expected = plain_bed(season, land, numbers)
    season.run_day(land, numbers)
    expect season.herd == expected
  }
}

test "a bite on any day of recovery costs ground, and one on the day after doesn't" {
  (land, numbers) = (with_pen(:closed_gate), Numbers { goats: 1, tenths_per_goat: 1 })
  var season = Season.new(land, numbers, 0)
  season.run_day(land, numbers)

  season.herd = 95
  days_between = each(1, 25, 49, 50)
  for _ in 1..days_between { season.run_day(land, numbers) }

  season.herd = 0
  before = season.patches[0].stand(:bramble).ground
  season.run_day(land, numbers)
  expect (season.patches[0].stand(:bramble).ground < before) == (days_between < 50)
}

test "each spell of five weeks allows its share of the growth" {
  var land = with_pen(:closed_gate), gains = List<Int>()
  numbers = Numbers { habits: [plants.Habit { growth: 1, recovery: 1 }; 3] }
  var season = Season.new(land, numbers, 0)
  while not season.is_over() {
    before = season.patches[95].stand(:grass).leaf
    season.run_day(land, numbers)
    grass = season.patches[95].stand(:grass)
    at_full_rate = grass.ground * plants.leaf_per_pound / plants.acre
    gains.push((100 * (grass.leaf - before)).ceil_div(at_full_rate))
  }

  expect gains == [80, 100, 85, 55, 70, 40].flat_map(percent => List.filled(35, percent))
}
