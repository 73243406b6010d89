import ./barn
import ./layout { fits, to_text }
import ./numbers { Numbers }
import ./plain as model { Actions, Few, are_within_a_tenth, figures, squeezed, squeezed_lines }
import ./sample

// Returns the record's lines, with single spaces between words.
pub fn record_of(farm: Farm) -> List<Text> { squeezed_lines(to_text(lines(farm))) }

test "a rotation's rest days are counted for each paddock" {
  var farm = sample.smallholding()
  farm.set_numbers(Numbers { goats: 6, days_between_moves: 5 })
  farm.run_days(day_count)
  record = record_of(farm)

  // Six paddocks get seven visits each, of five days.
  expect record.count(line => line.contains(" 35 175 25 ")) == 6
  expect record.has("Appetite 6,300.0 lb = 6,300.0 forage + 0.0 hay + 0.0 short")
  expect record.any(line => line.starts_with("B 2 3 · · · 5 · "))
  expect record.count(line => line.starts_with("day ") and line.ends_with("%")) == 7
  expect record.has("Routine 41 moves, and 0 days of waiting")
}

test "the record counts hay, shortfall, and fence that has since come down" {
  var farm = sample.smallholding()
  farm.set_numbers(Numbers { goats: 15, bale_limit: 1 })
  for side in grid.Side.all { farm.cycle_barrier(farm.season.herd, side) }
  farm.run_days(1)
  farm.toggle_run(15, :east)
  expect record_of(farm)[..5] == [
    "Record of 1 of the season's 210 days",
    "Appetite 75.0 lb = 19.9 forage + 50.0 hay + 5.1 short",
    "Forage 11.5 grass + 5.2 clover + 3.2 bramble",
    "Hay bought 1 bale of 50 lb, with 0.0 lb left in the barn",
    "Fence 1,440 ft of cross fence at most, inside 1,980 ft of boundary",
  ]
}

// Runs a day at each weight, with the goats penned on one square.
fn penned_with(weights: [barn.BaleWeight], numbers: Numbers = Numbers {}) -> Farm {
  var farm = sample.smallholding()
  for side in grid.Side.all { farm.cycle_barrier(farm.season.herd, side) }
  for bale_weight in weights {
    farm.set_numbers(Numbers { ..numbers, bale_weight })
    farm.run_days(1)
  }

  farm
}

test "the record has the weight of the bales that were bought, and not one entered since" {
  expect record_of(penned_with([800, 40]))[3].starts_with("Hay bought 1 bale of 800 lb, with ")
  expect record_of(penned_with([800, 40], Numbers { bale_limit: 0 }))[3]
    == "Hay bought 0 bales of 40 lb, with 0.0 lb left in the barn"
}

test "bales of several weights are counted at each, and add up to the hay eaten and left" {
  record = record_of(penned_with([45, 10, 45, 800]))
  expect record[1] == "Appetite 240.0 lb = 19.9 forage + 220.1 hay + 0.0 short"
  expect record[3..5] == [
    "Hay bought 10 bales of 10-800 lb, with 774.9 lb left in the barn",
    "6 of 10 lb, 3 of 45 lb, 1 of 800 lb",
  ]
}

test "the record fits the screen with a new weight on every day" {
  weights = List.filled_by(day_count, day => barn.BaleWeight(100 + day))
  farm = penned_with(weights, Numbers { goats: 160, bale_limit: 999 })
  record = to_text(lines(farm))
  expect fits(lines(farm)) and weights.all(weight => record.contains(" of {weight} lb"))
}

// Counts each side from both of its squares.
fn plain_fence(farm: Farm) -> Int {
  var sides = 0
  for square in 0..grid.square_count {
    sides += grid.Side.all.count(side => {
      farm.land.across(square, side) is not none and farm.land.barrier(square, side) != :clear
    })
  }

  sides / 2 * 45
}

// A paddock's row of the table, from whether it was grazed on each day.
fn plain_row(grazed: [Bool], spring: [plants.Patch], now: [plants.Patch]) -> Text {
  longest = grazed.split_where(was => was).map(days => days.size).max() else 0
  var row = "{acres(now.size * 45 * 45 * 144)} {grazed.count(was => was)} {grazed.count(was => not was)} {longest}"
  for index, percent in model.percents(spring) {
    row += " {percent} →" + "{model.percents(now)[index]}".pad_start(3)
  }

  squeezed(row)
}

fn plain_weeks(days: [Bool]) -> Text {
  days.chunks(7).map(week => "{week.count(was => was)}".replace("0", "·")).join(" ")
}

test "the record's text agrees with a day-by-day account, whatever she does" (
  days_between_moves: Few,
  actions: Actions,
) {
  var farm = sample.smallholding(), most_fence = 0, bales = List<Int>()
  farm.set_numbers(Numbers { goats: 40, bale_limit: 3, days_between_moves })
  spring = copy farm.season.patches
  for action in [model.Action.run_days(0)] + actions {
    _ = model.act(edit farm, action)
    farm.run_days(1)
    most_fence = max(most_fence, plain_fence(farm))
    while bales.sum() * 1000 < farm.season.diary.sum(day => day.hay) {
      bales.push(farm.numbers.bale_weight)
    }
  }

  diary = farm.season.diary
  var record = record_of(farm)
  (hay, short) = (diary.sum(day => day.hay), diary.sum(day => day.shortfall))
  eaten = Plant.all.map(plant => diary.sum(day => day.meal.bites[Int(plant)]))
  expect record[0] == "Record of {diary.size} of the season's 210 days"

  feed = figures(record[1], "Appetite # lb = # forage + # hay + # short") else panic("no appetite")
  expect are_within_a_tenth(feed, [eaten.sum() + hay + short, eaten.sum(), hay, short])
  expect feed[0] == eaten.sum() + hay + short and feed[1..].sum() == feed[0]

  forage = figures(record[2], "Forage # grass + # clover + # bramble") else panic("no forage")
  expect are_within_a_tenth(forage, eaten) and forage.sum() == feed[1]

  weights = Set.of(bales).keys().sorted()
  weight = match weights[..] {
    [] => "{farm.numbers.bale_weight}"
    [only] => "{only}"
    else => "{weights[0]}-{weights[weights.size - 1]}"
  }

  count = bales.size.with_noun("bale", "bales")
  bought = "Hay bought {count} of {weight} lb, with # lb left in the barn"
  left = figures(record[3], bought) else panic("no hay")
  expect are_within_a_tenth(left, [bales.sum() * 1000 - hay])
    and feed[2] + left[0] == bales.sum() * 1000

  // Only a season with several weights has these lines, so they're taken out once they're read.
  if weights.size > 1 {
    for few in weights.chunks(4) {
      expect record.remove(4)
        == few.map(lb => "{bales.count(it => it == lb)} of {lb} lb").join(", ")
    }
  }

  expect record[4]
    == "Fence {most_fence.with_commas()} ft of cross fence at most, inside 1,980 ft of boundary"

  for index, squares in model.paddocks(farm.land).first_items(26) {
    letter = Char(u8(Int('A') + index))
    grazed = diary.map(day => squares.any(square => day.meal.grazed.has(square)))
    now = squares.map(square => farm.season.patches[square])
    expect record[9 + index]
      == "{letter} {plain_row(grazed, squares.map(square => spring[square]), now)}"
    expect record.has("{letter} {plain_weeks(grazed)}")
  }

  expect record.has("hay {plain_weeks(diary.map(day => day.hay > 0))}")
  expect record.has("short {plain_weeks(diary.map(day => day.shortfall > 0))}")
  expect is_charted(record, 0, spring) and is_charted(record, diary.size, farm.season.patches)

  moves = plain_moves(farm)
  waits = farm.mornings.count(morning => morning == :waited).with_noun("day", "days")
  expect record[5] == "Routine {moves.size.with_noun("move", "moves")}, and {waits} of waiting"
  expect record.last_items(moves.size) == moves
  expect record.count(line => line.contains(", for ")) == moves.size
}

fn plain_moves(farm: Farm) -> List<Text> {
  var moves = List<Text>()
  paddocks = model.paddocks(farm.land)
  for at, morning in farm.mornings {
    :moved(to, reason) = morning else continue
    index = paddocks.find_where(squares => squares.has(to)) else panic("it's off the land")
    name = "{Char(u8(Int('A') + index % 26))}" + if index < 26 { "" } else { "{index / 26 + 1}" }
    moves.push("day {at + 1} to {name}, for {if reason == :feed { "feed" } else { "days" }}")
  }

  moves
}

fn is_charted(record: [Text], day: Int, patches: [plants.Patch]) -> Bool {
  percents = model.percents(patches).map(percent => "{percent}%").join(" ")
  record.any(line => line.starts_with("day {day} ") and line.ends_with(" {percents}"))
}

test "the chart keeps the cover as it was every five weeks" {
  var farm = sample.smallholding()
  farm.run_days(35)
  earlier = copy farm.season.patches
  farm.run_days(40)
  expect is_charted(record_of(farm), 35, earlier)
}
