import ./farm { Farm }
import ./grid
import ./layout { fits, to_text }
import ./numbers { Numbers }
import ./plain as model { are_within_a_tenth, figures, squeezed }
import ./record { record_of }
import ./sample
import ./season { day_count }
import ./survey { Cover }
import ./tries { Weights }

test "the comparison has the season's own fence, hay and shortfall" {
  var farm = sample.smallholding()
  farm.set_numbers(Numbers { goats: 99, bale_limit: 7, days_between_moves: 9 })
  farm.swing_gate(15, :east)
  farm.run_days(day_count)
  short = Text(record_of(farm)[1].words().list().last_items(2)[0])
  shown = figures(short, "#") else panic("the record has no shortfall")
  expect are_within_a_tenth(shown, [farm.season.diary.sum(day => day.shortfall)])

  row = squeezed(to_text(lines([Try.of(farm)])).lines()[2])
  expect short != "0.0" and row.starts_with("1 99 9d 1 1,260 7 {short} ")
}

// The setting of the most days, and then of the latest day.
fn plain_usual(days: [Size]) -> Int {
  var tallies = Map<Int, (Int, Int)>()
  for day, setting in days {
    tallies[setting] = ((tallies.get(setting) else (0, 0)).0 + 1, day)
  }

  (tallies.entry_list().max_by(entry => entry.value) else panic("no day was run")).key
}

// Each action is followed by that many fifths of a season, so that there are often ties.
type Stretches = List<(model.Action, Fifths)> where it.size <= 8
type Fifths = Int where 0 <= it <= 2

test "the comparison agrees with a day-by-day account of her settings, whatever she does" (
  stretches: Stretches,
) {
  var farm = sample.smallholding(), days = List<Setup>()
  for (action, fifths) in stretches {
    _ = model.act(edit farm, action)
    if not farm.season.is_over() { farm.run_days(fifths * day_count / 5) }
    days.grow_to(farm.season.diary.size, plain_settings(farm))
  }

  if not farm.season.is_over() { farm.run_days(day_count) }
  days.grow_to(day_count, plain_settings(farm))

  goats = plain_usual(days.map(day => day.goats))
  moves = plain_usual(days.map(day => day.days_between_moves))
  feed = plain_usual(days.map(day => day.days_of_feed))
  rest = plain_usual(days.map(day => day.days_of_rest))
  open = plain_usual(days.map(day => day.open_gates))
  star = if days.all(day => day == days[0]) { "" } else { "*" }
  routine: Text = match (moves, feed) {
    (0, 0) => "by hand"
    (0, _) => "by feed"
    else => "{moves}d"
  }

  rows = lines([Try.of(farm)]).map(row => squeezed(to_text([row])))
  expect rows.any(row => row.starts_with("1{star} {goats} {routine} {open} "))
  expect rows[2].ends_with(
    model.percents(farm.season.patches).map(percent => " {percent}%").join("")
  )
  expect rows.any(row => row.starts_with("* ")) == (star == "*")

  is_unused = days.all(day => day.days_of_feed == 0 and day.days_of_rest == 0)
  var parts = plain_weights(farm.season.barn.bales)
  if not is_unused { parts.insert(0, "feed number {feed}, rest number {rest}") }
  second_lines = rows[3..].filter(row => not row.is_empty() and not row.starts_with("* "))
  expect if parts.is_empty() {
    second_lines.is_empty()
  } else {
    second_lines.size == 1 and rows[3] == parts.join(", ")
  }
}

fn plain_weights(bales: [barn.BaleWeight]) -> List<Text> {
  if bales.all(bale => bale == 50) { return [] }
  if bales.all(bale => bale == bales[0]) { return ["bales of {bales[0]} lb"] }
  in_order = bales.sorted()
  ["bales of {in_order[0]}-{in_order[bales.size - 1]} lb", "{bales.sum().with_commas()} lb in all"]
}

// Counts each gate from both of its squares.
fn plain_settings(farm: Farm) -> Setup {
  var sides = 0
  for square in 0..grid.square_count {
    sides += grid.Side.all.count(side => farm.land.barrier(square, side) == :open_gate)
  }

  Setup {
    goats: farm.numbers.goats,
    days_between_moves: farm.numbers.days_between_moves,
    days_of_feed: farm.numbers.days_of_feed,
    days_of_rest: farm.numbers.days_of_rest,
    open_gates: sides / 2,
  }
}

test "the comparison fits the screen, whatever numbers she enters" (numbers: Numbers) {
  var farm = sample.smallholding()
  farm.set_numbers(Numbers { ..numbers, goats: each(numbers.goats, 999) })
  farm.run_days(day_count)
  expect fits(lines([Try.of(farm)]))
}

test "a row fits with the largest of every figure, after ten thousand tries" {
  past_try = Try {
    usual: Setup {
      goats: 999,
      days_between_moves: each(0, 999),
      days_of_feed: each(0, 999),
      days_of_rest: 999,
      open_gates: 172,
    },
    has_varied: true,
    has_used_feed_or_rest: true,
    fence: 172 * 999,
    bales: 999,
    weights: Weights { lightest: 998, heaviest: 999, total: 998_000 },
    shortfall: 20_958_021,
    cover: Cover { grounds: each([1, 0, 0, 0], [0, 0, 0, 1]) },
  }

  rows = lines(List.filled(10_000, past_try))
  last = squeezed(to_text([rows[20_000]]))
  expect fits(rows)
  expect last.starts_with("10000* 999 ") and last.contains(" 172 171,828 999 20,958,021.0 ")
  expect to_text([rows[20_001]]).ends_with(" 999, bales of 998-999 lb, 998,000 lb in all")
}
