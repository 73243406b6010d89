import ./farm { Farm, moved_every, open_every_gate, rest_counts }
import ./grid { Side }
import ./plain { Actions, Routine, with_routine }
import ./sample

test "the routine visits each paddock in turn, and comes round again" {
  var farm = moved_every(2)
  farm.run_days(12)
  expect rest_counts(farm) == [10, 8, 6, 4, 2, 0]
  farm.run_days(1)
  expect rest_counts(farm) == [0, 9, 7, 5, 3, 1]
}

test "the routine skips a paddock that has no gate" {
  var farm = moved_every(1)
  for square in [15, 19] {
    for _ in 0..2 { farm.cycle_barrier(square, :east) }
  }

  farm.run_days(2)
  expect rest_counts(farm) == [1, 2, 0, 2, 2, 2]
}

test "paddocks that an open gate joins are one stop" {
  var farm = sample.smallholding()
  farm.set_numbers(Numbers { goats: 1, days_between_moves: 1 })
  farm.swing_gate(19, :east)
  farm.run_days(3)
  expect rest_counts(farm) == [2, 1, 3, 0, 3, 3]
}

test "a move by hand restarts the routine's count, and one that's refused doesn't" {
  var farm = moved_every(3)
  farm.run_days(2)
  farm.move_herd(26)
  farm.run_days(2)
  expect farm.move_herd(0) fails :not_your_land
  farm.run_days(2)
  expect rest_counts(farm) == [1, 0, 6, 6, 6, 6]
}

test "a routine that has nowhere else to go leaves the herd where it slept" {
  var farm =
    Farm.new(Land.new(), Numbers { goats: 1, tenths_per_goat: 1, days_between_moves: 1 }, 50)
  farm.run_days(2)
  expect farm.season.diary.map(day => day.meal.last_bite) == [50, 50]
}

// A plain routine. Each stop is known by its first square. It tries those that gates lead to in
// reading order, from after the herd's own and then from the first again. The herd is put on the
// first of the squares that have the most feed.
fn plain_morning(land: Land, numbers: Numbers, season: Season, stay: Int) -> Morning {
  stop_of = plain.first_squares(land, [:clear, :open_gate])
  part_of = plain.first_squares(land, [:clear, :open_gate, :closed_gate])
  var feed = [0; grid.square_count]
  for square, patch in season.patches {
    feed[stop_of[square]] += patch.stands.sum(stand => stand.bites())
  }

  own = stop_of[season.herd]
  needed = numbers.days_of_feed * numbers.goats * numbers.tenths_per_goat * 100
  are_days_up = numbers.days_between_moves > 0 and stay >= numbers.days_between_moves
  if feed[own] >= needed and not are_days_up { return :stayed }

  var last_bitten = Map<Square, Int>()
  for day, page in season.diary {
    for square in page.meal.grazed { last_bitten[stop_of[square]] = day }
  }

  others = stop_of.filter(stop => part_of[stop] == part_of[own] and stop != own)
  ready = others.filter(stop => {
    is_too_soon =
      last_bitten.get(stop) is some(day) and season.diary.size - day - 1 < numbers.days_of_rest
    feed[stop] >= needed and not is_too_soon
  })

  next = ready.filter(stop => stop > own).min() else ready.min() else return :waited
  squares = List.filled_by(grid.square_count, at => Square(at)).filter(at => stop_of[at] == next)
  feeds = squares.map(square => season.patches[square].stands.sum(stand => stand.bites()))
  most = feeds.find_where(bites => feeds.all(other => other <= bites)) else panic("it's empty")
  :moved(squares[most], if feed[own] < needed { :feed } else { :days })
}

test "the routine agrees with a plain model, whatever she does between moves" (
  entered: Routine,
  actions: Actions,
) {
  var farm = sample.smallholding(), stay = 0, mornings = List<Morning>()
  farm.set_numbers(with_routine(Numbers {}, entered))

  // From an open farm, moves often have to wait until she has closed a gate or two.
  if each(false, true) { open_every_gate(edit farm) }
  for action in actions {
    // A day follows each change, so that the routine meets every state of the fences.
    var days: Size = 1
    if action is :run_days(count) {
      days = count
    } else if plain.act(edit farm, action) and action is :move_herd(_) {
      stay = 0
    }

    var expected = copy farm.season
    farm.run_days(days)
    for _ in 0..days {
      var start = expected.herd
      morning = plain_morning(farm.land, farm.numbers, expected, stay)
      if morning is :moved(to, _) { (start, stay) = (to, 0) }

      mornings.push(morning)
      expected = expected.after_day(start, farm.land, farm.numbers)
      stay += 1
    }

    expect farm.season == expected and farm.mornings == mornings
  }
}

test "with one stop, a routine changes nothing, wherever she has put fences and goats" (
  entered: Routine,
  actions: Actions,
) {
  var farm = sample.smallholding()
  for action in actions { _ = plain.act(edit farm, action) }
  open_every_gate(edit farm)

  var by_hand = copy farm
  by_hand.set_numbers(Numbers {
    ..farm.numbers,
    days_between_moves: 0,
    days_of_feed: 0,
    days_of_rest: 0,
  })

  farm.set_numbers(with_routine(farm.numbers, entered))
  by_hand.run_days(10)
  farm.run_days(10)
  expect farm.season == by_hand.season
}

test "a stop with exactly the feed number isn't under it, either to leave or to go to" {
  var farm = sample.smallholding()
  for paddock in reach.paddocks(farm.land) { farm.paint(paddock.squares, :grassy) }
  farm.set_numbers(Numbers { square_side: 660, goats: 60 })

  // A square is ten acres, with 4,275 lb. So A has 171 days of feed, B 228, and no stop has more.
  var mornings = List<Morning>()
  for days_of_feed in [171, 172, 228, 229] {
    farm.restart()
    farm.set_numbers(Numbers { ..farm.numbers, days_of_feed })
    farm.run_days(1)
    mornings += farm.mornings
  }

  expect mornings == [:stayed, :moved(4, :feed), :moved(4, :feed), :waited]
}

test "a bite in either paddock of a stop holds it up, until a gate divides them" {
  var farm = sample.smallholding()
  farm.set_numbers(Numbers { days_between_moves: 1, days_of_rest: 999 })
  farm.move_herd(8)
  farm.run_days(1)
  farm.move_herd(26)
  farm.run_days(1)

  // C has been grazed, and B hasn't.
  is_joined = each(true, false)
  if is_joined { farm.swing_gate(19, :east) }
  farm.run_days(1)
  expect farm.mornings[2] == :moved(if is_joined { 60 } else { 16 }, :days)
}

test "a move on day 1 needs a gate" {
  var farm = sample.smallholding()
  for side in Side.all { farm.cycle_barrier(farm.season.herd, side) }
  farm.set_numbers(Numbers { days_of_feed: 1 })
  farm.run_days(1)
  expect farm.mornings == [:waited] and farm.season.herd == 26
}
