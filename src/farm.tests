import ./barn
import ./plain { Actions, Few, Routine, with_routine }
import ./plants { Plant, RecoveryDays }
import ./sample
import ./season { rest_count }

fn moved_every(days: numbers.Days) -> Farm {
  var farm = sample.smallholding()
  farm.set_numbers(Numbers { days_between_moves: days })
  farm
}

fn rest_counts(farm: Farm) -> List<Int> {
  reach.paddocks(farm.land).map(paddock => rest_count(farm.season.diary, paddock.squares))
}

test "the routine visits each paddock in turn, and comes round again" {
  var farm = moved_every(2)
  farm.run_days(12)
  expect rest_counts(farm) == [10, 8, 6, 4, 2, 0]
  farm.run_days(1)
  expect rest_counts(farm) == [0, 9, 7, 5, 3, 1]
}

test "the routine skips a paddock that has no gate" {
  var farm = moved_every(1)
  for square in [15, 19] {
    for _ in 0..2 { farm.cycle_barrier(square, :east) }
  }

  farm.run_days(2)
  expect rest_counts(farm) == [1, 2, 0, 2, 2, 2]
}

test "paddocks that an open gate joins are one stop" {
  var farm = sample.smallholding()
  farm.set_numbers(Numbers { goats: 1, days_between_moves: 1 })
  farm.swing_gate(19, :east)
  farm.run_days(3)
  expect rest_counts(farm) == [2, 1, 3, 0, 3, 3]
}

test "a move by hand restarts the routine's count, and one that's refused doesn't" {
  var farm = moved_every(3)
  farm.run_days(2)
  farm.move_herd(26)
  farm.run_days(2)
  expect farm.move_herd(0) fails :not_your_land
  farm.run_days(2)
  expect rest_counts(farm) == [1, 0, 6, 6, 6, 6]
}

test "a routine that has nowhere else to go leaves the herd where it slept" {
  var farm =
    Farm.new(Land.new(), Numbers { goats: 1, tenths_per_goat: 1, days_between_moves: 1 }, 50)
  farm.run_days(2)
  expect farm.season.diary.map(day => day.meal.last_bite) == [50, 50]
}

// NOTES.md's routine. Each stop is known by its first square. It tries those that gates lead to in
// reading order, from after the herd's own and then from the first again. The herd is put on the
// first of the squares that have the most feed.
fn plain_morning(land: Land, numbers: Numbers, season: Season, stay: Int) -> Morning {
  stop_of = plain.first_squares(land, [:clear, :open_gate])
  part_of = plain.first_squares(land, [:clear, :open_gate, :closed_gate])
  var feed = [0; grid.square_count]
  for square, patch in season.patches {
    feed[stop_of[square]] += patch.stands.sum(stand => stand.bites())
  }

  own = stop_of[season.herd]
  needed = numbers.days_of_feed * numbers.goats * numbers.tenths_per_goat * 100
  are_days_up = numbers.days_between_moves > 0 and stay >= numbers.days_between_moves
  if feed[own] >= needed and not are_days_up { return :stayed }

  var last_bitten = Map<Square, Int>()
  for day, page in season.diary {
    for square in page.meal.grazed { last_bitten[stop_of[square]] = day }
  }

  others = stop_of.filter(stop => part_of[stop] == part_of[own] and stop != own)
  ready = others.filter(stop => {
    is_too_soon =
      last_bitten.get(stop) is some(day) and season.diary.size - day - 1 < numbers.days_of_rest
    feed[stop] >= needed and not is_too_soon
  })

  next = ready.filter(stop => stop > own).min() else ready.min() else return :waited
  squares = List.filled_by(grid.square_count, at => Square(at)).filter(at => stop_of[at] == next)
  feeds = squares.map(square => season.patches[square].stands.sum(stand => stand.bites()))
  most = feeds.find_where(bites => feeds.all(other => other <= bites)) else panic("it's empty")
  :moved(squares[most], if feed[own] < needed { :feed } else { :days })
}

fn open_every_gate(edit farm: Farm) {
  for (square, side) in farm.land.gates() {
    if farm.land.barrier(square, side) == :closed_gate { farm.swing_gate(square, side) }
  }
}

test "the routine agrees with a plain model, whatever she does between moves" (
  entered: Routine,
  actions: Actions,
) {
  var farm = sample.smallholding(), stay = 0, mornings = List<Morning>()
  farm.set_numbers(with_routine(Numbers {}, entered))

  // From an open farm, moves often have to wait until she has closed a gate or two.
  if each(false, true) { open_every_gate(edit farm) }
  for action in actions {
    // A day follows each change, so that the routine meets every state of the fences.
    var days: Size = 1
    if action is :run_days(count) {
      days = count
    } else if plain.act(edit farm, action) and action is :move_herd(_) {
      stay = 0
    }

    var expected = copy farm.season
    farm.run_days(days)
    for _ in 0..days {
      var start = expected.herd
      morning = plain_morning(farm.land, farm.numbers, expected, stay)
      if morning is :moved(to, _) { (start, stay) = (to, 0) }

      mornings.push(morning)
      expected = expected.after_day(start, farm.land, farm.numbers)
      stay += 1
    }

    expect farm.season == expected and farm.mornings == mornings
  }
}

test "with one stop, a routine changes nothing, wherever she has put fences and goats" (
  entered: Routine,
  actions: Actions,
) {
  var farm = sample.smallholding()
  for action in actions { _ = plain.act(edit farm, action) }
  open_every_gate(edit farm)

  var by_hand = copy farm
  by_hand.set_numbers(Numbers {
    ..farm.numbers,
    days_between_moves: 0,
    days_of_feed: 0,
    days_of_rest: 0,
  })

  farm.set_numbers(with_routine(farm.numbers, entered))
  by_hand.run_days(10)
  farm.run_days(10)
  expect farm.season == by_hand.season
}

test "a stop with exactly the feed number isn't under it, either to leave or to go to" {
  var farm = sample.smallholding()
  for paddock in reach.paddocks(farm.land) { farm.paint(paddock.squares, :grassy) }
  farm.set_numbers(Numbers { square_side: 660, goats: 60 })

  // A square is ten acres, with 4,275 lb. So A has 171 days of feed, B 228, and no stop has more.
  var mornings = List<Morning>()
  for days_of_feed in [171, 172, 228, 229] {
    farm.restart()
    farm.set_numbers(Numbers { ..farm.numbers, days_of_feed })
    farm.run_days(1)
    mornings += farm.mornings
  }

  expect mornings == [:stayed, :moved(4, :feed), :moved(4, :feed), :waited]
}

test "a bite in either paddock of a stop holds it up, until a gate divides them" {
  var farm = sample.smallholding()
  farm.set_numbers(Numbers { days_between_moves: 1, days_of_rest: 999 })
  farm.move_herd(8)
  farm.run_days(1)
  farm.move_herd(26)
  farm.run_days(1)

  // C has been grazed, and B hasn't.
  is_joined = each(true, false)
  if is_joined { farm.swing_gate(19, :east) }
  farm.run_days(1)
  expect farm.mornings[2] == :moved(if is_joined { 60 } else { 16 }, :days)
}

test "a move on day 1 needs a gate" {
  var farm = sample.smallholding()
  for side in Side.all { farm.cycle_barrier(farm.season.herd, side) }
  farm.set_numbers(Numbers { days_of_feed: 1 })
  farm.run_days(1)
  expect farm.mornings == [:waited] and farm.season.herd == 26
}

test "goats cross a paddock to reach bramble, and its rest isn't disturbed" {
  var farm = sample.smallholding()
  for paddock in reach.paddocks(farm.land)[..2] { farm.paint(paddock.squares, :grassy) }
  farm.set_numbers(Numbers { goats: 2 })  // Few enough that the bramble fills them.
  farm.swing_gate(15, :east)
  farm.swing_gate(19, :east)
  farm.run_days(1)
  expect rest_counts(farm) == [1, 1, 0, 1, 1, 1]
}

test "joined paddocks have the shorter rest, and get their own back when they're divided" {
  var farm = sample.smallholding()
  farm.run_days(1)
  farm.toggle_run(15, :east)
  expect rest_counts(farm) == [0, 1, 1, 1, 1]
  farm.toggle_run(15, :east)
  expect rest_counts(farm) == [0, 1, 1, 1, 1, 1]
}

test "the goats can't be left off the land" {
  var farm = sample.smallholding()
  expect farm.paint([26], :outside) fails :goats_are_there
  expect farm.move_herd(0) fails :not_your_land
  expect farm.cycle_barrier(2, :west) fails :boundary
}

test "a square that's made pasture again gets back the fences and gates that it had" {
  var farm = sample.smallholding()
  farm.paint([15], :outside)
  expect farm.land.gates().size == 5
  farm.paint([15], :mixed)
  expect farm == sample.smallholding()
}

test "only a gate can be swung, and only on the land" {
  var farm = sample.smallholding()
  expect farm.swing_gate(each(26, 27), :east) fails :no_gate
  expect farm.swing_gate(0, :east) fails :not_your_land
  expect farm == sample.smallholding()
}

test "the ground is fixed once the season begins, and everything is once it ends" {
  var farm = sample.smallholding()
  farm.run_days(1)
  expect farm.paint([30], :grassy) fails :season_has_begun
  expect farm.clear_sketch() fails :season_has_begun
  expect farm.set_numbers(Numbers { square_side: 99 }) fails :season_has_begun
  farm.run_days(day_count)
  expect farm.run_days(1) fails :season_is_over
  expect farm.swing_gate(15, :east) fails :season_is_over
  farm.restart()
  expect farm == sample.smallholding()
}

fn final_cover(take farm: Farm) -> List<Int> {
  farm.run_days(day_count)
  area = farm.season.patches.sum(patch => patch.area)
  Plant.all.map(plant => farm.season.patches.sum(patch => patch.stand(plant).ground) * 100 / area)
}

// The sample starts as 49% grass, 25% clover and 19% bramble.
test "with every gate open, grass takes over from the favorites" {
  var farm = sample.smallholding()
  open_every_gate(edit farm)
  expect final_cover(farm) == [91, 3, 2]
}

test "a steady rotation keeps the mix, and a hurried one loses the favorites to grass" {
  expect final_cover(moved_every(5)) == [54, 26, 17]
  expect final_cover(moved_every(1)) == [89, 6, 3]
}

// A plant may spread onto a square on the day that it's bitten there.
test "bramble from next door can grow in overnight by more than a bite cost" {
  var farm = sample.smallholding()
  farm.set_numbers(Numbers { goats: 20, days_between_moves: 8 })
  farm.run_days(14)
  before = farm.season.patches[31].stand(:bramble)
  farm.run_days(1)
  after = farm.season.patches[31].stand(:bramble)
  expect (before.days_to_recover, after.days_to_recover) == (44, 49)
  expect after.ground > before.ground
}

fn ground_and_leaf(farm: Farm) -> List<(Int, Int)> {
  farm.season.patches.flat_map(patch => patch.stands.map(stand => (stand.ground, stand.leaf)))
}

test "recoveries that she enters in the morning don't change what the day costs or grows" (
  days_between_moves: Few,
  actions: Actions,
  recoveries: [RecoveryDays; 3],
) {
  var farm = moved_every(days_between_moves)
  farm.run_days(7)
  for action in actions { _ = plain.act(edit farm, action) }

  var changed = copy farm, entered = copy farm.numbers
  for index, recovery in recoveries { entered.habits[index].recovery = recovery }
  changed.set_numbers(entered)
  changed.run_days(1)
  farm.run_days(1)
  expect ground_and_leaf(changed) == ground_and_leaf(farm)
}

test "the weight of a bale changes neither the grazing nor the moves, whatever she does" (
  entered: Routine,
  actions: Actions,
  weights: [barn.BaleWeight; 3],
) {
  var farm = sample.smallholding()
  farm.set_numbers(with_routine(Numbers { goats: 60, bale_limit: 4 }, entered))
  var other = copy farm
  for at, action in actions {
    _ = plain.act(edit farm, action)
    _ = plain.act(edit other, action)
    other.set_numbers(Numbers { ..other.numbers, bale_weight: weights[at % weights.size] })
    farm.run_days(1)
    other.run_days(1)
  }

  expect other.mornings == farm.mornings and other.season.patches == farm.season.patches
  expect other.season.diary.map(day => day.meal) == farm.season.diary.map(day => day.meal)
}
