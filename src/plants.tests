const habit = Habit { growth: 50, recovery: 20 }

fn grass_acre() -> Patch { Patch.new(acre, [100, 0, 0]) }

fn rest(edit patch: Patch, days: Int) {
  for _ in 0..days { patch.grow([habit; plant_count], 100) }
}

fn bare_after_second_bite(days_between: Int) -> Int {
  var patch = grass_acre()
  patch.bite(:grass, 1, habit.recovery)
  rest(edit patch, days_between)
  patch.bite(:grass, 1, habit.recovery)
  patch.bare
}

test "a rested acre grows at the rate that was entered, until it's fully grown" {
  var patch = grass_acre()
  rest(edit patch, 2)
  expect patch.stand(:grass).bites() == (450 + 2 * 50) * bites_per_pound
  rest(edit patch, 100)
  expect patch.stand(:grass).bites() == 1500 * bites_per_pound
}

test "a plant that was eaten down regrows slowly, and is too short to bite at first" {
  var patch = grass_acre()
  patch.bite(:grass, 450_000, habit.recovery)
  rest(edit patch, 1)
  expect patch.stand(:grass).leaf == 15 * leaf_per_pound and patch.stand(:grass).bites() == 0
  rest(edit patch, 2)
  expect patch.stand(:grass).bites() == 50_500  // 30%, 34% and 37% of 50 lb
}

test "the sooner the second bite, the more ground it costs" {
  expect bare_after_second_bite(1) > bare_after_second_bite(10) > bare_after_second_bite(19) > 0
  expect bare_after_second_bite(20) == 0
}

test "bare ground goes to the plants that press on it, even from next door" {
  var patch = Patch.new(10_000, [50, 0, 0])
  patch.spread([0, 10_000, 5000], 20_000)
  expect patch.stands.map(stand => stand.ground) == [5000, 200, 100]
}

test "a bite costs 8% of the ground, in proportion to the recovery that's still to do" {
  expect [0, 5, 10, 15].map(days => bare_after_second_bite(days))
    == [8, 6, 4, 2].map(percent => (acre * percent).ceil_div(100))
}

test "a recovery that's shortened after a bite makes the next cost no more than 8%" {
  var patch = grass_acre()
  patch.bite(:grass, 1, 999)
  patch.bite(:grass, 1, each(1, 20, 998))
  expect patch.bare == (acre * 8).ceil_div(100)
}

test "a plant is drawn as eaten under 150 lb an acre, and can't be bitten under 40" {
  expect Stand { ground: acre, leaf: 150 * leaf_per_pound - 1 }.is_cropped()
  expect not Stand { ground: acre, leaf: 150 * leaf_per_pound }.is_cropped()
  expect Stand { ground: acre, leaf: 40 * leaf_per_pound - 1 }.bites() == 0
  expect Stand { ground: acre, leaf: 40 * leaf_per_pound }.bites() == 40_000
}

test "a plant presses on bare ground in proportion to its own ground and its recovery" {
  stands = [0, 5, 10, 20].map(days => Stand {
    ground: 1000,
    leaf: 0,
    days_to_recover: Size(days),
    recovery: habit.recovery,
  })

  expect stands.map(stand => stand.pressure(habit)) == [1000, 750, 500, 0]
}

type Wait = Int where 0 <= it <= 60

// Each step is the recovery that she enters, the days that then pass, and whether a bite follows.
type Steps = List<(RecoveryDays, Wait, Bool)> where it.size <= 12

test "the recovery still to do is a share of the one that the last bite began" (steps: Steps) {
  var patch = grass_acre(), length = 1, rested = 1
  for (recovery, wait, is_bitten) in steps {
    entered = Habit { growth: 1, recovery }
    for _ in 0..wait {
      (before, to_do) = (patch.stand(:grass), percent_to_do(length, rested))
      expect before.pressure(entered) == before.ground * (100 - to_do) / 100

      patch.grow([entered; plant_count], 100)
      at_full_rate = before.ground * leaf_per_pound / acre
      expect patch.stand(:grass).leaf - before.leaf == at_full_rate * (100 - 70 * to_do / 100) / 100
      rested += 1
    }

    if is_bitten {
      (ground, to_do) = (patch.stand(:grass).ground, percent_to_do(length, rested))
      patch.bite(:grass, 1, recovery)
      expect ground - patch.stand(:grass).ground == (ground * 8 * to_do).ceil_div(100 * 100)
      (length, rested) = (recovery, 0)
    }
  }
}

fn percent_to_do(length: Int, rested: Int) -> Int {
  (100 * max(length - rested, 0)).ceil_div(length)
}
