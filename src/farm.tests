import ./barn
import ./plain { Actions, Few, Routine, with_routine }
import ./plants { RecoveryDays }
import ./sample
import ./season { rest_count }

pub fn moved_every(days: numbers.Days) -> Farm {
  var farm = sample.smallholding()
  farm.set_numbers(Numbers { days_between_moves: days })
  farm
}

pub fn rest_counts(farm: Farm) -> List<Int> {
  reach.paddocks(farm.land).map(paddock => rest_count(farm.season.diary, paddock.squares))
}

pub fn open_every_gate(edit farm: Farm) {
  for (square, side) in farm.land.gates() {
    if farm.land.barrier(square, side) == :closed_gate { farm.swing_gate(square, side) }
  }
}

test "goats cross a paddock to reach bramble, and its rest isn't disturbed" {
  var farm = sample.smallholding()
  for paddock in reach.paddocks(farm.land)[..2] { farm.paint(paddock.squares, :grassy) }
  farm.set_numbers(Numbers { goats: 2 })  // Few enough that the bramble fills them.
  farm.swing_gate(15, :east)
  farm.swing_gate(19, :east)
  farm.run_days(1)
  expect rest_counts(farm) == [1, 1, 0, 1, 1, 1]
}

test "joined paddocks have the shorter rest, and get their own back when they're divided" {
  var farm = sample.smallholding()
  farm.run_days(1)
  farm.toggle_run(15, :east)
  expect rest_counts(farm) == [0, 1, 1, 1, 1]
  farm.toggle_run(15, :east)
  expect rest_counts(farm) == [0, 1, 1, 1, 1, 1]
}

test "the goats can't be left off the land" {
  var farm = sample.smallholding()
  expect farm.paint([26], :outside) fails :goats_are_there
  expect farm.move_herd(0) fails :not_your_land
  expect farm.cycle_barrier(2, :west) fails :boundary
}

test "a square that's made pasture again gets back the fences and gates that it had" {
  var farm = sample.smallholding()
  farm.paint([15], :outside)
  expect farm.land.gates().size == 5
  farm.paint([15], :varied)
  expect farm == sample.smallholding()
}

test "only a gate can be swung, and only on the land" {
  var farm = sample.smallholding()
  expect farm.swing_gate(each(26, 27), :east) fails :no_gate
  expect farm.swing_gate(0, :east) fails :not_your_land
  expect farm == sample.smallholding()
}

test "the ground is fixed once the season begins, and everything is once it ends" {
  var farm = sample.smallholding()
  farm.run_days(1)
  expect farm.paint([30], :grassy) fails :season_has_begun
  expect farm.clear_sketch() fails :season_has_begun
  expect farm.set_numbers(Numbers { square_side: 99 }) fails :season_has_begun
  farm.run_days(day_count)
  expect farm.run_days(1) fails :season_is_over
  expect farm.swing_gate(15, :east) fails :season_is_over
  farm.restart()
  expect farm == sample.smallholding()
}

// The percentages of grass, clover, bramble and bare ground, rounded as they're shown.
fn final_cover(take farm: Farm) -> List<Int> {
  farm.run_days(day_count)
  plain.percents(farm.season.patches)
}

test "with every gate open, grass takes over from the favorites" {
  var farm = sample.smallholding()
  expect plain.percents(farm.season.patches) == [50, 26, 20, 5]
  open_every_gate(edit farm)
  expect final_cover(farm) == [91, 3, 3, 3]
}

test "a steady rotation keeps the mix, and a hurried one loses the favorites to grass" {
  expect final_cover(moved_every(5)) == [55, 27, 17, 1]
  expect final_cover(moved_every(1)) == [89, 6, 4, 1]
}

// A plant may spread onto a square on the day that it's bitten there.
test "bramble from next door can grow in overnight by more than a bite cost" {
  var farm = sample.smallholding()
  farm.set_numbers(Numbers { goats: 20, days_between_moves: 8 })
  farm.run_days(14)
  before = farm.season.patches[31].stand(:bramble)
  farm.run_days(1)
  after = farm.season.patches[31].stand(:bramble)
  expect (before.days_to_recover, after.days_to_recover) == (44, 49)
  expect after.ground > before.ground
}

fn ground_and_leaf(farm: Farm) -> List<(Int, Int)> {
  farm.season.patches.flat_map(patch => patch.stands.map(stand => (stand.ground, stand.leaf)))
}

test "recoveries that she enters in the morning don't change what the day costs or grows" (
  days_between_moves: Few,
  actions: Actions,
  recoveries: [RecoveryDays; 3],
) {
  var farm = moved_every(days_between_moves)
  farm.run_days(7)
  for action in actions { _ = plain.act(edit farm, action) }

  var changed = copy farm, entered = copy farm.numbers
  for index, recovery in recoveries { entered.habits[index].recovery = recovery }
  changed.set_numbers(entered)
  changed.run_days(1)
  farm.run_days(1)
  expect ground_and_leaf(changed) == ground_and_leaf(farm)
}

test "the weight of a bale changes neither the grazing nor the moves, whatever she does" (
  entered: Routine,
  actions: Actions,
  weights: [barn.BaleWeight; 3],
) {
  var farm = sample.smallholding()
  farm.set_numbers(with_routine(Numbers { goats: 60, bale_limit: 4 }, entered))
  var other = copy farm
  for at, action in actions {
    _ = plain.act(edit farm, action)
    _ = plain.act(edit other, action)
    other.set_numbers(Numbers { ..other.numbers, bale_weight: weights[at % weights.size] })
    farm.run_days(1)
    other.run_days(1)
  }

  expect other.mornings == farm.mornings and other.season.patches == farm.season.patches
  expect other.season.diary.map(day => day.meal) == farm.season.diary.map(day => day.meal)
}
