import ./numbers { Feet }

const habits = [Habit { growth: 50, recovery: 20 }; plant_count]

// Each square offers 82,500 bites of grass, 37,500 of clover and 22,500 of bramble.
fn varied_pasture() -> Patches { in_spring(Land.new(), acre / 3) }

fn meal_for(appetite: Size) -> Meal {
  var patches = varied_pasture()
  graze(edit patches, [5, 6], appetite, habits)
}

test "goats walk past clover and grass to reach bramble" {
  expect meal_for(0) == Meal { bites: [0, 0, 0], grazed: [], last_bite: none }
  expect meal_for(22_500) == Meal { bites: [0, 0, 22_500], grazed: [5], last_bite: 5 }
  expect meal_for(22_501) == Meal { bites: [0, 0, 22_501], grazed: [5, 6], last_bite: 6 }
  expect meal_for(45_001).bites == [0, 1, 45_000]
  expect meal_for(120_001).bites == [1, 75_000, 45_000]
  expect meal_for(999_999).bites == [165_000, 75_000, 45_000]
}

test "the last bite can be on a square that they've come back to" {
  expect meal_for(45_001) == Meal { bites: [0, 1, 45_000], grazed: [5, 6], last_bite: 5 }
}

test "bramble that's nibbled every day loses ground to clover and grass" {
  var patches = varied_pasture()
  for _ in 0..30 {
    _ = graze(edit patches, [5], 1, habits)
    regrow(edit patches, habits, 100)
  }

  (nibbled, rested) = (patches[5], patches[9])
  expect nibbled.stand(:bramble).ground < rested.stand(:bramble).ground / 2
  expect nibbled.stand(:clover).ground > rested.stand(:clover).ground
  expect nibbled.stand(:grass).ground > rested.stand(:grass).ground
}

test "bramble creeps in from next door, but not onto land that isn't hers" {
  var land = Land.new()
  land.ground[0] = :grassy
  land.ground[2] = :outside
  var patches = in_spring(land, acre)
  regrow(edit patches, habits, 100)
  expect patches[0].stand(:bramble).ground > 0 and patches[2].stand(:bramble).ground == 0
}

test "each kind of ground starts with its own mix" {
  var land = Land.new()
  for square, ground in Ground.all { land.ground[square] = ground }
  covers = in_spring(land, 100)[..5].map(patch => patch.stands.map(stand => stand.ground))
  expect covers == [[55, 25, 15], [85, 10, 0], [30, 65, 0], [20, 5, 70], [0, 0, 0]]
}

test "8% of the bare ground is grown over, and a square counts as much as its four neighbors" {
  var patches = [Patch.new(100_000, [0, 0, 0]); square_count]
  patches[26] = Patch.new(100_000, [50, 0, 0])
  patches[each(14, 25, 27, 38)] = Patch.new(100_000, [0, 100, 0])
  patches[each(13, 28, 39)] = Patch.new(100_000, [0, 0, 100])  // These aren't next to it.
  regrow(edit patches, habits, 100)

  // Of the 4,000 that are open, grass has half of four eighths, and clover one eighth.
  expect patches[26].stands.map(stand => stand.ground) == [51_000, 500, 0]
}

type Appetite = Int where 0 <= it <= 10_000_000

test "on squares of any size, no thousandth of a pound of a better plant is left for a worse one" (
  side: Feet,
  ground: Ground,
  appetite: Appetite,
) {
  var land = Land.new()
  land.ground[6] = ground
  var patches = in_spring(land, side * side * 144)
  [grass, clover, _] = graze(edit patches, [5, 6], appetite, habits).bites

  // In spring, everything is tall enough to bite.
  for patch in patches[5..=6] {
    expect grass + clover == 0 or 1000 * patch.stand(:bramble).leaf < leaf_per_pound
    expect grass == 0 or 1000 * patch.stand(:clover).leaf < leaf_per_pound
  }
}
