// What grows on one square, and how it answers to being bitten or rested.
//
// Everything is a whole number, so that accounts are exact. Ground is in square inches, leaf in
// millionths of a pound of dry matter, and feed in bites, which are thousandths of a pound.

pub table Plant | title: Str {
  grass         | "Grass"
  clover        | "Clover"
  bramble       | "Bramble"
}

// Arrays of this size are indexed by `Int(plant)`.
pub const plant_count = 3

pub const bites_per_pound = 1000
pub const bites_per_tenth = bites_per_pound / 10
pub const leaf_per_pound = 1_000_000
pub const leaf_per_bite = leaf_per_pound / bites_per_pound
pub const acre = 43_560 * 144

// These are in pounds for each acre that the plant covers.
const spring_leaf = 450
const cropped_leaf = 150
const shortest_to_bite = 40
const tallest = 1500

// A plant that's bitten with all of its recovery still to do loses this percentage of its ground.
const worst_setback = 8

// A plant that has just been bitten has this percentage of its full vigor.
const weakest_vigor = 30

// Plants at full vigor grow over this percentage of the bare ground in a day.
const fastest_spread = 8

// Pounds for each acre that the plant covers, in a day of the best weather.
pub type GrowthRate = Int where 0 <= it <= 999
pub type RecoveryDays = Int where 1 <= it <= 999
pub type Percent = Int where 0 <= it <= 100

pub data Habit { growth: GrowthRate, recovery: RecoveryDays }

// One kind of plant on one square. `recovery` is the whole length of the one that its last bite
// began, whatever has been entered since.
pub data Stand { ground: Size, leaf: Size, days_to_recover: Size = 0, recovery: RecoveryDays = 1 }
  where days_to_recover <= recovery

fn leaf_on(ground: Size, pounds_per_acre: Size) -> Size {
  ground * pounds_per_acre * leaf_per_pound / acre
}

// The forage that it offers. Regrowth that's too short to get hold of doesn't count.
pub fn Stand.bites(self) -> Size {
  claim result * leaf_per_bite <= @leaf

  // With 40 lb to the acre or more, all of it is on offer, down to the last thousandth of a pound.
  claim if @leaf * acre >= 40 * leaf_per_pound * @ground {
    1000 * @leaf < (result + 1) * leaf_per_pound
  }

  claim if (@leaf + 1) * acre <= 40 * leaf_per_pound * @ground { result == 0 }

  if @leaf < leaf_on(@ground, shortest_to_bite) { 0 } else { @leaf / leaf_per_bite }
}

// Says whether it looks eaten down.
pub fn Stand.is_cropped(self) -> Bool { @leaf < leaf_on(@ground, cropped_leaf) }

// How much of its recovery is still to do.
fn Stand.weakness(self) -> Percent { (100 * @days_to_recover).ceil_div(@recovery) }

fn Stand.vigor(self) -> Percent { 100 - (100 - weakest_vigor) * @weakness() / 100 }

// The ground that a bite today would cost it.
fn Stand.setback(self) -> Size {
  claim result <= @ground
  claim (result > 0) == (@days_to_recover > 0 and @ground > 0)

  (@ground * worst_setback * @weakness()).ceil_div(100 * 100)
}

pub type Patch {
  pub readonly area: Size,
  pub readonly stands: [Stand; plant_count],
  pub readonly bare: Size,
}
  // Ground is never made or lost.
  claim @stands[0].ground + @stands[1].ground + @stands[2].ground + @bare == @area

// Whatever the plants don't cover is bare.
pub fn Patch.new(area: Size, cover: [Percent; plant_count]) -> Patch {
  require cover[0] + cover[1] + cover[2] <= 100

  stands = [
    spring_stand(area, cover[0]),
    spring_stand(area, cover[1]),
    spring_stand(area, cover[2]),
  ]
  Patch { area, stands, bare: area - stands[0].ground - stands[1].ground - stands[2].ground }
}

fn spring_stand(area: Size, cover: Percent) -> Stand {
  ground = area * cover / 100
  Stand { ground, leaf: leaf_on(ground, spring_leaf) }
}

pub fn Patch.stand(self, plant: Plant) -> Stand { @stands[Int(plant)] }

// Takes a day's bites from one plant. Any ground that it loses is left for `spread` to hand on.
pub fn Patch.bite(edit self, plant: Plant, bites: Size, recovery: RecoveryDays) {
  require 0 < bites <= @stand(plant).bites()
  claim @stand(plant).leaf == (old self).stand(plant).leaf - bites * leaf_per_bite
  claim @stand(plant).days_to_recover == recovery and @stand(plant).recovery == recovery
  claim if (old self).stand(plant).days_to_recover > 0 and (old self).stand(plant).ground > 0 {
    @stand(plant).ground < (old self).stand(plant).ground
  } else {
    @stand(plant).ground == (old self).stand(plant).ground
  }

  claim if bites == (old self).stand(plant).bites() { @stand(plant).bites() == 0 }
  claim every other: Plant { other == plant or @stand(other) == (old self).stand(other) }
  claim @area == old @area

  stand = @stand(plant)
  lost = stand.setback()
  @stands[Int(plant)] = Stand {
    ground: stand.ground - lost,
    leaf: stand.leaf - bites * leaf_per_bite,
    days_to_recover: recovery,
    recovery,
  }

  @bare += lost
}

// No leaf is lost, and no more is added than the entered rate gives on that much ground.
pub spec fn grows_within(before: Stand, after: Stand, habit: Habit) -> Bool {
  0 <= (after.leaf - before.leaf) * acre <= habit.growth * leaf_per_pound * after.ground
}

// Grows one day's leaf and root. `weather` is the share of the full growth rate that the day
// allows.
pub fn Patch.grow(edit self, habits: [Habit; plant_count], weather: Percent) {
  claim every plant: Plant { @stand(plant).ground == (old self).stand(plant).ground }
  claim every plant: Plant {
    (before, after) = ((old self).stand(plant), @stand(plant))
    grows_within(before, after, habits[Int(plant)])
      and after.days_to_recover == max(before.days_to_recover - 1, 0)
      and after.recovery == before.recovery
  }

  claim @area == old @area

  @stands = [
    @stands[0].grown(habits[0], weather),
    @stands[1].grown(habits[1], weather),
    @stands[2].grown(habits[2], weather),
  ]
}

fn Stand.grown(self, habit: Habit, weather: Percent) -> Stand {
  claim grows_within(self, result, habit)

  growth = leaf_on(@ground, habit.growth) * weather * @vigor() / (100 * 100)
  room = max(leaf_on(@ground, tallest) - @leaf, 0)
  Stand { ..self, leaf: @leaf + min(growth, room), days_to_recover: max(@days_to_recover - 1, 0) }
}

// How hard it presses on bare ground nearby: its own ground, less for weak roots. A plant that was
// bitten today, or doesn't grow, doesn't press at all.
pub fn Stand.pressure(self, habit: Habit) -> Size {
  claim if @days_to_recover == @recovery or habit.growth == 0 or @ground == 0 { result == 0 }

  if habit.growth == 0 { 0 } else { @ground * (100 - @weakness()) / 100 }
}

// Hands some of the bare ground to the plants that press on it. `pressures` is for the whole
// neighborhood, whose area is `nearby_area`.
pub fn Patch.spread(edit self, pressures: [Size; plant_count], nearby_area: Size) {
  require nearby_area > 0, pressures[0] + pressures[1] + pressures[2] <= nearby_area
  claim every plant: Plant { @stand(plant).ground >= (old self).stand(plant).ground }
  claim every plant: Plant {
    (before, after) = ((old self).stand(plant), @stand(plant))
    after.leaf == before.leaf
      and after.days_to_recover == before.days_to_recover
      and after.recovery == before.recovery
      and (pressures[Int(plant)] > 0 or after.ground == before.ground)
  }

  claim @area == old @area

  open = @bare * fastest_spread / 100
  for index, pressure in pressures {
    gained = open * pressure / nearby_area
    @stands[index].ground += gained
    @bare -= gained
  }
}
