// The rough numbers that the smallholder enters.
import ./barn { BaleWeight, standard_weight }
import ./plants { Habit, bites_per_tenth, plant_count }
import ./words { Pounds }

pub type Goats = Int where 1 <= it <= 999
pub type TenthsPerGoat = Int where 1 <= it <= 999
pub type Feet = Int where 10 <= it <= 999
pub type Bales = Int where 0 <= it <= 999
pub type Days = Int where 0 <= it <= 999

pub data Numbers {
  goats: Goats = 12,
  // A day's appetite, in tenths of a pound.
  tenths_per_goat: TenthsPerGoat = 50,
  habits: [Habit; plant_count] = [
    Habit { growth: 40, recovery: 18 },
    Habit { growth: 30, recovery: 26 },
    Habit { growth: 25, recovery: 50 },
  ],
  square_side: Feet = 45,
  bale_limit: Bales = 150,
  bale_weight: BaleWeight = standard_weight,
  // The routine. Each of these is off at 0.
  days_between_moves: Days = 0,
  // The feed number: the goats leave a stop that has less, and aren't put in one.
  days_of_feed: Days = 0,
  // The rest number: they aren't put in a stop that has had less.
  days_of_rest: Days = 0,
}

// In square inches.
pub fn Numbers.square_area(self) -> Size { @square_side * @square_side * 144 }

// What the whole herd eats.
pub fn Numbers.pounds_a_day(self) -> Pounds { Pounds.units(@goats * @tenths_per_goat) }

// The same, in bites.
pub fn Numbers.bites_a_day(self) -> Size { @pounds_a_day().units * bites_per_tenth }
