// An appetite and what met it, as they're shown. This is the one place where feed is rounded.
import ./plants { bites_per_tenth, plant_count }
import ./season { Day }
import ./words { Pounds }

pub type Ration {
  pub readonly appetite: Pounds,
  pub readonly forage: Pounds,
  pub readonly by_plant: [Pounds; plant_count],
  pub readonly hay: Pounds,
  pub readonly shortfall: Pounds,
}
  // The figures that she's shown add up.
  claim @appetite == @forage + @hay + @shortfall
  claim @forage == @by_plant[0] + @by_plant[1] + @by_plant[2]

// The figure is less than a tenth of a pound from the true one. So whole tenths are shown exactly.
pub spec fn is_within_a_tenth(shown: Pounds, bites: Int) -> Bool {
  bites - bites_per_tenth < shown.units * bites_per_tenth < bites + bites_per_tenth
}

// Takes amounts in bites.
pub fn Ration.of(forage: [Size; plant_count], hay: Size, shortfall: Size) -> Ration {
  claim is_within_a_tenth(result.appetite, forage.sum() + hay + shortfall)
  claim is_within_a_tenth(result.forage, forage.sum())
  claim every index in 0..plant_count { is_within_a_tenth(result.by_plant[index], forage[index]) }
  claim is_within_a_tenth(result.hay, hay) and is_within_a_tenth(result.shortfall, shortfall)

  // Rounding the running total, and not each part, makes the parts add up.
  [grass, clover, bramble] = forage
  to_grass = nearest_tenth(grass)
  to_clover = nearest_tenth(grass + clover)
  to_bramble = nearest_tenth(grass + clover + bramble)
  to_hay = nearest_tenth(grass + clover + bramble + hay)
  appetite = nearest_tenth(grass + clover + bramble + hay + shortfall)
  Ration {
    appetite,
    forage: to_bramble,
    by_plant: [to_grass, to_clover - to_grass, to_bramble - to_clover],
    hay: to_hay - to_bramble,
    shortfall: appetite - to_hay,
  }
}

fn nearest_tenth(bites: Size) -> Pounds {
  Pounds.units((bites + bites_per_tenth / 2) / bites_per_tenth)
}

pub fn Ration.of_day(day: Day) -> Ration {
  claim is_within_a_tenth(result.appetite, day.appetite)
  claim is_within_a_tenth(result.forage, day.meal.total())
  claim every index in 0..plant_count {
    is_within_a_tenth(result.by_plant[index], day.meal.bites[index])
  }

  claim is_within_a_tenth(result.hay, day.hay)
    and is_within_a_tenth(result.shortfall, day.shortfall)

  Ration.of(day.meal.bites, day.hay, day.shortfall)
}
