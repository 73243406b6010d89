// The plants on every square, what the goats choose from them, and how they grow back.
import ./grid { Side, Square, columns, neighbor, square_count }
import ./land { Ground, Land }
import ./plants {
  Habit, Patch, Percent, Plant, Stand, acre, grows_within, leaf_per_bite, leaf_per_pound,
  plant_count,
}

pub type Patches = [Patch; square_count]

// The percentages of grass, clover and bramble that a square starts with.
pub table spring_cover(ground: Ground) -> [Percent; plant_count] {
  :varied  => [55, 25, 15]
  :grassy  => [85, 10, 0]
  :clovery => [30, 65, 0]
  :brambly => [20, 5, 70]
  :outside => [0, 0, 0]
}

pub fn in_spring(land: Land, square_area: Size) -> Patches {
  var patches = [Patch.new(0, spring_cover(:outside)); square_count]
  for square, ground in land.ground {
    if ground != :outside {
      patches[square] = Patch.new(square_area, spring_cover(ground))
    }
  }

  patches
}

// What the goats found in a day: the bites of each plant, and the squares that they came from.
// `grazed` is in the order of each square's first bite, so it needn't end with `last_bite`.
pub data Meal { bites: [Size; plant_count], grazed: List<Square>, last_bite: Square? }

// The bites of all three plants. This is for claims, so the code that they check does its own sum.
pub spec fn Meal.total(self) -> Int { @bites[0] + @bites[1] + @bites[2] }

spec fn liking(plant: Plant) -> Int {
  match plant {
    :bramble => 3
    :clover => 2
    :grass => 1
  }
}

// It has a thousandth of a pound, at 40 lb to the acre or more. This is stated in leaf, so that it
// doesn't depend on what the code counts as a bite.
spec fn is_worth_eating(stand: Stand) -> Bool {
  1000 * stand.leaf >= leaf_per_pound and stand.leaf * acre >= 40 * leaf_per_pound * stand.ground
}

spec fn was_bitten(before: Patch, after: Patch, plant: Plant) -> Bool {
  after.stand(plant).leaf < before.stand(plant).leaf
}

spec fn total_leaf(patches: [Patch], plant: Plant) -> Int {
  patches.sum(patch => patch.stand(plant).leaf)
}

pub spec fn bites_on(patches: Patches, squares: [Square], plant: Plant) -> Int {
  squares.sum(square => patches[square].stand(plant).bites())
}

// Each plant is eaten for as long as it lasts and they're hungry, starting with the best liked.
pub spec fn takes_favorites_first(
  meal: Meal,
  morning: Patches,
  reachable: [Square],
  appetite: Int,
) -> Bool {
  [grass, clover, bramble] = meal.bites
  bramble == min(appetite, bites_on(morning, reachable, :bramble))
    and clover == min(appetite - bramble, bites_on(morning, reachable, :clover))
    and grass == min(appetite - bramble - clover, bites_on(morning, reachable, :grass))
}

// Counting bites of the plant through the squares in order, the last of `count` falls on `square`.
spec fn runs_out_on(
  morning: Patches,
  reachable: [Square],
  plant: Plant,
  count: Int,
  square: Square,
) -> Bool {
  any at in 0..reachable.size {
    reachable[at] == square
      and bites_on(morning, reachable[..at], plant) < count
      and count <= bites_on(morning, reachable[..at + 1], plant)
  }
}

// A meal ends with the least-liked plant in it.
pub spec fn ends_on(meal: Meal, morning: Patches, reachable: [Square], square: Square) -> Bool {
  [grass, clover, bramble] = meal.bites
  if grass > 0 {
    return runs_out_on(morning, reachable, :grass, grass, square)
  }

  if clover > 0 {
    return runs_out_on(morning, reachable, :clover, clover, square)
  }

  runs_out_on(morning, reachable, :bramble, bramble, square)
}

// The meal is just the leaf that's gone by dusk, and it names just the squares that lost any.
pub spec fn lost_just(meal: Meal, morning: Patches, dusk: Patches) -> Bool {
  every plant: Plant {
    total_leaf(dusk, plant) == total_leaf(morning, plant) - meal.bites[Int(plant)] * leaf_per_bite
  }
    and every square: Square {
      meal.grazed.has(square)
        == (was_bitten(morning[square], dusk[square], :grass)
          or was_bitten(morning[square], dusk[square], :clover)
          or was_bitten(morning[square], dusk[square], :bramble))
    }
}

// A stand is either left alone or bitten. A bite restarts its recovery, and it shrinks just if it
// was still recovering.
spec fn follows_bite_rule(before: Stand, after: Stand, habit: Habit) -> Bool {
  after == before
    or (after.leaf < before.leaf
      and after.days_to_recover == habit.recovery
      and after.recovery == habit.recovery
      and if before.days_to_recover > 0 and before.ground > 0 {
        after.ground < before.ground
      } else {
        after.ground == before.ground
      })
}

pub spec fn keeps_bite_rule(morning: Patches, dusk: Patches, habits: [Habit; plant_count]) -> Bool {
  every square: Square {
    dusk[square].area == morning[square].area and every plant: Plant {
      follows_bite_rule(morning[square].stand(plant), dusk[square].stand(plant), habits[Int(plant)])
    }
  }
}

// Feeds the herd from the squares in `reachable`. Among stands of one plant, earlier squares go
// first.
pub fn graze(
  edit patches: Patches,
  reachable: [Square],
  appetite: Size,
  habits: [Habit; plant_count],
) -> Meal {
  proved require reachable.all_distinct(square => square)

  claim takes_favorites_first(result, old patches, reachable, appetite)

  // They stop when they're full, or when nothing is left in reach.
  claim result.total() <= appetite
  claim if result.total() < appetite {
    every square in reachable {
      every plant: Plant { patches[square].stand(plant).bites() == 0 }
    }
  }

  // They leave nothing that they like better than what they ate.
  claim every eaten: Plant {
    every better: Plant {
      if result.bites[Int(eaten)] > 0 and liking(better) > liking(eaten) {
        every square in reachable { patches[square].stand(better).bites() == 0 }
          and every square in reachable { not is_worth_eating(patches[square].stand(better)) }
      }
    }
  }

  claim lost_just(result, old patches, patches)
  claim every square in result.grazed { reachable.has(square) }
  claim keeps_bite_rule(old patches, patches, habits)
  claim if result.last_bite is some(square) {
    ends_on(result, old patches, reachable, square)
  } else {
    result.total() == 0
  }

  var grazed = List<Square>()
  bramble = eat(edit patches, edit grazed, :bramble, reachable, appetite, habits)
  proof same_stands_offer_the_same(old patches, patches, reachable, :clover)
  clover = eat(edit patches, edit grazed, :clover, reachable, appetite - bramble.bites, habits)
  proof same_stands_offer_the_same(old patches, patches, reachable, :grass)
  hunger = appetite - bramble.bites - clover.bites
  grass = eat(edit patches, edit grazed, :grass, reachable, hunger, habits)
  Meal {
    bites: [grass.bites, clover.bites, bramble.bites],
    grazed,
    last_bite: grass.last_bite else clover.last_bite else bramble.last_bite,
  }
}

// Eating one plant doesn't change how much of another is on offer.
proof fn same_stands_offer_the_same(a: Patches, b: Patches, reachable: [Square], plant: Plant) {
  require every square: Square { a[square].stand(plant) == b[square].stand(plant) }
  claim every end in 0..=reachable.size {
    bites_on(a, reachable[..end], plant) == bites_on(b, reachable[..end], plant)
  }
}

// The part of a meal that came from one plant.
data Course { bites: Size, last_bite: Square? }

fn eat(
  edit patches: Patches,
  edit grazed: List<Square>,
  plant: Plant,
  reachable: [Square],
  hunger: Size,
  habits: [Habit; plant_count],
) -> Course {
  proved require reachable.all_distinct(square => square)
  claim result.bites == min(hunger, bites_on(old patches, reachable, plant))
  claim result.bites == hunger
    or every square in reachable { patches[square].stand(plant).bites() == 0 }
  claim result.bites == hunger
    or every square in reachable { not is_worth_eating(patches[square].stand(plant)) }
  claim every kind: Plant {
    total_leaf(patches, kind)
      == total_leaf(old patches, kind)
        - if kind == plant { result.bites * leaf_per_bite } else { 0 }
  }

  claim every square: Square {
    grazed.has(square)
      == ((old grazed).has(square) or was_bitten((old patches)[square], patches[square], plant))
  }

  claim every square in grazed { (old grazed).has(square) or reachable.has(square) }
  claim every square: Square {
    patches[square].area == (old patches)[square].area
      and follows_bite_rule(
        (old patches)[square].stand(plant),
        patches[square].stand(plant),
        habits[Int(plant)],
      )
  }

  claim every square: Square {
    every other: Plant {
      other == plant or patches[square].stand(other) == (old patches)[square].stand(other)
    }
  }

  claim if result.last_bite is some(square) {
    runs_out_on(old patches, reachable, plant, result.bites, square)
  } else {
    result.bites == 0
  }

  var eaten: Size = 0, last_bite: Square? = none
  for at, square in reachable {
    invariant eaten == min(hunger, bites_on(old patches, reachable[..at], plant))
    invariant every later in at..reachable.size {
      patches[reachable[later]] == (old patches)[reachable[later]]
    }

    // The latest bite is where the count of what they've eaten so far runs out.
    invariant if last_bite is some(last) {
      runs_out_on(old patches, reachable, plant, eaten, last)
    } else {
      eaten == 0
    }

    // No stand is bitten twice in a day, since the first time either empties it or fills the herd.
    invariant eaten == hunger or every other: Square {
      patches[other].stand(plant) == (old patches)[other].stand(plant)
        or patches[other].stand(plant).bites() == 0
    }

    bites = min(patches[square].stand(plant).bites(), hunger - eaten)
    if bites > 0 {
      patches[square].bite(plant, bites, habits[Int(plant)].recovery)
      grazed.push_unique(square)
      last_bite = square
      eaten += bites
    }
  }

  Course { bites: eaten, last_bite }
}

// The plant is on this square or the next, and has had at least a day to recover there.
spec fn is_rested_nearby(dusk: Patches, square: Square, plant: Plant) -> Bool {
  any other: Square {
    stand = dusk[other].stand(plant)
    is_within_a_step(square, other) and stand.ground > 0 and stand.days_to_recover < stand.recovery
  }
}

spec fn is_within_a_step(a: Square, b: Square) -> Bool {
  (a % columns - b % columns).abs() + (a / columns - b / columns).abs() <= 1
}

// Overnight, no plant loses leaf or ground, and roots recover by a day. Leaf grows no faster than
// was entered, and ground only goes to a plant that has rested nearby.
spec fn has_regrown_on(
  square: Square,
  dusk: Patches,
  dawn: Patch,
  habits: [Habit; plant_count],
) -> Bool {
  dawn.area == dusk[square].area and every plant: Plant {
    (before, after, habit) = (dusk[square].stand(plant), dawn.stand(plant), habits[Int(plant)])
    grows_within(before, after, habit)
      and after.ground >= before.ground
      and (after.ground == before.ground or is_rested_nearby(dusk, square, plant))
      and (dawn.area == 0 or after.days_to_recover == max(before.days_to_recover - 1, 0))
      and after.recovery == before.recovery
  }
}

pub spec fn has_regrown(dusk: Patches, dawn: Patches, habits: [Habit; plant_count]) -> Bool {
  every square: Square { has_regrown_on(square, dusk, dawn[square], habits) }
}

// Lets every square spread and grow for a day. Fences don't stop plants.
pub fn regrow(edit patches: Patches, habits: [Habit; plant_count], weather: Percent) {
  claim has_regrown(old patches, patches, habits)

  // All the squares see the same evening, so their order doesn't matter.
  evening = copy patches
  for square in 0..square_count {
    // A square's growth changes no square that's still to come.
    invariant every later in square..square_count { patches[later] == evening[later] }

    if evening[square].area == 0 { continue }
    nearby = neighborhood(square)
    var pressures: [Size; plant_count] = [0; plant_count]
    for other in nearby {
      invariant every plant: Plant {
        pressures[Int(plant)] == 0 or is_rested_nearby(evening, square, plant)
      }

      for index, stand in evening[other].stands {
        pressures[index] += stand.pressure(habits[index])
      }
    }

    patches[square].spread(pressures, nearby.sum(other => evening[other].area))
    patches[square].grow(habits, weather)
  }
}

// A square counts for as much as its four neighbors together.
fn neighborhood(square: Square) -> List<Square> {
  claim every other in result { is_within_a_step(square, other) }

  List.filled(4, square) + Side.all.filter_map(side => neighbor(square, side))
}
