// One grazing season, run a day at a time. Rest counts and totals are all read from its diary.
import ./barn { Barn, has_bought_only }
import ./grid { Square }
import ./land { Land }
import ./numbers { Numbers }
import ./pasture { Meal, Patches }
import ./plants { Percent, Plant, bites_per_tenth }
import ./reach

pub const week_count = 30
pub const day_count = week_count * 7

// Each spell lasts five weeks. Its weather is the share of the entered growth rates that it allows.
pub table Spell | title: Str     | weather: Percent {
  early_spring  | "early spring" | 80
  late_spring   | "spring flush" | 100
  early_summer  | "early summer" | 85
  high_summer   | "summer slump" | 55
  early_autumn  | "autumn rains" | 70
  late_autumn   | "late autumn"  | 40
}

// Days are counted from 0.
pub fn spell_on(day: Size) -> Spell {
  require day < day_count

  Spell.all[day * Spell.all.size / day_count]
}

// A page of the diary. Amounts are in bites.
pub type Day {
  pub readonly appetite: Size,
  pub readonly meal: Meal,
  pub readonly hay: Size,
  pub readonly shortfall: Size,
}
  // The appetite is exactly accounted for.
  claim @appetite == @meal.total() + @hay + @shortfall

pub fn Day.grazed(self, paddock: [Square]) -> Bool {
  @meal.grazed.any(square => paddock.has(square))
}

pub type Season {
  pub readonly patches: Patches,
  pub readonly herd: Square,
  pub readonly barn: Barn,
  pub readonly diary: List<Day>,
}
  claim @diary.size <= day_count
  // The hay that has left the barn is the hay that the diary says they ate.
  claim @barn.bites_fed == @diary.sum(day => day.hay)

pub fn Season.new(land: Land, numbers: Numbers, herd: Square) -> Season {
  claim result.herd == herd and result.diary.is_empty()

  Season {
    patches: pasture.in_spring(land, numbers.square_area()),
    herd,
    barn: Barn.new(),
    diary: [],
  }
}

pub fn Season.has_begun(self) -> Bool { not @diary.is_empty() }

pub fn Season.is_over(self) -> Bool { @diary.size == day_count }

pub fn Season.run_day(edit self, land: Land, numbers: Numbers) {
  require not @is_over()
  spec reachable = reach.walk(land, :as_set, old @herd)
  claim @diary.size == old @diary.size + 1 and @diary[..@diary.size - 1] == old @diary
  claim @diary.last() is some(today)
    and today.appetite == numbers.goats * numbers.tenths_per_goat * bites_per_tenth

  // The goats eat and sleep within their reach.
  claim reachable.has(@herd)
  claim @diary.last() is some(today) and every square in today.meal.grazed { reachable.has(square) }

  // They sleep on the square of their last bite, or stay put if they took none.
  claim @diary.last() is some(today)
    and if today.meal.total() > 0 {
      pasture.ends_on(today.meal, old @patches, reachable, @herd)
    } else {
      @herd == old @herd
    }

  // The diary's meal is their favorites among what was in reach that morning.
  claim @diary.last() is some(today)
    and pasture.takes_favorites_first(today.meal, old @patches, reachable, today.appetite)

  // They get no hay, and don't go short, until they've eaten every bite that was in reach.
  claim @diary.last() is some(today)
    and if today.hay + today.shortfall > 0 {
      every plant: Plant {
        today.meal.bites[Int(plant)] == pasture.bites_on(old @patches, reachable, plant)
      }
    }

  // Nor is any square that had forage missing from such a day's page.
  claim @diary.last() is some(today)
    and if today.hay + today.shortfall > 0 {
      every square in reachable {
        every plant: Plant {
          today.meal.grazed.has(square) or (old @patches)[square].stand(plant).bites() == 0
        }
      }
    }

  // They only go short when there's no hay to be had.
  claim @diary.last() is some(today)
    and if today.shortfall > 0 {
      @barn.bites_left() == 0 and @barn.bales.size >= numbers.bale_limit
    }

  claim old @barn.bales.size <= @barn.bales.size <= max(old @barn.bales.size, numbers.bale_limit)
  claim has_bought_only(old @barn, @barn, numbers.bale_weight)

  // By dusk the pasture has lost just the diary's meal, and each bite of a recovering plant has
  // cost it ground. All that happens after that is a night's growth.
  claim @diary.last() is some(today) and any dusk: Patches {
    pasture.lost_just(today.meal, old @patches, dusk)
      and pasture.keeps_bite_rule(old @patches, dusk, numbers.habits)
      and pasture.has_regrown(dusk, @patches, numbers.habits)
  }

  // Neither a square that's resting nor a plant that has recovered loses ground.
  claim @diary.last() is some(today) and every square: Square {
    every plant: Plant {
      if @patches[square].stand(plant).ground < (old @patches)[square].stand(plant).ground {
        today.meal.grazed.has(square) and (old @patches)[square].stand(plant).days_to_recover > 0
      }
    }
  }

  appetite = numbers.bites_a_day()
  meal = pasture.graze(edit @patches, reach.walk(land, :as_set, @herd), appetite, numbers.habits)
  hunger = appetite - meal.bites.sum()
  prove every square: Square {
    every plant: Plant {
      meal.grazed.has(square)
        or @patches[square].stand(plant) == (old @patches)[square].stand(plant)
    }
  }

  hay = @barn.feed(hunger, numbers.bale_limit, numbers.bale_weight)
  pasture.regrow(edit @patches, numbers.habits, spell_on(@diary.size).weather)
  if meal.last_bite is some(square) { @herd = square }
  @diary.push(Day { appetite, meal, hay, shortfall: hunger - hay })
}

// Lets a claim say that a day was run from that square, and so that it keeps all of `run_day`'s
// claims.
pub fn Season.after_day(take self, start: Square, land: Land, numbers: Numbers) -> Season {
  require not @is_over()

  @herd = start
  @run_day(land, numbers)
  self
}

// The two differ only in their hay, and so in how short the goats went.
pub spec fn has_grazed_alike(a: Season, b: Season) -> Bool {
  a.patches == b.patches
    and a.herd == b.herd
    and a.diary.size == b.diary.size
    and every at in 0..a.diary.size { a.diary[at].meal == b.diary[at].meal }
}

// Neither the weight of a bale nor the hay so far changes what the goats graze.
pub proof fn grazing_ignores_weight(
  a: Season,
  b: Season,
  start: Square,
  land: Land,
  numbers: Numbers,
  reweighed: Numbers,
) {
  require not a.is_over(),
    has_grazed_alike(a, b),
    reweighed == Numbers { ..numbers, bale_weight: reweighed.bale_weight }
  claim if a.after_day(start, land, numbers) returns next_a
      and b.after_day(start, land, reweighed) returns next_b {
    has_grazed_alike(next_a, next_b)
  }
}

// Leads the herd there, through any gates, and leaves each gate as it was. Returns false if there's
// no such way.
pub fn Season.lead_herd(edit self, land: Land, to: Square) -> Bool {
  claim result == reach.walk(land, :all_open, old @herd).has(to)
  claim identical(self, Season { ..old self, herd: if result { to } else { old @herd } })

  if not reach.walk(land, :all_open, @herd).has(to) { return false }
  @herd = to
  true
}

// The days since the paddock was last grazed, or since the season began.
pub fn rest_count(diary: [Day], paddock: [Square]) -> Size {
  claim result == days_rested(diary, paddock)

  var rest: Size = 0
  for day in diary {
    rest = if day.grazed(paddock) { 0 } else { rest + 1 }
  }

  rest
}

// SPEC.md's rule: the count restarts on any day that the paddock is grazed.
pub spec fn days_rested(diary: [Day], paddock: [Square]) -> Int {
  // So a count of 20 is never shown for a paddock that was bitten in the last 20 days.
  claim 0 <= result <= diary.size
  claim every at in diary.size - result..diary.size {
    every square in paddock { not diary[at].meal.grazed.has(square) }
  }

  today = diary.last() else return 0
  if any square in paddock { today.meal.grazed.has(square) } { return 0 }
  days_rested(diary[..diary.size - 1], paddock) + 1
}
