// What the routine can do on a morning, and how it judges a stop. Paddocks with an open gate
// between them are one stop.
import ./grid { Square }
import ./numbers { Numbers }
import ./pasture { Patches, bites_on }
import ./plants { Plant, bites_per_tenth }
import ./season { Season }
import ./survey

// On a day of waiting a move was due, and there was nowhere to go.
pub type Morning = stayed | waited | moved(to: Square, reason: Reason)

// Why a move is due. The record shows a case by its name.
pub type Reason = feed | days

// All the forage on those squares would last the herd for as many days as she asked.
pub spec fn has_feed(season: Season, numbers: Numbers, stop: [Square]) -> Bool {
  forage = bites_on(season.patches, stop, :grass)
    + bites_on(season.patches, stop, :clover)
    + bites_on(season.patches, stop, :bramble)
  forage >= numbers.days_of_feed * numbers.goats * numbers.tenths_per_goat * bites_per_tenth
}

pub fn is_low_on_feed(season: Season, numbers: Numbers, stop: [Square]) -> Bool {
  claim result == not has_feed(season, numbers, stop)

  patches = survey.patches_in(season.patches, stop)
  Plant.all.sum(plant => survey.bites_of(patches, plant))
    < numbers.days_of_feed * numbers.appetite()
}

// None of those squares was bitten in as many days before this morning as she asked.
pub spec fn has_rested(season: Season, numbers: Numbers, stop: [Square]) -> Bool {
  every at in 0..season.diary.size {
    if season.diary.size - at <= numbers.days_of_rest {
      every square in stop { not season.diary[at].meal.grazed.has(square) }
    }
  }
}

pub fn is_ready(season: Season, numbers: Numbers, stop: [Square]) -> Bool {
  claim result == (has_feed(season, numbers, stop) and has_rested(season, numbers, stop))

  // A rest count won't do here, since it would hold up a stop that has never been grazed.
  not is_low_on_feed(season, numbers, stop)
    and not season.diary.last_items(numbers.days_of_rest).any(day => day.grazed(stop))
}

// All that could be bitten on a square, in thousandths of a pound.
spec fn feed_on(patches: Patches, square: Square) -> Int {
  bites_on(patches, [square], :grass)
    + bites_on(patches, [square], :clover)
    + bites_on(patches, [square], :bramble)
}

// No square of the stop has more feed, and none that comes before it in reading order has as much.
pub spec fn is_richest(patches: Patches, stop: [Square], chosen: Square) -> Bool {
  every square in stop {
    feed_on(patches, square) <= feed_on(patches, chosen)
      and (square >= chosen or feed_on(patches, square) < feed_on(patches, chosen))
  }
}

// A stop's squares come in the order that they're walked, so the key has to settle a tie.
pub fn richest_square(patches: Patches, stop: [Square]) -> Square {
  require not stop.is_empty()
  claim stop.has(result) and is_richest(patches, stop, result)

  stop.max_by(square => (patches[square].stands.sum(stand => stand.bites()), -square))
    else panic("the stop has a square")
}

// It doesn't matter from which of its squares a stop is walked.
pub proof fn order_is_ignored(season: Season, numbers: Numbers, a: [Square], b: [Square]) {
  require a.all_distinct(square => square),
    b.all_distinct(square => square),
    every square: Square { a.has(square) == b.has(square) }
  claim has_feed(season, numbers, a) == has_feed(season, numbers, b)
  claim has_rested(season, numbers, a) == has_rested(season, numbers, b)

  prove is_permutation(a, b)
}
