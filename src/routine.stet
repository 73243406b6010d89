// The routine: when a move is due, which stop the herd goes to, and on which square it's put.
// Paddocks with an open gate between them are one stop.
part proofs/routine

import ./grid { Square }
import ./land { Land }
import ./numbers { Numbers }
import ./pasture { Patches, bites_on }
import ./plants { bites_per_tenth }
import ./reach
import ./season { Season }
import ./survey { total_feed }

// On a day of waiting a move was due, and there was nowhere to go.
pub type Morning = stayed | waited | moved(to: Square, reason: Reason)

// Why a move is due. The record shows a case by its name.
pub type Reason = feed | days

pub fn plan_morning(
  land: Land,
  numbers: Numbers,
  season: Season,
  days_since_move: Size,
) -> Morning {
  claim is_morning_of(land, numbers, season, days_since_move, result)

  reason = reason_to_move(land, numbers, season, days_since_move) else return :stayed
  to = next_stop(land, numbers, season) else return :waited
  :moved(to, reason)
}

// Returns none if no move is due.
fn reason_to_move(land: Land, numbers: Numbers, season: Season, days_since_move: Size) -> Reason? {
  claim (result is not none) == is_move_due(land, numbers, season, days_since_move)
  claim (result == some(:feed)) == not has_feed_at(land, numbers, season, season.herd)

  if is_low_on_feed(season, numbers, reach.walk(land, :as_set, season.herd)) { return :feed }
  if 0 < numbers.days_between_moves <= days_since_move { :days } else { none }
}

// Where the routine takes the herd next, or none if gates lead to no other stop that's ready.
pub fn next_stop(land: Land, numbers: Numbers, season: Season) -> Square? {
  claim (result is not none) == has_ready_stop(land, numbers, season)
  claim if result is some(square) {
    is_in_ready_stop(land, numbers, season, square) and has_most_feed(land, season, square)
  }

  stops = other_stops(land, season.herd)
  proof each_stop_is_judged_as_one(land, numbers, season, stops)
  next = try stops.first_where(stop => is_ready(season, numbers, stop))
  richest_square(season.patches, next)
}

// The stops that gates lead to, in reading order from after the herd's own and round again.
fn other_stops(land: Land, herd: Square) -> List<List<Square>> {
  claim are_the_other_stops(land, herd, result)

  on_foot = reach.walk(land, :all_open, herd)
  stops = reach.enclosures(land, :as_set).filter(stop => on_foot.has(stop[0]))
  own = stops.find_where(stop => stop.has(herd)) else panic("the herd is on the land")
  proof the_rest_are_the_other_stops(land, herd, stops, own)
  stops[own + 1..] + stops[..own]
}

fn is_low_on_feed(season: Season, numbers: Numbers, stop: [Square]) -> Bool {
  claim result == not has_feed(season, numbers, stop)

  total_feed(season.patches, stop) < numbers.days_of_feed * numbers.bites_a_day()
}

fn is_ready(season: Season, numbers: Numbers, stop: [Square]) -> Bool {
  claim result == (has_feed(season, numbers, stop) and has_rested(season, numbers, stop))

  // A rest count won't do here, since it would hold up a stop that has never been grazed.
  not is_low_on_feed(season, numbers, stop)
    and not season.diary.last_items(numbers.days_of_rest).any(day => day.grazed(stop))
}

// A stop's squares come in the order that they're walked, so the key has to settle a tie.
fn richest_square(patches: Patches, stop: [Square]) -> Square {
  require not stop.is_empty()
  claim stop.has(result) and is_richest(patches, stop, result)

  stop.max_by(square => (total_feed(patches, [square]), -square))
    else panic("the stop has a square")
}

// The rest of this file states the same rule for the claims. It's kept apart from the code above,
// so that one slip can't change both.

// All the forage on those squares would last the herd for as many days as she asked.
pub spec fn has_feed(season: Season, numbers: Numbers, stop: [Square]) -> Bool {
  forage = bites_on(season.patches, stop, :grass)
    + bites_on(season.patches, stop, :clover)
    + bites_on(season.patches, stop, :bramble)
  forage >= numbers.days_of_feed * numbers.goats * numbers.tenths_per_goat * bites_per_tenth
}

// None of those squares was bitten in as many days before this morning as she asked.
pub spec fn has_rested(season: Season, numbers: Numbers, stop: [Square]) -> Bool {
  every at in 0..season.diary.size {
    if season.diary.size - at <= numbers.days_of_rest {
      every square in stop { not season.diary[at].meal.grazed.has(square) }
    }
  }
}

// All that could be bitten on a square, in thousandths of a pound.
spec fn feed_on(patches: Patches, square: Square) -> Int {
  bites_on(patches, [square], :grass)
    + bites_on(patches, [square], :clover)
    + bites_on(patches, [square], :bramble)
}

// No square of the stop has more feed, and none that comes before it in reading order has as much.
spec fn is_richest(patches: Patches, stop: [Square], chosen: Square) -> Bool {
  every square in stop {
    feed_on(patches, square) <= feed_on(patches, chosen)
      and (square >= chosen or feed_on(patches, square) < feed_on(patches, chosen))
  }
}

// A square's stop is all that the goats could walk to from there.
pub spec fn has_feed_at(land: Land, numbers: Numbers, season: Season, square: Square) -> Bool {
  has_feed(season, numbers, reach.walk(land, :as_set, square))
}

spec fn has_rested_at(land: Land, numbers: Numbers, season: Season, square: Square) -> Bool {
  has_rested(season, numbers, reach.walk(land, :as_set, square))
}

pub spec fn has_most_feed(land: Land, season: Season, square: Square) -> Bool {
  is_richest(season.patches, reach.walk(land, :as_set, square), square)
}

pub spec fn is_move_due(
  land: Land,
  numbers: Numbers,
  season: Season,
  days_since_move: Size,
) -> Bool {
  days = numbers.days_between_moves
  (days != 0 and days_since_move >= days) or not has_feed_at(land, numbers, season, season.herd)
}

// The goats can be led there through gates, but can't get there by themselves.
spec fn is_in_other_stop(land: Land, herd: Square, square: Square) -> Bool {
  reach.walk(land, :all_open, herd).has(square) and not reach.walk(land, :as_set, herd).has(square)
}

pub spec fn has_other_stop(land: Land, herd: Square) -> Bool {
  any square: Square { is_in_other_stop(land, herd, square) }
}

spec fn are_the_other_stops(land: Land, herd: Square, stops: [List<Square>]) -> Bool {
  every stop in stops {
    reach.is_enclosure(land, :as_set, stop) and is_in_other_stop(land, herd, stop[0])
  }
    and every square: Square {
      if is_in_other_stop(land, herd, square) {
        any stop in stops { stop.has(square) }
      }
    }
}

spec fn is_in_ready_stop(land: Land, numbers: Numbers, season: Season, square: Square) -> Bool {
  is_in_other_stop(land, season.herd, square)
    and has_feed_at(land, numbers, season, square)
    and has_rested_at(land, numbers, season, square)
}

spec fn has_ready_stop(land: Land, numbers: Numbers, season: Season) -> Bool {
  any square: Square { is_in_ready_stop(land, numbers, season, square) }
}

// A move that's due waits for a morning when another stop is ready.
pub spec fn is_moving_day(
  land: Land,
  numbers: Numbers,
  season: Season,
  days_since_move: Size,
) -> Bool {
  is_move_due(land, numbers, season, days_since_move) and has_ready_stop(land, numbers, season)
}

// The herd starts where it slept, except on a moving day. Then it's led through gates to the next
// stop that's ready, which is never its own, and put where that has the most feed.
pub spec fn starts_on(
  land: Land,
  numbers: Numbers,
  season: Season,
  days_since_move: Size,
  start: Square,
) -> Bool {
  if not is_moving_day(land, numbers, season, days_since_move) { return start == season.herd }
  next_stop(land, numbers, season) returns _
    and next_stop(land, numbers, season) == some(start)
    and is_in_ready_stop(land, numbers, season, start)
    and has_most_feed(land, season, start)
}

// It's noted as a move just on a moving day, and then with the square that the day starts on.
pub spec fn is_morning_of(
  land: Land,
  numbers: Numbers,
  season: Season,
  days_since_move: Size,
  morning: Morning,
) -> Bool {
  is_due = is_move_due(land, numbers, season, days_since_move)
  is_moving = is_moving_day(land, numbers, season, days_since_move)
  match morning {
    :stayed => not is_due
    :waited => is_due and not is_moving
    :moved(to, reason) => is_moving
      and starts_on(land, numbers, season, days_since_move, to)
      and (reason == :days) == has_feed_at(land, numbers, season, season.herd)
  }
}
