// The lemmas behind the routine's claims.
part of routine

// `stops` are all that gates lead to, and the herd is in the one at `own`.
proof fn the_rest_are_the_other_stops(land: Land, herd: Square, stops: [List<Square>], own: Int) {
  spec on_foot = reach.walk(land, :all_open, herd)
  spec parts = reach.enclosures(land, :as_set)

  require reach.enclosures(land, :as_set) returns _,
    stops == parts.filter(stop => on_foot.has(stop[0])),
    0 <= own < stops.size,
    stops[own].has(herd)

  claim are_the_other_stops(land, herd, stops[own + 1..] + stops[..own])

  // The herd's stop is what the goats can walk to, and the stops cover all that gates lead to.
  reach.a_walk_fills_its_enclosure(land, :as_set, stops[own], herd)
  prove every part in parts {
    every square in part { on_foot.has(square) == on_foot.has(part[0]) }
  } by {
    reach.a_walk_finds_all_or_none(land, :as_set, part, :all_open, herd)
  }

  // Stops don't overlap, so the rest have just the squares of the other stops.
  prove every other in 0..stops.size { other == own or not stops[own].has(stops[other][0]) }
}

// What's found of the whole stop holds at each of its squares.
spec fn is_judged_as_one(land: Land, numbers: Numbers, season: Season, stop: [Square]) -> Bool {
  every square in stop {
    is_in_other_stop(land, season.herd, square)
      and has_feed_at(land, numbers, season, square) == has_feed(season, numbers, stop)
      and has_rested_at(land, numbers, season, square) == has_rested(season, numbers, stop)
      and has_most_feed(land, season, square) == is_richest(season.patches, stop, square)
  }
}

proof fn each_stop_is_judged_as_one(
  land: Land,
  numbers: Numbers,
  season: Season,
  stops: [List<Square>],
) {
  require are_the_other_stops(land, season.herd, stops)
  claim every stop in stops { is_judged_as_one(land, numbers, season, stop) }

  prove every stop in stops { is_judged_as_one(land, numbers, season, stop) } by {
    a_stop_is_judged_as_one(land, numbers, season, stop)
  }
}

proof fn a_stop_is_judged_as_one(land: Land, numbers: Numbers, season: Season, stop: [Square]) {
  require reach.is_enclosure(land, :as_set, stop), is_in_other_stop(land, season.herd, stop[0])
  claim is_judged_as_one(land, numbers, season, stop)

  reach.a_walk_finds_all_or_none(land, :as_set, stop, :all_open, season.herd)
  prove every square in stop {
    has_feed_at(land, numbers, season, square) == has_feed(season, numbers, stop)
      and has_rested_at(land, numbers, season, square) == has_rested(season, numbers, stop)
  } by {
    reach.a_walk_fills_its_enclosure(land, :as_set, stop, square)
    order_is_ignored(season, numbers, reach.walk(land, :as_set, square), stop)
  }

  prove every square in stop {
    has_most_feed(land, season, square) == is_richest(season.patches, stop, square)
  } by {
    a_stop_has_one_richest(land, season, stop, square)
  }
}

proof fn a_stop_has_one_richest(land: Land, season: Season, stop: [Square], square: Square) {
  require reach.is_enclosure(land, :as_set, stop), stop.has(square)
  claim has_most_feed(land, season, square) == is_richest(season.patches, stop, square)

  reach.a_walk_fills_its_enclosure(land, :as_set, stop, square)
}

// It doesn't matter from which of its squares a stop is walked.
proof fn order_is_ignored(season: Season, numbers: Numbers, a: [Square], b: [Square]) {
  require a.all_distinct(square => square),
    b.all_distinct(square => square),
    every square: Square { a.has(square) == b.has(square) }
  claim has_feed(season, numbers, a) == has_feed(season, numbers, b)
  claim has_rested(season, numbers, a) == has_rested(season, numbers, b)

  prove is_permutation(a, b)
}
