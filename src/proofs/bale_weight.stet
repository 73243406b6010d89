// The proof that a bale's weight changes no grazing. It builds up to `days_ignore_weight`.
part of farm

// The two differ only in the weight of a bale, now or on earlier days, and in the hay that came
// of it.
spec fn differs_only_in_hay(a: Farm, b: Farm) -> Bool {
  a.land == b.land
    and b.numbers == Numbers { ..a.numbers, bale_weight: b.numbers.bale_weight }
    and has_grazed_alike(a.season, b.season)
    and a.mornings == b.mornings
    and a.days_since_move == b.days_since_move
}

proof fn the_routine_ignores_weight(a: Farm, b: Farm) {
  require differs_only_in_hay(a, b)
  claim routine.is_move_due(a.land, a.numbers, a.season, a.days_since_move)
    == routine.is_move_due(b.land, b.numbers, b.season, b.days_since_move)
  claim is_moving_day(a) == is_moving_day(b)
  claim if routine.next_stop(a.land, a.numbers, a.season) returns for_a
      and routine.next_stop(b.land, b.numbers, b.season) returns for_b {
    for_a == for_b
  }

  prove every stop: [Square] {
    routine.has_feed(a.season, a.numbers, stop) == routine.has_feed(b.season, b.numbers, stop)
      and routine.has_rested(a.season, a.numbers, stop)
        == routine.has_rested(b.season, b.numbers, stop)
  }
}

spec fn noted_start(before: Farm, after: Farm) -> Square {
  if after.mornings.last() is some(:moved(to, _)) { to } else { before.season.herd }
}

// Opens up `is_next_day`, and names the square that the day started on.
proof fn a_day_starts_as_noted(before: Farm, after: Farm) {
  require is_next_day(before, after)

  spec start = noted_start(before, after)
  claim not before.season.is_over() and has_same_plan(before, after)
  claim has_noted_morning(before, after)
  claim after.days_since_move == if is_moving_day(before) { 1 } else { before.days_since_move + 1 }
  claim before.season.after_day(start, before.land, before.numbers) returns _
    and identical(after.season, before.season.after_day(start, before.land, before.numbers))

  unfold is_next_day(before, after)
}

proof fn a_day_ignores_weight(a: Farm, b: Farm, next_a: Farm, next_b: Farm) {
  require differs_only_in_hay(a, b), is_next_day(a, next_a), is_next_day(b, next_b)
  claim differs_only_in_hay(next_a, next_b)

  the_routine_ignores_weight(a, b)
  a_day_starts_as_noted(a, next_a)
  a_day_starts_as_noted(b, next_b)
  prove routine.has_feed_at(a.land, a.numbers, a.season, a.season.herd)
    == routine.has_feed_at(b.land, b.numbers, b.season, b.season.herd)

  // So both herds start the day on the same square.
  grazing_ignores_weight(a.season, b.season, noted_start(a, next_a), a.land, a.numbers, b.numbers)
}

// The weight of a bale never changes what the goats graze, or when the routine moves them.
// `run_days` claims `is_days_later`, and the two farms may have had any weights so far.
pub proof fn days_ignore_weight(a: Farm, b: Farm, last_a: Farm, last_b: Farm, days: Int) {
  require differs_only_in_hay(a, b), is_days_later(a, last_a, days), is_days_later(b, last_b, days)
  decreases days
  claim differs_only_in_hay(last_a, last_b)

  if days <= 0 { return }
  prove every eve_a: Farm {
    every eve_b: Farm {
      if is_days_later(a, eve_a, days - 1)
          and is_next_day(eve_a, last_a)
          and is_days_later(b, eve_b, days - 1)
          and is_next_day(eve_b, last_b) {
        differs_only_in_hay(last_a, last_b)
      }
    }
  } by {
    days_ignore_weight(a, b, eve_a, eve_b, days - 1)
    a_day_ignores_weight(eve_a, eve_b, last_a, last_b)
  }
}
