// The land, the numbers and the season together, and what the smallholder can do to them.
part proofs/bale_weight

import ./grid { Side, Square }
import ./land { Barrier, Ground, Land, has_one_change, has_one_new_run }
import ./numbers { Numbers }
import ./reach { Gates }
import ./routine { Morning, has_most_feed, has_other_stop, is_morning_of }
import ./season { Season, day_count, grazing_ignores_weight, has_grazed_alike }
import ./survey { Cover, is_cover_of }
import ./tries { Setup }

pub table Refusal  | message: Str {
  season_has_begun | "That can only change before a season begins. Press n for a new one."
  season_is_over   | "The season is over. Press n to try another routine."
  goats_are_there  | "The goats are standing there. Move them first, with m."
  boundary         | "The boundary is always fenced."
  no_way_there     | "No gates lead there from where the goats are."
  not_your_land    | "That isn't part of your pasture."
  no_gate          | "There's no such gate."
}

pub type Farm {
  pub readonly land: Land,
  pub readonly numbers: Numbers,
  pub readonly season: Season,
  // The whole farm's cover in spring, and then after each day.
  pub readonly covers: List<Cover>,
  // What each day was run with.
  pub readonly setups: List<Setup> = [],
  // What the routine did on each day.
  pub readonly mornings: List<Morning> = [],
  // The most cross fence that stood on any day, in feet, which is how much she'd have to buy.
  pub readonly most_fence: Size = 0,
  // Where the herd starts each season.
  turnout: Square,
  days_since_move: Size = 0,
}
  // Whatever is sketched or built, the goats never end up in the pond or next door.
  claim @land.has(@season.herd) and @land.has(@turnout)
  // The record's chart has a cover for spring and for each day, and ends with today's.
  claim @covers.size == @season.diary.size + 1
    and is_cover_of(@covers[@season.diary.size], @season.patches)
  // Each day has a setup, and one with which no day was run isn't kept.
  claim @setups.size == @season.diary.size
  claim every pub method except [restart, run_days] { @setups == old @setups }
  // Each day has a morning, and nothing that she does by hand adds or changes one.
  claim @mornings.size == @season.diary.size
  claim every pub method except [restart, run_days] { @mornings == old @mornings }
  // No move falls due before the season, when the goats needn't walk.
  claim @days_since_move <= @season.diary.size
  // Once a season has begun, only running days and moving the herd change it.
  claim every pub method except [restart, run_days, move_herd] {
    if (old @season).has_begun() {
      identical(@season, old @season) and @days_since_move == old @days_since_move
    }
  }
  // The record works out spring's cover again, so what that depends on is fixed during a season.
  claim every method {
    if (old @season).has_begun() {
      @land.ground == old @land.ground and @numbers.square_side == old @numbers.square_side
    }
  }
  // A finished season stays as it ended.
  claim every method except [restart] {
    if (old @season).is_over() { identical(self, old self) }
  }
  // Only the sketching commands and the fence commands touch her land.
  claim every method except [paint, clear_sketch, cycle_barrier, toggle_run, swing_gate] {
    @land == old @land
  }
  // Only she changes her numbers.
  claim every method except [set_numbers] { @numbers == old @numbers }
  // Only she chooses where a season starts.
  claim every method except [move_herd] { @turnout == old @turnout }
  // Whatever is refused changes nothing.
  claim every method { succeeds or identical(self, old self) }

pub fn Farm.new(take land: Land, numbers: Numbers, herd: Square) -> Farm {
  require land.has(herd)

  season = Season.new(land, numbers, herd)
  Farm { covers: [Cover.of(season.patches)], season, land, numbers, turnout: herd }
}

// In feet. A side of a square that has a gate counts in full.
pub fn Farm.cross_fence(self) -> Size { @land.cross_fences().size * @numbers.square_side }

spec fn has_same_plan(before: Farm, after: Farm) -> Bool {
  after.land == before.land and after.numbers == before.numbers and after.turnout == before.turnout
}

// Goes back to spring. The fences, gates and numbers stay as they are now.
pub fn Farm.restart(edit self) {
  claim has_same_plan(old self, self)
  claim not @season.has_begun() and @season.herd == @turnout and @season.barn.bales.size == 0

  self = Farm.new(@land, @numbers, @turnout)
}

pub fn Farm.paint(edit self, squares: [Square], ground: Ground) {
  claim fails == ((old @season).has_begun() or (ground == :outside and squares.has(old @turnout)))
  claim if succeeds {
    every square: Square {
      @land.ground[square] == if squares.has(square) { ground } else { (old @land).ground[square] }
    }
  }

  // No fence or gate changes, except where the boundary has moved.
  claim every square: Square {
    every side: Side {
      if @land.across(square, side) == (old @land).across(square, side) {
        @land.barrier(square, side) == (old @land).barrier(square, side)
      }
    }
  }

  if @season.has_begun() { fail Refusal.season_has_begun }
  if ground == :outside and squares.has(@turnout) { fail Refusal.goats_are_there }
  var land = @land
  for square in squares { land.ground[square] = ground }
  self = Farm.new(land, @numbers, @turnout)
}

pub fn Farm.clear_sketch(edit self) {
  if @season.has_begun() { fail Refusal.season_has_begun }
  self = Farm.new(Land.new(), @numbers, @turnout)
}

// A finished season's record is read from the farm, so nothing may change under it.
fn Farm.refuse_if_over(self) {
  if @season.is_over() { fail Refusal.season_is_over }
}

pub fn Farm.set_numbers(edit self, numbers: Numbers) {
  spec is_resized = numbers.square_side != old @numbers.square_side
  claim fails == ((old @season).is_over() or ((old @season).has_begun() and is_resized))
  claim if succeeds { @numbers == numbers }

  @refuse_if_over()
  if @season.has_begun() and numbers.square_side != @numbers.square_side {
    fail Refusal.season_has_begun
  }

  @numbers = numbers
  if not @season.has_begun() { @restart() }
}

spec fn can_change(farm: Farm, square: Square, side: Side) -> Bool {
  not farm.season.is_over() and farm.land.across(square, side) is not none
}

fn Farm.barrier_to_change(self, square: Square, side: Side) -> Barrier {
  @refuse_if_over()
  if not @land.has(square) { fail Refusal.not_your_land }
  if @land.across(square, side) is none { fail Refusal.boundary }
  @land.barrier(square, side)
}

// Turns a gap into a fence, a fence into a closed gate, and a gate into a gap.
pub fn Farm.cycle_barrier(edit self, square: Square, side: Side) {
  spec was = (old @land).barrier(square, side)
  claim succeeds == can_change(old self, square, side)
  claim identical(self, Farm { ..old self, land: @land })
  claim if succeeds {
    now: Barrier = if was == :clear {
      :fence
    } else if was == :fence {
      :closed_gate
    } else {
      :clear
    }

    has_one_change(old @land, @land, square, side, now)
  }

  next: Barrier = match @barrier_to_change(square, side) {
    :clear => :fence
    :fence => :closed_gate
    :closed_gate | :open_gate => :clear
  }

  @land.build(square, side, next)
}

// Puts up a whole run of fence, or takes down the one that's there.
pub fn Farm.toggle_run(edit self, square: Square, side: Side) {
  spec was = (old @land).barrier(square, side)
  claim succeeds == can_change(old self, square, side)
  claim identical(self, Farm { ..old self, land: @land })
  claim if succeeds {
    has_one_new_run(old @land, @land, square, side, if was == :clear { :fence } else { :clear })
  }

  is_clear = @barrier_to_change(square, side) == :clear
  @land.build_run(square, side, if is_clear { :fence } else { :clear })
}

pub fn Farm.swing_gate(edit self, square: Square, side: Side) {
  spec was = (old @land).barrier(square, side)
  claim succeeds == (can_change(old self, square, side) and was is :open_gate | :closed_gate)
  claim identical(self, Farm { ..old self, land: @land })
  claim if succeeds {
    now: Barrier = if was == :open_gate { :closed_gate } else { :open_gate }
    has_one_change(old @land, @land, square, side, now)
  }

  swung: Barrier = match @barrier_to_change(square, side) {
    :closed_gate => :open_gate
    :open_gate => :closed_gate
    :clear | :fence => fail Refusal.no_gate
  }

  @land.build(square, side, swung)
}

// Before the season the goats can be put anywhere. After that they have to walk.
pub fn Farm.move_herd(edit self, to: Square) {
  spec has_begun = (old @season).has_begun()
  spec has_a_way = reach.walk(old @land, :all_open, old @season.herd).has(to)
  claim succeeds
    == (not (old @season).is_over() and (old @land).has(to) and (has_a_way or not has_begun))
  claim if succeeds { @season.herd == to and @days_since_move == 0 }
  claim if succeeds and not has_begun { @turnout == to }
  claim if has_begun {
    identical(self, Farm { ..old self, season: @season, days_since_move: @days_since_move })
      and @season.patches == old @season.patches
      and @season.diary == old @season.diary
      and @season.barn == old @season.barn
  }

  @refuse_if_over()
  if not @land.has(to) { fail Refusal.not_your_land }
  if @season.has_begun() {
    if not @season.lead_herd(@land, to) { fail Refusal.no_way_there }
    @days_since_move = 0
  } else {
    @turnout = to
    @restart()
  }
}

// Says whether opening gates, or leading the goats through them, could get them to other land.
pub fn Farm.gates_lead_elsewhere(self) -> Bool {
  claim result == has_other_stop(@land, @season.herd)

  own = reach.walk(@land, :as_set, @season.herd)
  reach.walk(@land, :all_open, @season.herd).any(square => not own.has(square))
}

spec fn is_moving_day(farm: Farm) -> Bool {
  routine.is_moving_day(farm.land, farm.numbers, farm.season, farm.days_since_move)
}

spec fn starts_on(farm: Farm, start: Square) -> Bool {
  routine.starts_on(farm.land, farm.numbers, farm.season, farm.days_since_move, start)
}

spec fn has_noted_morning(before: Farm, after: Farm) -> Bool {
  after.mornings.last() is some(today)
    and after.mornings == before.mornings + [today]
    and is_morning_of(before.land, before.numbers, before.season, before.days_since_move, today)
}

// The season has had one day of `Season.run_day`, with her fences and her numbers.
spec fn is_next_day(before: Farm, after: Farm) -> Bool {
  opaque
  (season, land, numbers) = (before.season, before.land, before.numbers)
  not season.is_over()
    and has_same_plan(before, after)
    and has_noted_morning(before, after)
    and after.days_since_move == if is_moving_day(before) { 1 } else { before.days_since_move + 1 }
    and any start: Square {
      starts_on(before, start)
        and season.after_day(start, land, numbers) returns _
        and identical(after.season, season.after_day(start, land, numbers))
    }
}

// Spares the prover a search for the square that the day started on.
proof fn a_day_was_run_from(start: Square, before: Farm, after: Farm) {
  require not before.season.is_over(),
    has_same_plan(before, after),
    has_noted_morning(before, after),
    after.days_since_move == if is_moving_day(before) { 1 } else { before.days_since_move + 1 },
    starts_on(before, start),
    before.season.after_day(start, before.land, before.numbers) returns _,
    identical(after.season, before.season.after_day(start, before.land, before.numbers))
  claim is_next_day(before, after)
}

spec fn is_days_later(first: Farm, last: Farm, days: Int) -> Bool {
  decreases days

  if days <= 0 { return identical(last, first) }
  any eve: Farm {
    is_days_later(first, eve, days - 1) and is_next_day(eve, last)
  }
}

// The routine can take them through closed gates. Without one, nothing can.
spec fn gates_for(farm: Farm) -> Gates {
  if farm.numbers.days_between_moves == 0 and farm.numbers.days_of_feed == 0 {
    :as_set
  } else {
    :all_open
  }
}

// The herd is on one of these squares, and has eaten from no other since that page of the diary.
spec fn has_kept_to(season: Season, first_page: Size, squares: [Square]) -> Bool {
  squares.has(season.herd) and every page in first_page..season.diary.size {
    every square in season.diary[page].meal.grazed { squares.has(square) }
  }
}

spec fn has_new_pages(before: Farm, after: Farm, count: Int) -> Bool {
  after.season.diary.size == before.season.diary.size + count
    and before.season.diary.is_prefix_of(after.season.diary)
    and before.mornings.is_prefix_of(after.mornings)
}

// The earlier days keep their setups, and each new one has the gates and numbers that she had set.
spec fn has_noted_setups(before: Farm, after: Farm) -> Bool {
  before.setups.is_prefix_of(after.setups) and every day in before.setups.size..after.setups.size {
    Setup.of(before.land, before.numbers) returns _
      and after.setups[day] == Setup.of(before.land, before.numbers)
  }
}

fn Farm.run_day(edit self) {
  require not @season.is_over()
  claim succeeds
  claim is_next_day(old self, self)
  claim has_same_plan(old self, self)
  claim has_new_pages(old self, self, 1)
  claim has_noted_setups(old self, self)
  claim has_kept_to(
    @season,
    old @season.diary.size,
    reach.walk(@land, gates_for(self), old @season.herd),
  )
  claim @season.barn.bales.size <= max(old @season.barn.bales.size, @numbers.bale_limit)

  // With a feed number, they only need hay, or go short, on a day of waiting.
  claim if @numbers.days_of_feed > 0 and @mornings.last() != some(:waited) {
    @season.diary.last() is some(today) and today.hay == 0 and today.shortfall == 0
  }

  // On the day that the routine moves them, they bite no square that's had less rest than she
  // asked.
  claim if @mornings.last() is some(:moved(_, _)) {
    @season.diary.last() is some(today)
      and every earlier in (old @season).diary.last_items(@numbers.days_of_rest) {
        every square in today.meal.grazed { not earlier.meal.grazed.has(square) }
      }
  }

  // It never puts them on ground that's eaten down while their new stop has better.
  claim if @mornings.last() is some(:moved(to, _)) { has_most_feed(old @land, old @season, to) }

  // While there's only one stop, the goats graze exactly as they would with no routine.
  claim if not has_other_stop(old @land, old @season.herd) {
    by_hand = Numbers { ..@numbers, days_between_moves: 0, days_of_feed: 0, days_of_rest: 0 }
    identical(@season, (old @season).after_day(old @season.herd, @land, by_hand))
  }

  morning = routine.plan_morning(@land, @numbers, @season, @days_since_move)
  if morning is :moved(to, _) {
    // On day 1, `move_herd` would also change where each season starts.
    if not @season.lead_herd(@land, to) { fail Refusal.no_way_there }
    @days_since_move = 0
  }

  spec start = @season.herd
  proof reach.a_walk_stays_inside(@land, :as_set, @season.herd, gates_for(self), old @season.herd)
  @season.run_day(@land, @numbers)
  @days_since_move += 1
  @covers.push(Cover.of(@season.patches))
  @setups.push(Setup.of(@land, @numbers))
  @mornings.push(morning)
  @most_fence = max(@most_fence, @cross_fence())
  proof a_day_was_run_from(start, old self, self)
}

// Stops early at the end of the season.
pub fn Farm.run_days(edit self, count: Size) {
  spec days = min(count, day_count - (old @season).diary.size)
  spec range = reach.walk(old @land, gates_for(old self), old @season.herd)
  claim fails == (old @season).is_over()
  claim is_days_later(old self, self, days)
  claim has_new_pages(old self, self, days)
  claim has_noted_setups(old self, self)
  claim has_same_plan(old self, self)

  // However long she looks away, the goats don't get out, and no hay is bought past her limit.
  claim has_kept_to(@season, old @season.diary.size, range)
  claim @season.barn.bales.size <= max(old @season.barn.bales.size, @numbers.bale_limit)

  @refuse_if_over()
  for day in 0..min(count, day_count - @season.diary.size) {
    invariant is_days_later(old self, self, day)
    invariant has_kept_to(@season, old @season.diary.size, range)

    proof reach.a_walk_stays_inside(
      @land,
      gates_for(self),
      @season.herd,
      gates_for(self),
      old @season.herd,
    )
    @run_day()
  }
}
