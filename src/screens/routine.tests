// Where and when the routine moves the goats, and the record's list of its moves.
import ../app { App }
import ../reach
import ./driver {
  after_a_day_in_a, app_after, back_tab, comparison_after, down, final_percents, has_totals,
  herd_on, left, moves_in, play, record_after, rests_on, right, screen_after, up, waiting,
  with_number, with_routine,
}

// The lines that aren't the same in the other record.
fn differences(lines: [Text], others: [Text]) -> List<Text> {
  require lines.size == others.size

  var found = List<Text>()
  for index, line in lines {
    if line != others[index] { found.push(line) }
  }

  found
}

test "with every gate open, a season with a routine is the same as one without" {
  lines = record_after("{with_routine(days: 5)}123456e")
  expect lines.has("Forage 10,121.6 grass + 1,611.1 clover + 867.3 bramble")
  expect lines.any(line => line.starts_with("Hay bought 0 bales "))
  expect final_percents(lines)[0] == "91%" and final_percents(lines)[3] == "3%"
  expect differences(lines, record_after("123456e")) == ["Routine 0 moves, and 205 days of waiting"]
}

test "with no cross fence, a season with a routine is the same as one without" {
  cleared = "{back_tab}{back_tab}zy\t\t"
  lines = record_after("{cleared}{with_routine(days: 5)}e")
  expect lines.has("Forage 10,342.3 grass + 1,569.6 clover + 688.1 bramble")
  expect lines.any(line => line.starts_with("Hay bought 0 bales "))
  expect final_percents(lines)[0] == "93%" and final_percents(lines)[3] == "2%"
  expect differences(lines, record_after("{cleared}e"))
    == ["Routine 0 moves, and 205 days of waiting"]
}

test "with every gate open, the goats start the day where they slept though a move is due" {
  screen = screen_after("{with_routine(days: 1)}123456..")
  expect herd_on(screen) == (5, 8) and screen.contains("*E ")
  expect rests_on(screen) == ["1d", "1d", "2d", "0d", "0d", "2d"]
}

test "in a paddock with no gate out, the goats start the day where they slept" {
  fenced_in = "{up}{right}dd{down}{down}{left}{left}ss"
  expect herd_on(screen_after("{fenced_in}{with_routine(days: 1)}..")) == (3, 3)
}

test "a move that had to wait is made when the gates close, and the count starts from then" {
  week = "{with_routine(days: 5)}123456\r"
  expect herd_on(screen_after(week)) == (12, 8) and screen_after(week).contains("*F ")

  screen = screen_after("{week}123456.")
  expect screen.contains("60.0 lb = 2.7 bramble + 57.3 clover + 0.0 grass + 0.0 hay")
  expect screen.contains("*A ") and rests_on(screen)[5] == "1d"

  farm = app_after("{week}123456......").farm
  paddocks = reach.paddocks(farm.land)
  grazed = farm.season.diary[7..].map(
    day => paddocks.filter(paddock => day.grazed(paddock.squares)).map(paddock => paddock.name)
  )
  expect grazed == [["A"], ["A"], ["A"], ["A"], ["A"], ["B"]]
}

test "two stops are enough for the routine to move the goats" {
  lines = record_after("{with_routine(days: 5)}1235e")
  expect lines.has("Appetite 12,600.0 lb = 7,750.9 forage + 4,849.1 hay + 0.0 short")
  expect lines.any(line => line.starts_with("Hay bought 97 bales "))
}

fn for_feed(moves: [(Int, Str)]) -> List<Text> {
  moves.map(((day, paddock)) => "day {day} to {paddock}, for feed")
}

test "moving as the feed runs out takes no hay" {
  lines = record_after("{with_routine(feed: 1)}e")
  expect has_totals(lines, "0 bales", "13 moves, and 0 days")
  expect moves_in(lines) == for_feed([
    (5, "B"),
    (12, "C"),
    (22, "D"),
    (38, "E"),
    (56, "F"),
    (74, "A"),
    (88, "B"),
    (107, "C"),
    (126, "D"),
    (145, "E"),
    (163, "F"),
    (180, "A"),
    (193, "B"),
  ])
}

test "with gates 1 and 5 open, moving by feed takes no hay where weekly moves take 23 bales" {
  expect has_totals(record_after("15{with_routine(days: 7)}e"), "23 bales", "29 moves, and 0 days")

  lines = record_after("15{with_routine(feed: 1)}e")
  expect has_totals(lines, "0 bales", "8 moves, and 0 days")
  expect moves_in(lines)[..4] == for_feed([(14, "C"), (25, "D"), (64, "F"), (82, "B")])
}

test "a move for feed restarts the count, and feed is the reason when the days are up too" {
  lines = record_after("{with_routine(days: 7, feed: 1)}e")
  moves = moves_in(lines)
  expect has_totals(lines, "0 bales", "30 moves, and 0 days")
  expect moves[..3] == for_feed([(5, "B"), (12, "C")]) + ["day 19 to D, for days"]
  expect moves.count(move => move.ends_with("for days")) == 28
}

test "a move on day 1 leaves the first paddock ungrazed, and the next season's start as it was" {
  keys = "{with_routine(feed: 4)}."
  expect moves_in(record_after(keys)) == for_feed([(1, "B")])
  expect rests_on(screen_after(keys))[..2] == ["1d", "0d"]
  expect app_after("{keys}ny").farm.season.herd == App.new().farm.season.herd
}

test "if no stop has the feed, they graze where they are and wait" {
  keys = "{with_routine(feed: 4)}.ny{with_routine(feed: 6)}."
  expect record_after(keys).has("Routine 0 moves, and 1 day of waiting")
  expect screen_after(keys).contains("*A   0.56   0d") and screen_after(keys).contains(waiting)
}

test "a stop's paddocks are added together before any rounding" {
  keys = "1{with_routine(feed: 9)}"
  listed = screen_after(keys)
  expect listed.contains("*A   0.56   0d    3d") and listed.contains(" B   0.74   0d    5d")
  expect record_after("{keys}.").has("Routine 0 moves, and 0 days of waiting")
}

test "a herd that outruns its feed takes less hay with a rest number" {
  first = "{with_number(:goats, 18)}{with_routine(feed: 1)}e"
  expect has_totals(record_after(first), "40 bales", "47 moves, and 23 days")
  second = "{first}n{with_routine(feed: 1, rest: 30)}e"
  expect has_totals(record_after(second), "34 bales", "31 moves, and 24 days")
}

test "a stop with exactly the rest number is ready" {
  lines = record_after("{with_routine(days: 5, rest: 25)}e")
  expect has_totals(lines, "1 bale", "41 moves, and 0 days")
  expect moves_in(lines).has("day 31 to A, for days")
}

test "with a day too little rest the move waits, and the count starts when it's made" {
  entered = with_routine(days: 5, rest: 26)
  on_day_31 = screen_after("{entered}\r\r\r\r...")
  expect on_day_31.contains("*F ") and on_day_31.contains(waiting)

  lines = record_after("{entered}e")
  expect has_totals(lines, "3 bales", "40 moves, and 7 days")
  expect moves_in(lines)[5..7] == ["day 32 to A, for days", "day 37 to B, for days"]
}

test "the routine passes over a stop that hasn't rested, though she can lead them there" {
  keys = "{with_routine(days: 5, rest: 10)}{after_a_day_in_a}.m......"
  expect moves_in(record_after(keys)) == ["day 8 to C, for days"]
  expect screen_after("{keys}m").contains("*A ")
}

test "a rest number alone never makes a move due" {
  lines = record_after("{with_routine(rest: 30)}e")
  expect has_totals(lines, "150 bales", "0 moves, and 0 days") and lines == record_after("e")
}

test "with one stop and the largest numbers, they wait all season and eat as with no routine" {
  keys = "123456{with_routine(feed: 999, rest: 999)}e"
  season = app_after(keys).farm.season
  expect has_totals(record_after(keys), "0 bales", "0 moves, and 210 days")
  expect season == app_after("123456e").farm.season
  expect [0, 1, 2].map(plant => season.diary.sum(day => day.meal.bites[plant]))
    == [10_121_642, 1_611_012, 867_346]
}

// Clears the sketch, and fences it down the middle with one closed gate.
const two_halves = "\t\tzy{right}{right}{right}Dd\t\t"

test "frequent moves between two halves take no hay, and leave the ground covered" {
  keys = "{two_halves}{with_routine(days: 3)}e"
  (diary, lines) = (app_after(keys).farm.season.diary, record_after(keys))
  expect has_totals(lines, "0 bales", "69 moves, and 0 days") and final_percents(lines)[3] == "2%"
  expect [0, 1, 2].map(plant => diary.sum(day => day.meal.bites[plant]))
    == [10_150_902, 1_735_828, 713_270]

  daily = record_after("{two_halves}{with_routine(days: 1)}e")
  expect has_totals(daily, "0 bales", "209 moves, and 0 days") and final_percents(daily)[3] == "1%"
}

test "daily moves round the sample take no hay" {
  lines = record_after("{with_routine(days: 1)}e")
  expect has_totals(lines, "0 bales", "209 moves, and 0 days")
  expect final_percents(lines) == ["89%", "6%", "4%", "1%"]
}

test "a thousandth of a pound decides where the goats are put, and a tie goes by reading order" {
  spring = App.new().farm
  feeds = reach.paddocks(spring.land)[1].squares
    .map(square => spring.season.patches[square].stands.sum(stand => stand.bites()))
  expect feeds.sorted() == List.filled(9, 19_871) + List.filled(7, 19_872)

  // Square 17 is in column 6, row 2.
  (app, screen) = play("{with_routine(feed: 4)}.")
  expect app.farm.mornings == [:moved(17, :feed)] and herd_on(screen) == (7, 2)
}

test "in a stop of two paddocks, the goats can be put in the second" {
  // Square 30 is in column 7, row 3.
  expect app_after("15{with_routine(feed: 1)}e").farm.mornings[82 - 1] == :moved(30, :feed)
}

test "a move is listed under the paddock that now holds its square" {
  two_weeks = "{with_routine(days: 5)}\r\r"
  expect moves_in(record_after(two_weeks)) == ["day 6 to B, for days", "day 11 to C, for days"]
  expect moves_in(record_after("{two_weeks}{right}D"))
    == ["day 6 to A, for days", "day 11 to B, for days"]
}

test "a move by hand isn't counted or listed, and a new season starts a new list" {
  lines = record_after("{with_routine(days: 5)}{each("", "\r\rny")}{after_a_day_in_a}......")
  expect lines.has("Routine 1 move, and 0 days of waiting")
  expect moves_in(lines) == ["day 7 to C, for days"]
}

test "the record scrolls to the last of a season of daily moves" {
  end = "\x1b[F"
  expect screen_after("{with_routine(days: 1)}e{end}").contains("day 210 to F, for days")
}

test "with a feed number that no stop meets, they wait all season and wear out their paddock" {
  keys = "{with_routine(feed: 20)}e"
  lines = record_after(keys)
  expect has_totals(lines, "150 bales", "0 moves, and 210 days")
  expect lines[1].ends_with(" + 4,307.1 short")
  expect lines[9].starts_with("A 0.56 180 30 ") and lines[9].ends_with(" → 53")
  expect lines[10..15].all(line => line.contains(" 0 210 210 "))

  tries = comparison_after("{keys}n\t")
  expect tries[0].starts_with("1 12 by feed ") and tries[1] == "feed number 20, rest number 0"
}
