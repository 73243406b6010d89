// The line of advice on the Graze page.
import ../app { App }
import ../gauges
import ../numbers { Numbers }
import ../plain { Actions }
import ./driver {
  app_after, back_tab, screen_after, waiting, with_bales, with_number, with_routine,
}

test "the advice says when the goats go hungry" {
  expect screen_after("{with_number(:goats, 999)}..").contains("The goats are going hungry")
}

test "the advice says that hay is at its limit only while it is" {
  raised = "{with_bales(50, limit: 1)}\r{with_bales(50, limit: 100)}"
  expect screen_after(raised)
    .contains("The goats went hungry, but more hay can now be bought. 1 bale bought.")
  expect screen_after("{raised}{with_bales(50, limit: 1)}")
    .contains("The goats are going hungry, and hay is at its limit: 1 bale bought.")
}

test "the advice says that a move is waiting, until it's made" {
  five_days = "{with_routine(days: 5)}123456....."
  expect ["", ".", ".123456", ".123456."].map(
    keys => screen_after(five_days + keys).contains(waiting)
  ) == [false, true, true, false]
}

test "waiting comes before hay in the advice, but not before hunger or the season's end" {
  penned = "wasd{with_routine(days: 1)}"
  expect screen_after("{penned}..").contains("{waiting} 3 bales bought.")
  expect screen_after("{penned}{with_number(:goats, 999)}..").contains("The goats are going hungry")
  expect screen_after("{with_routine(days: 1)}123456e{back_tab}").contains("The season is over")
}

test "the advice says to open a gate only while one leads to another stop" {
  open = "{with_number(:goats, 24)}123456{"\r".repeat(10)}"
  expect screen_after(open)
    .contains("They needed hay, and gates lead to no other stop. 63 bales bought.")
  expect screen_after("{open}13")
    .contains("Eaten out! Open a gate or move the goats. 63 bales bought.")
}

// Says whether she could lead the goats to land that they can't get to by themselves.
fn can_be_led_elsewhere(app: App) -> Bool {
  stop_of = plain.first_squares(app.farm.land, [:clear, :open_gate])
  part_of = plain.first_squares(app.farm.land, [:clear, :open_gate, :closed_gate])
  herd = app.farm.season.herd
  stop_of.any(stop => stop != stop_of[herd] and part_of[stop] == part_of[herd])
}

// Tries to feed a bite more than is in the barn.
fn can_buy_hay(app: App) -> Bool {
  var barn = copy app.farm.season.barn
  on_hand = barn.bites_left()
  barn.feed(on_hand + 1, app.farm.numbers.bale_limit, app.farm.numbers.bale_weight) > on_hand
}

test "the advice is true of the farm as it is now, whatever she has changed since the day" (
  actions: Actions,
) {
  // She starts with six stops, two, one or a pen. This many goats need hay within a week in each.
  var app = app_after(each("", "1235", "123456", "wasd") + with_number(:goats, 120))
  app.farm.set_numbers(Numbers { ..app.farm.numbers, bale_limit: each(1, 999) })
  app.run_days(7)
  for action in [plain.Action.run_days(0)] + actions {
    _ = plain.act(edit app.farm, action)
    advice = gauges.advice(app.farm)
    day = app.farm.season.diary.last() else panic("a week has run")
    went_short = day.shortfall > 0
    needed_hay = day.hay > 0 and not went_short and app.farm.mornings.last() != some(:waited)

    expect advice.contains("hay is at its limit") == (went_short and not can_buy_hay(app))
    expect advice.contains("more hay can now be bought") == (went_short and can_buy_hay(app))
    expect advice.contains("Open a gate") == (needed_hay and can_be_led_elsewhere(app))
    expect advice.contains("no other stop") == (needed_hay and not can_be_led_elsewhere(app))
  }
}
