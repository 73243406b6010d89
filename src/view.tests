import ./plants { Plant }
import ./screens/driver {
  after_a_day_in_a, app_after, back_tab, down, final_percents, has_totals, herd_on, play,
  record_after, render, right, screen_after, up, with_herd, with_number,
}

test "a refusal shows until the next key" {
  expect screen_after("9").contains("no such gate")
  expect not screen_after("9{up}").contains("no such gate")
  expect screen_after("wasd.{right}m").contains("No gates lead there")
}

test "the days run by themselves until they're paused" {
  var app = App.new(), session = ui.Session.new((80, 24))
  for keys in [" ", "", "", " ", ""] {
    session.send_keys(keys)
    _ = render(edit session, edit app)
    session.advance(time_per_day)
    _ = render(edit session, edit app)
  }

  expect app.farm.season.diary.size == 3
}

test "the days stop running when she leaves the page, or the season ends" {
  expect app_after(" ").is_running
  expect not app_after(each(" \t", " e")).is_running
}

test "a day, a week or the rest of the season can be run at once" {
  expect screen_after(".\r").contains("Week 2/30, day 1, early spring")
  expect screen_after(".e").contains("Week 30/30, day 7, late autumn")
}

test "no keys leave the goats off the land" (choices: List<u8>) {
  var app = App.new(), session = ui.Session.new((80, 24))
  _ = render(edit session, edit app)
  for choice in choices.first_items(60) {
    events = session.active_events()
    session.send_event(events[choice % events.size])
    _ = render(edit session, edit app)
    expect app.farm.land.has(app.farm.season.herd)
  }
}

test "a season that's under way is only dropped after a yes" {
  expect ["\rn", "\rnn", "\rny"].map(keys => app_after(keys).farm.season.diary.size) == [7, 7, 0]
}

test "help pauses the season, and fits the screen" {
  (app, screen) = play(" ?")
  expect not app.is_running
  for line in help.guide.lines() { expect screen.contains(line) }
  expect app_after("??").dialog is none
}

test "every page can be drawn at any size" {
  var app = app_after(each("", "\r")), session = ui.Session.new((each(1, 50, 200), each(1, 12, 60)))
  app.page = each(Page.all)
  screen = render(edit session, edit app)
  is_small = screen.columns < 80 or screen.rows < 24
  expect screen.text().contains("Needs 80 by 24") == (is_small and screen.columns > 1)
}

test "the herd sleeps where it ate its last clover, though it had eaten bramble there earlier" {
  screen = screen_after(".")
  expect screen.contains("37.6 bramble + 22.4 clover + 0.0 grass + 0.0 hay")
  expect herd_on(screen) == (2, 3)
}

test "the herd comes back through a gate for clover, and sleeps on this side" {
  screen = screen_after("{with_number(:goats, 20)}1.")
  expect screen.contains("65.9 bramble + 34.1 clover + 0.0 grass + 0.0 hay")
  expect herd_on(screen) == (4, 2) and screen.contains("*A ")
}

test "a gate that's closed in the evening keeps the herd in the paddock where it last ate" {
  screen = screen_after("{with_number(:goats, 20)}1.1.")
  expect screen.contains("0.0 bramble + 30.1 clover + 69.9 grass + 0.0 hay")
  expect screen.contains("*A   0.56   0d") and screen.contains(" B   0.74   1d")
}

test "a herd that gets down to grass sleeps where it ate the last of that" {
  screen = screen_after("{with_number(:goats, 30)}.")
  expect screen.contains("37.6 bramble + 62.8 clover + 49.6 grass + 0.0 hay")
  expect herd_on(screen) == (2, 3)
}

test "a herd that fills up on bramble beyond a gate sleeps there" {
  screen = screen_after("1.")
  expect screen.contains("60.0 bramble + 0.0 clover + 0.0 grass + 0.0 hay")
  expect herd_on(screen) == (6, 4) and screen.contains("*B ")
}

test "a herd that finds no forage stays where it is" {
  keys = Plant.all.map(plant => with_number(:growth(plant), 0)).join("") + with_number(:goats, 60)
  (first, second) = (screen_after("{keys}."), screen_after("{keys}.."))
  expect first.contains(" + 61.5 hay + 0.0 short") and herd_on(first) == (1, 4)
  expect second.contains("0.0 bramble + 0.0 clover + 0.0 grass + 300.0 hay + 0.0 short")
  expect herd_on(second) == (1, 4) and second.contains("*A   0.56   1d")
}

// The cover, forage and roots of the bramble in the paddock at the cursor.
fn bramble_after(keys: Str) -> Text {
  line = screen_after(keys).lines().first_where(line => line.contains("& Bramble"))
    else panic("the cursor is off the land")
  line.words().list().last_items(3).join(" ")
}

test "a shorter recovery doesn't make a bite cost more, for bramble that was already resting" {
  rested = "{after_a_day_in_a}\r\r\r\r"
  expect bramble_after(rested) == "15% 24 21d"
  expect bramble_after("{rested}m.") == "15% 0 49d"
  expect bramble_after("{rested}{with_number(:recovery(:bramble), 20)}m.") == "15% 0 19d"
}

test "a longer recovery doesn't make bramble that was just bitten grow back faster" {
  expect bramble_after("{after_a_day_in_a}\r") == "15% 4 42d"
  expect bramble_after("{after_a_day_in_a}{with_number(:recovery(:bramble), 500)}\r") == "15% 4 42d"
}

test "on small squares, a goat eats all of the thin bramble before any clover" {
  (app, screen) = play("{with_herd(1, "3.0")}{with_number(:square_side, 10)}.")
  expect app.farm.season.diary[0].meal.bites == [0, 1152, 1848]
  expect screen.contains("3.0 lb = 1.8 bramble + 1.2 clover + 0.0 grass + 0.0 hay + 0.0 short")
}

test "with every gate open, grass takes over a small farm as it does a large one" {
  (herd, side, grass) = each((with_herd(1, "3.0"), 10, "93%"), (with_herd(2, "4.8"), 18, "92%"))
  lines = record_after("{herd}{with_number(:square_side, side)}123456e")
  expect final_percents(lines)[0] == grass
  expect lines.any(line => line.starts_with("Hay bought 0 bales "))
}

test "no key asks a question whose yes is then refused, on any page at any stage of the season" {
  var start = app_after(each("", ".", "e"))
  for page in Page.all {
    start.page = page
    for key in "abcdefghijklmnopqrstuvwxyz".chars {
      var app = copy start, session = ui.Session.new((80, 24))
      session.send_keys("{key}")
      _ = render(edit session, edit app)
      if app.dialog is none { continue }

      session.send_keys("y")
      _ = render(edit session, edit app)
      expect (key, app.notice) == (key, "") and app.dialog is none
    }
  }
}

test "slower bramble ends with more ground, as README.md warns" {
  (growth, bramble) = each((1, "28%"), (60, "0%"))
  expect final_percents(record_after("{with_number(:growth(:bramble), growth)}123456e"))[2]
    == bramble
}

test "README.md's first try goes as it says" {
  first = "123456e"
  expect final_percents(record_after(first))[0] == "91%"

  second = "{first}n123456{back_tab}{up}{up}{up}5\te"
  expect final_percents(record_after(second))[1..3] == ["27%", "17%"]

  lines = record_after("{second}n{back_tab}0{down}1\te")
  expect has_totals(lines, "0 bales", "13 moves, and 0 days")
}
