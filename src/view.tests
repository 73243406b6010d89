// Running the days, refusals, questions and help. The other subjects each have a file in screens/.
import ./screens/driver { app_after, play, render, right, screen_after, up }

test "the days run by themselves until they're paused" {
  var app = App.new(), session = ui.Session.new((80, 24))
  for keys in [" ", "", "", " ", ""] {
    session.send_keys(keys)
    _ = render(edit session, edit app)
    session.advance(time_per_day)
    _ = render(edit session, edit app)
  }

  expect app.farm.season.diary.size == 3
}

test "the days stop running when she leaves the page, or the season ends" {
  expect app_after(" ").is_running
  expect not app_after(each(" \t", " e")).is_running
}

test "a day, a week or the rest of the season can be run at once" {
  expect screen_after(".\r").contains("Week 2/30, day 1, early spring")
  expect screen_after(".e").contains("Week 30/30, day 7, late autumn")
}

test "a refusal shows until the next key" {
  expect screen_after("9").contains("no such gate")
  expect not screen_after("9{up}").contains("no such gate")
  expect screen_after("wasd.{right}m").contains("No gates lead there")
}

test "a season that's under way is only dropped after a yes" {
  expect ["\rn", "\rnn", "\rny"].map(keys => app_after(keys).farm.season.diary.size) == [7, 7, 0]
}

test "no key asks a question whose yes is then refused, on any page at any stage of the season" {
  var start = app_after(each("", ".", "e"))
  for page in Page.all {
    start.page = page
    for key in "abcdefghijklmnopqrstuvwxyz".chars {
      var app = copy start, session = ui.Session.new((80, 24))
      session.send_keys("{key}")
      _ = render(edit session, edit app)
      if app.dialog is none { continue }

      session.send_keys("y")
      _ = render(edit session, edit app)
      expect (key, app.notice) == (key, "") and app.dialog is none
    }
  }
}

test "help pauses the season, and fits the screen" {
  (app, screen) = play(" ?")
  expect not app.is_running
  for line in help.guide.lines() { expect screen.contains(line) }
  expect app_after("??").dialog is none
}

test "every page can be drawn at any size" {
  var app = app_after(each("", "\r")), session = ui.Session.new((each(1, 50, 200), each(1, 12, 60)))
  app.page = each(Page.all)
  screen = render(edit session, edit app)
  is_small = screen.columns < 80 or screen.rows < 24
  expect screen.text().contains("Needs 80 by 24") == (is_small and screen.columns > 1)
}

test "no keys leave the goats off the land" (choices: List<u8>) {
  var app = App.new(), session = ui.Session.new((80, 24))
  _ = render(edit session, edit app)
  for choice in choices.first_items(60) {
    events = session.active_events()
    session.send_event(events[choice % events.size])
    _ = render(edit session, edit app)
    expect app.farm.land.has(app.farm.season.herd)
  }
}
