import ./numbers { Numbers }
import ./plain { Actions, Few, squeezed_lines }
import ./plants { Plant }
import ./reach
import ./words
import ./screens/driver {
  after_a_day_in_a, app_after, back_tab, down, final_percents, has_totals, herd_on, left, map_on,
  play, record_after, render, right, screen_after, up, with_herd, with_number,
}

test "the map shows fences, names, gates and goats" {
  screen = screen_after(down)
  expect screen.contains("┌A──────┬B──────────────┬C──────────────┐")
  expect screen.contains("├D─── 3 ────────┼E")
  expect screen.contains("gGg")
}

test "the cursor stops at the edge of the paper" {
  expect app_after(up.repeat(9) + left.repeat(9)).cursor == 0
}

test "a side becomes a fence, then a gate, and then a gap" {
  barriers = ["d", "dd", "ddo", "ddd"].map(keys => app_after(keys).farm.land.barrier(26, :east))
  expect barriers == [:fence, :closed_gate, :open_gate, :clear]
  expect reach.paddocks(app_after("wasd").farm.land).any(paddock => paddock.squares == [26])
  expect reach.paddocks(app_after("S").farm.land).size == 7
}

test "each letter builds on its own side, and its capital builds the run" {
  (key, side) = each(("w", Side.north), ("a", Side.west), ("s", Side.south), ("d", Side.east))
  var one = App.new().farm.land, run = App.new().farm.land
  one.build(29, side, :fence)
  run.build_run(29, side, :fence)
  expect app_after(right.repeat(3) + key).farm.land == one
  expect app_after(right.repeat(3) + key.upper_ascii()).farm.land == run
}

test "o swings every gate at the cursor, and no other" {
  (before, after) = (app_after("wwdd").farm.land, app_after("wwddo").farm.land)
  swung = before.gates().filter(((at, side)) => after.barrier(at, side) == :open_gate)
  expect swung == [(14, :south), (26, :east)]
  expect screen_after("o").contains("no such gate")
}

test "a digit swings its gate" {
  expect app_after("1").farm.land.barrier(15, :east) == :open_gate
  expect app_after("11").farm.land.barrier(15, :east) == :closed_gate
}

test "a refusal shows until the next key" {
  expect screen_after("9").contains("no such gate")
  expect not screen_after("9{up}").contains("no such gate")
  expect screen_after("wasd.{right}m").contains("No gates lead there")
}

test "the days run by themselves until they're paused" {
  var app = App.new(), session = ui.Session.new((80, 24))
  for keys in [" ", "", "", " ", ""] {
    session.send_keys(keys)
    _ = render(edit session, edit app)
    session.advance(time_per_day)
    _ = render(edit session, edit app)
  }

  expect app.farm.season.diary.size == 3
}

test "the days stop running when she leaves the page, or the season ends" {
  expect app_after(" ").is_running
  expect not app_after(each(" \t", " e")).is_running
}

test "a day, a week or the rest of the season can be run at once" {
  expect screen_after(".\r").contains("Week 2/30, day 1, early spring")
  expect screen_after(".e").contains("Week 30/30, day 7, late autumn")
}

test "no keys leave the goats off the land" (choices: List<u8>) {
  var app = App.new(), session = ui.Session.new((80, 24))
  _ = render(edit session, edit app)
  for choice in choices.first_items(60) {
    events = session.active_events()
    session.send_event(events[choice % events.size])
    _ = render(edit session, edit app)
    expect app.farm.land.has(app.farm.season.herd)
  }
}

test "the day's appetite is shown as a sum" {
  expect screen_after(".")
    .contains("60.0 lb = 37.6 bramble + 22.4 clover + 0.0 grass + 0.0 hay + 0.0 short")
  penned = screen_after("wasd.")
  expect penned.contains("60.0 lb = 3.2 bramble + 5.2 clover + 11.5 grass + 40.1 hay + 0.0 short")
  expect penned.contains("They needed hay, and gates lead to no other stop. 1 bale bought.")
}

test "the list shows each paddock's rest, and the roots of the one at the cursor" {
  screen = screen_after(".{right}{right}m..{left}")
  expect screen.contains(" A   0.56   2d") and screen.contains("*B   0.74   0d")
  expect screen.contains(" C   0.74   3d")
  expect screen.lines().any(line => line.contains("Bramble") and line.contains("47d"))
}

test "the screen shows the diary's last page and each paddock's rest, whatever she does" (
  days_between_moves: Few,
  actions: Actions,
) {
  var app = App.new(), session = ui.Session.new((80, 24))
  app.farm.set_numbers(Numbers { goats: 40, bale_limit: 3, days_between_moves })
  for action in actions { _ = plain.act(edit app.farm, action) }
  app.run_days(1)
  app.cursor = 2  // This is in paddock A, so the list starts there.
  screen = squeezed_lines(render(edit session, edit app).text())

  season = app.farm.season
  day = season.diary[season.diary.size - 1]
  [grass, clover, bramble] = day.meal.bites
  pattern = "# lb = # bramble + # clover + # grass + # hay + # short"
  shown = plain.figures(screen[map.height + 2], pattern) else panic("the ration isn't shown")
  expect plain.are_near(shown, [day.appetite, bramble, clover, grass, day.hay, day.shortfall])
  expect shown[0] == day.appetite and shown[1..].sum() == day.appetite

  for index, squares in plain.paddocks(app.farm.land).first_items(9) {
    rest = season.diary.reversed().find_where(page => page.meal.grazed.any(at => squares.has(at)))
      else season.diary.size
    bites = squares.sum(square => season.patches[square].stands.sum(stand => stand.bites()))
    name = "{if squares.has(season.herd) { "*" } else { "" }}{Char(u8(Int('A') + index))}"
    acres = words.acres(squares.size * 45 * 45 * 144)
    expect screen[2 + index].contains(" {name} {acres} {rest}d {bites / day.appetite}d ")
  }
}

fn sketch(keys: Str) -> (App, Text) { play(back_tab.repeat(Int(Page.graze)) + keys) }

test "a square or a whole paddock can be painted" {
  expect sketch("b").0.farm.land.ground[25..28] == [:mixed, :brambly, :mixed]
  expect sketch("B").1.contains("Bramble  70%")
  expect sketch("").1.contains("4.23 acres") and sketch("{left}x").1.contains("4.18 acres")
  expect sketch("x").1.contains("The goats are standing there")
}

test "each letter paints its own ground" {
  expect ["g", "c", "b", "bv"].map(keys => sketch(keys).0.farm.land.ground[26])
    == [:grassy, :clovery, :brambly, :mixed]
}

test "painting a paddock stops at a gate, even an open one" {
  land = sketch("1B").0.farm.land
  expect land.ground[15..17] == [:brambly, :mixed]
}

test "the sketch is only cleared after a yes" {
  expect sketch("zn").1.contains("with 1,260 ft of cross fence")
  expect sketch("zy").1.contains("4.46 acres in squares of 45 ft, with 0 ft")
}

test "a season that's under way is only dropped after a yes" {
  expect ["\rn", "\rnn", "\rny"].map(keys => app_after(keys).farm.season.diary.size) == [7, 7, 0]
}

test "help pauses the season, and fits the screen" {
  (app, screen) = play(" ?")
  expect not app.is_running
  for line in help.guide.lines() { expect screen.contains(line) }
  expect app_after("??").dialog is none
}

test "every page can be drawn at any size" {
  var app = app_after(each("", "\r")), session = ui.Session.new((each(1, 50, 200), each(1, 12, 60)))
  app.page = each(Page.all)
  screen = render(edit session, edit app)
  is_small = screen.columns < 80 or screen.rows < 24
  expect screen.text().contains("Needs 80 by 24") == (is_small and screen.columns > 1)
}

test "the ration is shown plant by plant up to 999.9 lb" {
  expect screen_after("wasd{with_herd(99, "10.1")}.").contains("999.9 lb = 3.2 bramble + ")
  expect screen_after("wasd{with_herd(100, "10")}.").contains("1,000.0 lb = 19.9 forage + ")
}

test "a huge herd's shortfall stays on the screen" {
  screen = screen_after("wasd{with_herd(999, "99.9")}.")
  expect screen.contains("99,800.1 lb = 19.9 forage + 7,500.0 hay + 92,280.2 short")
}

test "the herd sleeps where it ate its last clover, though it had eaten bramble there earlier" {
  screen = screen_after(".")
  expect screen.contains("37.6 bramble + 22.4 clover + 0.0 grass + 0.0 hay")
  expect herd_on(screen) == (2, 3)
}

test "the herd comes back through a gate for clover, and sleeps on this side" {
  screen = screen_after("{with_number(:goats, 20)}1.")
  expect screen.contains("65.9 bramble + 34.1 clover + 0.0 grass + 0.0 hay")
  expect herd_on(screen) == (4, 2) and screen.contains("*A ")
}

test "a gate that's closed in the evening keeps the herd in the paddock where it last ate" {
  screen = screen_after("{with_number(:goats, 20)}1.1.")
  expect screen.contains("0.0 bramble + 30.1 clover + 69.9 grass + 0.0 hay")
  expect screen.contains("*A   0.56   0d") and screen.contains(" B   0.74   1d")
}

test "a herd that gets down to grass sleeps where it ate the last of that" {
  screen = screen_after("{with_number(:goats, 30)}.")
  expect screen.contains("37.6 bramble + 62.8 clover + 49.6 grass + 0.0 hay")
  expect herd_on(screen) == (2, 3)
}

test "a herd that fills up on bramble beyond a gate sleeps there" {
  screen = screen_after("1.")
  expect screen.contains("60.0 bramble + 0.0 clover + 0.0 grass + 0.0 hay")
  expect herd_on(screen) == (6, 4) and screen.contains("*B ")
}

test "a herd that finds no forage stays where it is" {
  keys = Plant.all.map(plant => with_number(:growth(plant), 0)).join("") + with_number(:goats, 60)
  (first, second) = (screen_after("{keys}."), screen_after("{keys}.."))
  expect first.contains(" + 61.5 hay + 0.0 short") and herd_on(first) == (1, 4)
  expect second.contains("0.0 bramble + 0.0 clover + 0.0 grass + 300.0 hay + 0.0 short")
  expect herd_on(second) == (1, 4) and second.contains("*A   0.56   1d")
}

test "the map never shows more goats than the herd has" {
  goats = each(3..=12)

  // The cursor is taken out of the way, since its brackets would hide two of them.
  screen =
    screen_after(with_number(:goats, goats) + each(".", "1.", "..", ".{right}m") + down.repeat(7))
  expect map_on(screen).sum(line => line.count(mark => mark is 'g' | 'G')) <= goats
}

// The character in the middle of that side of a square.
fn mark_on(picture: [List<Char>], square: grid.Square, side: Side) -> Char {
  (x, y) = (square % 12 * 4 + 2, square / 12 * 2 + 1)
  match side {
    :north => picture[y - 1][x]
    :east => picture[y][x + 2]
    :south => picture[y + 1][x]
    :west => picture[y][x - 2]
  }
}

test "the map draws each side as it is, and a gate's number is its key" (actions: Actions) {
  // Four more gates make ten, which is one more than there are keys for.
  var app = app_after("wwaassdd"), session = ui.Session.new((80, 24))
  for action in actions { _ = plain.act(edit app.farm, action) }
  picture = map_on(render(edit session, edit app).text())
  land = app.farm.land
  for square in 0..grid.square_count {
    if not land.has(square) { continue }
    for side in Side.all {
      (mark, barrier) = (mark_on(picture, square, side), land.barrier(square, side))
      if mark.to_digit(10) is some(number) {
        var swung = copy app
        swung.swing_gate(number - 1)
        expect barrier.is_gate() and swung.farm.land.barrier(square, side) != barrier
      } else {
        expect barrier == match mark {
          '│' | '─' => :fence
          '+' => :closed_gate
          '/' => :open_gate
          else => :clear
        }
      }
    }
  }
}

test "no straggler is drawn beyond a gate that has been closed" {
  stragglers = ["1.", "1.1"].map(
    keys => map_on(screen_after(keys)).sum(line => line[..16].count(mark => mark == 'g'))
  )
  expect stragglers == [2, 0]
}

test "the paddock at the cursor shows its cover, its forage and its slowest roots" {
  screen = squeezed_lines(screen_after("1.{right.repeat(3)}"))
  expect screen.any(line => line.ends_with("Paddock B"))
  expect screen.any(line => line.contains("Bramble") and line.ends_with(" 49d"))

  // A square of mixed ground has 11.5 lb of grass in spring, and paddock A has 12 of them.
  expect screen_after("").contains("Grass    55%      138 ready")
}

test "the list scrolls to the cursor's paddock, if there are more than fit" {
  four_pens = "wasd{right.repeat(3)}".repeat(3) + "wasd"
  screen = screen_after(four_pens + down.repeat(7))
  expect screen.contains(" J   0.70 ")
    and screen.contains("and 1 more")
    and not screen.contains(" A ")
}

// The cover, forage and roots of the bramble in the paddock at the cursor.
fn bramble_after(keys: Str) -> Text {
  line = screen_after(keys).lines().first_where(line => line.contains("& Bramble"))
    else panic("the cursor is off the land")
  line.words().list().last_items(3).join(" ")
}

test "a shorter recovery doesn't make a bite cost more, for bramble that was already resting" {
  rested = "{after_a_day_in_a}\r\r\r\r"
  expect bramble_after(rested) == "15% 24 21d"
  expect bramble_after("{rested}m.") == "15% 0 49d"
  expect bramble_after("{rested}{with_number(:recovery(:bramble), 20)}m.") == "15% 0 19d"
}

test "a longer recovery doesn't make bramble that was just bitten grow back faster" {
  expect bramble_after("{after_a_day_in_a}\r") == "15% 4 42d"
  expect bramble_after("{after_a_day_in_a}{with_number(:recovery(:bramble), 500)}\r") == "15% 4 42d"
}

test "on small squares, a goat eats all of the thin bramble before any clover" {
  (app, screen) = play("{with_herd(1, "3.0")}{with_number(:square_side, 10)}.")
  expect app.farm.season.diary[0].meal.bites == [0, 1152, 1848]
  expect screen.contains("3.0 lb = 1.8 bramble + 1.2 clover + 0.0 grass + 0.0 hay + 0.0 short")
}

test "with every gate open, grass takes over a small farm as it does a large one" {
  (herd, side, grass) = each((with_herd(1, "3.0"), 10, "93%"), (with_herd(2, "4.8"), 18, "92%"))
  lines = record_after("{herd}{with_number(:square_side, side)}123456e")
  expect final_percents(lines)[0] == grass
  expect lines.any(line => line.starts_with("Hay bought 0 bales "))
}

test "once a season has begun, z is refused with no question" {
  on_the_sketch = each(".{back_tab}{back_tab}", "e\t")
  (app, screen) = play("{on_the_sketch}z")
  expect app.dialog is none and app.farm == app_after(on_the_sketch).farm
  expect screen.contains("That can only change before a season begins. Press n for a new one.")
}

test "no key asks a question whose yes is then refused, on any page at any stage of the season" {
  var start = app_after(each("", ".", "e"))
  for page in Page.all {
    start.page = page
    for key in "abcdefghijklmnopqrstuvwxyz".chars {
      var app = copy start, session = ui.Session.new((80, 24))
      session.send_keys("{key}")
      _ = render(edit session, edit app)
      if app.dialog is none { continue }

      session.send_keys("y")
      _ = render(edit session, edit app)
      expect (key, app.notice) == (key, "") and app.dialog is none
    }
  }
}

test "slower bramble ends with more ground, as README.md warns" {
  (growth, bramble) = each((1, "28%"), (60, "0%"))
  expect final_percents(record_after("{with_number(:growth(:bramble), growth)}123456e"))[2]
    == bramble
}

test "README.md's first try goes as it says" {
  first = "123456e"
  expect final_percents(record_after(first))[0] == "91%"

  second = "{first}n123456{back_tab}{up}{up}{up}5\te"
  expect final_percents(record_after(second))[1..3] == ["27%", "17%"]

  lines = record_after("{second}n{back_tab}0{down}1\te")
  expect has_totals(lines, "0 bales", "13 moves, and 0 days")
}

test "the paddock at the cursor shows each percentage rounded by itself, whatever she does" (
  actions: Actions,
  cursor: grid.Square,
) {
  var app = App.new(), session = ui.Session.new((80, 24))
  for action in actions { _ = plain.act(edit app.farm, action) }
  app.cursor = cursor
  screen = render(edit session, edit app).text()
  shown = screen.words().filter(word => word.ends_with("%")).map(word => Text(word))
  expected = plain.paddocks(app.farm.land)
    .filter(squares => squares.has(cursor))
    .flat_map(squares => plain.percents(squares.map(square => app.farm.season.patches[square])))
  expect shown == expected.map(percent => "{percent}%")
}
