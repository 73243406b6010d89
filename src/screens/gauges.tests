// The figures beside and below the map: the day's ration, the paddocks and their plants.
import extra/term_ui as ui
import ../app { App }
import ../grid
import ../map
import ../numbers { Numbers }
import ../plain { Actions, Few, squeezed_lines }
import ../words
import ./driver { down, left, render, right, screen_after, with_herd }

test "the day's appetite is shown as a sum" {
  expect screen_after(".")
    .contains("60.0 lb = 37.6 bramble + 22.4 clover + 0.0 grass + 0.0 hay + 0.0 short")
  penned = screen_after("wasd.")
  expect penned.contains("60.0 lb = 3.2 bramble + 5.2 clover + 11.5 grass + 40.1 hay + 0.0 short")
  expect penned.contains("They needed hay, and gates lead to no other stop. 1 bale bought.")
}

test "the ration is shown plant by plant up to 999.9 lb" {
  expect screen_after("wasd{with_herd(99, "10.1")}.").contains("999.9 lb = 3.2 bramble + ")
  expect screen_after("wasd{with_herd(100, "10")}.").contains("1,000.0 lb = 19.9 forage + ")
}

test "a huge herd's shortfall stays on the screen" {
  screen = screen_after("wasd{with_herd(999, "99.9")}.")
  expect screen.contains("99,800.1 lb = 19.9 forage + 7,500.0 hay + 92,280.2 short")
}

test "the list shows each paddock's rest, and the roots of the one at the cursor" {
  screen = screen_after(".{right}{right}m..{left}")
  expect screen.contains(" A   0.56   2d") and screen.contains("*B   0.74   0d")
  expect screen.contains(" C   0.74   3d")
  expect screen.lines().any(line => line.contains("Bramble") and line.contains("47d"))
}

test "the list scrolls to the cursor's paddock, if there are more than fit" {
  four_pens = "wasd{right.repeat(3)}".repeat(3) + "wasd"
  screen = screen_after(four_pens + down.repeat(7))
  expect screen.contains(" J   0.70 ")
    and screen.contains("and 1 more")
    and not screen.contains(" A ")
}

test "the paddock at the cursor shows its cover, its forage and its slowest roots" {
  screen = squeezed_lines(screen_after("1.{right.repeat(3)}"))
  expect screen.any(line => line.ends_with("Paddock B"))
  expect screen.any(line => line.contains("Bramble") and line.ends_with(" 49d"))

  // A square of varied ground has 11.5 lb of grass in spring, and paddock A has 12 of them.
  expect screen_after("").contains("Grass    55%      138 ready")
}

test "the screen shows the diary's last page and each paddock's rest, whatever she does" (
  days_between_moves: Few,
  actions: Actions,
) {
  var app = App.new(), session = ui.Session.new((80, 24))
  app.farm.set_numbers(Numbers { goats: 40, bale_limit: 3, days_between_moves })
  for action in actions { _ = plain.act(edit app.farm, action) }
  app.run_days(1)
  app.cursor = 2  // This is in paddock A, so the list starts there.
  screen = squeezed_lines(render(edit session, edit app).text())

  season = app.farm.season
  day = season.diary[season.diary.size - 1]
  [grass, clover, bramble] = day.meal.bites
  pattern = "# lb = # bramble + # clover + # grass + # hay + # short"
  shown = plain.figures(screen[map.height + 2], pattern) else panic("the ration isn't shown")
  expect plain.are_within_a_tenth(shown, [
    day.appetite,
    bramble,
    clover,
    grass,
    day.hay,
    day.shortfall,
  ])
  expect shown[0] == day.appetite and shown[1..].sum() == day.appetite

  for index, squares in plain.paddocks(app.farm.land).first_items(9) {
    rest = season.diary.reversed().find_where(page => page.meal.grazed.any(at => squares.has(at)))
      else season.diary.size
    bites = squares.sum(square => season.patches[square].stands.sum(stand => stand.bites()))
    name = "{if squares.has(season.herd) { "*" } else { "" }}{Char(u8(Int('A') + index))}"
    acres = words.acres(squares.size * 45 * 45 * 144)
    expect screen[2 + index].contains(" {name} {acres} {rest}d {bites / day.appetite}d ")
  }
}

test "the paddock at the cursor shows each percentage rounded by itself, whatever she does" (
  actions: Actions,
  cursor: grid.Square,
) {
  var app = App.new(), session = ui.Session.new((80, 24))
  for action in actions { _ = plain.act(edit app.farm, action) }
  app.cursor = cursor
  screen = render(edit session, edit app).text()
  shown = screen.words().filter(word => word.ends_with("%")).map(word => Text(word))
  expected = plain.paddocks(app.farm.land)
    .filter(squares => squares.has(cursor))
    .flat_map(squares => plain.percents(squares.map(square => app.farm.season.patches[square])))
  expect shown == expected.map(percent => "{percent}%")
}

test "the list gives a paddock's feed up to 999 days" {
  feeds = screen_after(with_herd(1, "0.3"))
    .lines()[2..8]
    .map(line => { Text(line.words().list().last_items(2)[0]) })

  expect feeds == ["794d", "999d+", "999d+", "999d+", "999d+", "993d"]
}
