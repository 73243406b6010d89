// What the goats eat, where they sleep, and how the plants answer.
import ../plants { Plant }
import ./driver {
  after_a_day_in_a, final_percents, herd_on, play, record_after, screen_after, with_herd,
  with_number,
}

test "the herd sleeps where it ate its last clover, though it had eaten bramble there earlier" {
  screen = screen_after(".")
  expect screen.contains("37.6 bramble + 22.4 clover + 0.0 grass + 0.0 hay")
  expect herd_on(screen) == (2, 3)
}

test "the herd comes back through a gate for clover, and sleeps on this side" {
  screen = screen_after("{with_number(:goats, 20)}1.")
  expect screen.contains("65.9 bramble + 34.1 clover + 0.0 grass + 0.0 hay")
  expect herd_on(screen) == (4, 2) and screen.contains("*A ")
}

test "a gate that's closed in the evening keeps the herd in the paddock where it last ate" {
  screen = screen_after("{with_number(:goats, 20)}1.1.")
  expect screen.contains("0.0 bramble + 30.1 clover + 69.9 grass + 0.0 hay")
  expect screen.contains("*A   0.56   0d") and screen.contains(" B   0.74   1d")
}

test "a herd that gets down to grass sleeps where it ate the last of that" {
  screen = screen_after("{with_number(:goats, 30)}.")
  expect screen.contains("37.6 bramble + 62.8 clover + 49.6 grass + 0.0 hay")
  expect herd_on(screen) == (2, 3)
}

test "a herd that fills up on bramble beyond a gate sleeps there" {
  screen = screen_after("1.")
  expect screen.contains("60.0 bramble + 0.0 clover + 0.0 grass + 0.0 hay")
  expect herd_on(screen) == (6, 4) and screen.contains("*B ")
}

test "a herd that finds no forage stays where it is" {
  keys = Plant.all.map(plant => with_number(:growth(plant), 0)).join("") + with_number(:goats, 60)
  (first, second) = (screen_after("{keys}."), screen_after("{keys}.."))
  expect first.contains(" + 61.5 hay + 0.0 short") and herd_on(first) == (1, 4)
  expect second.contains("0.0 bramble + 0.0 clover + 0.0 grass + 300.0 hay + 0.0 short")
  expect herd_on(second) == (1, 4) and second.contains("*A   0.56   1d")
}

test "on small squares, a goat eats all of the thin bramble before any clover" {
  (app, screen) = play("{with_herd(1, "3.0")}{with_number(:square_side, 10)}.")
  expect app.farm.season.diary[0].meal.bites == [0, 1152, 1848]
  expect screen.contains("3.0 lb = 1.8 bramble + 1.2 clover + 0.0 grass + 0.0 hay + 0.0 short")
}

test "with every gate open, grass takes over a small farm as it does a large one" {
  (herd, side, grass) = each((with_herd(1, "3.0"), 10, "93%"), (with_herd(2, "4.8"), 18, "92%"))
  lines = record_after("{herd}{with_number(:square_side, side)}123456e")
  expect final_percents(lines)[0] == grass
  expect lines.any(line => line.starts_with("Hay bought 0 bales "))
}

// The cover, forage and roots of the bramble in the paddock at the cursor.
fn bramble_after(keys: Str) -> Text {
  line = screen_after(keys).lines().first_where(line => line.contains("& Bramble"))
    else panic("the cursor is off the land")
  line.words().list().last_items(3).join(" ")
}

test "a shorter recovery doesn't make a bite cost more, for bramble that was already resting" {
  rested = "{after_a_day_in_a}\r\r\r\r"
  expect bramble_after(rested) == "15% 24 21d"
  expect bramble_after("{rested}m.") == "15% 0 49d"
  expect bramble_after("{rested}{with_number(:recovery(:bramble), 20)}m.") == "15% 0 19d"
}

test "a longer recovery doesn't make bramble that was just bitten grow back faster" {
  expect bramble_after("{after_a_day_in_a}\r") == "15% 4 42d"
  expect bramble_after("{after_a_day_in_a}{with_number(:recovery(:bramble), 500)}\r") == "15% 4 42d"
}
