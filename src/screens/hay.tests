// The hay that's bought, at each weight of bale.
import ../numbers { Numbers }
import ./driver {
  app_after, record_after, screen_after, with_bales, with_herd, with_number, with_routine,
}

test "hay is kept in thousandths, and adds up to the bales as it's shown" {
  barn = app_after("{with_routine(days: 5)}e").farm.season.barn
  expect (barn.bites_fed, barn.bites_left()) == (38_043, 11_957)

  lines = record_after("{with_routine(days: 5)}e")
  expect lines.has("Appetite 12,600.0 lb = 12,562.0 forage + 38.0 hay + 0.0 short")
  expect lines.has("Hay bought 1 bale of 50 lb, with 12.0 lb left in the barn")
  expect lines.any(line => line.starts_with("day 210 ") and line.ends_with(" 55% 27% 17% 1%"))
}

test "lighter bales reach the limit sooner" {
  keys = "{with_bales(40)}e"
  lines = record_after(keys)
  expect lines.has("Appetite 12,600.0 lb = 792.9 forage + 6,000.0 hay + 5,807.1 short")
  expect lines.has("Hay bought 150 bales of 40 lb, with 0.0 lb left in the barn")
  expect app_after(keys).farm.season.diary.find_where(day => day.shortfall > 0) == 111 - 1
}

test "round bales last the season" {
  keys = "{with_bales(800)}e"
  lines = record_after(keys)
  expect lines.has("Appetite 12,600.0 lb = 792.9 forage + 11,807.1 hay + 0.0 short")
  expect lines.has("Hay bought 15 bales of 800 lb, with 192.9 lb left in the barn")
  expect app_after(keys).farm.season.diary.all(day => day.shortfall == 0)
}

test "a pound more in a bale can save buying a second" {
  first = "{with_routine(days: 5)}{with_bales(38)}e"
  (keys, bought) = each(
    (first, "2 bales of 38 lb, with 38.0"),
    ("{first}n{with_bales(39)}e", "1 bale of 39 lb, with 1.0"),
  )
  lines = record_after(keys)
  expect lines.has("Appetite 12,600.0 lb = 12,562.0 forage + 38.0 hay + 0.0 short")
  expect lines.has("Hay bought {bought} lb left in the barn")
  expect lines.has("Routine 41 moves, and 0 days of waiting")
}

test "a day can take several small bales, up to the limit" {
  keys = "{with_bales(10)}....."
  expect screen_after(keys).contains(" 24.3 grass + 35.7 hay + 0.0 short")
  expect record_after(keys).has("Hay bought 4 bales of 10 lb, with 4.3 lb left in the barn")
  expect screen_after("{with_bales(10, limit: 3)}.....")
    .contains(" 24.3 grass + 30.0 hay + 5.7 short")
}

test "the weight can change during a season, and a new season keeps it" {
  keys = ".{with_bales(60)}......"
  lines = record_after(keys)
  expect lines[1].ends_with(" + 139.3 hay + 0.0 short")
  expect lines.has("Hay bought 3 bales of 60 lb, with 40.7 lb left in the barn")
  expect app_after("{keys}ny").farm.numbers == Numbers { bale_weight: 60 }
}

test "no figure is cut with the most and heaviest bales" {
  screen = screen_after("{with_herd(999, "99.9")}{with_bales(999, limit: 999)}e")
  expect screen.contains(" + 998,001.0 hay + 19,959,251.9 short")
  expect screen.contains("Hay bought  999 bales of 999 lb, with 0.0 lb left in the barn")
}

test "an opened bale is still fed after the limit is lowered" {
  keys = "{with_bales(800)}\r{with_number(:bale_limit, 0)}e"
  lines = record_after(keys)
  expect lines.has("Appetite 12,600.0 lb = 792.9 forage + 800.0 hay + 11,007.1 short")
  expect lines.has("Hay bought 1 bale of 800 lb, with 0.0 lb left in the barn")
  expect app_after(keys).farm.season.diary.find_where(day => day.shortfall > 0) == 19 - 1
}
