// The comparison of tries, at the top of the Record page.
import ../plain { squeezed_lines }
import ./driver {
  after_a_day_in_a, app_after, back_tab, comparison_after, play, record_after, screen_after,
  with_bales, with_herd, with_number, with_routine,
}

test "finished seasons are compared, once each" {
  expect not screen_after("e").contains("Try")
  (app, screen) = play("123456e{back_tab}en123456{with_routine(days: 5)}e")
  lines = squeezed_lines(screen)
  expect app.tries.size == 2
  expect lines[4].starts_with("1 12 by hand 6 1,260 0 0.0 91% ")
  expect lines[5].starts_with("2 12 5d 0 1,260 1 0.0 55% 27% 17% ")
}

test "a try is named by the routine of most of its days, and not of its last" {
  all_but_one_day = "\r".repeat(29) + ".".repeat(6)
  first = "{with_routine(days: 5)}{all_but_one_day}{with_routine(days: 0)}."
  tries = comparison_after("{first}n{with_routine(days: 5)}{with_number(:goats, 6)}\r11e")
  expect tries[0].starts_with("1* 12 5d 0 1,260 ")
  expect tries[1].starts_with("2 6 5d 0 1,260 ")
}

test "each setting is taken separately, and a tie goes to the later one" {
  tries = comparison_after("{"\r".repeat(15)}{with_number(:goats, 6)}\r12en\t")
  expect tries[0].starts_with("1* 6 by hand 0 1,260 ")
}

test "a star is explained, and isn't given for a move by hand, other numbers or another gate" {
  note = "* Goats, routine or open gates changed. Each shows as it was on the most days."
  expect screen_after(".1en\t").contains(note)

  keys = "1{after_a_day_in_a}12{with_herd(12, "4")}en\t"
  expect comparison_after(keys)[0].starts_with("1 12 by hand 1 ")
  expect not screen_after(keys).contains("*")
}

test "the comparison has each try's feed and rest numbers, and a star if one changed" {
  two = "{with_number(:goats, 18)}{with_routine(feed: 1)}en{with_routine(feed: 1, rest: 30)}e"
  lines = comparison_after("{two}n\r{with_routine(feed: 1, rest: 20)}e")
  expect lines[0].starts_with("1 18 by feed 0 1,260 40 ")
  expect lines[2].starts_with("2 18 by feed 0 1,260 34 ")
  expect lines[4].starts_with("3* 18 by feed 0 1,260 ")
  expect [lines[1], lines[3], lines[5]]
    == [0, 30, 20].map(rest => "feed number 1, rest number {rest}")
}

test "a try that used either number for only a day still shows both" {
  used = each(with_routine(feed: 1), with_routine(rest: 30))
  lines = comparison_after("{used}.{with_routine()}en\t")
  expect lines[0].starts_with("1* 12 by hand ") and lines[1] == "feed number 0, rest number 0"
}

test "the comparison gives the weight of bales that aren't 50 lb, after the feed and rest" {
  var keys = "{with_number(:goats, 18)}{with_routine(feed: 1)}"
  for weight in [50, 40, 800] {
    keys += "n{with_bales(weight)}e"
    record = record_after(keys)
    expect record.has("Routine 47 moves, and 23 days of waiting")
    expect record.any(line => line.ends_with(" + 1,998.4 hay + 0.0 short"))
  }

  lines = comparison_after(keys)
  for index, bales in [40, 50, 3] {
    expect lines[2 * index].starts_with("{index + 1} 18 by feed 0 1,260 {bales} ")
  }

  expect [lines[1], lines[3], lines[5], lines[6]] == [
    "feed number 1, rest number 0",
    "feed number 1, rest number 0, bales of 40 lb",
    "feed number 1, rest number 0, bales of 800 lb",
    "",
  ]
}

test "a try's second line has just the weights that it bought, and they give no star" {
  (keys, second_line) = each(
    ("{with_bales(800)}e", "bales of 800 lb"),
    ("{with_bales(40)}.{with_bales(800)}e", "bales of 800 lb"),
    ("{with_bales(800, limit: 1)}\r{with_bales(50, limit: 1)}e", "bales of 800 lb"),
    (".....{with_bales(800, limit: 3)}e", "bales of 50-800 lb, 1,650 lb in all"),
    (".....{with_bales(40, limit: 3)}e", "bales of 40-50 lb, 130 lb in all"),
    (".....{with_bales(800, limit: 1)}e", ""),
    ("123456{with_bales(800)}e", ""),
  )
  lines = comparison_after("{keys}n\t")
  expect lines[0].starts_with("1 12 by hand ") and lines[1] == second_line
}

test "a try that's millions of pounds short is whole on one line" {
  keys = "en{with_herd(999, "99.9")}{with_routine(days: 5)}e"
  expect app_after(keys).farm.season.diary.sum(day => day.shortfall) == 20_934_943_819
  expect record_after(keys).any(line => line.ends_with(" + 20,934,943.8 short"))
  row = comparison_after(keys)[1]
  expect row.contains(" 1,260 150 20,934,943.8 ") and row.count("%") == 4
}
