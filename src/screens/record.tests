// The season's record, on its page.
import ./driver { app_after, down, final_percents, record_after, screen_after, with_number }

test "the season ends with its record, which scrolls" {
  expect screen_after("e").contains("Hay bought  150 bales")
  expect screen_after("e{down.repeat(20)}").contains("day 210")
  expect app_after("en").page == :graze
}

test "there's a record to print once a day has run, even after a new season is started" {
  expect ["", ".", ".ny", "en"].map(keys => app_after(keys).has_record())
    == [false, true, false, true]
}

test "the season's forage is kept in thousandths, and adds up as it's shown" {
  diary = app_after("123456e").farm.season.diary
  expect [0, 1, 2].map(plant => diary.sum(day => day.meal.bites[plant]))
    == [10_121_642, 1_611_012, 867_346]

  lines = record_after("123456e")
  expect lines.has("Appetite 12,600.0 lb = 12,600.0 forage + 0.0 hay + 0.0 short")
  expect lines.has("Forage 10,121.6 grass + 1,611.1 clover + 867.3 bramble")
  expect final_percents(lines)[0] == "91%"
}

// The first of a paddock's lines is its row of the table.
fn row_of(lines: [Text], paddock: Str) -> Text {
  lines.first_where(line => line.starts_with("{paddock} ")) else panic("there's no such paddock")
}

test "after a day, the paddocks that weren't grazed show no loss" {
  lines = record_after(".")
  expect row_of(lines, each("C", "E")).ends_with(" 42 → 42 18 → 18 36 → 36 5 → 5")
  expect row_of(lines, "D").ends_with(" 66 → 67 19 → 19 9 → 9 5 → 5")
}

test "clover that neither grows nor is grazed ends the season with the same percentage" {
  expect row_of(record_after("{with_number(:growth(:clover), 0)}e"), "D").contains(" 19 → 19 ")
}
