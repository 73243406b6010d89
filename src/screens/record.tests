// The season's record, on its page.
import ./driver {
  app_after, comparison_after, down, final_percents, moves_in, record_after, right, screen_after,
  with_number, with_routine,
}

test "the season ends with its record, which scrolls" {
  expect screen_after("e").contains("Hay bought  150 bales")
  expect screen_after("e{down.repeat(20)}").contains("day 210")
  expect app_after("en").page == :graze
}

test "there's a record to print once a day has run, even after a new season is started" {
  expect ["", ".", ".ny", "en"].map(keys => app_after(keys).has_record())
    == [false, true, false, true]
}

test "the season's forage is kept in thousandths, and adds up as it's shown" {
  diary = app_after("123456e").farm.season.diary
  expect [0, 1, 2].map(plant => diary.sum(day => day.meal.bites[plant]))
    == [10_121_642, 1_611_012, 867_346]

  lines = record_after("123456e")
  expect lines.has("Appetite 12,600.0 lb = 12,600.0 forage + 0.0 hay + 0.0 short")
  expect lines.has("Forage 10,121.6 grass + 1,611.1 clover + 867.3 bramble")
  expect final_percents(lines)[0] == "91%"
}

// The first of a paddock's lines is its row of the table.
fn row_of(lines: [Text], paddock: Str) -> Text {
  lines.first_where(line => line.starts_with("{paddock} ")) else panic("there's no such paddock")
}

test "after a day, the paddocks that weren't grazed show no loss" {
  lines = record_after(".")
  expect row_of(lines, each("C", "E")).ends_with(" 42 → 42 18 → 18 36 → 36 5 → 5")
  expect row_of(lines, "D").ends_with(" 66 → 67 19 → 19 9 → 9 5 → 5")
}

test "clover that neither grows nor is grazed ends the season with the same percentage" {
  expect row_of(record_after("{with_number(:growth(:clover), 0)}e"), "D").contains(" 19 → 19 ")
}

test "before a day has run there's no record, but the earlier tries are still compared" {
  no_record = "This season has no record until a day has run."
  expect screen_after("\t").contains(no_record)
  expect comparison_after("en\t")[..3]
    == ["1 12 by hand 0 1,260 150 4,307.1 48% 25% 19% 7%", "", no_record]
}

test "two paddocks that are joined on the last day are one for the whole record" {
  lines = record_after("{with_routine(days: 5)}{"\r".repeat(29)}......{right}D.")
  expect lines[9].starts_with("A 1.30 70 140 20 ") and lines[14] == ""
  expect lines[10..14].all(line => line.contains(" 35 175 25 "))
  expect lines.any(line => line.starts_with("Fence 1,260 ft of cross fence at most"))

  moves = moves_in(lines)
  expect moves.size == 41
  expect moves[0] == "day 6 to A, for days" and moves[40] == "day 206 to E, for days"
}
