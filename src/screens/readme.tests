// The examples in README.md.
import ./driver { back_tab, down, final_percents, has_totals, record_after, up, with_number }

test "README.md's first try goes as it says" {
  first = "123456e"
  expect final_percents(record_after(first))[0] == "91%"

  second = "{first}n123456{back_tab}{up}{up}{up}5\te"
  expect final_percents(record_after(second))[1..3] == ["27%", "17%"]

  lines = record_after("{second}n{back_tab}0{down}1\te")
  expect has_totals(lines, "0 bales", "13 moves, and 0 days")
}

test "slower bramble ends with more ground, as README.md warns" {
  (growth, bramble) = each((1, "28%"), (60, "0%"))
  expect final_percents(record_after("{with_number(:growth(:bramble), growth)}123456e"))[2]
    == bramble
}
