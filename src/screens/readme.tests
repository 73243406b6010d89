// The examples in README.md.
import ./driver {
  back_tab, comparison_after, down, final_percents, has_totals, record_after, up, with_number,
}

test "README.md's example goes as it says" {
  first = "123456e"
  expect final_percents(record_after(first))[0] == "91%"

  second = "{first}n123456{back_tab}{up}{up}{up}5\te"
  expect final_percents(record_after(second))[1..3] == ["27%", "17%"]

  third = "{second}n{back_tab}0{down}1\te"
  expect has_totals(record_after(third), "0 bales", "13 moves, and 0 days")
  expect comparison_after(third)[..5] == [
    "1 12 by hand 6 1,260 0 0.0 91% 3% 3% 3%",
    "2 12 5d 0 1,260 1 0.0 55% 27% 17% 1%",
    "3 12 by feed 0 1,260 0 0.0 57% 24% 17% 2%",
    "feed number 1, rest number 0",
    "",
  ]
}

test "slower bramble ends with more ground, as README.md warns" {
  (growth, bramble) = each((1, "28%"), (60, "0%"))
  expect final_percents(record_after("{with_number(:growth(:bramble), growth)}123456e"))[2]
    == bramble
}
