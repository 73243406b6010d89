import ./numbers { Numbers }
import ./sample

// Returns the record's lines, with single spaces between words.
fn record_of(farm: Farm) -> List<Text> {
  to_text(lines(farm)).lines().map(line => line.words().list().join(" "))
}

test "a rotation's rest days are counted for each paddock" {
  var farm = sample.smallholding()
  farm.set_numbers(Numbers { goats: 6, days_between_moves: 5 })
  farm.run_days(day_count)
  record = record_of(farm)

  // Six paddocks get seven visits each, of five days.
  expect record.count(line => line.contains(" 35 175 25 ")) == 6
  expect record.has("Appetite 6,300.0 lb = 6,300.0 forage + 0.0 hay + 0.0 short")
  expect record.any(line => line.starts_with("B 2 3 · · · 5 · "))
  expect record.count(line => line.starts_with("day ")) == 7
}

test "the record counts hay, shortfall, and fence that has since come down" {
  var farm = sample.smallholding()
  farm.set_numbers(Numbers { goats: 15, bale_limit: 1 })
  for side in grid.Side.all { farm.cycle_barrier(farm.season.herd, side) }
  farm.run_days(1)
  farm.toggle_run(15, :east)
  expect record_of(farm)[..5] == [
    "Record of 1 of the season's 210 days",
    "Appetite 75.0 lb = 19.8 forage + 50.0 hay + 5.2 short",
    "Forage 11.5 grass + 5.2 clover + 3.1 bramble",
    "Hay bought 1 bale of 50 lb, with 0.0 lb left in the barn",
    "Fence 1,440 ft of cross fence at most, inside 1,980 ft of boundary",
  ]
}
