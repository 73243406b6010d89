// The figures around the map: each paddock's rest and feed, and what the goats ate today.
import extra/term_ui as ui
import extra/tui { Run }
import ./farm { Farm }
import ./grid { Square }
import ./palette
import ./plants { Plant, plant_count }
import ./ration { Ration }
import ./reach { Paddock }
import ./season { rest_count }
import ./survey { Cover }
import ./words { Pounds, acres, pounds }

const listed_paddocks = 9

// Above this, a figure for each plant would push the shortfall off the screen.
const max_itemized: Pounds = 999.9

pub fn show_paddocks(farm: Farm, cursor: Square) {
  paddocks = reach.paddocks(farm.land)
  chosen = paddocks.find_where(paddock => paddock.squares.has(cursor))
  first = max((chosen else 0) + 1 - listed_paddocks, 0)

  ui.label("    acres rest  feed cover", style: palette.muted)
  for paddock in paddocks[first..].first_items(listed_paddocks) {
    ui.styled_text(paddock_row(farm, paddock, cursor), wraps: false)
  }

  unlisted = paddocks.size - listed_paddocks
  ui.label(if unlisted > 0 { "    and {unlisted} more" } else { "" }, style: palette.muted)

  if chosen is some(index) { show_plants(farm, paddocks[index]) }
}

fn paddock_row(farm: Farm, paddock: Paddock, cursor: Square) -> List<Run> {
  cover = Cover.of(survey.patches_in(farm.season.patches, paddock.squares))
  goats = if paddock.squares.has(farm.season.herd) { "*" } else { " " }
  rest = "{rest_count(farm.season.diary, paddock.squares)}d"
  days_of_feed =
    survey.total_feed(farm.season.patches, paddock.squares) / farm.numbers.bites_a_day()
  feed: Text = if days_of_feed > 999 { "999d+" } else { "{days_of_feed}d" }
  text = "{goats}{paddock.name.pad_end(2)}{acres(cover.area()).pad_start(6)}{rest.pad_start(5)}{feed.pad_start(6)}"
  style = if paddock.squares.has(cursor) { palette.selected } else { palette.plain }
  var runs: List<Run> = [Run { text, style }, Run { text: " " }]
  runs + palette.cover_bar(cover, 9)
}

fn show_plants(farm: Farm, paddock: Paddock) {
  patches = survey.patches_in(farm.season.patches, paddock.squares)
  percents = Cover.of(patches).percents().map(percent => "{percent}%".pad_start(5))
  ui.label("Paddock {paddock.name}", style: palette.heading)
  ui.label("         cover       lb roots", style: palette.muted)
  for plant in Plant.all {
    days = survey.days_to_recover(patches, plant)
    roots: Text = if days == 0 { "ready" } else { "{days}d" }
    forage = survey.bites_of(farm.season.patches, paddock.squares, plant) / plants.bites_per_pound
    ui.styled_text(
      [
        Run {
          text: "{palette.plant_mark(plant)} {plant.title.pad_end(7)}",
          style: palette.plant_style(plant),
        },
        Run { text: percents[Int(plant)] + "{forage}".pad_start(9) + roots.pad_start(6) },
      ],
      wraps: false,
    )
  }

  ui.label("{palette.bare_mark} Bare   {percents[plant_count]}", style: palette.bare)
}

pub fn show_ration(farm: Farm) {
  day = farm.season.diary.last() else return ui.label(
    "The herd of {farm.numbers.goats} needs {pounds(farm.numbers.pounds_a_day())} lb a day."
  )

  ration = Ration.of_day(day)
  var runs: List<Run> = [Run { text: "{pounds(ration.appetite)} lb = " }]
  if ration.appetite <= max_itemized {
    for plant in reverse Plant.all {
      text = "{pounds(ration.by_plant[Int(plant)])} {plant.name}"
      runs += [Run { text, style: palette.plant_style(plant) }, Run { text: " + " }]
    }
  } else {
    runs.push(Run { text: "{pounds(ration.forage)} forage + " })
  }

  runs += [
    Run {
      text: "{pounds(ration.hay)} hay",
      style: if day.hay > 0 { palette.hay } else { palette.muted },
    },
    Run { text: " + " },
    Run {
      text: "{pounds(ration.shortfall)} short",
      style: if day.shortfall > 0 { palette.alarm } else { palette.muted },
    },
  ]
  ui.styled_text(runs)
}

pub fn land_summary(farm: Farm) -> Text {
  side = farm.numbers.square_side
  area = acres(Cover.of(farm.season.patches).area())
  fence = farm.cross_fence().with_commas()
  "{area} acres in squares of {side} ft, with {fence} ft of cross fence."
}

// The one thing about the last day that most needs attention. What she can do about it is judged by
// the farm as it is now.
pub fn advice(farm: Farm) -> Text {
  day = farm.season.diary.last()
    else return "Press Space to turn the goats out, Tab for other pages, or ? for help."
  bought = "{farm.season.barn.bales.size.with_noun("bale", "bales")} bought"
  if farm.season.is_over() { return "The season is over, with {bought}." }
  if day.shortfall > 0 {
    if farm.season.barn.bales.size < farm.numbers.bale_limit {
      return "The goats went hungry, but more hay can now be bought. {bought}."
    }

    return "The goats are going hungry, and hay is at its limit: {bought}."
  }

  if farm.mornings.last() == some(:waited) {
    return "The move is waiting for a stop to be ready. {bought}."
  }

  if day.hay > 0 {
    if farm.gates_lead_elsewhere() { return "Eaten out! Open a gate or move the goats. {bought}." }
    return "They needed hay, and gates lead to no other stop. {bought}."
  }

  "The goats are full on forage. {bought}."
}
