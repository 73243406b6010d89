// The season's record, as lines that can be shown or printed.
import extra/tui { Run }
import ./farm { Farm }
import ./grid { Square }
import ./layout { Line, columns, heading, plain }
import ./palette
import ./pasture
import ./plants { Plant }
import ./reach { Paddock }
import ./season { Day, day_count, week_count }
import ./survey { Cover, patches_in }
import ./tally { Feed, Move, Rest, Rotation }
import ./tries { Weights }
import ./words { acres, pounds }

pub fn lines(farm: Farm) -> List<Line> {
  if not farm.season.has_begun() {
    return [plain("This season has no record until a day has run.")]
  }

  paddocks = reach.paddocks(farm.land)
  gap: List<Line> = [plain("")]
  rotation = Rotation.of(farm.mornings)
  totals(farm, rotation)
    + gap
    + paddock_table(farm, paddocks)
    + gap
    + calendar(farm.season.diary, paddocks)
    + gap
    + cover_chart(farm)
    + move_list(rotation.moves, paddocks)
}

fn totals(farm: Farm, rotation: Rotation) -> List<Line> {
  feed = Feed.of(farm.season)
  ration = feed.ration
  by_plant =
    Plant.all.map(plant => "{pounds(ration.by_plant[Int(plant)])} {plant.name}").join(" + ")
  (appetite, forage) = (pounds(ration.appetite), pounds(ration.forage))
  (hay, shortfall) = (pounds(ration.hay), pounds(ration.shortfall))
  boundary = (farm.land.boundary_length() * farm.numbers.square_side).with_commas()
  moves = rotation.moves.size.with_noun("move", "moves")
  [
    heading("Record of {farm.season.diary.size} of the season's {day_count} days"),
    plain("Appetite    {appetite} lb = {forage} forage + {hay} hay + {shortfall} short"),
    plain("Forage      {by_plant}"),
  ]
    + hay_bought(farm, feed)
    + [
      plain(
        "Fence       {farm.most_fence.with_commas()} ft of cross fence at most, inside {boundary} ft of boundary"
      ),
      plain("Routine     {moves}, and {rotation.days_waited.with_noun("day", "days")} of waiting"),
    ]
}

// This many fit on a line, with the largest figures.
const weights_per_line = 4

fn hay_bought(farm: Farm, feed: Feed) -> List<Line> {
  bales = farm.season.barn.bales
  weight = Weights.of(bales).map(weights => weights.range()) else "{farm.numbers.bale_weight} lb"
  (count, left) = (feed.bales.with_noun("bale", "bales"), pounds(feed.left_in_barn))
  var rows: List<Line> = [plain("Hay bought  {count} of {weight}, with {left} lb left in the barn")]

  counts = bales.sorted().chunks_by(bale => bale).map(alike => "{alike.size} of {alike[0]} lb")
  if counts.size > 1 {
    for few in counts.chunks(weights_per_line) { rows.push(plain("            {few.join(", ")}")) }
  }

  rows
}

fn paddock_table(farm: Farm, paddocks: [Paddock]) -> List<Line> {
  widths = [3, 7, 8, 8, 9, 11, 11, 11, 11]
  spring = pasture.in_spring(farm.land, farm.numbers.square_area())
  var rows: List<Line> = [
    heading(
      columns(widths, ["", "", "days", "days", "longest"]) + "    % of the ground, in spring → now"
    ),
    heading(columns(widths, [
      "", "acres", "grazed", "rested", "rest", "grass", "clover", "bramble", "bare",
    ])),
  ]
  for paddock in paddocks {
    rest = Rest.of(farm.season.diary, paddock.squares)
    before = Cover.of(patches_in(spring, paddock.squares))
    after = Cover.of(patches_in(farm.season.patches, paddock.squares)).percents()
    var cells: List<Text> = [paddock.name, acres(before.area())]
    cells += ["{rest.grazed}", "{rest.rested}", "{rest.longest}"]
    for index, percent in before.percents() {
      cells.push("{percent} →" + "{after[index]}".pad_start(3))
    }

    rows.push(plain(columns(widths, cells)))
  }

  rows
}

const label_width = 8
const weeks_per_mark = 5

fn calendar(diary: [Day], paddocks: [Paddock]) -> List<Line> {
  var ruler = "week".pad_end(label_width)
  for week in weeks_per_mark..=week_count by weeks_per_mark {
    ruler += "{week}".pad_start(2 * weeks_per_mark)
  }

  var rows: List<Line> = [
    heading("Days in each week that they grazed a paddock, ate hay or went short"),
    plain(ruler),
  ]
  for paddock in paddocks {
    rows.push(calendar_row(paddock.name, diary, day => day.grazed(paddock.squares)))
  }

  rows.push(calendar_row("hay", diary, day => day.hay > 0))
  rows.push(calendar_row("short", diary, day => day.shortfall > 0))
  rows
}

fn calendar_row(label: Str, diary: [Day], counts: fn(Day) -> Bool) -> Line {
  var row = plain(label.pad_end(label_width))
  for week in diary.chunks(7) {
    days = week.count(day => counts(day))
    row.push(
      if days == 0 { Run { text: " ·", style: palette.muted } } else { Run { text: " {days}" } }
    )
  }

  row
}

fn cover_chart(farm: Farm) -> List<Line> {
  var rows: List<Line> = [
    heading("Cover on the whole farm".pad_end(53) + "grass clover bramble  bare"),
  ]
  for day, cover in farm.covers {
    if day % (7 * weeks_per_mark) != 0 and day != farm.season.diary.size { continue }
    percents = columns([6, 7, 8, 6], cover.percents().map(percent => "{percent}%"))
    rows.push(
      plain("day {day}".pad_end(label_width)) + palette.cover_bar(cover, 44) + plain(percents)
    )
  }

  rows
}

fn move_list(moves: [Move], paddocks: [Paddock]) -> List<Line> {
  if moves.is_empty() { return [] }
  var rows: List<Line> = [plain(""), heading("Moves that the routine made")]
  for move in moves {
    paddock = paddocks.first_where(paddock => paddock.squares.has(move.to))
      else panic("the ground is fixed during a season")
    rows.push(
      plain("day {move.day}".pad_end(label_width) + "to {paddock.name}, for {move.reason.name}")
    )
  }

  rows
}
