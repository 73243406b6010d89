// Types keys into the program, which opens on the sample, and reads what it shows. A Session runs
// the view with no terminal.
import extra/term_ui as ui
import extra/tui { Frame }
import ../app { App }
import ../form { Field, fields }
import ../layout
import ../map
import ../plain { squeezed }
import ../view

pub const up = "\x1b[A"
pub const down = "\x1b[B"
pub const right = "\x1b[C"
pub const left = "\x1b[D"
pub const back_tab = "\x1b[Z"

// The goats graze A for a day and are led to B. The cursor goes back to A.
pub const after_a_day_in_a = ".{right}{right}m{left}{left}"

fn row_of_field(field: Field) -> Size { fields.find(field) else panic("it isn't on the page") }

// On the Numbers page, these keys go from the first field to that one.
pub fn down_to(field: Field) -> Text { down.repeat(row_of_field(field)) }

// From the Graze page, these keys enter a number and come back. They leave the first field
// selected, as it is when the program opens, so they mean the same wherever they're used.
pub fn with_number<T: Shown>(field: Field, value: T) -> Text {
  "{back_tab}{down_to(field)}{value}{up.repeat(row_of_field(field))}\t"
}

pub fn with_herd(goats: Int, appetite: Str) -> Text {
  with_number(:goats, goats) + with_number(:appetite_per_goat, appetite)
}

pub fn with_routine(days: Int = 0, feed: Int = 0, rest: Int = 0) -> Text {
  with_number(:days_between_moves, days)
    + with_number(:days_of_feed, feed)
    + with_number(:days_of_rest, rest)
}

pub fn with_bales(weight: Int, limit: Int = 150) -> Text {
  with_number(:bale_limit, limit) + with_number(:bale_weight, weight)
}

pub fn render(edit session: ui.Session, edit app: App) -> Frame {
  session.render((edit provider) => with ui.View = edit provider { view.show(edit app) })
}

pub fn play(keys: Str) -> (App, Text) {
  var app = App.new(), session = ui.Session.new((80, 24))
  session.send_keys(keys, uses_alt: false)
  screen = render(edit session, edit app).text()
  (app, screen)
}

pub fn app_after(keys: Str) -> App { play(keys).0 }

pub fn screen_after(keys: Str) -> Text { play(keys).1 }

// The lines of the screen that have the map, without the lists beside it.
pub fn map_on(screen: Str) -> List<List<Char>> {
  screen.lines()[1..=map.height].map(line => copy line.char_list().first_items(map.width))
}

// The column and row in which the map shows the herd, counted from 1 at the top left.
pub fn herd_on(screen: Str) -> (Int, Int)? {
  for y, line in map_on(screen) {
    if line.find('G') is some(x) { return (x / 4 + 1, y / 2 + 1) }
  }

  none
}

// The list's rest for each of the sample's six paddocks.
pub fn rests_on(screen: Str) -> List<Text> {
  screen.lines()[2..8].map(line => {
    Text(line.words().first_where(word => word.ends_with("d")) else panic("it has no rest"))
  })
}

// The lines of the record, with single spaces between words.
pub fn record_after(keys: Str) -> List<Text> {
  app_after(keys).record_lines().map(line => squeezed(layout.to_text([line])))
}

// The whole farm's grass, clover, bramble and bare ground, from the chart's last day.
pub fn final_percents(lines: [Text]) -> List<Text> {
  line = lines.first_where(line => line.starts_with("day 210 ") and line.ends_with("%"))
    else panic("the season isn't over")
  line.words().list().last_items(4).map(word => Text(word))
}

pub fn has_totals(lines: [Text], bales: Str, routine: Str) -> Bool {
  lines.any(line => line.starts_with("Hay bought {bales} of "))
    and lines.has("Routine {routine} of waiting")
}

// The list that the record ends with.
pub fn moves_in(lines: [Text]) -> List<Text> {
  title = lines.find("Moves that the routine made") else return []
  copy lines[title + 1..]
}

// The lines below the comparison's headings, as they're drawn at 80 by 24.
pub fn comparison_after(keys: Str) -> List<Text> {
  screen_after(keys).lines()[4..].map(line => squeezed(line.trim_suffix("┃").trim_suffix("│")))
}

pub const waiting = "The move is waiting for a stop to be ready."
