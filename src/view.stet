// What the screen shows, and what each key does.
import extra/term_ui as ui
import extra/tui { Run }
import ./app { App, Dialog, Page }
import ./form { fields }
import ./gauges
import ./grid { Side }
import ./help
import ./land { Ground }
import ./map
import ./palette
import ./season { Season, day_count, spell_on, week_count }

const time_per_day = 400ms
const full_width = 80
const full_height = 24

pub fn show(edit app: App) {
  ui.intercept_keys(_ => {
    app.notice.clear()
    false
  })

  ui.with_size((columns, rows) => {
    if columns < full_width or rows < full_height {
      ui.label("Needs {full_width} by {full_height} to show it all.", style: palette.alarm)
    }

    header(app)
    match app.page {
      :sketch => sketch_page(edit app)
      :numbers => numbers_page(edit app)
      :graze => grazing_page(edit app)
      :record => record_page(app)
    }

    help.show_keys([("Tab", "next page"), ("n", "new season"), ("?", "help"), ("q", "quit")])
  })

  // Only the first handler that asks for a key gets it. So the commands have to come first, or an
  // entry that has been begun would take them as part of the number.
  command_keys(edit app)
  if app.page == :numbers { entry_keys(edit app) }
  if app.dialog is some(dialog) { show_dialog(edit app, dialog) }
}

fn command_keys(edit app: App) {
  if ui.is_pressed(:tab) { app.turn_page(1) }
  if ui.is_pressed(:tab, mods: :shift) { app.turn_page(-1) }
  if ui.is_pressed(:char('n')) { app.ask_to_restart() }
  if ui.is_pressed(:char('?')) { app.open(:help) }
  if ui.is_pressed(:char('q')) { app.open(:quit) }
}

// Types a number into the selected field. Marks that can't be in one are kept too, so that
// `Field.parse` refuses the entry. If they were passed over, -40 would be taken as 40, and 1/2
// as 12.
fn entry_keys(edit app: App) {
  // A digit, a point, a comma or either kind of minus begins an entry.
  for char in "0123456789.,-−".chars {
    if ui.is_pressed(:char(char)) { app.typed.push_char(char) }
  }

  // Any character continues one, unless a command has taken it.
  if not app.typed.is_empty() {
    ui.on_event(event => {
      :key(:char(char), :plain) = event else return false
      app.typed.push_char(char)
      true
    })
  }

  if ui.is_pressed(:backspace) { _ = app.typed.pop() }
  if ui.is_pressed(:escape) { app.typed.clear() }
  if ui.is_pressed(:enter) { _ = app.enter_typed() }
}

fn show_dialog(edit app: App, dialog: Dialog) {
  match dialog {
    :help => ui.dialog("help", "Help (Esc closes this)", width: :fixed(76), () => {
      ui.text(help.guide)
      if ui.is_pressed(:escape) or ui.is_pressed(:char('?')) or ui.is_pressed(:char('q')) {
        app.dialog = none
      }
    })
    :restart => if confirms(edit app, "Drop this season, and go back to spring?") { app.restart() }
    :clear_sketch => if confirms(edit app, "Clear the sketch, with all of its fences?") {
      app.attempt((edit farm, _) => farm.clear_sketch())
    }
    :quit => if confirms(edit app, "Quit? Your sketch isn't saved.") { ui.quit() }
  }
}

fn confirms(edit app: App, question: Str) -> Bool {
  var is_confirmed = false
  ui.dialog("question", question, () => {
    help.show_keys([("y", "yes"), ("n", "no")])
    is_confirmed = ui.is_pressed(:char('y'))
    if is_confirmed or ui.is_pressed(:char('n')) or ui.is_pressed(:escape) { app.dialog = none }
  })

  is_confirmed
}

fn header(app: App) {
  tabs = Page.all.map(page => Run {
    text: " {page.title} ",
    style: if page == app.page { palette.selected } else { palette.muted },
  })

  ui.row(() => {
    ui.label("Goats on Rotation", style: palette.heading)
    ui.styled_text(tabs, wraps: false)
    ui.label(date(app.farm.season), align: :right, width: :fill)
  })
}

fn date(season: Season) -> Text {
  if not season.has_begun() { return "Before the season" }
  day = season.diary.size - 1
  "Week {day / 7 + 1}/{week_count}, day {day % 7 + 1}, {spell_on(day).title}"
}

fn sketch_page(edit app: App) {
  map_and_paddocks(app)
  ui.label(gauges.land_summary(app.farm))
  status_line(app, "Paint what grows on each square. A capital letter paints its whole paddock.")
  ui.spacer()
  help.show_keys([
    ("g", "grassy"),
    ("c", "clovery"),
    ("b", "brambly"),
    ("v", "varied"),
    ("x", "not pasture"),
    ("z", "clear all"),
  ])
  map_keys(edit app)

  for (ground, one, all) in [
    (Ground.grassy, 'g', 'G'),
    (:clovery, 'c', 'C'),
    (:brambly, 'b', 'B'),
    (:varied, 'v', 'V'),
  ] {
    if ui.is_pressed(:char(one)) { app.attempt((edit farm, at) => farm.paint([at], ground)) }
    if ui.is_pressed(:char(all)) { app.paint_paddock(ground) }
  }

  if ui.is_pressed(:char('x')) { app.attempt((edit farm, at) => farm.paint([at], :outside)) }
  if ui.is_pressed(:char('z')) { app.ask_to_clear_sketch() }
}

fn numbers_page(edit app: App) {
  ui.column(padding: (2, 1), () => {
    for index, field in fields {
      if field is :recovery(:grass) | :goats | :square_side { ui.label("") }
      wording = field.wording(app.farm.numbers)
      is_selected = index == app.field
      value = if is_selected and not app.typed.is_empty() {
        "{app.typed}_"
      } else {
        field.format(field.value(app.farm.numbers))
      }

      ui.styled_text(
        [
          Run { text: wording.title.pad_end(26) },
          Run {
            text: "{value.pad_start(5)} ",
            style: if is_selected { palette.selected } else { palette.heading },
          },
          Run { text: " {wording.unit}", style: palette.muted },
        ],
        wraps: false,
      )
    }
  })

  ui.label(gauges.land_summary(app.farm))
  status_line(app, fields[app.field].wording(app.farm.numbers).hint)
  ui.spacer()
  help.show_keys([
    ("↑↓", "choose"),
    ("←→", "less or more"),
    ("0-9", "type a number"),
    ("Enter", "set it"),
    ("Esc", "cancel"),
  ])

  if ui.is_pressed(:up) { app.select_field(-1) }
  if ui.is_pressed(:down) { app.select_field(1) }
  if ui.is_pressed(:left) { app.nudge_field(-1) }
  if ui.is_pressed(:right) { app.nudge_field(1) }
}

fn grazing_page(edit app: App) {
  map_and_paddocks(app)
  gauges.show_ration(app.farm)
  status_line(app, gauges.advice(app.farm))
  ui.spacer()
  help.show_keys([
    ("Space", if app.is_running { "pause" } else { "run" }),
    (".", "one day"),
    ("Enter", "one week"),
    ("e", "to the end"),
  ])
  map_keys(edit app)

  if ui.is_pressed(:char(' ')) { app.is_running = not app.is_running }
  if ui.is_pressed(:char('.')) { app.run_days(1) }
  if ui.is_pressed(:enter) { app.run_days(7) }
  if ui.is_pressed(:char('e')) { app.run_days(day_count) }
  if app.is_running and ui.every("day", time_per_day) { app.run_days(1) }
}

fn record_page(app: App) {
  ui.label("")
  ui.scroll("record", () => {
    for line in app.record_lines() { ui.styled_text(line) }
  })

  status_line(app, "↑ and ↓ scroll. The record is printed when you quit.")
}

fn map_and_paddocks(app: App) {
  ui.row(height: :fixed(map.height), gap: 1, () => {
    ui.canvas(width: :fixed(map.width), (edit frame) => map.draw(edit frame, app.farm, app.cursor))
    ui.column(width: :fill, () => gauges.show_paddocks(app.farm, app.cursor))
  })

  help.show_legend()
}

fn status_line(app: App, usual: Str) {
  if app.notice.is_empty() { ui.label(usual) } else { ui.label(app.notice, style: palette.alarm) }
}

fn map_keys(edit app: App) {
  help.show_keys([
    ("←↑↓→", "cursor"),
    ("wasd", "fence/gate"),
    ("WASD", "fence run"),
    ("1-9,o", "swing gate"),
    ("m", "move goats"),
  ])

  if ui.is_pressed(:up) { app.move_cursor(:north) }
  if ui.is_pressed(:left) { app.move_cursor(:west) }
  if ui.is_pressed(:down) { app.move_cursor(:south) }
  if ui.is_pressed(:right) { app.move_cursor(:east) }

  for (side, one, run) in [
    (Side.north, 'w', 'W'),
    (:west, 'a', 'A'),
    (:south, 's', 'S'),
    (:east, 'd', 'D'),
  ] {
    if ui.is_pressed(:char(one)) { app.attempt((edit farm, at) => farm.cycle_barrier(at, side)) }
    if ui.is_pressed(:char(run)) { app.attempt((edit farm, at) => farm.toggle_run(at, side)) }
  }

  for index in 0..map.numbered_gates {
    if ui.is_pressed(:char(Char(u8(Int('1') + index)))) { app.swing_gate(index) }
  }

  if ui.is_pressed(:char('o')) { app.swing_gates_at_cursor() }
  if ui.is_pressed(:char('m')) { app.attempt((edit farm, at) => farm.move_herd(at)) }
}
