// What the screen shows, and what each key does.
import extra/term_ui as ui
import ./app { App }
import ./gauges
import ./grid { Side }
import ./map
import ./palette
import ./season { Season, day_count, spell_on, week_count }

const time_per_day = 400ms

pub fn show(edit app: App) {
  ui.intercept_keys(_ => {
    app.notice.clear()
    false
  })

  header(app)
  grazing_page(edit app)
  if ui.is_pressed(:char('q')) { ui.quit() }
}

fn header(app: App) {
  ui.row(gap: 1, () => {
    ui.label("Goats on Rotation", style: palette.heading)
    ui.label(date(app.farm.season), align: :right, width: :fill)
  })
}

fn date(season: Season) -> Text {
  if not season.has_begun() { return "Before the season" }
  day = season.diary.size - 1
  "Week {day / 7 + 1}/{week_count}, day {day % 7 + 1}, {spell_on(day).title}"
}

fn grazing_page(edit app: App) {
  map_and_paddocks(app)
  gauges.show_ration(app.farm)
  status_line(app, gauges.advice(app.farm))

  map_keys(edit app)
  if ui.is_pressed(:char(' ')) { app.is_running = not app.is_running }
  if ui.is_pressed(:char('.')) { app.run_days(1) }
  if ui.is_pressed(:enter) { app.run_days(7) }
  if ui.is_pressed(:char('e')) { app.run_days(day_count) }
  if app.is_running and ui.every("day", time_per_day) { app.run_days(1) }
}

fn map_and_paddocks(app: App) {
  ui.row(height: :fixed(map.height), gap: 1, () => {
    ui.canvas(width: :fixed(map.width), (edit frame) => map.draw(edit frame, app.farm, app.cursor))
    ui.column(width: :fill, () => gauges.show_paddocks(app.farm, app.cursor))
  })
}

fn status_line(app: App, usual: Str) {
  if app.notice.is_empty() { ui.label(usual) } else { ui.label(app.notice, style: palette.alarm) }
}

fn map_keys(edit app: App) {
  if ui.is_pressed(:up) { app.move_cursor(:north) }
  if ui.is_pressed(:left) { app.move_cursor(:west) }
  if ui.is_pressed(:down) { app.move_cursor(:south) }
  if ui.is_pressed(:right) { app.move_cursor(:east) }

  for (side, one, run) in [
    (Side.north, 'w', 'W'),
    (:west, 'a', 'A'),
    (:south, 's', 'S'),
    (:east, 'd', 'D'),
  ] {
    if ui.is_pressed(:char(one)) { app.attempt((edit farm, at) => farm.cycle_barrier(at, side)) }
    if ui.is_pressed(:char(run)) { app.attempt((edit farm, at) => farm.toggle_run(at, side)) }
  }

  for index in 0..map.numbered_gates {
    if ui.is_pressed(:char(Char(u8(Int('1') + index)))) { app.swing_gate(index) }
  }

  if ui.is_pressed(:char('o')) { app.swing_gates_at_cursor() }
  if ui.is_pressed(:char('m')) { app.attempt((edit farm, at) => farm.move_herd(at)) }
}
