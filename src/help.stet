// The key to the map, the reminders of keys, and the help box.
import extra/term_ui as ui
import extra/tui { Run }
import ./map
import ./palette
import ./plants { Plant }

pub fn show_legend() {
  plants = Plant.all.map(plant => Run {
    text: "{palette.plant_mark(plant)} {plant.name}  ",
    style: palette.plant_style(plant),
  })

  ui.styled_text(
    plants + [
      Run { text: "{palette.bitten_mark} eaten  " },
      Run { text: "{palette.bare_mark} bare  ", style: palette.bare },
      Run { text: "G herd  gates: " },
      Run { text: "closed", style: map.closed_gate },
      Run { text: " open", style: map.open_gate },
    ],
    wraps: false,
  )
}

// Shows one line of keys, each with what it does.
pub fn show_keys(keys: [(Str, Str)]) {
  var runs = List<Run>()
  for (key, action) in keys {
    runs += [
      Run { text: key, style: palette.heading },
      Run { text: " {action}  ", style: palette.muted },
    ]
  }

  ui.styled_text(runs, wraps: false)
}

pub const guide = """
  Sketch your land, enter your Numbers, Graze it, and read the Record.
  Tab turns the page.

  Goats eat all the bramble that they can reach, then clover, then grass,
  and then hay. A plant that's bitten again before its roots are ready
  loses ground, and rested neighbors grow into the gap.

  w a s d   turn that side of the square into fence, a gate, or a gap
  W A S D   put up or take down a whole run of fence along that side
  1-9, o    open or close a numbered gate, or the gates at the cursor
  m         lead the goats to the cursor, leaving the gates as they were

  rest      days since the paddock was last grazed. * marks the herd's
  feed      whole days that its forage would last the herd
  roots     days until the plant can be bitten again without harm

  A routine in Numbers moves them every few days, or when feed runs low,
  to the next stop that's ready: one with the feed and rest you asked for.
  If none is, they wait. Paddocks joined by open gates are one stop.

  Try a season with every gate open. Then press n, close the gates, and
  try moves every 5 days, or when feed is under 1 day.
  """
