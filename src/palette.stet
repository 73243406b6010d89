// The colors and marks that the screens share. The marks alone are enough without color.
import extra/tui { Color, Run, Style }
import ./plants { Plant, plant_count }
import ./survey { Cover }

pub const plain = Style {}
pub const heading = Style { bold: true }
pub const muted = Style { dim: true }
pub const selected = Style { reverse: true }
pub const alarm = Style { color: :red, bold: true }
pub const hay = Style { color: :yellow }
pub const bare = Style { color: :numbered(137) }

pub const bare_mark = "."
pub const bitten_mark = ","

pub table plant_mark(plant: Plant) -> Str {
  :grass   => "\""
  :clover  => "♣"
  :bramble => "&"
}

table plant_color(plant: Plant) -> Color {
  :grass   => :numbered(70)
  :clover  => :numbered(37)
  :bramble => :numbered(169)
}

pub fn plant_style(plant: Plant) -> Style { Style { color: plant_color(plant) } }

pub fn cover_bar(cover: Cover, width: Size) -> List<Run> {
  widths = cover.bar_widths(width)
  runs = Plant.all.map(plant => Run {
    text: plant_mark(plant).repeat(widths[Int(plant)]),
    style: plant_style(plant),
  })

  runs + [Run { text: bare_mark.repeat(widths[plant_count]), style: bare }]
}
