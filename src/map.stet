// Draws the farm from above. A square is three characters in a row, with a line of characters
// between squares for a fence. Plants are drawn across that line wherever it's clear.
import extra/tui { Frame, Style }
import ./farm { Farm }
import ./grid { Side, Square, columns, rows, square_at, square_count }
import ./land { Land }
import ./palette
import ./plants { Patch, Plant }
import ./reach

const pitch_x = 4
const pitch_y = 2
pub const width = columns * pitch_x + 1
pub const height = rows * pitch_y + 1

// There's a digit key for each of this many gates.
pub const numbered_gates = 9

pub const closed_gate = Style { color: :yellow, reverse: true, bold: true }
pub const open_gate = Style { color: :yellow, bold: true }

pub fn draw(edit frame: Frame, farm: Farm, cursor: Square) {
  for square in 0..square_count {
    if farm.land.has(square) { draw_plants(edit frame, square, farm.season.patches[square]) }
  }

  draw_fences(edit frame, farm.land)
  draw_gates(edit frame, farm.land)

  for paddock in reach.paddocks(farm.land) {
    // A paddock's first square always has a barrier to its north, and the name hangs on that.
    (x, y) = corner(paddock.squares[0])
    frame.put(x + 2 - paddock.name.size, y, paddock.name, palette.heading)
  }

  draw_goats(edit frame, farm)
  (x, y) = corner(cursor)
  frame.put(x + 1, y + 1, "[", palette.selected)
  frame.put(x + 3, y + 1, "]", palette.selected)
}

// The position of the post at a square's northwest corner.
fn corner(square: Square) -> (Int, Int) { (square % columns * pitch_x, square / columns * pitch_y) }

fn draw_plants(edit frame: Frame, square: Square, patch: Patch) {
  (left, top) = corner(square)
  for y in top..top + pitch_y {
    // Every other character is left blank, so that fences and goats stand out.
    for x in left + (y + 1) % 2..left + pitch_x by 2 {
      if plant_at(patch, patch.area * scatter(x, y) / 1000) is some(plant) {
        mark = if patch.stand(plant).is_cropped() {
          palette.bitten_mark
        } else {
          palette.plant_mark(plant)
        }

        frame.put(x, y, mark, palette.plant_style(plant))
      } else {
        frame.put(x, y, palette.bare_mark, palette.bare)
      }
    }
  }
}

// Gives each character a fixed number below 1000, spread evenly over any small area, so that the
// picture changes only where the cover does.
fn scatter(x: Int, y: Int) -> Int { (x / 2 * 618 + y * 755 + y * y * 37) % 1000 }

// Lays the patch's plants end to end, with its bare ground last, and returns what's at that point.
fn plant_at(patch: Patch, point: Int) -> Plant? {
  var end = 0
  for plant in Plant.all {
    end += patch.stand(plant).ground
    if point < end { return plant }
  }

  none
}

// Says whether there's a fence or a gate on that side of a square, which may be off the paper.
fn is_fenced(land: Land, column: Int, row: Int, side: Side) -> Bool {
  square_at(column, row) is some(square)
    and land.has(square)
    and land.barrier(square, side) != :clear
}

// Indexed by the fences that meet at a post: 1 for north, 2 for east, 4 for south and 8 for west.
const posts = " ╵╶└╷│┌├╴┘─┴┐┤┬┼".char_list()

fn draw_fences(edit frame: Frame, land: Land) {
  for row in 0..=rows {
    for column in 0..=columns {
      (x, y) = (column * pitch_x, row * pitch_y)
      var joins = 0
      if runs_south(land, column, row - 1) { joins += 1 }
      if runs_east(land, column - 1, row) { joins += 8 }
      if runs_east(land, column, row) {
        joins += 2
        frame.put(x + 1, y, "───", palette.plain)
      }

      if runs_south(land, column, row) {
        joins += 4
        frame.put(x, y + 1, "│", palette.plain)
      }

      if joins > 0 { frame.put(x, y, "{posts[joins]}", palette.plain) }
    }
  }
}

fn runs_east(land: Land, column: Int, row: Int) -> Bool {
  is_fenced(land, column, row, :north) or is_fenced(land, column, row - 1, :south)
}

fn runs_south(land: Land, column: Int, row: Int) -> Bool {
  is_fenced(land, column, row, :west) or is_fenced(land, column - 1, row, :east)
}

fn draw_gates(edit frame: Frame, land: Land) {
  for index, (square, side) in land.gates() {
    is_open = land.barrier(square, side) == :open_gate
    mark: Text = if index < numbered_gates { "{index + 1}" } else if is_open { "/" } else { "+" }
    style = if is_open { open_gate } else { closed_gate }
    (x, y) = corner(square)
    if side == :east {
      frame.put(x + pitch_x, y + 1, mark, style)
    } else {
      frame.put(x + 1, y + pitch_y, " {mark} ", style)
    }
  }
}

const herd_mark = "gGg"

// The herd is where it will start tomorrow, and stragglers mark the other squares that it ate from.
fn draw_goats(edit frame: Frame, farm: Farm) {
  herd = farm.season.herd
  if farm.season.diary.last() is some(today) {
    within_reach = reach.walk(farm.land, :as_set, herd)
    others = today.meal.grazed.filter(square => square != herd and within_reach.has(square))
    for square in others.last_items(max(farm.numbers.goats - herd_mark.size, 0)) {
      (x, y) = corner(square)
      frame.put(x + 2, y + 1, "g", palette.heading)
    }
  }

  (x, y) = corner(herd)
  frame.put(x + 1, y + 1, herd_mark, Style { ..palette.selected, bold: true })
}
