// The map, and the keys that build fences and paint ground on it.
import extra/term_ui as ui
import ../app { App, Page }
import ../grid { Side }
import ../plain { Actions }
import ../reach
import ./driver {
  app_after, back_tab, down, left, map_on, play, render, right, screen_after, up, with_number,
}

test "the map shows fences, names, gates and goats" {
  screen = screen_after(down)
  expect screen.contains("┌A──────┬B──────────────┬C──────────────┐")
  expect screen.contains("├D─── 3 ────────┼E")
  expect screen.contains("gGg")
}

// The character in the middle of that side of a square.
fn mark_on(picture: [List<Char>], square: grid.Square, side: Side) -> Char {
  (x, y) = (square % 12 * 4 + 2, square / 12 * 2 + 1)
  match side {
    :north => picture[y - 1][x]
    :east => picture[y][x + 2]
    :south => picture[y + 1][x]
    :west => picture[y][x - 2]
  }
}

test "the map draws each side as it is, and a gate's number is its key" (actions: Actions) {
  // Four more gates make ten, which is one more than there are keys for.
  var app = app_after("wwaassdd"), session = ui.Session.new((80, 24))
  for action in actions { _ = plain.act(edit app.farm, action) }
  picture = map_on(render(edit session, edit app).text())
  land = app.farm.land
  for square in 0..grid.square_count {
    if not land.has(square) { continue }
    for side in Side.all {
      (mark, barrier) = (mark_on(picture, square, side), land.barrier(square, side))
      if mark.to_digit(10) is some(number) {
        var swung = copy app
        swung.swing_gate(number - 1)
        expect barrier.is_gate() and swung.farm.land.barrier(square, side) != barrier
      } else {
        expect barrier == match mark {
          '│' | '─' => :fence
          '+' => :closed_gate
          '/' => :open_gate
          else => :clear
        }
      }
    }
  }
}

test "the map never shows more goats than the herd has" {
  goats = each(3..=12)

  // The cursor is taken out of the way, since its brackets would hide two of them.
  screen =
    screen_after(with_number(:goats, goats) + each(".", "1.", "..", ".{right}m") + down.repeat(7))
  expect map_on(screen).sum(line => line.count(mark => mark is 'g' | 'G')) <= goats
}

test "no straggler is drawn beyond a gate that has been closed" {
  stragglers = ["1.", "1.1"].map(
    keys => map_on(screen_after(keys)).sum(line => line[..16].count(mark => mark == 'g'))
  )
  expect stragglers == [2, 0]
}

test "the cursor stops at the edge of the paper" {
  expect app_after(up.repeat(9) + left.repeat(9)).cursor == 0
}

test "a side becomes a fence, then a gate, and then a gap" {
  barriers = ["d", "dd", "ddo", "ddd"].map(keys => app_after(keys).farm.land.barrier(26, :east))
  expect barriers == [:fence, :closed_gate, :open_gate, :clear]
  expect reach.paddocks(app_after("wasd").farm.land).any(paddock => paddock.squares == [26])
  expect reach.paddocks(app_after("S").farm.land).size == 7
}

test "each letter builds on its own side, and its capital builds the run" {
  (key, side) = each(("w", Side.north), ("a", Side.west), ("s", Side.south), ("d", Side.east))
  var one = App.new().farm.land, run = App.new().farm.land
  one.build(29, side, :fence)
  run.build_run(29, side, :fence)
  expect app_after(right.repeat(3) + key).farm.land == one
  expect app_after(right.repeat(3) + key.upper_ascii()).farm.land == run
}

test "o swings every gate at the cursor, and no other" {
  (before, after) = (app_after("wwdd").farm.land, app_after("wwddo").farm.land)
  swung = before.gates().filter(((at, side)) => after.barrier(at, side) == :open_gate)
  expect swung == [(14, :south), (26, :east)]
  expect screen_after("o").contains("no such gate")
}

test "a digit swings its gate" {
  expect app_after("1").farm.land.barrier(15, :east) == :open_gate
  expect app_after("11").farm.land.barrier(15, :east) == :closed_gate
}

fn sketch(keys: Str) -> (App, Text) { play(back_tab.repeat(Int(Page.graze)) + keys) }

test "a square or a whole paddock can be painted" {
  expect sketch("b").0.farm.land.ground[25..28] == [:varied, :brambly, :varied]
  expect sketch("B").1.contains("Bramble  70%")
  expect sketch("").1.contains("4.23 acres") and sketch("{left}x").1.contains("4.18 acres")
  expect sketch("x").1.contains("The goats are standing there")
}

test "each letter paints its own ground" {
  expect ["g", "c", "b", "bv"].map(keys => sketch(keys).0.farm.land.ground[26])
    == [:grassy, :clovery, :brambly, :varied]
}

test "painting a paddock stops at a gate, even an open one" {
  land = sketch("1B").0.farm.land
  expect land.ground[15..17] == [:brambly, :varied]
}

test "the sketch is only cleared after a yes" {
  expect sketch("zn").1.contains("with 1,260 ft of cross fence")
  expect sketch("zy").1.contains("4.46 acres in squares of 45 ft, with 0 ft")
}

test "once a season has begun, z is refused with no question" {
  on_the_sketch = each(".{back_tab}{back_tab}", "e\t")
  (app, screen) = play("{on_the_sketch}z")
  expect app.dialog is none and app.farm == app_after(on_the_sketch).farm
  expect screen.contains("That can only change before a season begins. Press n for a new one.")
}

test "the boundary can't be changed, and the goats can't be put beyond it" {
  keys = "{left}{left}a"
  expect screen_after(keys).contains("The boundary is always fenced.")

  (app, screen) = play("{keys}{up}m")
  expect screen.contains("That isn't part of your pasture.") and app.farm == App.new().farm
}
