// The farm that the program opens with, so that there's something to try at once.
import ./farm { Farm }
import ./grid { Square, square_at }
import ./land { Ground, Land }
import ./numbers { Numbers }

const picture = [
  "  vvvvvvvbbb",
  "  vvvccvvvbb",
  "vvvvvcccvvvb",
  "vvvvvvccvvvv",
  "gggvvvvvvvvv",
  "ggvvvvvvvv v",
  "gvvvvbbvvccv",
  "vvvvbbbbvvcv",
]

table ground_for(letter: u8) -> Ground {
  'v'  => :varied
  'g'  => :grassy
  'c'  => :clovery
  'b'  => :brambly
  else => :outside
}

// Columns and rows are the picture's, counted from 0.
fn at(column: Int, row: Int) -> Square { square_at(column, row) else panic("it's off the paper") }

// Paddocks A, B and C are north of the long fence, and D, E and F south of it. Each gate is on the
// east or the south side of its square.
const gate_a_to_b = at(column: 3, row: 1)
const gate_b_to_c = at(column: 7, row: 1)
const gate_d_to_e = at(column: 3, row: 6)
const gate_e_to_f = at(column: 7, row: 6)
const gate_a_to_d = at(column: 1, row: 3)
const gate_c_to_f = at(column: 10, row: 3)
const herd_in_a = at(column: 2, row: 2)

// Six paddocks, with a yard in one corner and a pond in another.
pub fn smallholding() -> Farm {
  var land = Land.new()
  for row, line in picture {
    for column, letter in line.bytes { land.ground[at(column, row)] = ground_for(letter) }
  }

  // The long fence goes up first, so that each of the short ones ends at it.
  land.build_run(gate_a_to_d, :south, :fence)
  for square in [gate_a_to_d, gate_c_to_f] { land.build(square, :south, :closed_gate) }
  for square in [gate_a_to_b, gate_b_to_c, gate_d_to_e, gate_e_to_f] {
    land.build_run(square, :east, :fence)
    land.build(square, :east, :closed_gate)
  }

  Farm.new(land, Numbers {}, herd_in_a)
}
