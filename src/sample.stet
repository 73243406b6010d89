// The farm that the program opens with, so that there's something to try at once.
import ./farm { Farm }
import ./grid { columns }
import ./land { Ground, Land }
import ./numbers { Numbers }

const picture = [
  "  vvvvvvvbbb",
  "  vvvccvvvbb",
  "vvvvvcccvvvb",
  "vvvvvvccvvvv",
  "gggvvvvvvvvv",
  "ggvvvvvvvv v",
  "gvvvvbbvvccv",
  "vvvvbbbbvvcv",
]

table ground_for(letter: u8) -> Ground {
  'v'  => :varied
  'g'  => :grassy
  'c'  => :clovery
  'b'  => :brambly
  else => :outside
}

// Six paddocks, with a yard in one corner and a pond in another.
pub fn smallholding() -> Farm {
  var land = Land.new()
  for row, line in picture {
    for column, letter in line.bytes { land.ground[row * columns + column] = ground_for(letter) }
  }

  land.build_run(37, :south, :fence)
  for square in [15, 19, 75, 79] {
    land.build_run(square, :east, :fence)
    land.build(square, :east, :closed_gate)
  }

  for square in [37, 46] { land.build(square, :south, :closed_gate) }

  Farm.new(land, Numbers {}, 26)
}
