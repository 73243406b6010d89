// Where goats can walk, and so which squares make up a paddock.
import ./grid { Side, Square, neighbor, square_count }
import ./land { Barrier, Land }

// How a walk treats gates. Goats take them as they are, every gate bounds a paddock, and a person
// who leads the herd can pass any of them.
pub type Gates = as_set | all_closed | all_open

table is_passable(barrier: Barrier, gates: Gates) -> Bool {
  :clear       | _                    => true
  :fence       | _                    => false
  :open_gate   | :as_set or :all_open => true
  :closed_gate | :all_open            => true
  _            | _                    => false
}

fn step(land: Land, gates: Gates, square: Square, side: Side) -> Square? {
  claim result == if is_way_out(land, gates, square, side) { neighbor(square, side) } else { none }

  if is_passable(land.barrier(square, side), gates) { neighbor(square, side) } else { none }
}

spec fn is_way_out(land: Land, gates: Gates, square: Square, side: Side) -> Bool {
  match land.barrier(square, side) {
    :clear => true
    :fence => false
    :open_gate => gates != :all_closed
    :closed_gate => gates == :all_open
  }
}

spec fn is_step(land: Land, gates: Gates, from: Square, to: Square) -> Bool {
  any side: Side {
    neighbor(from, side) == some(to) and is_way_out(land, gates, from, side)
  }
}

// Each square after the first is one step from an earlier one, so there's a path to all of them.
pub spec fn are_connected(land: Land, gates: Gates, squares: [Square]) -> Bool {
  every i in 1..squares.size {
    any j in 0..i { is_step(land, gates, squares[j], squares[i]) }
  }
}

// No step leads out of these squares.
pub spec fn are_enclosed(land: Land, gates: Gates, squares: [Square]) -> Bool {
  every from in squares {
    every to: Square {
      if is_step(land, gates, from, to) { squares.has(to) }
    }
  }
}

fn next_squares(land: Land, gates: Gates, square: Square) -> List<Square> {
  claim every to: Square { result.has(to) == is_step(land, gates, square, to) }

  Side.all.filter_map(side => step(land, gates, square, side))
}

// Returns every square that can be walked to from `start`, the nearest first. Ties go by the order
// of `Side`, from the first step of the way.
pub fn walk(land: Land, gates: Gates, start: Square) -> List<Square> {
  claim result.first() == some(start)
  claim result.all_distinct(square => square)
  claim are_connected(land, gates, result)
  claim are_enclosed(land, gates, result)
  claim if land.has(start) {
    every square in result { land.has(square) }
  }

  var found: List<Square> = [start], explored = 0
  while explored < found.size {
    for next in next_squares(land, gates, found[explored]) { found.push_unique(next) }
    explored += 1
  }

  found
}

// Divides the land into the parts that can't be walked between. They're in reading order, and each
// begins with its first square in that order.
pub fn enclosures(land: Land, gates: Gates) -> List<List<Square>> {
  var found = List<List<Square>>()
  for square in 0..square_count {
    if land.has(square) and not found.any(enclosure => enclosure.has(square)) {
      found.push(walk(land, gates, square))
    }
  }

  found
}

pub data Paddock { name: Text, squares: List<Square> }

pub fn paddocks(land: Land) -> List<Paddock> {
  parts = enclosures(land, :all_closed)
  List.filled_by(parts.size, index => Paddock { name: paddock_name(index), squares: parts[index] })
}

// A to Z, and then A2 to Z2, and so on.
fn paddock_name(index: Size) -> Text {
  letter = Char(u8(Int('A') + index % 26))
  if index < 26 { "{letter}" } else { "{letter}{index / 26 + 1}" }
}
