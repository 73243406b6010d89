// Where goats can walk, and so which squares make up a paddock.
import ./grid { Side, Square, neighbor, opposite, square_count }
import ./land { Barrier, Land }

// How a walk treats gates. Goats take them as they are, every gate bounds a paddock, and a person
// who leads the herd can pass any of them.
pub type Gates = as_set | all_closed | all_open

table is_passable(barrier: Barrier, gates: Gates) -> Bool {
  :clear       | _                    => true
  :fence       | _                    => false
  :open_gate   | :as_set or :all_open => true
  :closed_gate | :all_open            => true
  _            | _                    => false
}

fn step(land: Land, gates: Gates, square: Square, side: Side) -> Square? {
  claim result == if is_way_out(land, gates, square, side) { neighbor(square, side) } else { none }

  if is_passable(land.barrier(square, side), gates) { neighbor(square, side) } else { none }
}

spec fn is_way_out(land: Land, gates: Gates, square: Square, side: Side) -> Bool {
  match land.barrier(square, side) {
    :clear => true
    :fence => false
    :open_gate => gates != :all_closed
    :closed_gate => gates == :all_open
  }
}

spec fn is_step(land: Land, gates: Gates, from: Square, to: Square) -> Bool {
  any side: Side {
    neighbor(from, side) == some(to) and is_way_out(land, gates, from, side)
  }
}

// Each square after the first is one step from an earlier one, so there's a path to all of them.
pub spec fn are_connected(land: Land, gates: Gates, squares: [Square]) -> Bool {
  every i in 1..squares.size {
    any j in 0..i { is_step(land, gates, squares[j], squares[i]) }
  }
}

// No step leads out of these squares.
pub spec fn are_enclosed(land: Land, gates: Gates, squares: [Square]) -> Bool {
  every from in squares {
    every to: Square {
      if is_step(land, gates, from, to) { squares.has(to) }
    }
  }
}

fn next_squares(land: Land, gates: Gates, square: Square) -> List<Square> {
  claim every to: Square { result.has(to) == is_step(land, gates, square, to) }

  Side.all.filter_map(side => step(land, gates, square, side))
}

// Returns every square that can be walked to from `start`, the nearest first. Ties go by the order
// of `Side`, from the first step of the way.
pub fn walk(land: Land, gates: Gates, start: Square) -> List<Square> {
  claim never panics
  claim terminates
  claim result.first() == some(start)
  claim result.all_distinct(square => square)
  claim are_connected(land, gates, result)
  claim are_enclosed(land, gates, result)
  claim if land.has(start) {
    every square in result { land.has(square) }
  }

  var found: List<Square> = [start], explored = 0
  while explored < found.size {
    decreases square_count - explored

    for next in next_squares(land, gates, found[explored]) { found.push_unique(next) }
    proof pigeonhole_in_range(found, square => square, 0, square_count)
    explored += 1
  }

  found
}

// These are just the squares that can be walked to from the first of them, once each.
pub spec fn is_enclosure(land: Land, gates: Gates, squares: [Square]) -> Bool {
  squares.size > 0
    and squares.all_distinct(square => square)
    and are_connected(land, gates, squares)
    and are_enclosed(land, gates, squares)
}

// Each part is an enclosure, and each square of the land is in just one.
pub spec fn divides(land: Land, gates: Gates, parts: [List<Square>]) -> Bool {
  every part in parts { is_enclosure(land, gates, part) }
    and every square: Square {
      land.has(square) == any part in parts { part.has(square) }
    }
    and every later in 0..parts.size {
      every earlier in 0..later {
        every square in parts[later] { not parts[earlier].has(square) }
      }
    }
}

// Each part begins with its first square in reading order, and they're sorted by those.
pub spec fn are_in_reading_order(parts: [List<Square>]) -> Bool {
  every part in parts {
    every square in part { part[0] <= square }
  }
    and every later in 0..parts.size {
      every earlier in 0..later {
        parts[earlier].size > 0 and parts[later].size > 0 and parts[earlier][0] < parts[later][0]
      }
    }
}

proof fn a_step_can_be_retraced(land: Land, gates: Gates, from: Square, to: Square) {
  require is_step(land, gates, from, to)
  claim is_step(land, gates, to, from)
}

// A walk never crosses an enclosure's edge, in either direction.
proof fn stays_on_one_side(
  land: Land,
  gates: Gates,
  walked: [Square],
  enclosure: [Square],
  at: Int,
) {
  require are_connected(land, gates, walked),
    are_enclosed(land, gates, enclosure),
    0 <= at < walked.size
  claim enclosure.has(walked[at]) == enclosure.has(walked[0])
  decreases at

  if range_list(0, at).first_where(from => is_step(land, gates, walked[from], walked[at]))
      is some(from) {
    a_step_can_be_retraced(land, gates, walked[from], walked[at])
    stays_on_one_side(land, gates, walked, enclosure, from)
  }
}

// Setting out again from where a walk led finds nothing new, unless more gates can be passed.
pub proof fn a_walk_stays_inside(
  land: Land,
  gates: Gates,
  start: Square,
  first_gates: Gates,
  first_start: Square,
) {
  spec inner = walk(land, gates, start)
  spec outer = walk(land, first_gates, first_start)

  require outer.has(start), gates == first_gates or first_gates == :all_open

  claim every square in inner { outer.has(square) }

  prove every at in 0..inner.size { outer.has(inner[at]) } by {
    stays_on_one_side(land, gates, inner, outer, at)
  }
}

// A walk takes in all of an enclosure or none of it, so long as it can pass as many gates.
pub proof fn a_walk_finds_all_or_none(
  land: Land,
  gates: Gates,
  enclosure: [Square],
  walk_gates: Gates,
  start: Square,
) {
  spec walked = walk(land, walk_gates, start)

  require is_enclosure(land, gates, enclosure), gates == walk_gates or walk_gates == :all_open

  claim every square in enclosure { walked.has(square) == walked.has(enclosure[0]) }

  prove every at in 0..enclosure.size { walked.has(enclosure[at]) == walked.has(enclosure[0]) } by {
    stays_on_one_side(land, gates, enclosure, walked, at)
  }
}

// A walk from anywhere in an enclosure finds just that enclosure.
pub proof fn a_walk_fills_its_enclosure(
  land: Land,
  gates: Gates,
  enclosure: [Square],
  start: Square,
) {
  spec walked = walk(land, gates, start)

  require is_enclosure(land, gates, enclosure), enclosure.has(start)

  claim every square: Square { walked.has(square) == enclosure.has(square) }

  a_walk_finds_all_or_none(land, gates, enclosure, gates, start)
  prove every at in 0..walked.size { enclosure.has(walked[at]) } by {
    stays_on_one_side(land, gates, walked, enclosure, at)
  }
}

// Divides the land into the parts that can't be walked between. They're in reading order, and each
// begins with its first square in that order.
pub fn enclosures(land: Land, gates: Gates) -> List<List<Square>> {
  claim divides(land, gates, result)
  claim are_in_reading_order(result)

  var found = List<List<Square>>()
  for square in 0..square_count {
    invariant every part in found { is_enclosure(land, gates, part) and part[0] < square }

    // All the land before this square has its part, so a new part can't hold an earlier square.
    invariant every other in 0..square {
      if land.has(other) {
        any part in found { part.has(other) }
      }
    }

    if land.has(square) and not found.any(enclosure => enclosure.has(square)) {
      next = walk(land, gates, square)
      prove every part in found {
        every at in 0..next.size { not part.has(next[at]) }
      } by {
        stays_on_one_side(land, gates, next, part, at)
      }

      found.push(next)
    }
  }

  found
}

pub data Paddock { name: Text, squares: List<Square> }

pub fn paddocks(land: Land) -> List<Paddock> {
  claim divides(land, :all_closed, result.map(paddock => paddock.squares))
  claim are_in_reading_order(result.map(paddock => paddock.squares))

  parts = enclosures(land, :all_closed)
  List.filled_by(parts.size, index => Paddock { name: paddock_name(index), squares: parts[index] })
}

// A to Z, and then A2 to Z2, and so on.
fn paddock_name(index: Size) -> Text {
  letter = Char(u8(Int('A') + index % 26))
  if index < 26 { "{letter}" } else { "{letter}{index / 26 + 1}" }
}
