// The sketch: what grows on each square in spring, and the fences and gates between squares.
import ./grid { Side, Square, along, columns, neighbor, opposite, square_count }

// `outside` is anything that goats are always kept from, such as a yard, a pond or next door.
pub type Ground = varied | grassy | clovery | brambly | outside

pub type Barrier = clear | fence | closed_gate | open_gate

pub fn Barrier.is_gate(self) -> Bool { self is :closed_gate | :open_gate }

// Each barrier is stored once, with the square to its west or north.
pub type Land {
  pub ground: [Ground; square_count] = [:varied; square_count],
  to_east: [Barrier; square_count] = [:clear; square_count],
  to_south: [Barrier; square_count] = [:clear; square_count],
}

pub fn Land.new() -> Land { Land {} }

pub fn Land.has(self, square: Square) -> Bool { @ground[square] != :outside }

// Returns the square on that side, if both are part of the land.
pub fn Land.across(self, square: Square, side: Side) -> Square? {
  other = try neighbor(square, side)
  if @has(square) and @has(other) { other } else { none }
}

// The land's boundary is always fenced.
pub fn Land.barrier(self, square: Square, side: Side) -> Barrier {
  other = @across(square, side) else return :fence
  match side {
    :north => @to_south[other]
    :east => @to_east[square]
    :south => @to_south[square]
    :west => @to_east[other]
  }
}

pub proof fn a_barrier_is_the_same_from_both_sides(land: Land, square: Square, side: Side) {
  claim if neighbor(square, side) is some(other) {
    land.barrier(square, side) == land.barrier(other, opposite(side))
  }
}

// The side has that barrier, seen from either square, and every other side is as it was.
pub spec fn has_one_change(
  before: Land,
  after: Land,
  square: Square,
  side: Side,
  barrier: Barrier,
) -> Bool {
  after.ground == before.ground and every at: Square {
    every facing: Side {
      is_chosen = (at == square and facing == side)
        or (neighbor(at, facing) == some(square) and facing == opposite(side))
      after.barrier(at, facing) == if is_chosen { barrier } else { before.barrier(at, facing) }
    }
  }
}

pub fn Land.build(edit self, square: Square, side: Side, barrier: Barrier) {
  require @across(square, side) is not none
  claim has_one_change(old self, self, square, side, barrier)

  other = @across(square, side) else panic("the boundary can't be changed")
  match side {
    :north => @to_south[other] = barrier
    :east => @to_east[square] = barrier
    :south => @to_south[square] = barrier
    :west => @to_east[other] = barrier
  }
}

// Both squares are beside the line that a fence on that side of either would follow.
spec fn are_in_line(a: Square, b: Square, side: Side) -> Bool {
  if side is :north | :south { a / columns == b / columns } else { a % columns == b % columns }
}

// Nothing meets the line from either side, at the east or south end of this side of the square.
spec fn is_unbroken(land: Land, square: Square, side: Side) -> Bool {
  onward: Side = if side is :north | :south { :east } else { :south }
  neighbor(square, side) is some(facing)
    and land.barrier(square, onward) == :clear
    and land.barrier(facing, onward) == :clear
}

spec fn are_in_one_run(land: Land, a: Square, b: Square, side: Side) -> Bool {
  are_in_line(a, b, side) and every between: Square {
    if are_in_line(a, between, side) and min(a, b) <= between < max(a, b) {
      is_unbroken(land, between, side)
    }
  }
}

// The whole run through that side has the barrier, and every other side is as it was. That covers
// the opposite sides too, since a barrier is the same from both.
pub spec fn has_one_new_run(
  before: Land,
  after: Land,
  square: Square,
  side: Side,
  barrier: Barrier,
) -> Bool {
  after.ground == before.ground
    and every at: Square {
      is_in_run = are_in_one_run(before, square, at, side)
      after.barrier(at, side) == if is_in_run { barrier } else { before.barrier(at, side) }
    }
    and has_same_crossings(before, after, side)
}

// The sides that are at right angles to this one haven't changed.
spec fn has_same_crossings(before: Land, after: Land, side: Side) -> Bool {
  every at: Square {
    every facing: Side {
      facing == side
        or facing == opposite(side)
        or after.barrier(at, facing) == before.barrier(at, facing)
    }
  }
}

// Builds along that side in both directions, as far as the boundary or a fence that meets the line.
pub fn Land.build_run(edit self, square: Square, side: Side, barrier: Barrier) {
  require @across(square, side) is not none
  claim has_one_new_run(old self, self, square, side, barrier)

  [back, onward] = along(side)
  first = @end_of_run(square, side, back)
  last = @end_of_run(square, side, onward)
  for at in first..last + 1 {
    invariant @ground == old @ground
    invariant has_same_crossings(old self, self, side)
    invariant every other: Square {
      @barrier(other, side)
        == if first <= other < at and are_in_line(square, other, side) {
          barrier
        } else {
          (old self).barrier(other, side)
        }
    }

    if side is :north | :south or at % columns == square % columns { @build(at, side, barrier) }
  }
}

fn Land.end_of_run(self, square: Square, side: Side, direction: Side) -> Square {
  proved require @across(square, side) is not none
    and direction != side
    and direction != opposite(side)
  claim if direction is :north | :west { result <= square } else { result >= square }
  claim are_in_one_run(self, square, result, side)
  claim @next_in_run(result, side, direction) is none
  claim @across(result, side) is not none

  var at = square
  while @next_in_run(at, side, direction) is some(next) {
    invariant if direction is :north | :west { at <= square } else { at >= square }
    invariant are_in_one_run(self, square, at, side)
    invariant @across(at, side) is not none

    at = next
  }

  at
}

fn Land.next_in_run(self, square: Square, side: Side, direction: Side) -> Square? {
  facing = try @across(square, side)
  if @barrier(square, direction) != :clear or @barrier(facing, direction) != :clear { return none }
  neighbor(square, direction)
}

// Lists each fence and gate inside the boundary once, in reading order.
pub fn Land.cross_fences(self) -> List<(Square, Side)> {
  var found = List<(Square, Side)>()
  for square in 0..square_count {
    for side in [Side.east, Side.south] {
      if @across(square, side) is not none and @barrier(square, side) != :clear {
        found.push((square, side))
      }
    }
  }

  found
}

pub fn Land.gates(self) -> List<(Square, Side)> {
  @cross_fences().filter(((square, side)) => @barrier(square, side).is_gate())
}

// The length is in sides of a square.
pub fn Land.boundary_length(self) -> Int {
  var length = 0
  for square in 0..square_count {
    if @has(square) {
      length += Side.all.count(side => @across(square, side) is none)
    }
  }

  length
}
