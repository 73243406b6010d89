// The sketch: what grows on each square in spring, and the fences and gates between squares.
import ./grid { Side, Square, along, neighbor, opposite, square_count }

// `outside` is anything that goats are always kept from, such as a yard, a pond or next door.
pub type Ground = mixed | grassy | clovery | brambly | outside

pub type Barrier = clear | fence | closed_gate | open_gate

pub fn Barrier.is_gate(self) -> Bool { self is :closed_gate | :open_gate }

// Each barrier is stored once, with the square to its west or north.
pub type Land {
  pub ground: [Ground; square_count] = [:mixed; square_count],
  to_east: [Barrier; square_count] = [:clear; square_count],
  to_south: [Barrier; square_count] = [:clear; square_count],
}

pub fn Land.new() -> Land { Land {} }

pub fn Land.has(self, square: Square) -> Bool { @ground[square] != :outside }

// Returns the square on that side, if both are part of the land.
pub fn Land.across(self, square: Square, side: Side) -> Square? {
  other = try neighbor(square, side)
  if @has(square) and @has(other) { other } else { none }
}

// The land's boundary is always fenced.
pub fn Land.barrier(self, square: Square, side: Side) -> Barrier {
  other = @across(square, side) else return :fence
  match side {
    :north => @to_south[other]
    :east => @to_east[square]
    :south => @to_south[square]
    :west => @to_east[other]
  }
}

pub proof fn a_barrier_is_the_same_from_both_sides(land: Land, square: Square, side: Side) {
  claim if neighbor(square, side) is some(other) {
    land.barrier(square, side) == land.barrier(other, opposite(side))
  }
}

pub fn Land.build(edit self, square: Square, side: Side, barrier: Barrier) {
  require @across(square, side) is not none
  claim @barrier(square, side) == barrier
  claim @ground == old @ground

  other = @across(square, side) else panic("the boundary can't be changed")
  match side {
    :north => @to_south[other] = barrier
    :east => @to_east[square] = barrier
    :south => @to_south[square] = barrier
    :west => @to_east[other] = barrier
  }
}

// Builds along that side in both directions, as far as the boundary or a fence that meets the line.
pub fn Land.build_run(edit self, square: Square, side: Side, barrier: Barrier) {
  require @across(square, side) is not none
  claim @ground == old @ground

  @build(square, side, barrier)
  for direction in along(side) {
    var at = square
    while @next_in_run(at, side, direction) is some(next) {
      @build(next, side, barrier)
      at = next
    }
  }
}

fn Land.next_in_run(self, square: Square, side: Side, direction: Side) -> Square? {
  facing = try @across(square, side)
  if @barrier(square, direction) != :clear or @barrier(facing, direction) != :clear { return none }
  neighbor(square, direction)
}

// Lists each fence and gate inside the boundary once, in reading order.
pub fn Land.cross_fences(self) -> List<(Square, Side)> {
  var found = List<(Square, Side)>()
  for square in 0..square_count {
    for side in [Side.east, Side.south] {
      if @across(square, side) is not none and @barrier(square, side) != :clear {
        found.push((square, side))
      }
    }
  }

  found
}

pub fn Land.gates(self) -> List<(Square, Side)> {
  @cross_fences().filter(((square, side)) => @barrier(square, side).is_gate())
}

// The length is in sides of a square.
pub fn Land.boundary_length(self) -> Int {
  var length = 0
  for square in 0..square_count {
    if @has(square) {
      length += Side.all.count(side => @across(square, side) is none)
    }
  }

  length
}
