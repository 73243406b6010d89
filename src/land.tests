test "the boundary is fenced, and so is a pond" {
  var land = Land.new()
  expect land.barrier(0, :north) == :fence and land.boundary_length() == 40
  land.ground[13] = :outside
  expect land.barrier(12, :east) == :fence and land.boundary_length() == 44
  expect land.cross_fences().is_empty()
}

test "a gate is listed once, whichever side it was built from" {
  var land = Land.new()
  land.build(13, :north, :open_gate)
  land.build(13, :west, :closed_gate)
  land.build(13, :east, :fence)
  expect land.gates() == [(1, :south), (12, :east)]
}

test "a run of fence stops at the boundary, or at a fence on either side of it" {
  var land = Land.new()
  land.build_run(27, :east, :fence)
  expect land.cross_fences().size == 8
  land.build_run(25, :south, :fence)
  expect land.cross_fences().size == 8 + 4
  land.build_run(4, :west, :clear)
  expect land.barrier(27, :east) == :clear and land.barrier(39, :east) == :fence
}

test "a fence that has become boundary isn't counted twice" {
  var land = Land.new()
  land.build(0, :east, :open_gate)
  land.ground[0] = :outside
  expect land.cross_fences().is_empty() and land.barrier(1, :west) == :fence
}

test "a run stops at a pond on either side of it, and replaces a gate that's on it" {
  var land = Land.new()
  land.ground[each(25, 37)] = :outside
  land.build(29, :south, :open_gate)
  land.build(31, :east, :open_gate)
  land.build_run(28, :south, :fence)
  fenced = land.cross_fences().filter(((square, side)) => land.barrier(square, side) == :fence)
  expect fenced == [26, 27, 28, 29, 30, 31].map(square => (Square(square), Side.south))
  expect land.gates() == [(31, :east)]
}
