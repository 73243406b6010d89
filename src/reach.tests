import ./grid { columns }

fn halved(gate: Barrier) -> Land {
  var land = Land.new()
  land.build_run(5, :east, :fence)
  land.build(17, :east, gate)
  land
}

test "goats pass an open gate, but only a person passes a closed one" {
  expect walk(halved(:open_gate), :as_set, 0).size == 96
  expect walk(halved(:closed_gate), :as_set, 0).size == 48
  expect walk(halved(:closed_gate), :all_open, 0).size == 96
  expect walk(halved(:fence), :all_open, 0).size == 48
}

test "an open gate still divides two paddocks, but a gap joins them" {
  expect paddocks(halved(:open_gate)).map(paddock => paddock.name) == ["A", "B"]
  expect paddocks(halved(:clear)).size == 1
}

test "equally near squares go by their steps: north, east, south and then west" {
  expect walk(Land.new(), :as_set, 26)[..13] == [26, 14, 27, 38, 25, 2, 15, 13, 28, 39, 50, 37, 24]
}

test "goats don't slip between squares that touch at a corner" {
  var land = Land.new()
  land.ground[1] = :outside
  land.ground[12] = :outside
  expect walk(land, :all_open, 0) == [0]
}

test "whatever else is built, a whole fence holds, and each square is in one paddock" (
  built: List<(Square, Side, Barrier)>,
  ponds: List<Square>,
  start: Square,
) {
  var land = Land.new()
  for (square, side, barrier) in built {
    if land.across(square, side) is not none { land.build_run(square, side, barrier) }
  }

  for square in 5..square_count by columns { land.build(square, :east, :closed_gate) }
  for pond in ponds { land.ground[pond] = :outside }

  expect walk(land, :as_set, start).all(square => (square % columns <= 5) == (start % columns <= 5))
  owned = List.filled_by(square_count, index => Square(index)).filter(square => land.has(square))
  expect paddocks(land).flat_map(paddock => paddock.squares).sorted() == owned
}

expect [0, 25, 26, 95].map(index => paddock_name(index)) == ["A", "Z", "A2", "R4"]
