// What the tests share: the things that a smallholder can do, a slow way to find her paddocks that
// doesn't use `reach`, and ways to check the figures that she's shown.
import ./barn { BaleWeight }
import ./farm { Farm }
import ./grid { Side, Square, neighbor, square_count }
import ./land { Barrier, Land }
import ./numbers { Numbers }
import ./plants { Patch, Plant, bites_per_tenth }
import ./words { Pounds, pounds }

// These are small, so that moves fall due and hay runs out within a short test, and so that
// the day's ration is shown plant by plant.
pub type Few = Int where 0 <= it <= 4
pub type Herd = Int where 1 <= it <= 120

// This can be longer than a round of the sample's six paddocks, so that moves have to wait.
pub type Rest = Int where 0 <= it <= 12

pub data Routine { days_between_moves: Few, days_of_feed: Few, days_of_rest: Rest }

pub fn with_routine(numbers: Numbers, routine: Routine) -> Numbers {
  Routine { days_between_moves, days_of_feed, days_of_rest } = routine
  Numbers { ..numbers, days_between_moves, days_of_feed, days_of_rest }
}

pub type Action =
  | cycle_barrier(Square, Side)
  | toggle_run(Square, Side)
  | swing_gate(Square)
  | move_herd(Square)
  | set_numbers(goats: Herd, bale_limit: Few, routine: Routine)
  | set_bale_weight(BaleWeight)
  | run_days(Few)

pub type Actions = List<Action> where it.size <= 24

// Returns false if it was refused.
pub fn act(edit farm: Farm, action: Action) -> Bool {
  {
    match action {
      :cycle_barrier(square, side) => farm.cycle_barrier(square, side)
      :toggle_run(square, side) => farm.toggle_run(square, side)
      :swing_gate(choice) => {
        gates = farm.land.gates()
        if gates.is_empty() { return false }
        (square, side) = gates[choice % gates.size]
        farm.swing_gate(square, side)
      }
      :move_herd(square) => farm.move_herd(square)
      :set_numbers(goats, bale_limit, routine) =>
        farm.set_numbers(with_routine(Numbers { goats, bale_limit }, routine))
      :set_bale_weight(bale_weight) => farm.set_numbers(Numbers { ..farm.numbers, bale_weight })
      :run_days(count) => farm.run_days(count)
    }
  } catch _ {
    return false
  }

  true
}

// For each square, the first one in reading order that it's joined to by those kinds of side.
pub fn first_squares(land: Land, joining: [Barrier]) -> List<Square> {
  var firsts = List.filled_by(square_count, index => Square(index)), is_settled = false
  while not is_settled {
    is_settled = true
    for square in 0..square_count {
      for side in Side.all {
        if not joining.has(land.barrier(square, side)) { continue }
        other = neighbor(square, side) else panic("the boundary is fenced")
        if firsts[other] < firsts[square] { (firsts[square], is_settled) = (firsts[other], false) }
      }
    }
  }

  firsts
}

// The squares of each paddock, in the order of their letters.
pub fn paddocks(land: Land) -> List<List<Square>> {
  firsts = first_squares(land, [:clear])
  owned = List.filled_by(square_count, index => Square(index)).filter(square => land.has(square))
  owned
    .filter(square => firsts[square] == square)
    .map(first => owned.filter(square => firsts[square] == first))
}

// The percentages of grass, clover, bramble and bare ground. Each is rounded by itself, and goes up
// if half or more is left over.
pub fn percents(patches: [Patch]) -> List<Int> {
  area = patches.sum(patch => patch.area)
  var grounds = Plant.all.map(plant => patches.sum(patch => patch.stand(plant).ground))
  grounds.push(area - grounds.sum())
  grounds.map(ground => ground * 100 / area + if ground * 100 % area * 2 >= area { 1 } else { 0 })
}

// The line with single spaces between its words, so that a test needn't count them.
pub fn squeezed(line: Str) -> Text { line.words().list().join(" ") }

pub fn squeezed_lines(text: Str) -> List<Text> { text.lines().map(line => squeezed(line)) }

// Reads a line that has the pattern's words, with pounds to one decimal place for each #. Returns
// those figures in bites, or none if the line is anything else.
pub fn figures(line: Str, pattern: Str) -> List<Int>? {
  (found, expected) = (line.words().list(), pattern.words().list())
  if found.size != expected.size { return none }
  var amounts = List<Int>()
  for index, word in found {
    if expected[index] == "#" {
      amount = try Pounds.read(word.replace(",", ""))
      if word != pounds(amount) { return none }
      amounts.push(amount.units * bites_per_tenth)
    } else if word != expected[index] {
      return none
    }
  }

  amounts
}

// Says whether each figure is less than a tenth of a pound from the true one.
pub fn are_within_a_tenth(shown: [Int], exact: [Int]) -> Bool {
  shown.size == exact.size
    and every index in 0..shown.size { (shown[index] - exact[index]).abs() < bites_per_tenth }
}
