// The state of the interface. It knows nothing of the terminal.
import ./farm { Farm, Refusal }
import ./grid { Side, Square, neighbor }
import ./sample

pub data App {
  farm: Farm,
  cursor: Square,
  is_running: Bool = false,
  // Why the last key did nothing, if it was refused.
  notice: Text = "",
}

pub fn App.new() -> App {
  farm = sample.smallholding()
  App { cursor: farm.season.herd, farm }
}

// Does something to the farm at the cursor, and shows the reason if that's refused.
pub fn App.attempt(edit self, action: fn(edit Farm, Square) fails Refusal) {
  action(edit @farm, @cursor) catch refusal { @notice = refusal.message }
}

pub fn App.move_cursor(edit self, side: Side) {
  if neighbor(@cursor, side) is some(square) { @cursor = square }
}

// Gates are counted from 0, in the order that the map numbers them.
pub fn App.swing_gate(edit self, index: Size) {
  @attempt((edit farm, _) => {
    (square, side) = farm.land.gates().get(index) else fail Refusal.no_gate
    farm.swing_gate(square, side)
  })
}

pub fn App.swing_gates_at_cursor(edit self) {
  @attempt((edit farm, square) => {
    sides = Side.all.filter(side => farm.land.barrier(square, side).is_gate())
    if sides.is_empty() { fail Refusal.no_gate }
    for side in sides { farm.swing_gate(square, side) }
  })
}

pub fn App.run_days(edit self, count: Size) {
  @attempt((edit farm, _) => farm.run_days(count))
  if @farm.season.is_over() { @is_running = false }
}
