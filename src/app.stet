// The state of the interface. It knows nothing of the terminal.
import ./comparison
import ./farm { Farm, Refusal }
import ./form { fields }
import ./grid { Side, Square, neighbor }
import ./land { Ground }
import ./layout { Line }
import ./reach
import ./record
import ./sample
import ./tries { Try }

pub table Page | title: Str {
  sketch       | "Sketch"
  numbers      | "Numbers"
  graze        | "Graze"
  record       | "Record"
}

// Help, or a question that's asked before work is thrown away.
pub type Dialog = help | restart | clear_sketch | quit

pub data App {
  farm: Farm,
  // One for each season that has been run to its end.
  tries: List<Try> = [],
  cursor: Square,
  page: Page = :graze,
  dialog: Dialog? = none,
  is_running: Bool = false,
  // The selected row of the numbers page, and what has been typed there but not yet entered.
  field: Size = 0,
  typed: Text = "",
  // Why the last key did nothing, if it was refused.
  notice: Text = "",
}

pub fn App.new() -> App {
  farm = sample.smallholding()
  App { cursor: farm.season.herd, farm }
}

// Does something to the farm at the cursor, and shows the reason if that's refused.
pub fn App.attempt(edit self, action: fn(edit Farm, Square) fails Refusal) {
  action(edit @farm, @cursor) catch refusal { @notice = refusal.message }
}

pub fn App.turn_page(edit self, step: Int) {
  if not @enter_typed() { return }
  @page = Page.all[(Int(@page) + step).floor_mod(Page.all.size)]
  @is_running = false
}

pub fn App.open(edit self, dialog: Dialog) {
  @dialog = dialog
  @is_running = false
}

pub fn App.select_field(edit self, step: Int) {
  if @enter_typed() { @field = (@field + step).floor_mod(fields.size) }
}

pub fn App.nudge_field(edit self, step: Int) {
  if @enter_typed() { _ = @set_field(fields[@field].value(@farm.numbers) + step) }
}

// Leaving a field enters what was typed in it. Returns false if that was refused.
pub fn App.enter_typed(edit self) -> Bool {
  typed = replace(edit @typed, "")
  typed.is_empty() or @set_field(fields[@field].parse(typed))
}

fn App.set_field(edit self, value: Int?) -> Bool {
  field = fields[@field]
  if value is some(number) and field.with_value(@farm.numbers, number) is some(numbers) {
    @attempt((edit farm, _) => farm.set_numbers(numbers))
    return @farm.numbers == numbers
  }

  range = field.wording(@farm.numbers).range
  @notice = "That needs a number from {range}, in steps of {field.format(1)}."
  false
}

pub fn App.paint_paddock(edit self, ground: Ground) {
  @attempt((edit farm, square) => farm.paint(reach.walk(farm.land, :all_closed, square), ground))
}

// There's no question if a yes would be refused.
pub fn App.ask_to_clear_sketch(edit self) {
  if @farm.season.has_begun() {
    @notice = Refusal.season_has_begun.message
  } else {
    @open(:clear_sketch)
  }
}

// A season that's under way is only dropped after a question.
pub fn App.ask_to_restart(edit self) {
  if @farm.season.has_begun() and not @farm.season.is_over() { @open(:restart) } else { @restart() }
}

pub fn App.restart(edit self) {
  @farm.restart()
  if @page == :record { @page = :graze }
  @is_running = false
}

pub fn App.move_cursor(edit self, side: Side) {
  if neighbor(@cursor, side) is some(square) { @cursor = square }
}

// Gates are counted from 0, in the order that the map numbers them.
pub fn App.swing_gate(edit self, index: Size) {
  @attempt((edit farm, _) => {
    (square, side) = farm.land.gates().get(index) else fail Refusal.no_gate
    farm.swing_gate(square, side)
  })
}

pub fn App.swing_gates_at_cursor(edit self) {
  @attempt((edit farm, square) => {
    sides = Side.all.filter(side => farm.land.barrier(square, side).is_gate())
    if sides.is_empty() { fail Refusal.no_gate }
    for side in sides { farm.swing_gate(square, side) }
  })
}

pub fn App.run_days(edit self, count: Size) {
  @farm.run_days(count) catch refusal {
    (@notice, @is_running) = (refusal.message, false)
    return
  }

  if @farm.season.is_over() {
    @tries.push(Try.of(@farm))
    (@page, @is_running) = (:record, false)
  }
}

pub fn App.has_record(self) -> Bool { @farm.season.has_begun() or not @tries.is_empty() }

// This season's record, below a comparison if there were earlier ones.
pub fn App.record_lines(self) -> List<Line> {
  has_earlier = @tries.size > if @farm.season.is_over() { 1 } else { 0 }
  lines = record.lines(@farm)
  if has_earlier { comparison.lines(@tries) + lines } else { lines }
}
