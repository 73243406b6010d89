// Types into the built program, PROGRAM, on a terminal of its own, and checks what it draws.
// It grazes the sample for a week, and then compares four seasons of the largest herd.
import exec
import net
import settings
import tasks
import extra/tui

const up = "\x1b[A"
const down = "\x1b[B"
const right = "\x1b[C"
const left = "\x1b[D"
const home = "\x1b[H"
const end = "\x1b[F"

// Plays the program's output on `screen`, which is a terminal emulator, until that shows `text`.
fn wait_for(terminal: net.Conn, edit screen: tui.Pane, text: Str) {
  while not screen.frame(0).text().contains(text) {
    output = tasks.limit_waits(10s, () => terminal.next()) catch _ { none }
    _ = screen.push(output else panic("it didn't show {text}, but {screen.frame(0).text()}"))
  }
}

fn main() {
  program = settings.program("PROGRAM") else panic("PROGRAM isn't set")
  options = exec.Start {
    input: :terminal,
    output: :terminal,
    rows: 24,
    columns: 80,
    input_permit: exec.any_input(),
  }

  :started(child) = exec.start(program, options) else panic("it didn't start")
  terminal = Exec.stream(child, :input) else panic("it has no terminal")
  var screen = tui.Pane.new(80, 24, 0)
  wait_for(terminal, edit screen, "Before the season")
  terminal.add("\r".bytes)
  wait_for(terminal, edit screen, "day 7")

  // Make every square a paddock, with a gate on each side.
  terminal.add("ny\t\tzy{up}{up}{left}{left}".bytes)
  for row in 0..8 {
    terminal.add(("ddss{right}".repeat(12) + left.repeat(11) + down).bytes)
    sides = if row == 7 { 172 } else { 23 * (row + 1) }
    wait_for(terminal, edit screen, "{(sides * 45).with_commas()} ft of cross fence")
  }

  // Enter the largest of each number, and move the goats every day. They use up all of the hay.
  terminal.add(("\t" + "999{down}".repeat(7) + "99.9{down}999{down}{down}999{down}1\te").bytes)
  wait_for(terminal, edit screen, "Appetite    20,958,021.0 lb = ")
  wait_for(terminal, edit screen, " forage + 49,950.0 hay + ")

  // With no hay and the smallest squares they go as short as can be, and the row is still whole.
  terminal.add("n\t\t\t{up}10{up}{up}0\te".bytes)
  wait_for(terminal, edit screen, " forage + 0.0 hay + ")
  row = screen.frame(0).text().lines().first_where(line => line.trim().starts_with("2 "))
    else panic("the second try isn't shown")
  if not row.contains(" 20,95") or row.count("%") != 4 { panic("the row isn't whole: {row}") }

  // With the largest rest number they go round once, and then every stop is tried each morning.
  terminal.add("n\t\t\t{down.repeat(5)}999\te".bytes)
  wait_for(terminal, edit screen, "95 moves, and 114 days of waiting")
  wait_for(terminal, edit screen, "feed number 0, rest number 999")
  terminal.add(end.bytes)
  wait_for(terminal, edit screen, "day 96  to Z, for days")

  // The most hay that can be bought is 999 bales of 999 lb.
  terminal.add("n\t\t\t{up.repeat(4)}999{up}999\te{home}".bytes)
  wait_for(terminal, edit screen, "rest number 999, bales of 999 lb")
  wait_for(terminal, edit screen, "999 bales of 999 lb, with 0.0 lb left in the barn")

  terminal.add("qy".bytes)

  // Read to the end, since it can't end while the terminal's buffer is full.
  while tasks.limit_waits(10s, () => terminal.next()) is not none {}
  if not exec.wait_for_end(child) is :exited(0) { panic("it didn't end cleanly") }
}
