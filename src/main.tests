// These tests run the real main on a fake terminal. Time is simulated, so waiting takes no time.
import sockets { FakeSignals }
import system { FakeEnv, FakeLog, FakeStdin, FakeStdout }
import unix { FakeTerminal }
import ./plain

with Env = FakeEnv.new(),
  Log = FakeLog.new(),
  Signals = FakeSignals.new(),
  Stdin = FakeStdin { input: [], stays_open: true },
  Stdout, Console = FakeStdout.new(),
  Terminal = FakeTerminal.new()

// What was printed once the program had left the terminal's alternate screen.
fn printed_after_the_screen() -> Text {
  (_, printed) = Stdout.out.cut_bytes("\x1b[?1049l")
  (printed else panic("it's still on that screen")).utf8_lossy()
}

test "quitting puts the terminal back, and prints the record" {
  // If the q were lost, the program would rightly keep running.
  run_as_written()
  Stdin.after(1s, ".")
  Stdin.after(2s, "qy")
  expect main() == 0 and Terminal.mode is :normal
  expect Stdout.out.contains("Goats on Rotation")
  expect Stdout.out.contains("Record of 1 of the season's 210 days")
}

test "quitting before a day has run prints no record" {
  run_as_written()
  Stdin.after(1s, "\t")
  Stdin.after(2s, "qy")
  expect main() == 0 and not printed_after_the_screen().contains("record")
}

test "quitting between seasons prints the comparison" {
  run_as_written()
  Stdin.after(1s, "en\t")
  Stdin.after(2s, "qy")
  expect main() == 0
  expect plain.squeezed_lines(printed_after_the_screen())[2..] == [
    "1 12 by hand 0 1,260 150 4,307.1 48% 25% 19% 7%",
    "",
    "This season has no record until a day has run.",
  ]
}

test "Ctrl-C isn't a success, and prints no record" {
  run_as_written()
  Stdin.after(1s, ".")
  Stdin.after(2s, "\x03")
  expect main() == 130 and not Stdout.out.contains("Record of")
}

test "the terminal is put back after SIGTERM" {
  run_as_written()  // If the signal were lost, the program would rightly keep running.
  Signals.after(1s, :term)
  _ = main()
  expect Terminal.mode is :normal and Signals.exit_signal == :term
}

test "it says so if there's no terminal" {
  Terminal.attached = false
  expect main() == 1 and Log.lines.any(line => line.contains("can't use the terminal"))
}
