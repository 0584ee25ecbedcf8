// These tests run the real main on a fake terminal. Time is simulated, so waiting takes no time.
import sockets { FakeSignals }
import system { FakeEnv, FakeLog, FakeStdin, FakeStdout }
import unix { FakeTerminal }
import extra/tui
import ./terminals { cells_of, is_green }

with Env = FakeEnv.new(),
  Log = FakeLog.new(),
  Signals = FakeSignals.new(),
  Stdin = FakeStdin { input: [], stays_open: true },
  Stdout, Console = FakeStdout.new(),
  Terminal = FakeTerminal.new()

test "q quits, and the terminal is put back" {
  // If the q were lost, the program would rightly keep running.
  run_as_written()
  Stdin.after(1s, "\r1")
  Stdin.after(2s, "qy")
  expect main() == 0 and Terminal.mode is :normal
  expect Stdout.out.contains("Fierro")
}

// Returns all that's drawn if the player closes the help, pauses and quits.
fn first_look(herd: Str, options: List<Text> = []) -> List<u8> {
  Env.arguments = options + ["--herd", herd]
  Stdout.out.clear()
  Stdin.after(1s, "\r ")
  Stdin.after(2s, "qy")
  expect main() == 0
  Stdout.out
}

test "--herd gives the same herd every time, and another number gives another" {
  run_as_written()
  first = first_look("6")
  expect first_look("6") == first and first_look("7") != first
}

test "--herd takes any number from 0 to 4294967295" {
  run_as_written()
  expect first_look(each("0", "4294967295")).contains("until dusk")
}

test "any other herd is refused, and the option is named" {
  Env.arguments = ["--herd", each("abc", "-1", "4294967296")]
  expect main() == 2
  expect Log.lines.any(line => line.contains("--herd"))
}

test "--paddock chooses the paddock, which is Home by default" {
  run_as_written()
  usual = first_look("3")
  expect first_look("3", ["--paddock", "home"]) == usual
  expect first_look("3", ["--paddock", "corner"]) != usual
}

test "any other paddock is refused, and the four are named" {
  Env.arguments = ["--paddock", each("swamp", "")]
  expect main() == 2
  expect Log.lines.any(line => line.contains("home, corner, lagoon, thicket"))
}

// Returns the color of the ground in this column of the field's top row, when TERM is `term`.
fn ground_color(term: Str, column: Int) -> tui.Color {
  Env.vars["TERM"] = term
  (before_leaving_screen, _) = first_look("1").cut_bytes("\x1b[?1049l")
  var screen = tui.Pane.new(80, 24, 0)
  _ = screen.push(before_leaving_screen)
  cells_of(screen.frame(0))[1][column].style.background
}

test "the ground suits the terminal's colors" {
  run_as_written()
  expect ground_color("xterm", 40) == :black
  expect is_green(ground_color("xterm-256color", 70))
}

test "Ctrl-C isn't a success" {
  run_as_written()
  Stdin.after(1s, "\x03")
  expect main() == 130
}

test "the terminal is put back after SIGTERM" {
  run_as_written()  // If the signal were lost, the program would rightly keep running.
  Signals.after(1s, :term)
  _ = main()
  expect Terminal.mode is :normal and Signals.exit_signal == :term
}

test "it says so if there's no terminal" {
  Terminal.attached = false
  expect main() == 1 and Log.lines.any(line => line.contains("can't use the terminal"))
}
