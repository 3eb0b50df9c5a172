// These tests run the real main on a fake terminal. Time is simulated, so waiting takes no time.
import sockets { FakeSignals }
import system { FakeEnv, FakeLog, FakeStdin, FakeStdout }
import unix { FakeTerminal }
import extra/tui
import ./weather { Winter }

with Env = FakeEnv.new(),
  Log = FakeLog.new(),
  Signals = FakeSignals.new(),
  Stdin = FakeStdin { input: [], stays_open: true },
  Stdout, Console = FakeStdout.new(),
  Terminal = FakeTerminal.new()

test "q quits, and the terminal is put back" {
  // If the q were lost, the program would rightly keep running.
  run_as_written()
  Stdin.after(1s, " ")
  Stdin.after(2s, "q")
  expect main() == 0 and Terminal.mode is :normal
  expect Stdout.out.contains("Wintering")
}

test "Ctrl-C isn't a success" {
  run_as_written()
  Stdin.after(1s, "\x03")
  expect main() == 130
}

test "the terminal is put back after SIGTERM" {
  run_as_written()  // If the signal were lost, the program would rightly keep running.
  Signals.after(1s, :term)
  _ = main()
  expect Terminal.mode is :normal and Signals.exit_signal == :term
}

test "it says so if there's no terminal" {
  Terminal.attached = false
  expect main() == 1 and Log.lines.any(line => line.contains("can't use the terminal"))
}

test "a winter that isn't a number is refused" {
  Env.arguments = ["--winter", "mild"]
  expect main() == 2
}

test "--winter chooses the weather" {
  run_as_written()
  number = each(0, 7, 4_294_967_295)
  Env.arguments = ["--winter", "{number}"]
  Stdin.after(1s, " ")
  Stdin.after(2s, "q")
  expect main() == 0
  expect Stdout.out.contains("Winter {number}")
  expect Stdout.out.contains("Forecast: {Winter.new(u32(number)).by_week[1].title} in 100 turns")
}

// Plays winter 1 up to a place where going west is deadly, and then sends these bytes with a pause
// between them. Returns what's left on the screen.
fn screen_on_slow_link(pieces: [Str], pause: Duration) -> Text {
  run_as_written()
  Env.arguments = ["--winter", "1"]
  Stdin.after(1s, " kkkk" + "h".repeat(10))
  for at, piece in pieces { Stdin.after(2s + pause * at, piece) }
  Stdin.after(30s, "\x03")
  _ = main()
  var screen = tui.Pane.new(80, 24, 0)
  _ = screen.push(Stdout.out.cut_bytes("\x1b[?1049l").0)
  screen.frame(0).text()
}

test "an arrow that arrives in pieces doesn't move her" {
  rest = each("[A", "OA", "[D", "[1;2A", "[a")
  pieces: List<Text> = each(["\x1b", rest], ["\x1b{rest[..1]}", rest[1..]])
  expect screen_on_slow_link(pieces, 100ms).contains("south wind in 86 turns")
}

test "an A straight after a broken arrow scurries her one step west" {
  screen = screen_on_slow_link(["\x1b", "[AA"], 100ms)
  expect screen.contains("south wind in 85 turns") and vole_on(screen) == (5, 13)
}

test "an up arrow that arrives whole takes her one step north" {
  screen = screen_on_slow_link(["\x1b[A"], 100ms)
  expect screen.contains("south wind in 85 turns") and vole_on(screen) == (6, 12)
}

// Returns her column and row on the map.
fn vole_on(screen: Str) -> (Int, Int) {
  for row, line in screen.lines()[1..] {
    if line.char_list().find('@') is some(at) { return (at / 2, row) }
  }

  panic("she isn't on the screen")
}
