// Types into the built program, PROGRAM, on a terminal of its own, and checks what it draws.
import exec
import net
import tasks
import extra/tui

// Plays the program's output on `screen`, which is a terminal emulator, until that shows `text`.
fn wait_for(terminal: net.Conn, edit screen: tui.Pane, text: Str) {
  while not screen.frame(0).text().contains(text) {
    output = tasks.limit_waits(10s, () => terminal.next()) catch _ { none }
    _ = screen.push(output else panic("it didn't show {text}, but {screen.frame(0).text()}"))
  }
}

// Each step has keys to type, and the text that they should bring up. The last ends the game.
fn play(
  party: Int,
  seed: Int,
  smallest: Int?,
  size: (tui.Dimension, tui.Dimension),
  steps: [(Text, Text)],
) {
  (columns, rows) = size
  program = Env.get("PROGRAM") else panic("PROGRAM isn't set")
  options = exec.Start {
    input: :terminal,
    output: :terminal,
    rows,
    columns,
    input_permit: exec.any_input(),
  }

  launch = if smallest is some(slices) {
    exec.start("{program} --party {party} --seed {seed} --smallest {slices}", options)
  } else {
    exec.start("{program} --party {party} --seed {seed}", options)
  }

  :started(child) = launch else panic("it didn't start")
  terminal = Exec.stream(child, :input) else panic("it has no terminal")
  var screen = tui.Pane.new(columns, rows, 0)
  wait_for(terminal, edit screen, "Servings 0")
  for (keys, text) in steps {
    terminal.add(keys.bytes)
    wait_for(terminal, edit screen, text)
  }

  // Read to the end, since it can't end while the terminal's buffer is full.
  while tasks.limit_waits(10s, () => terminal.next()) is not none {}
  if not exec.wait_for_end(child) is :exited(0) { panic("it didn't end cleanly") }
}

fn main() {
  // This can't be tested in src/main.tests, since --help ends the process.
  program = Env.get("PROGRAM") else panic("PROGRAM isn't set")
  help = exec.output("{program} --help", timeout: 10s)
  if not help.contains("--smallest N") { panic("--help doesn't list --smallest") }

  quit_with_yes: List<(Text, Text)> = [("q", "Quit? Nothing is saved."), ("y", "")]

  // This game was worked out by hand from its clues. Grandpa ends up with an exact tie.
  play(
    2,
    11,
    none,
    (80, 24),
    [
      ("\r", "It has less lemon. I hate it!"),
      ("\x1b[D\x1b[D3\x1b[Bhh\r", "2 guests want another plate"),
      ("3\r", "No envy, in 3 servings!"),
      ("n", "The Picnic"),
    ] + quit_with_yes,
  )

  // The largest party, many times over, on a large screen.
  var weddings = List<(Text, Text)>()
  for _ in 0..50 {
    weddings += [("\r", "Servings 1"), ("gy", "No stars"), ("n", "Their tastes are secret")]
  }

  play(7, 1, none, (300, 90), weddings + [("q", "")])

  // These take the most baking, since the fewest cakes will do.
  play(7, 1, 3, (80, 24), weddings + [("\rh2\r", "Min 3  Servings 2  Par 12  ★ 0")] + quit_with_yes)

  // The worksheet keeps up after 500 servings. The opening cuts are never fair, so none of them
  // wins.
  var long_party = List.filled_by(500, at => ("{2 - at % 2}\r", "Serving {at + 1} of {at + 1}"))
  long_party.push(("w", "Worksheet for serving 500 of 500"))
  for number in reverse 1..500 {
    long_party += [("l", "Worksheet for the cake"), ("[", "Worksheet for serving {number} of 500")]
  }

  long_party += [("u\r", "Serving 500 of 500"), ("]", "Serving 500 of 500, before your changes")]
  play(7, 5, none, (80, 24), long_party + quit_with_yes)
}
