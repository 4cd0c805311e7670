// These tests run the real main on a fake terminal. Time is simulated, so waiting takes no time.
import sockets { FakeSignals }
import system { FakeEnv, FakeLog, FakeStdin, FakeStdout }
import unix { FakeTerminal }

with Env = FakeEnv.new(),
  Log = FakeLog.new(),
  Signals = FakeSignals.new(),
  Stdin = FakeStdin { input: [], stays_open: true },
  Stdout, Console = FakeStdout.new(),
  Terminal = FakeTerminal.new()

test "q quits, and the terminal is put back" {
  // If the q were lost, the program would rightly keep running.
  run_as_written()
  Stdin.after(1s, "l")
  Stdin.after(2s, "q")
  expect main() == 0 and Terminal.mode is :normal
  expect Stdout.out.contains("Cake Without Envy")
}

test "with stars to lose, y at the question is a success, and Ctrl-C never asks" {
  run_as_written()
  Env.trusts_arguments = true
  Env.arguments = ["--seed", "11"]
  (keys, status): (Str, u8) = each(("qy", 0), ("q\x03", 130), ("\x03", 130))
  Stdin.after(1s, "ll\rn{keys}")
  expect main() == status and Terminal.mode is :normal
}

test "Ctrl-C isn't a success, and works over a notice too" {
  run_as_written()
  Stdin.after(1s, each("\x03", "?\x03", "g\x03", "\rq\x03"))
  expect main() == 130
}

test "the terminal is put back after SIGTERM" {
  run_as_written()  // If the signal were lost, the program would rightly keep running.
  Signals.after(1s, :term)
  _ = main()
  expect Terminal.mode is :normal and Signals.exit_signal == :term
}

test "it says so if there's no terminal" {
  Terminal.attached = false
  expect main() == 1 and Log.lines.any(line => line.contains("can't use the terminal"))
}

test "--party chooses the party" {
  run_as_written()
  Env.trusts_arguments = true
  (number, title): (Str, Str) = each(("1", "Party 1: Tea for Two"), ("7", "Party 7: The Wedding"))
  Env.arguments = ["--party", number, "--seed", "3"]
  Stdin.after(1s, "q")
  expect main() == 0 and Stdout.out.contains(title)
}

test "a party that doesn't exist is refused before the terminal is touched" {
  Env.arguments = ["--party", each("0", "8")]
  Terminal.attached = false
  expect main() == 2 and Stdout.out.is_empty()
  expect Log.lines.any(line => line.contains("has to be from 1 to 7"))
}

test "the largest seed starts a game" {
  run_as_written()
  Env.trusts_arguments = true
  Env.arguments = ["--seed", "18446744073709551615"]
  Stdin.after(1s, "q")
  expect main() == 0 and Stdout.out.contains("Party 1: Tea for Two")
}

test "a seed that's out of range is refused before the terminal is touched" {
  Env.arguments = ["--seed", each("-1", "18446744073709551616")]
  Terminal.attached = false
  expect main() == 2 and Stdout.out.is_empty()
  expect Log.lines.any(line => line.contains("--seed is out of range"))
}

test "--smallest works alone, or with the other options" {
  run_as_written()
  Env.trusts_arguments = true
  smallest = each("1", "2", "3")
  Env.arguments = ["--smallest", smallest]
  if each(false, true) { Env.arguments += ["--party", "2", "--seed", "11"] }
  Stdin.after(1s, "q")
  expect main() == 0 and Stdout.out.contains("Min {smallest}") == (smallest != "1")
}

test "any other --smallest is refused by name before the terminal is touched" {
  (value, problem): (Str, Str) = each(
    ("0", "has to be 1, 2 or 3"),
    ("4", "has to be 1, 2 or 3"),
    ("-1", "has to be 1, 2 or 3"),
    ("two", "has to be an integer"),
  )
  Env.arguments = ["--smallest", value]
  Terminal.attached = false
  expect main() == 2 and Stdout.out.is_empty()
  expect Log.lines.any(line => line.contains("--smallest") and line.contains(problem))
}
