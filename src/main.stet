// cake [--party N] [--seed N] [--smallest N]
//
// Runs the game on the terminal until the player quits.
import cli
import io
import screen_io { ScreenIo }
import terminal
import extra/term_ui as ui
import ./app { App }
import ./division { Smallest }
import ./occasion { Occasion }
import ./view

type PartyNumber = Int where 1 <= it <= Occasion.all.size, "has to be from 1 to 7"

// Slice a cake so that no guest wants another's plate.
data Options {
  party: PartyNumber = 1,  // start at this party, from 1 to 7
  seed: u64?,              // bake the same cakes as another game with this seed
  smallest: Smallest = 1,  // the fewest slices that a piece may have, from 1 to 3
}

Options is cli.Cli {}

// How long the program has to finish after a signal such as SIGTERM.
const time_to_stop = 5s

// Takes over the terminal, runs the view until it ends, and then puts the terminal back.
fn run_on_screen(edit app: App) -> ui.Ending {
  (ending, received) = terminal.full_screen(time_to_stop, screen => with ScreenIo = screen.io() {
    ui.run(edit app, (edit game, edit provider) => with ui.View = edit provider {
      view.show(edit game)
    })
  })

  // If a signal stopped the program, it exits by that signal once main has returned.
  if received is some(signal) { Signals.exit_with_signal(signal) }
  ending
}

fn main() -> u8 {
  options = cli.read<Options>("cake") catch e { return cli.report(e) }
  seed = options.seed else Random.bytes(8).load_le64(0)
  var app = App.new(seed, Occasion.all[options.party - 1], options.smallest)
  ending = run_on_screen(edit app) catch e {
    return io.report(1, "cake: can't use the terminal: {e}")
  }

  match ending {
    :quit => 0
    :interrupted => 130  // as a shell reports Ctrl-C
  }
}
