// unicyclist [dial | sweep] [--slots N] [--steps N] [--seed N]
import cli
import io
import screen_io { ScreenIo }
import terminal
import extra/term_ui as ui
import ./dial { Dial }
import ./experiment
import ./report
import ./tiles { SlotCount }
import ./training { Settings }
import ./view

// Teaches a drunken unicyclist to balance, and then shrinks its table of weights.
data Options {
  slots: SlotCount = 65_536,  // the size of the table, before it's shrunk
  steps: Size = 2_000_000,    // how many steps each rider trains for
  seed: u64 = 1,              // the same seed and settings give the same ride
  command: Command?,
}

type Command =
  | dial   // turn the dial and watch the rider (the default)
  | sweep  // print the results for every size of table

Options is cli.Cli {
  slots as "--slots N", steps as "--steps N", seed as "--seed N", command as "COMMAND"
}

// How long the program has to finish after a signal such as SIGTERM.
const time_to_stop = 5s

fn run_dial(settings: Settings) -> u8 {
  var state = Dial.new(settings)

  // With undo, the table would be copied at every frame.
  (ending, received) = terminal.full_screen(time_to_stop, screen => with ScreenIo = screen.io() {
    ui.run_without_undo(
      ui.Options { uses_mouse: false },
      (edit provider) => with ui.View = edit provider { view.show(edit state) },
    )
  }) catch e {
    return io.report(1, "unicyclist: the dial can't use the terminal: {e} (sweep doesn't need one)")
  }

  // This takes effect when main returns.
  if received is some(signal) { Signals.exit_with_signal(signal) }
  match ending {
    :quit => 0
    :interrupted => 130  // as a shell reports Ctrl-C
  }
}

fn run_sweep(settings: Settings) -> u8 {
  Console.print(report.sweep_table(settings, experiment.sweep(settings)))
  0
}

fn main() -> u8 {
  options = cli.read<Options>("unicyclist") catch e { return cli.report(e) }
  settings = Settings { mapping: :hashed(options.slots), steps: options.steps, seed: options.seed }
  match options.command else :dial {
    :dial => run_dial(settings)
    :sweep => run_sweep(settings)
  }
}
