// unicyclist [dial | sweep] [--slots N] [--steps N] [--seed N]
// unicyclist enough [--slots N] [--steps N] [--seed N] [--riders N] [--goal P] [--csv]
import cli
import io
import screen_io { ScreenIo }
import terminal
import extra/term_ui as ui
import ./dial { Dial }
import ./experiment { Experiment }
import ./report
import ./search { Goal }
import ./tiles { SlotCount }
import ./trial { RiderCount, Troupe }
import ./view

// Teaches a drunken unicyclist to balance, and then shrinks its table of weights.
data Options {
  slots: SlotCount = 65_536,  // the size of the table, before it's shrunk
  steps: Size = 2_000_000,    // how many steps each rider trains for
  seed: u64 = 1,              // the same seed and settings give the same ride
  riders: RiderCount?,        // for enough: riders per table, 5 by default
  goal: Goal?,                // for enough: the percentage of time upright to keep, 90 by default
  csv: Bool,                  // for enough: print each rider's figures, for plotting
  command: Command?,
}
  where riders is none or command == :enough, "--riders is only for the command `enough`",
    goal is none or command == :enough, "--goal is only for the command `enough`",
    not csv or command == :enough, "--csv is only for the command `enough`"

const default_riders = 5
const default_goal = 90

type Command =
  | dial    // turn the dial and watch the rider (the default)
  | sweep   // print the results for every size of table
  | enough  // find how little memory is enough, compared with a collision-free table

Options is cli.Cli {
  slots as "--slots N",
  steps as "--steps N",
  seed as "--seed N",
  riders as "--riders N",
  goal as "--goal P",
  command as "COMMAND"
}

// How long the program has to finish after a signal such as SIGTERM.
const time_to_stop = 5s

fn run_dial(experiment: Experiment) -> u8 {
  var state = Dial.new(experiment)

  // With undo, the table would be copied at every frame.
  (ending, received) = terminal.full_screen(time_to_stop, screen => with ScreenIo = screen.io() {
    ui.run_without_undo(
      ui.Options { uses_mouse: false },
      (edit provider) => with ui.View = edit provider { view.show(edit state) },
    )
  }) catch e {
    return io.report(1, "unicyclist: the dial can't use the terminal: {e} (sweep doesn't need one)")
  }

  // This takes effect when main returns.
  if received is some(signal) { Signals.exit_with_signal(signal) }
  match ending {
    :quit => 0
    :interrupted => 130  // as a shell reports Ctrl-C
  }
}

fn run_sweep(experiment: Experiment) -> u8 {
  Console.print(report.sweep_table(experiment, experiment.sweep()))
  0
}

fn run_enough(options: Options) -> u8 {
  troupe = Troupe {
    rider_count: options.riders else default_riders,
    first_seed: options.seed,
    steps: options.steps,
  }

  search = search.run(troupe, options.slots, options.goal else default_goal)
  text = if options.csv { report.enough_csv(search) } else { report.enough_table(troupe, search) }

  Console.print(text)
  0
}

fn main() -> u8 {
  options = cli.read<Options>("unicyclist") catch e { return cli.report(e) }
  experiment = Experiment { largest: options.slots, steps: options.steps, seed: options.seed }
  match options.command else :dial {
    :dial => run_dial(experiment)
    :sweep => run_sweep(experiment)
    :enough => run_enough(options)
  }
}
