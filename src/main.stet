// unicyclist COMMAND [--slots N] [--steps N] [--seed N]
import cli
import ./experiment
import ./report
import ./tiles { SlotCount }
import ./training { Settings }

// Teaches a drunken unicyclist to balance, and then shrinks its table of weights.
data Options {
  slots: SlotCount = 65_536,  // the size of the table, before it's shrunk
  steps: Size = 2_000_000,    // how many steps each rider trains for
  seed: u64 = 1,              // the same seed and settings give the same ride
  command: Command,
}

type Command =
  | sweep  // print the results for every size of table

Options is cli.Cli {
  slots as "--slots N", steps as "--steps N", seed as "--seed N", command as "COMMAND"
}

fn main() -> u8 {
  options = cli.read<Options>("unicyclist") catch e { return cli.report(e) }
  settings = Settings { slot_count: options.slots, steps: options.steps, seed: options.seed }
  match options.command {
    :sweep => Console.print(report.sweep_table(settings, experiment.sweep(settings)))
  }

  0
}
