// The experiment: train a new rider for each size of table, and see how it does.
import ./halving { halvings }
import ./outcome { Outcome, assess }
import ./schedule
import ./training { Settings }

pub fn sweep(settings: Settings) -> List<Outcome> {
  sizes = halvings(settings.mapping.slot_count())

  // The last table has one slot and is the slowest, so it's good that the schedule starts it first.
  schedule.run_all(sizes.map(size => Settings { ..settings, mapping: :hashed(size) }), assess)
}
