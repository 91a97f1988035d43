// A practice ride as the physics has it, one plain step after another. Only proofs use this. It
// knows nothing of outlooks, plans, cells or seats, and the trainer is proved to keep in step with
// it.
import ./tiles
import ./unicycle { Lurch, Pedal, Unicycle }
import ./weights { Step }

pub spec type Journey {
  pub readonly state: Unicycle,
  // What the rider and the drink are about to do.
  pub readonly pedal: Pedal,
  pub readonly lurch: Lurch,
  // The steps since the rider mounted, with the latest first.
  pub readonly steps: List<Step>,
}

pub spec fn Journey.start(state: Unicycle, pedal: Pedal, lurch: Lurch) -> Journey {
  Journey { state, pedal, lurch, steps: [] }
}

pub spec fn Journey.after_step(self, next_pedal: Pedal, next_lurch: Lurch) -> Journey {
  Journey {
    state: @state.after(@pedal.acceleration, @lurch),
    pedal: next_pedal,
    lurch: next_lurch,
    steps: [Step { active: tiles.active_tiles(@state), pedal: @pedal }] + @steps,
  }
}
