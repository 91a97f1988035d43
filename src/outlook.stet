// Where each of the rider's actions would lead.
//
// A step is one long chain of work, from the action through the physics and the tiles to the values
// that pick the next action. Trying all three actions in the lanes of a vector costs little more
// than trying one, and lets the physics run before the action has been picked.
import ./tiles { Place }
import ./unicycle { Lurch, Pedal, Unicycle }

// There's a lane for each pedal, and a spare one to fill the vector.
const lane_count = 4

const accelerations = [
  Pedal.coast.acceleration,
  Pedal.backward.acceleration,
  Pedal.forward.acceleration,
  0.0,
]

pub type Outlook {
  lean: [F64; lane_count] = [0.0; lane_count],
  lean_rate: [F64; lane_count] = [0.0; lane_count],
  position: [F64; lane_count] = [0.0; lane_count],
  speed: [F64; lane_count] = [0.0; lane_count],
  places: [Place; lane_count] = [0; lane_count],
}

pub fn Outlook.new() -> Outlook { Outlook {} }

// Whether each action leads where a single step from this state does.
pub spec fn Outlook.is_from(self, state: Unicycle, lurch: Lurch) -> Bool {
  opaque

  every pedal: Pedal {
    next = state.after(pedal.acceleration, lurch)
    identical(@state_after(pedal), next) and @place_after(pedal) == tiles.place_of(next)
  }
}

pub inline fn Outlook.look_from(edit self, state: Unicycle, lurch: Lurch) {
  claim @is_from(state, lurch)

  for lane in 0..lane_count {
    next = state.after(accelerations[lane], lurch)
    @lean[lane] = next.lean
    @lean_rate[lane] = next.lean_rate
    @position[lane] = next.position
    @speed[lane] = next.speed
    @places[lane] = tiles.place_of(next)
  }
}

pub inline fn Outlook.state_after(self, pedal: Pedal) -> Unicycle {
  lane = Int(pedal)
  Unicycle {
    lean: @lean[lane],
    lean_rate: @lean_rate[lane],
    position: @position[lane],
    speed: @speed[lane],
  }
}

pub inline fn Outlook.place_after(self, pedal: Pedal) -> Place { @places[Int(pedal)] }
