// The simplified physics: an upside-down pendulum on a wheel, seen from the side, on a stage with
// an edge at each end. Units are meters, seconds and radians, and positive is to the right.
//
// The angles are taken to be small, so a step needs no sine or cosine.
import random { Rng }
import ./luck { Odds, within_either_way }

pub const steps_per_second = 20

// The rider has fallen once it leans further than this, or is further from the stage's center.
pub const max_lean = 0.5
pub const max_position = 4.0

const time_step = 1.0 / F64(steps_per_second)
const gravity = 9.8
const pendulum_length = 1.2
const rolling_drag = 0.3

// The drink changes the rate of lean: by up to max_sway at each step, and by more at a hiccup.
const max_sway = 0.05
const hiccup_jolt = 0.25
const hiccup_odds = Odds.of(0.02)

pub table Pedal | acceleration: F64 {
  coast         | 0.0
  backward      | -5.0
  forward       | 5.0
}

pub data Unicycle { lean: F64 = 0.0, lean_rate: F64 = 0.0, position: F64 = 0.0, speed: F64 = 0.0 }

pub type Fall = toppled | off_stage

// What the drink does to the rider in one step.
pub data Lurch { jolt: F64 = 0.0, is_hiccup: Bool = false }

pub fn Lurch.draw(edit rng: Rng) -> Lurch {
  sway = within_either_way(edit rng, max_sway)
  if not hiccup_odds.happens(edit rng) { return Lurch { jolt: sway } }
  Lurch { jolt: if sway < 0.0 { sway - hiccup_jolt } else { sway + hiccup_jolt }, is_hiccup: true }
}

// A ride starts at rest, nearly upright and near the center.
pub fn Unicycle.mount(edit rng: Rng) -> Unicycle {
  Unicycle { lean: within_either_way(edit rng, 0.05), position: within_either_way(edit rng, 1.0) }
}

pub fn Unicycle.step(edit self, pedal: Pedal, lurch: Lurch) {
  self = @after(pedal.acceleration, lurch)
}

// The state one step later, if the pedals give this acceleration.
pub inline fn Unicycle.after(self, pedaling: F64, lurch: Lurch) -> Unicycle {
  acceleration = pedaling - rolling_drag * @speed
  tipping = (gravity * @lean - acceleration) * (time_step / pendulum_length) + lurch.jolt
  lean_rate = @lean_rate + tipping
  speed = @speed + acceleration * time_step
  Unicycle {
    lean: @lean + lean_rate * time_step,
    lean_rate,
    position: @position + speed * time_step,
    speed,
  }
}

pub fn Unicycle.fall(self) -> Fall? {
  if @lean.abs() > max_lean { return :toppled }
  if @position.abs() > max_position { return :off_stage }
  none
}
