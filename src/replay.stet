// Draws one moment of a ride: the rider on its stage, and a graph of its wobbling.
import math { pi }
import extra/tui { Color, Frame, Style }
import ./ride { Ride, Snapshot }
import ./sketch { Point, Sketch, column_at, row_height }
import ./unicycle { Unicycle }

// A replay has a tick for each step of the ride, and then goes on for a while to show how it ended.
const aftermath_ticks = 2 * unicycle.steps_per_second
const hiccup_ticks = unicycle.steps_per_second / 2

pub fn tick_count(shown: Ride) -> Int { shown.snapshots.size + aftermath_ticks }

// The snapshots of the steps taken by this tick. There's always at least one.
fn so_far(shown: Ride, tick: Size) -> [Snapshot] { shown.snapshots.first_items(tick + 1) }

pub fn seconds_at(shown: Ride, tick: Size) -> F64 { ride.seconds_in(so_far(shown, tick).size) }

// What the rider says at this tick.
pub fn remark(shown: Ride, tick: Size) -> Str {
  if tick >= shown.snapshots.size {
    return match shown.fall() {
      none => "Ta-da!"
      some(:toppled) => "Splat!"
      some(:off_stage) => "Aaaah!"
    }
  }

  if so_far(shown, tick).last_items(hiccup_ticks).any(snapshot => snapshot.is_hiccup) {
    "hic!"
  } else {
    ""
  }
}

// Lengths are parts of the rider's height. The rider is drawn larger than life, and the stage
// isn't.
const wheel_radius = 0.17
const crank_length = 0.09
const seat_height = 0.3
const shoulder_height = 0.6
const head_radius = 0.09
const head_height = shoulder_height + 1.4 * head_radius
const arm_length = 0.15
const leg_length = 0.21

// The head and the wheel stay this far from the picture's sides.
const clearance = 0.04

// The words are this far to the side of the head's center, and as far above it.
const word_gap = 0.15

// At each end of the stage, this leaves room to lean out over the edge.
const stage_margin = 0.4

// The lean at which the rider's head is on the floor.
const flat_lean = 1.68

// These are in dots. A cell has only one color, so the floor runs along the top of the bottom row,
// and the wheel rests in the middle of the lowest dot of the next.
const floor_y = row_height - 1.0
const wheel_bottom_y = row_height + 0.5

// The rider leaves a row for the floor, and one above its head.
const spare_height = 2.0 * row_height

// In a tall picture, the rider's height is this part of the width, so that it has room to ride.
const max_height_per_width = 0.4

// The picture's measurements, in dots.
type Layout { width: F64, rider_height: F64 }

fn Layout.of(sketch: Sketch) -> Layout {
  width = sketch.width()
  Layout { width, rider_height: min(sketch.height() - spare_height, max_height_per_width * width) }
}

fn Layout.half_stage(self) -> F64 { @width / 2.0 - stage_margin * @rider_height }

// How the rider is drawn, in dots and radians. The wheel has rolled by `turn`.
type Pose { hub: Point, height: F64, lean: F64, lean_rate: F64, turn: F64 }

// The physics stops at a fall, so the rest of the way down is just for show. `overtime` counts the
// ticks since the ride ended.
fn Layout.pose(self, state: Unicycle, overtime: F64) -> Pose {
  height = @rider_height
  var lean = state.lean, drop = 0.0
  match state.fall() {
    some(:toppled) => {
      tilt = min(state.lean.abs() + 0.03 * overtime * overtime, flat_lean)
      lean = if state.lean < 0.0 { -tilt } else { tilt }
    }
    some(:off_stage) => drop = 0.005 * height * overtime * overtime
    none => {}
  }

  travel = @keep_in_sight(state.position / unicycle.max_position * @half_stage(), lean)
  hub = Point { x: @width / 2.0 + travel, y: wheel_bottom_y + wheel_radius * height - drop }
  Pose { hub, height, lean, lean_rate: state.lean_rate, turn: travel / (wheel_radius * height) }
}

// The margins have no room for a fallen rider. So near an edge the wheel rolls back, as far as it
// takes to keep itself and the head in the picture. `travel` is from the middle.
fn Layout.keep_in_sight(self, travel: F64, lean: F64) -> F64 {
  head_offset = head_height * lean.sin()
  left = max(wheel_radius, head_radius - head_offset) + clearance
  right = max(wheel_radius, head_radius + head_offset) + clearance
  travel.clamp(left * @rider_height - @width / 2.0, @width / 2.0 - right * @rider_height)
}

// The point that's this far up the rider's body from the hub.
fn Pose.along_body(self, length: F64) -> Point { @hub.toward(@lean, length * @height) }

pub fn draw_stage(edit frame: Frame, shown: Ride, tick: Size) {
  snapshots = so_far(shown, tick)
  overtime = F64(tick + 1 - snapshots.size)
  draw_scene(edit frame, snapshots[snapshots.size - 1].state, overtime, remark(shown, tick))
}

fn draw_scene(edit frame: Frame, state: Unicycle, overtime: F64, words: Str) {
  var sketch = Sketch.new(frame.columns, frame.rows)
  layout = Layout.of(sketch)
  if layout.rider_height <= 0.0 { return }

  middle = layout.width / 2.0
  sketch.line(
    Point { x: middle - layout.half_stage(), y: floor_y },
    Point { x: middle + layout.half_stage(), y: floor_y },
    :green,
  )

  pose = layout.pose(state, overtime)
  draw_unicycle(edit sketch, pose)
  draw_rider(edit sketch, pose)
  sketch.paint(edit frame)
  draw_words(edit frame, sketch, pose, words)
}

// Words hide the dots under them. So they go beside the head, on its left if the right has no room,
// and never as low as the wheel.
fn draw_words(edit frame: Frame, sketch: Sketch, pose: Pose, words: Str) {
  (head, gap) = (pose.along_body(head_height), word_gap * pose.height)
  on_right = (column_at(head.x + gap) + 1.0).to_int_clamped(0, frame.columns)
  on_left = (column_at(head.x - gap) - F64(words.size)).to_int_clamped(0, frame.columns)
  column = if on_right + words.size <= frame.columns { on_right } else { on_left }

  above_wheel = pose.hub.y + wheel_radius * pose.height + row_height
  row = sketch.row_at(max(head.y + gap, above_wheel)).to_int_clamped(0, frame.rows - 1)
  frame.put(column, row, words, Style { color: :magenta, bold: true })
}

fn draw_unicycle(edit sketch: Sketch, pose: Pose) {
  Pose { hub, height, turn, .. } = pose
  radius = wheel_radius * height
  sketch.circle(hub, radius, :cyan)
  sketch.line(hub.toward(turn, radius), hub.toward(turn + pi, radius), :cyan)
  sketch.line(hub, pose.along_body(seat_height), :cyan)
}

fn draw_rider(edit sketch: Sketch, pose: Pose) {
  Pose { hub, height, lean, lean_rate, turn } = pose
  color = alarm_color(lean)
  hip = pose.along_body(seat_height)
  shoulder = pose.along_body(shoulder_height)
  sketch.line(hip, shoulder, color)
  sketch.circle(pose.along_body(head_height), head_radius * height, color)

  // The arms fly up against the way that the rider is tipping.
  flail = (lean_rate * 0.8).clamp(-0.9, 0.9)
  for side in [-1.0, 1.0] {
    elbow = shoulder.toward(lean + side * 1.9 - flail, arm_length * height)
    sketch.line(shoulder, elbow, color)
    sketch.line(elbow, elbow.toward(lean + side * 1.1 - flail, arm_length * height), color)
  }

  foot = hub.toward(turn, crank_length * height)
  knee = hip.toward(lean + 2.0 + 0.35 * -(turn - lean).cos(), leg_length * height)
  sketch.line(hip, knee, color)
  sketch.line(knee, foot, color)
}

fn alarm_color(lean: F64) -> Color {
  danger = lean.abs() / unicycle.max_lean
  if danger < 0.3 { :usual } else if danger < 0.6 { :yellow } else { :red }
}

// The graph is magnified to show ordinary wobbles, so the last moments of a fall go off its edge.
const graphed_lean = 0.5 * unicycle.max_lean

// Graphs the lean over the latest steps, with one dot across for each.
pub fn draw_wobble(edit frame: Frame, shown: Ride, tick: Size) {
  var sketch = Sketch.new(frame.columns, frame.rows)
  middle = sketch.height() / 2.0
  var previous: Point? = none
  for x, snapshot in so_far(shown, tick).last_items(sketch.dots_across()) {
    lean = snapshot.state.lean
    point = Point { x: F64(x) + 0.5, y: middle + lean / graphed_lean * middle }
    sketch.line(previous else point, point, alarm_color(lean))
    previous = point
  }

  sketch.paint(edit frame)
}
