import random
import ./braille { dots_in }
import ./luck { within_either_way }
import ./training { Settings, Trainer }
import ./weights { Weights }

fn untrained_ride(seed: u64) -> Ride { Ride.record(Weights.new(:hashed(1)), seed, 0) }

fn stage_text(shown: Ride, tick: Size) -> Text {
  var frame = Frame.new((48, 12))
  draw_stage(edit frame, shown, tick)
  frame.text()
}

// The first row that has any dots, which is where the rider's head is.
fn top_row(picture: Str) -> Int? {
  picture.lines().find_where(line => dots_in(line).any(dots => dots != 0))
}

test "a rider that topples starts upright and ends on the floor" {
  shown = untrained_ride(1)
  first = stage_text(shown, 0)
  last = stage_text(shown, tick_count(shown) - 1)
  expect top_row(first) == 1 and not first.contains("Splat!")
  expect top_row(last) is some(row) and row >= 7 and last.contains("Splat!")
}

test "a trained rider may last the minute or leave the stage, and each has its own ending" {
  set_time_limit(120s)
  var trainer = Trainer.new(Settings { mapping: :hashed(16_384), steps: 300_000, seed: 1 })
  trainer.train(300_000)
  rides = List.filled_by(100, number => Ride.record(trainer.learned, 1, number))

  finished = rides.first_where(shown => shown.fall() is none) else panic("a ride is finished")
  bow = stage_text(finished, tick_count(finished) - 1)
  expect finished.seconds() == 60.0 and bow.contains("Ta-da!") and top_row(bow) == 1

  // By the end, only the stage is left.
  strayed = rides.first_where(shown => shown.fall() == :off_stage) else panic("a rider strays")
  expect stage_text(strayed, strayed.snapshots.size).contains("Aaaah!")
  expect top_row(stage_text(strayed, tick_count(strayed) - 1)) == 11
}

test "the clock stops at the fall" {
  shown = untrained_ride(1)
  expect seconds_at(shown, 0) == 0.05
  expect seconds_at(shown, tick_count(shown) - 1) == shown.seconds()
}

test "the rider says so when it hiccups, and not before" (seed: u64) {
  shown = untrained_ride(seed)
  first_hiccup =
    shown.snapshots.find_where(snapshot => snapshot.is_hiccup) else shown.snapshots.size
  for tick in 0..first_hiccup { expect remark(shown, tick) == "" }
  expect remark(shown, first_hiccup)
    == if first_hiccup < shown.snapshots.size { "hic!" } else { "Splat!" }
}

test "the graph grows by a dot at each step" {
  var frame = Frame.new((20, 3))
  draw_wobble(edit frame, untrained_ride(1), 9)
  expect frame.text().lines().map(line => line.trim_end().char_count()).max() == 5
}

type Side = Size where it <= 60

test "any moment can be drawn at any size" (seed: u64, tick: u8, columns: Side, rows: Side) {
  var frame = Frame.new((columns, rows))
  draw_stage(edit frame, untrained_ride(seed), tick)
  draw_wobble(edit frame, untrained_ride(seed), tick)
}

// The rider has its full size, and every dot of its head and its wheel ends up on the screen.
fn expect_head_and_wheel(size: (Size, Size), state: Unicycle, overtime: Int, words: Str) {
  var outlines = Sketch.new(size.0, size.1)
  pose = Layout.of(outlines).pose(state, F64(overtime))
  expect pose.height == min(outlines.height() - 8.0, 0.4 * outlines.width())
  for (center, part) in [(pose.along_body(head_height), head_radius), (pose.hub, wheel_radius)] {
    radius = part * pose.height
    expect center.x - radius >= 0.0 and center.x + radius < outlines.width()
    expect center.y - radius >= 0.0 and center.y + radius < outlines.height()
    outlines.circle(center, radius, :usual)
  }

  var wanted = Frame.new(size), drawn = Frame.new(size)
  outlines.paint(edit wanted)
  draw_scene(edit drawn, state, F64(overtime), words)
  picture = drawn.text()
  expect picture.contains(words)
  drawn_lines = picture.lines()
  for row, line in wanted.text().lines() {
    shown = dots_in(drawn_lines[row].pad_end(size.0))
    for column, dots in dots_in(line) { expect (shown[column] & dots) == dots }
  }
}

// Tries the state with all that the rider may say in it, and follows a topple to the floor.
fn expect_whole_rider(size: (Size, Size), state: Unicycle) {
  match state.fall() {
    none => for words in ["", "hic!", "Ta-da!"] { expect_head_and_wheel(size, state, 0, words) }
    some(:toppled) => {
      expect_head_and_wheel(size, state, 0, "hic!")
      for overtime in [1, 2, 3, 4, 5, 6, 7, aftermath_ticks] {
        expect_head_and_wheel(size, state, overtime, "Splat!")
      }
    }
    some(:off_stage) => {}
  }
}

// The picture has 47 columns and 10 rows at 80 by 24.
type Columns = Size where 47 <= it <= 500
type Rows = Size where 10 <= it <= 100

// The step that topples a rider can also take it past the stage's edge.
test "the head and the wheel are whole, wherever the rider is and however it leans" (
  columns: Columns,
  rows: Rows,
  seed: u64,
) {
  set_time_limit(120s)
  var rng = random.new(seed)
  for place in [-unicycle.max_position, 0.0, unicycle.max_position] {
    expect_whole_rider((columns, rows), Unicycle {
      lean: within_either_way(edit rng, 2.0 * unicycle.max_lean),
      lean_rate: within_either_way(edit rng, 3.0),
      position: place + within_either_way(edit rng, 2.0),
    })
  }
}

test "that holds all along the stage, in the smallest, a wide and a tall picture" {
  set_time_limit(120s)
  size: (Size, Size) = each((47, 10), (200, 10), (47, 30))
  lean = each(-0.51, -0.5, -0.25, 0.0, 0.25, 0.5, 0.51)
  for tenths in -42..=42 {
    expect_whole_rider(size, Unicycle { lean, position: F64(tenths) / 10.0 })
  }
}
