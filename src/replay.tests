import ./training { Settings, Trainer }
import ./weights { Weights }

fn untrained_ride(seed: u64) -> Ride { Ride.record(Weights.new(:hashed(1)), seed, 0) }

fn stage_text(shown: Ride, tick: Size) -> Text {
  var frame = Frame.new((48, 12))
  draw_stage(edit frame, shown, tick)
  frame.text()
}

// The first row that has any dots, which is where the rider's head is.
fn top_row(picture: Str) -> Int? {
  picture.lines().find_where(line => line.chars.any(char => char is '⠁'..='⣿'))
}

test "a rider that topples starts upright and ends on the floor" {
  shown = untrained_ride(1)
  first = stage_text(shown, 0)
  last = stage_text(shown, tick_count(shown) - 1)
  expect top_row(first) == 1 and not first.contains("Splat!")
  expect top_row(last) is some(row) and row >= 7 and last.contains("Splat!")
}

test "a trained rider may last the minute or leave the stage, and each has its own ending" {
  set_time_limit(120s)
  var trainer = Trainer.new(Settings { mapping: :hashed(16_384), steps: 300_000, seed: 1 })
  trainer.train(300_000)
  rides = List.filled_by(100, number => Ride.record(trainer.learned, 1, number))

  finished = rides.first_where(shown => shown.fall() is none) else panic("a ride is finished")
  bow = stage_text(finished, tick_count(finished) - 1)
  expect finished.seconds() == 60.0 and bow.contains("Ta-da!") and top_row(bow) == 1

  // By the end, only the stage is left.
  strayed = rides.first_where(shown => shown.fall() == :off_stage) else panic("a rider strays")
  expect stage_text(strayed, strayed.frames.size).contains("Aaaah!")
  expect top_row(stage_text(strayed, tick_count(strayed) - 1)) == 11
}

test "the clock stops at the fall" {
  shown = untrained_ride(1)
  expect seconds_at(shown, 0) == 0.05
  expect seconds_at(shown, tick_count(shown) - 1) == shown.seconds()
}

test "the rider says so when it hiccups, and not before" (seed: u64) {
  shown = untrained_ride(seed)
  first_hiccup = shown.frames.find_where(step => step.is_hiccup) else shown.frames.size
  for tick in 0..first_hiccup { expect remark(shown, tick) == "" }
  expect remark(shown, first_hiccup)
    == if first_hiccup < shown.frames.size { "hic!" } else { "Splat!" }
}

test "the graph grows by a dot at each step" {
  var frame = Frame.new((20, 3))
  draw_wobble(edit frame, untrained_ride(1), 9)
  expect frame.text().lines().map(line => line.trim_end().char_count()).max() == 5
}

type Side = Size where it <= 60

test "any moment can be drawn at any size" (seed: u64, tick: u8, columns: Side, rows: Side) {
  var frame = Frame.new((columns, rows))
  draw_stage(edit frame, untrained_ride(seed), tick)
  draw_wobble(edit frame, untrained_ride(seed), tick)
}
