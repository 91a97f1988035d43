import ./braille { dots_in }
import ./experiment { Experiment }
import ./solo

const down = "\x1b[B"
const up = "\x1b[A"
const right = "\x1b[C"
const left = "\x1b[D"

// A Session runs the view with no terminal.
type Screen { state: Dial, session: ui.Session, size: (Int, Int) }

fn Screen.new(experiment: Experiment, size: (Int, Int) = (80, 24)) -> Screen {
  Screen { state: Dial.new(experiment), session: ui.Session.new(size), size }
}

fn Screen.resize(edit self, size: (Int, Int)) {
  @size = size
  @session.resize(size)
}

fn Screen.text(edit self) -> Text {
  @session.render((edit provider) => with ui.View = edit provider { show(edit @state) }).text()
}

// Types the keys, lets this many ticks of the replay go by, and returns what's on the screen.
fn Screen.after(edit self, keys: Str, ticks: Int) -> Text {
  @session.send_keys(keys)
  for _ in 0..ticks {
    _ = @text()
    @session.advance(50ms)
  }

  @text()
}

// Types any keys, and returns the top line. The hint is never anywhere else.
fn Screen.top_line(edit self, after: Str = "") -> Text {
  lines = @after(after, 0).lines()
  expect not lines[1..].any(line => line.contains("Enlarge"))
  lines[0]
}

const quick = Experiment { largest: 64, steps: 200, seed: 1 }
const usual = Experiment { largest: 65_536, steps: 2_000_000, seed: 1 }

// ---- The panels ----

test "it trains, and then shows the balancing time, the crowding and the replay" {
  var screen = Screen.new(quick)
  expect screen.text().contains("Training a new rider")

  text = screen.after("", 1)
  outcome = solo.run(Settings { mapping: :hashed(64), steps: 200, seed: 1 })
  expect text.contains("64 slots in 256 B")
  expect text.contains(
    "Upright   {outcome.score.mean_seconds().to_fixed(1)} s on average, 0% last 60 s"
  )
  expect text.contains("% of {outcome.crowding.pairs.with_commas()} tile-action pairs")
  expect text.contains("at most {outcome.crowding.worst}")
  expect screen.after("", 9).contains("The median ride: 0.5 of")
}

test "the chosen size stays in sight on a short screen" {
  var screen = Screen.new(Experiment { largest: 65_536, steps: 0, seed: 1 }, (80, 10))
  expect screen.text().contains(">   65,536")
  expect screen.after(down.repeat(30), 0).contains(">        1")
}

expect table_name(1) == "1 slot in 4 B"
expect table_name(2048) == "2,048 slots in 8.0 KiB"

test "the bar of slots is in proportion" {
  crowd = Crowding { pairs: 8, empty_slots: 4, private_slots: 3, shared_slots: 1, worst: 5 }
  expect slot_bar(crowd, 16).map(run => run.text).join("") == "░░░░░░░░▒▒▒▒▒▒██"
  expect slot_legend(crowd).map(run => run.text).join("")
    == "░ 50% empty  ▒ 37% one pair  █ 12% shared"
}

// These are the counts for `--slots 1048576`, in the bar that an 80-column screen has.
test "a roomy table's slots aren't drawn as shared when nearly all that are used have one pair" {
  crowd = Crowding {
    pairs: 19_147,
    empty_slots: 1_029_563,
    private_slots: 18_879,
    shared_slots: 134,
    worst: 2,
  }

  expect slot_bar(crowd, 45).map(run => run.text).join("") == "░".repeat(44) + "▒"
}

test "each kind of slot gets its share of the bar, and a rarer kind never gets more" (
  counts: [u16; 3],
  width: u8,
) {
  total = counts.sum(count => Int(count))
  if total == 0 { return }  // A table has at least one slot.
  crowd = Crowding {
    pairs: Int(counts[1]) + 2 * Int(counts[2]),
    empty_slots: counts[0],
    private_slots: counts[1],
    shared_slots: counts[2],
    worst: 2,
  }

  bar = slot_bar(crowd, width).map(run => run.text).join("")
  drawn = [bar.count("░"), bar.count("▒"), bar.count("█")]
  expect drawn.sum() == width
  for kind in 0..3 {
    expect (drawn[kind] * total - Int(counts[kind]) * Int(width)).abs() < total
    for other in 0..3 {
      if counts[kind] < counts[other] { expect drawn[kind] <= drawn[other] }
    }
  }
}

// Trains the rider, and returns the screen at the last tick of its replay.
fn Screen.at_end(edit self) -> Text {
  @state.train(@state.steps())
  outcome = @state.outcome() else panic("the rider has finished")
  for _ in 1..replay.tick_count(outcome.score.median_ride) { @state.play() }
  @text()
}

// How many columns the rider covers, from its first dot to its last. The stage's own row is the one
// above the graph, whose middle row is labeled.
fn rider_width(screen: Str) -> Int {
  lines = screen.lines()
  label_row = lines.find_where(line => line.starts_with("│lean")) else panic("there's a graph")
  var columns = List<Int>()
  for line in lines[..label_row - 2] {
    for column, dots in dots_in(line) {
      if dots != 0 { columns.push(column) }
    }
  }

  columns.sort()
  columns[columns.size - 1] - columns[0] + 1
}

// From wheel to head, a rider on the floor is 31 dots long at 80 by 24, and 68 at 120 by 40. A
// column has two dots.
test "a rider that topples at the right of the stage shows at full length" {
  set_time_limit(120s)
  var screen = Screen.new(Experiment { ..usual, largest: 2048 })
  small = screen.at_end()
  screen.resize((120, 40))
  large = screen.text()
  for text in [small, large] {
    expect text.contains("Splat!")
    expect text.contains("37.9 of 37.9 s") and text.contains("38.1 s on average")
  }

  expect rider_width(small) is 16 | 17
  expect rider_width(large) is 35 | 36
}

test "so does one that topples at the left" {
  set_time_limit(120s)
  var screen = Screen.new(Experiment { ..usual, largest: 512, seed: 3 })
  text = screen.at_end()
  expect text.contains("Splat!") and text.contains("6.5 of 6.5 s")
  expect rider_width(text) is 16 | 17
}

// ---- The top line ----

// The rule for the top line. It's written apart from the view's code, so that it can check it.
fn Screen.plain_top_line(self) -> Text {
  (columns, rows) = @size
  request = "Enlarge to 80x24 for the full view"
  details = report.describe(@state.trainer.settings.steps, @state.trainer.settings.seed)
  if columns >= 80 and rows >= 24 {
    name = if "The Drunken Unicyclist {details}".size <= columns {
      "The Drunken Unicyclist"
    } else {
      ""
    }

    name + details.pad_start(columns - name.size)
  } else if "{request} {details}".size <= columns {
    request + details.pad_start(columns - request.size)
  } else {
    request.first_bytes(columns).trim_end()
  }
}

test "at 80 by 24, the top line has the name, and there's no hint" {
  var screen = Screen.new(usual, (80, 24))
  line = screen.top_line()
  expect line.starts_with("The Drunken Unicyclist") and not line.contains("Enlarge")
}

test "the top line says 1 training step, and then 2 training steps" {
  var screen = Screen.new(Experiment { ..usual, steps: 1 })
  expect screen.top_line().ends_with(" 1 training step, seed 1")
  expect screen.top_line(after: right).ends_with(" 2 training steps, seed 1")
}

test "the name gives way when Right makes the steps and seed too long for it" {
  var screen = Screen.new(Experiment { ..usual, steps: 500_000_000_000, seed: u64.max_value() })
  expect screen.top_line()
    == "The Drunken Unicyclist 500,000,000,000 training steps, seed 18446744073709551615"

  details = "1,000,000,000,000 training steps, seed 18446744073709551615"
  expect screen.top_line(after: right) == " ".repeat(21) + details
  screen.resize((81, 24))
  expect screen.top_line() == " ".repeat(22) + details
  screen.resize((82, 24))
  expect screen.top_line() == "The Drunken Unicyclist {details}"
}

test "the most steps and the largest seed show whole at 80 by 24" {
  var screen =
    Screen.new(Experiment { ..usual, steps: 72_057_594_037_927_936, seed: u64.max_value() })
  expect screen.top_line()
    == " ".repeat(16) + "72,057,594,037,927,936 training steps, seed 18446744073709551615"
}

test "a smaller screen asks for more room" {
  var screen = Screen.new(usual, each((120, 16), (79, 24), (80, 23)))
  line = screen.top_line()
  expect line.starts_with("Enlarge to 80x24 for the full view")
  expect line.ends_with("2,000,000 training steps, seed 1")
}

test "the steps and seed follow the hint only if they fit whole" {
  var fitting = Screen.new(usual, (67, 24))
  expect fitting.top_line() == "Enlarge to 80x24 for the full view 2,000,000 training steps, seed 1"

  var narrow = Screen.new(usual, each((66, 24), (40, 24), (34, 1)))
  expect narrow.top_line() == "Enlarge to 80x24 for the full view"

  var long_seed = Screen.new(Experiment { ..usual, seed: u64.max_value() }, (80, 16))
  expect long_seed.top_line() == "Enlarge to 80x24 for the full view"
}

// The lengths of the steps and the seed decide what fits, so every length of each is tried.
test "the top line follows its rule, however long the steps and the seed are" {
  (columns, rows) = (each(79, 80, 81, 82, 86, 87, 98, 99), each(23, 24))
  for steps_power in 0..17 {
    for seed_power in 0..20 {
      experiment = Experiment { ..quick, steps: 10.pow(steps_power), seed: u64(10).pow(seed_power) }
      var screen = Screen.new(experiment, (columns, rows))
      expect screen.top_line() == screen.plain_top_line()
    }
  }
}

test "the hint is there just when the screen is too small, in training, replay and pause" {
  (columns, rows) = (each(1, 33, 34, 35, 60, 61, 79, 80, 81), each(1, 2, 3, 23, 24, 25))
  var screen = Screen.new(quick, (columns, rows))
  expect screen.top_line() == screen.plain_top_line()
  expect screen.state.is_training()
  for keys in ["", "p"] {
    _ = screen.after(keys, 1)
    expect screen.top_line() == screen.plain_top_line()
  }

  expect screen.state.is_paused and not screen.state.is_training()
}

type Side = Int where 1 <= it <= 100

test "the screen can be any size" (columns: Side, rows: Side) {
  var screen = Screen.new(quick, (columns, rows))
  _ = screen.after("", 3)
  expect screen.top_line() == screen.plain_top_line()
}

// ---- The keys ----

test "the bottom line names all seven keys at 80 columns, in training, replay and pause" {
  var screen = Screen.new(quick)
  for (keys, ticks) in [("", 0), ("", 1), ("p", 0)] {
    expect screen.after(keys, ticks).lines()[23]
      == "down shrink  up grow  right train more  left less  p pause  r replay  q quit"
  }
}

test "the arrows turn the dial" {
  var screen = Screen.new(quick)
  training = screen.after(down, 0)
  expect training.contains("Training") and training.contains(">       32 ·")
  expect screen.after("", 1).contains("╭ 32 slots in 128 B")
  expect screen.after(up, 1).contains("╭ 64 slots in 256 B")
}

test "p pauses the replay, and r starts it again" {
  var screen = Screen.new(quick)
  _ = screen.after("", 10)
  paused = screen.after("p", 0)
  expect paused.contains("ride: 0.5 of") and paused.contains("paused")
  expect screen.after("", 5) == paused
  expect screen.after("pr", 3).contains("ride: 0.2 of")
}

test "Right doubles the training steps, and Left takes back one doubling" {
  var screen = Screen.new(usual)
  expect screen.top_line(after: right + right).ends_with(" 8,000,000 training steps, seed 1")
  for steps in ["4,000,000", "2,000,000", "2,000,000"] {
    expect screen.top_line(after: left).ends_with(" {steps} training steps, seed 1")
  }
}

test "Right stops at the most steps that --steps accepts" {
  var screen = Screen.new(Experiment { ..usual, steps: 36_028_797_018_963_968 })
  for _ in 0..2 {
    expect screen.top_line(after: right).ends_with(" 72,057,594,037,927,936 training steps, seed 1")
  }
}

test "an arrow that does nothing leaves the training alone" {
  set_time_limit(120s)
  var screen = Screen.new(Experiment { ..usual, steps: 36_028_797_018_963_969 })
  training = screen.after("", 1)
  expect training.contains(" 1,000,000 steps")
  expect screen.after(right, 0) == training and screen.after(left, 0) == training
}

test "Left at the first number leaves the pause alone, and Right ends it" {
  var screen = Screen.new(Experiment { ..usual, steps: 1000 })
  _ = screen.after("", 10)
  paused = screen.after("p", 0)
  expect paused.contains("ride: 0.5 of") and paused.contains("paused")
  expect screen.after(left, 5) == paused

  expect screen.top_line(after: right).ends_with(" 2,000 training steps, seed 1")
  expect screen.text().contains("Training a new rider")
  playing = screen.after("", 10)
  expect playing.contains("╭ 65,536 slots") and playing.contains("ride: 0.5 of")
  expect not playing.contains("paused")
}

test "at 0 steps, Right and Left leave the replay and the pause alone" {
  var screen = Screen.new(Experiment { ..usual, steps: 0 })
  arrow = each(right, left)
  playing = screen.after("", 10)
  expect screen.after(arrow, 0) == playing

  paused = screen.after("p", 0)
  expect paused.contains("paused") and paused.contains(" 0 training steps")
  expect screen.after(arrow, 5) == paused
}

test "a number of steps that has finished comes back at once, and plays from the start" {
  var screen = Screen.new(quick)
  shorter = screen.after("", 1)
  longer = screen.after(right, 1)
  pause = each("", "p")
  for (arrow, expected) in [(left, shorter), (right, longer)] {
    _ = screen.after("", 5)
    expect screen.after(pause + arrow, 0) == expected
  }
}

test "the number stays as the table shrinks and grows, and only its results are listed" {
  var doubled = Screen.new(quick), direct = Screen.new(Experiment { ..quick, steps: 400 })
  for keys in ["", down, up + right] {
    _ = doubled.after("", 1)
    _ = doubled.after(keys, 0)
  }

  for keys in ["", down, up] {
    expect doubled.after(keys, 0) == direct.after(keys, 0)
    expect doubled.after("", 1) == direct.after("", 1)
  }
}

test "after Right during training, the panel shows the progress toward the new number" {
  set_time_limit(120s)
  var doubled = Screen.new(usual), direct = Screen.new(Experiment { ..usual, steps: 4_000_000 })
  _ = doubled.after("", 1)
  training = doubled.after(right, 1)
  expect training.contains(" 1,000,000 steps") and training == direct.after("", 1)
}

// ---- Resizing ----

type Action = resize(Side, Side) | shrink | grow | train_more | train_less | pause | rewind | wait

test "resizing brings the hint or takes it away, and leaves the dial as it would have been" (
  seed: u64,
  actions: List<Action>,
) {
  expect_resizing_is_harmless(seed, actions.filter(action => action is not :train_more))
}

// Each Right doubles the training, so a long list of actions would take too long.
type FewActions = List<Action> where it.size <= 12

test "that holds as the training steps change too" (seed: u64, actions: FewActions) {
  expect_resizing_is_harmless(seed, actions)
}

fn expect_resizing_is_harmless(seed: u64, actions: [Action]) {
  experiment = Experiment { ..quick, seed }
  var resized = Screen.new(experiment), steady = Screen.new(experiment)
  for action in actions {
    if action is :resize(columns, rows) { resized.resize((columns, rows)) }

    (keys, ticks) = match action {
      :resize(_, _) => ("", 0)
      :shrink => (down, 0)
      :grow => (up, 0)
      :train_more => (right, 0)
      :train_less => (left, 0)
      :pause => ("p", 0)
      :rewind => ("r", 0)
      :wait => ("", 1)
    }

    _ = resized.after(keys, ticks)
    _ = steady.after(keys, ticks)
    expect resized.top_line() == resized.plain_top_line()
    got = resized.state
    expected = steady.state
    expect got.notches == expected.notches and got.position == expected.position
    expect got.is_paused == expected.is_paused and got.tick == expected.tick
  }

  resized.resize((80, 24))
  expect resized.text() == steady.text()
}
