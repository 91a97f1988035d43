// Puts outcomes into words, tables and bars.
import printf
import unicode
import ./experiment { Experiment }
import ./outcome { Outcome }
import ./ride
import ./search { Search }
import ./trial { Trial, Troupe }
import ./weights

const sweep_bar_width = 20

// If the collision-free riders average less than this, what's lacking is practice and not memory.
const practiced_seconds = 30

pub fn sweep_table(experiment: Experiment, outcomes: [Outcome]) -> Text {
  var rows: List<List<Text>> = [
    ["slots", "memory", "pairs/slot", "colliding", "finished", "upright", ""],
  ]
  for outcome in outcomes {
    crowding = outcome.crowding
    rows.push([
      crowding.slot_count().with_commas(),
      memory(crowding.slot_count()),
      crowding.pairs_per_slot().to_fixed(1),
      percent(crowding.colliding_pairs(), crowding.pairs),
      percent(outcome.score.finished_rides, ride.test_ride_count),
      seconds(outcome.score.mean_seconds()),
      time_bar(outcome.score.mean_seconds(), sweep_bar_width),
    ])
  }

  """
    {describe(experiment.steps, experiment.seed)}

    {unicode.format_table(rows, [:right, :right, :right, :right, :right, :right, :left])}
    A pair is a tile and an action that the rider tried. It collides if it shares
    its slot. Upright is the mean of {ride.test_ride_count} test rides, which finish at {ride.max_seconds} s.
    """
}

pub fn enough_table(troupe: Troupe, search: Search) -> Text {
  var rows: List<List<Text>> = [
    ["slots", "memory", "colliding", "worst", "upright", "best", "kept", ""],
    trial_row(search, search.yardstick, "collision-free"),
  ]
  for tried in search.trials() {
    rows.push(trial_row(search, tried, if search.meets(tried) { "meets" } else { "misses" }))
  }

  riders = troupe.rider_count.with_noun("rider")
  """
    {describe(troupe.steps, troupe.first_seed)}, {riders}, goal {search.goal}%

    {unicode.format_table(rows, [:right, :right, :right, :right, :right, :right, :right, :left])}
    {closing_lines(search).join("\n")}
    """
}

fn trial_row(search: Search, tried: Trial, remark: Str) -> List<Text> {
  steps = tried.riders.map(rider => rider.steps_upright).sorted()
  colliding_pairs = tried.riders.sum(rider => rider.colliding_pairs)
  [
    tried.slot_count().with_commas(),
    memory(tried.slot_count()),
    percent(colliding_pairs, tried.riders.sum(rider => rider.pairs)),
    seconds(ride.seconds_per_ride(steps[0])),
    seconds(ride.seconds_per_ride(tried.steps_upright(), tried.riders.size)),
    seconds(ride.seconds_per_ride(steps[steps.size - 1])),
    "{search.kept(tried)}%",
    remark,
  ]
}

fn closing_lines(search: Search) -> List<Text> {
  var lines: List<Text> = [verdict(search)]
  if search.enough() is not none {
    lines.push("A size that isn't shown may miss the goal, even if it's larger.")
  }

  if search.yardstick.averages_under(practiced_seconds) {
    lines.push(
      "Even the collision-free riders average under {practiced_seconds} s, so try more --steps."
    )
  }

  lines
}

fn verdict(search: Search) -> Text {
  match search.enough() {
    some(slot_count) => "Enough: {slots_and_memory(slot_count)}"
    none => "Not enough: {slots_and_memory(search.trials()[0].slot_count())}"
  }
}

fn slots_and_memory(slot_count: Int) -> Text {
  "{slot_count.with_noun("slot")} ({memory(slot_count)})"
}

pub fn enough_csv(search: Search) -> Text {
  var lines: List<Text> = ["table,slots,seed,pairs,colliding_pairs,finished_rides,steps_upright"]
  lines.append(csv_lines(search.yardstick))
  for tried in search.trials() { lines.append(csv_lines(tried)) }
  lines.join("\n")
}

fn csv_lines(tried: Trial) -> List<Text> {
  kind = if tried.mapping is :collision_free { "free" } else { "hashed" }
  tried.riders.map(rider => {
    figures = "{rider.pairs},{rider.colliding_pairs},{rider.finished_rides},{rider.steps_upright}"
    "{kind},{tried.slot_count()},{rider.seed},{figures}"
  })
}

pub fn describe(steps: Size, seed: u64) -> Text {
  "{steps.with_noun("training step")}, seed {seed}"
}

pub fn memory(slot_count: Int) -> Text {
  printf.format_size(slot_count * weights.bytes_per_slot, :binary)
}

pub fn seconds(time: F64) -> Text { "{time.to_fixed(1)} s" }

// Rounds down, so that 100% means all. The whole can be 0, as an untrained rider has tried no
// pairs.
pub fn percent(part: Int, whole: Int) -> Text {
  if whole == 0 { "-" } else { "{100 * part / whole}%" }
}

const partial_blocks = ["", "▏", "▎", "▍", "▌", "▋", "▊", "▉"]

// A bar that's `width` cells long for a full ride. It's rounded up, so that a short ride shows.
pub fn time_bar(time: F64, width: Size) -> Text {
  eighths = (time / F64(ride.max_seconds) * F64(8 * width)).ceil().to_int_clamped(0, 8 * width)
  "█".repeat(eighths / 8) + partial_blocks[eighths % 8]
}
