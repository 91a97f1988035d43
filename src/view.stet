// The dial's screen and its keys.
import extra/term_ui as ui
import extra/tui { Run, Style }
import ./crowding { Crowding }
import ./dial { Dial, Notch }
import ./outcome { Outcome }
import ./replay
import ./report
import ./ride
import ./training { Settings }
import ./unicycle

// That's about 60 ms of training between frames, which is as long as a key should wait. The view
// sleeps after each slice, and a core that has just slept can be much slower for a while.
const steps_per_slice = 1_000_000

const program_name = "The Drunken Unicyclist"

// The size of terminal that the full view needs.
const full_columns = 80
const full_rows = 24
const hint = "Enlarge to {full_columns}x{full_rows} for the full view"

const dial_width = 31
const dial_bar_width = 10

const dim = Style { dim: true }
const empty_style = dim
const private_style = Style { color: :green }
const shared_style = Style { color: :red }

pub fn show(edit state: Dial) {
  ui.with_size((columns, rows) => {
    top_line(state.trainer.settings, columns, rows)

    // With no row of its own, the rest would put its ellipsis over the end of the top line.
    if rows > 1 {
      panels(state)
      ui.key_help()
    }
  })

  handle_keys(edit state)
  if state.is_training() {
    if ui.every("train", 1ms) { state.train(steps_per_slice) }
  } else if not state.is_paused {
    if ui.every("play", 1s / unicycle.steps_per_second) { state.play() }
  }
}

fn handle_keys(edit state: Dial) {
  if ui.is_pressed(:down, help: "shrink") { state.shrink() }
  if ui.is_pressed(:up, help: "grow") { state.grow() }
  if ui.is_pressed(:right, help: "train more") { state.double_steps() }
  if ui.is_pressed(:left, help: "less") { state.undo_doubling() }
  if ui.is_pressed(:char('p'), help: "pause") { state.is_paused = not state.is_paused }
  if ui.is_pressed(:char('r'), help: "replay") { state.rewind() }
  if ui.is_pressed(:char('q'), help: "quit") { ui.quit() }
}

fn top_line(settings: Settings, columns: Size, rows: Size) {
  details = report.describe(settings.steps, settings.seed)
  ui.row(() => {
    if columns >= full_columns and rows >= full_rows {
      // The name gives way to the details.
      if both_fit(program_name, details, columns) { left_label(program_name) }
      right_label(details)
    } else {
      // The details give way to the hint, which is cut here so that it gets no ellipsis.
      left_label(hint.first_bytes(columns))
      if both_fit(hint, details, columns) { right_label(details) }
    }
  })
}

// They need a space between them.
fn both_fit(first: Str, second: Str, columns: Size) -> Bool {
  first.size + 1 + second.size <= columns
}

fn left_label(text: Str) { ui.label(text, style: Style { bold: true }) }

fn right_label(text: Str) {
  ui.spacer()
  ui.label(text, style: dim)
}

fn panels(state: Dial) {
  ui.row(height: :fill, () => {
    ui.column(width: :fill, () => {
      if state.outcome() is some(outcome) {
        replay_panel(outcome, state.tick, state.is_paused)
        results_panel(outcome)
      } else {
        training_panel(state)
      }
    })

    dial_panel(state)
  })
}

fn training_panel(state: Dial) {
  trainer = state.trainer
  ui.panel("Training a new rider", height: :fill, padding: (2, 0), () => {
    ui.spacer()
    ui.label(table_name(trainer.learned.slot_count()))
    ui.progress_bar(trainer.steps_done, trainer.settings.steps)
    ui.label("{trainer.steps_done.with_commas()} steps", style: dim)
    ui.spacer()
  })
}

fn replay_panel(outcome: Outcome, tick: Size, is_paused: Bool) {
  shown = outcome.score.median_ride
  clock = "{replay.seconds_at(shown, tick).to_fixed(1)} of {report.seconds(shown.seconds())}"
  ui.panel(
    "The median ride: {clock}{if is_paused { ", paused" } else { "" }}",
    height: :fill,
    () => {
      ui.canvas((edit frame) => replay.draw_stage(edit frame, shown, tick))
      ui.row(height: :fixed(3), gap: 1, () => {
        ui.text("\nlean", style: dim, width: :fixed(4))
        ui.canvas((edit frame) => replay.draw_wobble(edit frame, shown, tick))
      })
    },
  )
}

fn results_panel(outcome: Outcome) {
  (score, crowd) = (outcome.score, outcome.crowding)
  ui.panel(table_name(crowd.slot_count()), padding: (1, 0), () => {
    finished = report.percent(score.finished_rides, ride.test_ride_count)
    ui.label(
      "Upright   {report.seconds(score.mean_seconds())} on average, {finished} last {ride.max_seconds} s"
    )
    colliding = report.percent(crowd.colliding_pairs(), crowd.pairs)
    ui.label("Colliding {colliding} of {crowd.pairs.with_commas()} tile-action pairs")
    ui.label("Per slot  {crowd.pairs_per_slot().to_fixed(1)} pairs, at most {crowd.worst}")
    ui.with_size(
      height: :fixed(1),
      (columns, _) => ui.styled_text(slot_bar(crowd, columns), wraps: false),
    )
    ui.styled_text(slot_legend(crowd), wraps: false)
  })
}

fn table_name(slot_count: Int) -> Text {
  "{slot_count.with_noun("slot")} in {report.memory(slot_count)}"
}

// A whole number of columns. It's a Decimal so that it can be split in proportion.
type Columns = Decimal(0)

// The whole table as a bar, with its slots sorted by how many pairs they hold.
fn slot_bar(crowd: Crowding, width: Size) -> List<Run> {
  counts = [crowd.empty_slots, crowd.private_slots, crowd.shared_slots]
  widths = Columns.units(width).split_by_weights(counts) else panic("a table has a slot")
  [
    Run { text: "░".repeat(widths[0].units), style: empty_style },
    Run { text: "▒".repeat(widths[1].units), style: private_style },
    Run { text: "█".repeat(widths[2].units), style: shared_style },
  ]
}

fn slot_legend(crowd: Crowding) -> List<Run> {
  total = crowd.slot_count()
  [
    Run { text: "░ {report.percent(crowd.empty_slots, total)} empty  ", style: empty_style },
    Run { text: "▒ {report.percent(crowd.private_slots, total)} one pair  ", style: private_style },
    Run { text: "█ {report.percent(crowd.shared_slots, total)} shared", style: shared_style },
  ]
}

// If there isn't room for every notch, the list scrolls to keep the chosen one in sight.
fn dial_panel(state: Dial) {
  ui.panel("Slots, and time upright", width: :fixed(dial_width), () => {
    ui.with_size((_, rows) => {
      first = (state.position - rows / 2).clamp(0, max(state.notches.size - rows, 0))
      for offset, notch in state.notches[first..].first_items(rows) {
        is_chosen = first + offset == state.position
        style = if is_chosen { Style { color: :cyan, bold: true } } else { Style {} }
        ui.label(
          (if is_chosen { ">" } else { " " }) + notch_text(notch, state.steps()),
          style: style,
        )
      }
    })
  })
}

fn notch_text(notch: Notch, steps: Size) -> Text {
  size = notch.slot_count.with_commas().pad_start(9)
  outcome = notch.outcomes.get(steps) else return "{size} ·"
  time = outcome.score.mean_seconds()
  "{size} {report.time_bar(time, dial_bar_width).pad_end(dial_bar_width)} {report.seconds(time).pad_start(6)}"
}
