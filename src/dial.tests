import ./solo

const quick = Experiment { largest: 20, steps: 300, seed: 5 }
const first_rider = Settings { mapping: :hashed(20), steps: 300, seed: 5 }

test "turning the dial retrains the rider, unless that size has been trained" {
  var dial = Dial.new(quick)
  dial.train(299)
  expect dial.is_training()
  dial.train(1)
  expect not dial.is_training()
  dial.shrink()
  expect dial.is_training() and dial.trainer.steps_done == 0
  dial.grow()
  expect not dial.is_training()
}

test "leaving a size before it has finished discards its training" {
  var dial = Dial.new(quick)
  dial.train(299)
  dial.shrink()
  dial.grow()
  dial.train(299)
  expect dial.is_training()
  dial.train(1)
  expect dial.outcome() == solo.run(first_rider)
}

test "one step can be doubled 56 times, and each doubling can be taken back" {
  var dial = Dial.new(Experiment { ..quick, steps: 1 })
  for presses in 1..=60 {
    dial.double_steps()
    expect dial.steps() == 2.pow(min(presses, 56))
  }

  for presses in 1..=60 {
    dial.undo_doubling()
    expect dial.steps() == 2.pow(max(56 - presses, 0))
  }
}

test "the replay waits for training, can be paused, and loops" {
  var dial = Dial.new(quick)
  dial.play()
  expect dial.tick == 0

  dial.train(300)
  dial.play()
  dial.is_paused = true
  dial.play()
  expect dial.tick == 1

  dial.is_paused = false
  for _ in 1..replay.tick_count(solo.run(first_rider).score.median_ride) { dial.play() }
  expect dial.tick == 0
}

// One long practice finishes any rider whose steps haven't been doubled.
const long_practice = 300
type FewSteps = Size where it <= long_practice

type Action = shrink | grow | double_steps | undo_doubling | train(u8) | train_long | play

// The dial, kept the plain way. A rider is known by its position and its doublings.
type PlainDial {
  sizes: List<SlotCount>,
  first_steps: Size,
  seed: u64,
  position: Int = 0,
  doublings: Int = 0,
  steps_done: Int = 0,
  outcomes: Map<(Int, Int), Outcome> = Map(),
}

fn PlainDial.rider(self) -> (Int, Int) { (@position, @doublings) }

fn PlainDial.steps(self) -> Int { @first_steps * 2.pow(@doublings) }

fn PlainDial.settings(self) -> Settings {
  Settings { mapping: :hashed(@sizes[@position]), steps: @steps(), seed: @seed }
}

fn PlainDial.train(edit self, steps: Int) {
  @steps_done += steps
  if @steps_done >= @steps() and not @outcomes.has(@rider()) {
    @outcomes[@rider()] = solo.run(@settings())
  }
}

fn PlainDial.act(edit self, action: Action) {
  before = @rider()
  match action {
    :shrink => @position = min(@position + 1, @sizes.size - 1)
    :grow => @position = max(@position - 1, 0)
    :double_steps => if 0 < 2 * @steps() <= 2.pow(56) { @doublings += 1 }
    :undo_doubling => @doublings = max(@doublings - 1, 0)
    :train(steps) => @train(steps)
    :train_long => @train(long_practice)
    :play => {}
  }

  if @rider() != before { @steps_done = 0 }
}

fn Dial.act(edit self, action: Action) {
  match action {
    :shrink => @shrink()
    :grow => @grow()
    :double_steps => @double_steps()
    :undo_doubling => @undo_doubling()
    :train(steps) => @train(steps)
    :train_long => @train(long_practice)
    :play => @play()
  }
}

test "however the dial is turned, each rider starts afresh, and has the outcome that it has by itself" (
  first_steps: FewSteps,
  seed: u64,
  actions: List<Action>,
) {
  sizes: List<SlotCount> = each([5, 2, 1], [20, 10, 5, 2, 1])
  var dial = Dial.new(Experiment { largest: sizes[0], steps: first_steps, seed })
  var plain = PlainDial { sizes, first_steps, seed }
  for action in actions {
    dial.act(action)
    plain.act(action)
    expect dial.position == plain.position and dial.notch().slot_count == sizes[plain.position]
    expect dial.trainer.settings == plain.settings()
    expect dial.outcome() == plain.outcomes.get(plain.rider())
    expect dial.is_training() != plain.outcomes.has(plain.rider())
    if dial.is_training() { expect dial.trainer.steps_done == plain.steps_done }
  }

  // The riders that have been left keep their outcomes too, and no other has one.
  expect dial.notches.sum(notch => notch.outcomes.size) == plain.outcomes.size
  for (position, doublings), outcome in plain.outcomes {
    expect dial.notches[position].outcomes.get(first_steps * 2.pow(doublings)) == outcome
  }
}
