const settings = Settings { mapping: :hashed(20), steps: 300, seed: 5 }

type Action = shrink | grow | train(u8) | finish_training | play

test "however the dial is turned, each size has the outcome that it has by itself" (
  actions: List<Action>,
) {
  var dial = Dial.new(settings), position = 0
  for action in actions {
    match action {
      :shrink => {
        dial.shrink()
        position = min(position + 1, 4)
      }
      :grow => {
        dial.grow()
        position = max(position - 1, 0)
      }
      :train(steps) => dial.train(steps)
      :finish_training => {
        dial.train(settings.steps)
        expect not dial.is_training()
      }
      :play => dial.play()
    }

    expect dial.notch().slot_count == [20, 10, 5, 2, 1][position]
  }

  for notch in dial.notches {
    for steps, outcome in notch.outcomes {
      expect outcome
        == experiment.run(Settings { ..settings, mapping: :hashed(notch.slot_count), steps })
    }
  }
}

test "turning the dial retrains the rider, unless that size has been trained" {
  var dial = Dial.new(settings)
  dial.train(299)
  expect dial.is_training()
  dial.train(1)
  expect not dial.is_training()
  dial.shrink()
  expect dial.is_training() and dial.trainer.steps_done == 0
  dial.grow()
  expect not dial.is_training()
}

test "leaving a size before it has finished discards its training" {
  var dial = Dial.new(settings)
  dial.train(299)
  dial.shrink()
  dial.grow()
  dial.train(299)
  expect dial.is_training()
  dial.train(1)
  expect dial.outcome() == experiment.run(settings)
}

test "the replay waits for training, can be paused, and loops" {
  var dial = Dial.new(settings)
  dial.play()
  expect dial.tick == 0

  dial.train(300)
  dial.play()
  dial.is_paused = true
  dial.play()
  expect dial.tick == 1

  dial.is_paused = false
  for _ in 1..replay.tick_count(experiment.run(settings).score.median_ride) { dial.play() }
  expect dial.tick == 0
}

type Move = down | up | right | left | practice(u8)

test "a rider that has finished is shown at once, and any other starts from nothing" (
  first_steps: u8,
  seed: u64,
  moves: List<Move>,
) {
  var dial = Dial.new(Settings { mapping: :hashed(5), steps: first_steps, seed })
  var position = 0, doublings = 0, steps_done = 0, finished = Map<(Int, Int), Outcome>()
  for move in moves {
    before = (position, doublings)
    match move {
      :down => {
        dial.shrink()
        position = min(position + 1, 2)
      }
      :up => {
        dial.grow()
        position = max(position - 1, 0)
      }
      :right => {
        dial.double_steps()
        if 0 < Int(first_steps) * 2.pow(doublings + 1) <= 2.pow(56) { doublings += 1 }
      }
      :left => {
        dial.undo_doubling()
        doublings = max(doublings - 1, 0)
      }
      :practice(slice) => {
        dial.train(slice)
        steps_done += slice
      }
    }

    chosen = (position, doublings)
    steps = Int(first_steps) * 2.pow(doublings)
    expected = Settings { mapping: :hashed([5, 2, 1][position]), steps, seed }
    if chosen != before { steps_done = 0 }
    if move is :practice(_) and steps_done >= steps and not finished.has(chosen) {
      finished[chosen] = experiment.run(expected)
    }

    expect dial.position == position and dial.trainer.settings == expected
    expect dial.outcome() == finished.get(chosen)
    if dial.is_training() { expect dial.trainer.steps_done == steps_done }
  }
}

test "one step can be doubled 56 times, and each doubling can be taken back" {
  var dial = Dial.new(Settings { ..settings, steps: 1 })
  for presses in 1..=60 {
    dial.double_steps()
    expect dial.steps() == 2.pow(min(presses, 56))
  }

  for presses in 1..=60 {
    dial.undo_doubling()
    expect dial.steps() == 2.pow(max(56 - presses, 0))
  }
}
