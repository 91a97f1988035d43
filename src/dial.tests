const settings = Settings { mapping: :hashed(20), steps: 300, seed: 5 }

type Action = shrink | grow | train(u8) | finish_training | play

test "however the dial is turned, each size has the outcome that it has by itself" (
  actions: List<Action>,
) {
  var dial = Dial.new(settings), position = 0
  for action in actions {
    match action {
      :shrink => {
        dial.shrink()
        position = min(position + 1, 4)
      }
      :grow => {
        dial.grow()
        position = max(position - 1, 0)
      }
      :train(steps) => dial.train(steps)
      :finish_training => {
        dial.train(settings.steps)
        expect not dial.is_training()
      }
      :play => dial.play()
    }

    expect dial.notch().slot_count == [20, 10, 5, 2, 1][position]
  }

  for notch in dial.notches {
    for steps, outcome in notch.outcomes {
      expect outcome
        == experiment.run(Settings { ..settings, mapping: :hashed(notch.slot_count), steps })
    }
  }
}

test "turning the dial retrains the rider, unless that size has been trained" {
  var dial = Dial.new(settings)
  dial.train(299)
  expect dial.is_training()
  dial.train(1)
  expect not dial.is_training()
  dial.shrink()
  expect dial.is_training() and dial.trainer.steps_done == 0
  dial.grow()
  expect not dial.is_training()
}

test "leaving a size before it has finished discards its training" {
  var dial = Dial.new(settings)
  dial.train(299)
  dial.shrink()
  dial.grow()
  dial.train(299)
  expect dial.is_training()
  dial.train(1)
  expect dial.outcome() == experiment.run(settings)
}

test "the replay waits for training, can be paused, and loops" {
  var dial = Dial.new(settings)
  dial.play()
  expect dial.tick == 0

  dial.train(300)
  dial.play()
  dial.is_paused = true
  dial.play()
  expect dial.tick == 1

  dial.is_paused = false
  for _ in 1..replay.tick_count(experiment.run(settings).score.typical) { dial.play() }
  expect dial.tick == 0
}
