test "the mount waits for the last shutter, and the shutters wait for the mount" {
  var turns = Turns(3, 0)
  expect turns.try_open(0) == 1
  expect turns.try_open(1) == 1
  turns.close(0)
  expect not turns.try_start_move()
  turns.close(1)
  expect turns.try_start_move()
  expect turns.try_open(2) is none
  turns.end_move()
  expect turns.try_open(2) == 2
}

test "a quick camera can't hold the mount by taking a second picture" {
  var turns = Turns(2, 0)
  expect turns.try_open(0) == 1
  expect turns.try_open(1) == 1
  turns.close(0)
  expect turns.try_open(0) is none
}

test "the mount stays where it is until a picture has been taken" {
  var turns = Turns(1, 0)
  expect not turns.try_start_move()
}

test "a run is over when the last camera retires" {
  var turns = Turns(2, 0)
  turns.retire()
  expect not turns.is_over()
  turns.retire()
  expect turns.is_over()
}

test "a camera gets its next turn only after a move, at a new pointing" {
  var turns = Turns(2, 0)
  for pointing in 1..=3 {
    expect turns.try_open(0) == pointing
    turns.close(0)
    expect turns.try_open(0) is none
    expect turns.try_start_move()
    expect turns.try_open(0) is none and not turns.try_start_move()
    turns.end_move()
  }
}

// A model whose jobs never started would keep its claims too.
test "in the model of the tasks, exposures overlap, and a move follows once they've ended" {
  var observatory = Observatory(2, 0)
  observatory.ask_to_expose(0)
  observatory.ask_to_expose(1)
  for job in [0, 1] { observatory.advance(job) }
  expect observatory.jobs.map(job => job.stage) == [:under_way, :under_way]

  for job in [1, 1, 0, 0] {
    observatory.ask_to_move()
    expect observatory.jobs.size == 2
    observatory.advance(job)
  }

  observatory.ask_to_move()
  for _ in 0..3 {
    observatory.ask_to_expose(0)
    expect observatory.jobs.size == 3
    observatory.advance(2)
  }

  observatory.ask_to_expose(0)
  observatory.advance(3)
  expect observatory.jobs[3] == Job { work: :picture(0, 2), stage: :under_way, moves_before: 1 }
}
