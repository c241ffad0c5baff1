test "the mount waits for the last shutter, and the shutters wait for the mount" {
  var turns = Turns(3)
  expect turns.try_open(0) == 1
  expect turns.try_open(1) == 1
  turns.close(0)
  expect not turns.try_start_move()
  turns.close(1)
  expect turns.try_start_move()
  expect turns.try_open(2) is none
  turns.end_move()
  expect turns.try_open(2) == 2
}

test "a quick camera can't hold the mount by taking a second picture" {
  var turns = Turns(2)
  expect turns.try_open(0) == 1
  expect turns.try_open(1) == 1
  turns.close(0)
  expect turns.try_open(0) is none
}

test "the mount stays where it is until a picture has been taken" {
  var turns = Turns(1)
  expect not turns.try_start_move()
}

test "the evening is over when the last camera retires" {
  var turns = Turns(2)
  turns.retire()
  expect not turns.is_over()
  turns.retire()
  expect turns.is_over()
}

test "a camera gets its next turn only after a move, at a new pointing" {
  var turns = Turns(2)
  for pointing in 1..=3 {
    expect turns.try_open(0) == pointing
    turns.close(0)
    expect turns.try_open(0) is none
    expect turns.try_start_move()
    expect turns.try_open(0) is none and not turns.try_start_move()
    turns.end_move()
  }
}
