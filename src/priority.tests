fn chance(filter: Size, opens: Duration, closes: Duration) -> Chance {
  Chance {
    filter,
    light: Light { time: 0s, log_rate: 0.0, slope: -1.0 },
    window: Window { opens, closes },
  }
}

const chances = [chance(0, 10s, 90s), chance(1, 20s, 50s), chance(2, 30s, 50s), chance(3, 60s, 70s)]

fn chosen_at(now: Duration) -> Int? { most_urgent(chances, now)?.filter }

test chosen_at {
  9s  => none
  10s => 0
  20s => 1
  50s => 1
  51s => 0
  60s => 3
  90s => 0
  91s => none
}

expect most_urgent([], 0s) is none
expect next_to_open(chances, 20s)?.filter == 2
expect next_to_open(chances, 60s) is none
