import ./samples { camera, setup_of }
import ./setup { Counts, Setup }
import ./simulator { sky_light }
import ./tally { Picture }

fn Evening.see(edit self, index: Size, start: Duration, brightness: Counts) {
  _ = @record(index, 0, Picture { start, exposure: 1s, pointing: 1, brightness })
}

// An evening on which each camera watched the sky fade through its first filter.
fn watched(setup: Setup) -> Evening {
  var evening = Evening(setup)
  for start in [5m, 8m, 11m, 14m] {
    for index, each in setup.cameras {
      if evening.tallies[index][0].missing() == 0 { continue }
      counts = each.filters[0].sensitivity * sky_light(setup.simulation, start, 1s)
      evening.see(index, start, counts.to_int_clamped(0, 65_535))
    }
  }

  evening
}

test "dawn begins with the most sensitive filter, and its pictures would be in range" {
  setup = setup_of([camera("a", [1.0, 4.0, 0.5]), camera("b", [0.7, 2.0])])
  planned = plan(watched(setup))
  starts = planned[0].map(remainder => remainder.shots[0].start)
  expect starts[1] < starts[0] < starts[2] < 0s
  for index, remainders in planned {
    for filter, remainder in remainders {
      expect remainder.shots.size == 3
      sensitivity = setup.cameras[index].filters[filter].sensitivity
      for shot in remainder.shots {
        expect 20_000.0
          <= sensitivity * sky_light(setup.simulation, -shot.end(), shot.exposure)
          <= 40_000.0
      }
    }
  }
}

test "pictures that don't fit before the sky is too bright are left unscheduled" {
  remainder = plan(watched(setup_of([camera("a", [1.0], 1000)])))[0][0]
  expect remainder.has_forecast and 0 < remainder.unscheduled() < 1000
  expect remainder.shots.first()?.exposure == 20s and remainder.shots.last()?.exposure == 1s
}

test "no time is made up from black or saturated pictures" {
  var evening = Evening(setup_of([camera("a", [1.0, 2.0]), camera("b", [1.0])]))
  evening.see(0, 0s, each(0, 65_535))
  for remainders in plan(evening) {
    expect remainders.all(remainder => not remainder.has_forecast and remainder.unscheduled() == 3)
  }
}

test "no time is made up for a filter that saturated when its estimate said it wouldn't" {
  var evening = Evening(setup_of([camera("a", [1.0, 1.1])]))
  evening.see(0, 0s, 25_000)
  _ = evening.record(0, 1, Picture { start: 10s, exposure: 1s, pointing: 2, brightness: 65_535 })
  remainders = plan(evening)[0]
  expect remainders.map(remainder => remainder.has_forecast) == [true, false]
  expect remainders.map(remainder => remainder.unscheduled()) == [0, 3]
}

test "any plan accounts for the missing pictures, and the devices could follow it" (
  sample: samples.SetupSample,
) {
  setup = sample.setup()
  evening = watched(setup)
  var timetable = List<(Int, Int, Shot)>()
  for index, remainders in plan(evening) {
    for filter, remainder in remainders {
      expect evening.tallies[index][filter].accepted.size
          + remainder.shots.size
          + remainder.unscheduled()
        == setup.cameras[index].filters[filter].pictures
      for shot in remainder.shots { timetable.push((index, filter, shot)) }
    }
  }

  timetable.sort_by(((_, _, shot)) => shot.start)
  for position, (index, filter, shot) in timetable {
    used = setup.cameras[index]
    expect used.exposure.min <= shot.exposure <= used.exposure.max
    for (earlier_index, earlier_filter, earlier) in timetable[..position] {
      gap = shot.start - earlier.end()
      expect shot.start == earlier.start or gap >= setup.mount_move
      if index == earlier_index {
        expect gap >= used.readout and (filter == earlier_filter or gap >= used.filter_change)
      }
    }
  }
}
