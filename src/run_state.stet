// What a run has found so far: the pictures that count, and the forecast.
import ./forecast { Forecast }
import ./record { Record, good_pictures }
import ./setup { Setup }
import ./tally { Picture, Tally, Verdict }
import ./twilight { Twilight }

pub type RunState {
  pub readonly setup: Setup,
  pub readonly twilight: Twilight,
  pub readonly tallies: List<List<Tally>>,  // By camera, and then by filter.
  pub readonly forecast: Forecast,
}
  // Each filter of each camera has a tally, with the range and the count that the setup asks for.
  claim @tallies.size == @setup.cameras.size
  claim every camera, tallies in @tallies { tallies.size == @setup.cameras[camera].filters.size }
  claim every camera, tallies in @tallies {
    every filter, tally in tallies {
      tally.allowed == @setup.brightness
        and tally.wanted == @setup.cameras[camera].filters[filter].pictures
    }
  }

  claim every method { identical(@setup, old @setup) and @twilight == old @twilight }

pub fn RunState.new(setup: Setup, earlier: Record, twilight: Twilight) -> RunState {
  claim identical(result.setup, setup) and result.twilight == twilight
  claim every tallies in result.tallies {
    every tally in tallies { tally.accepted.is_empty() and tally.rejected == 0 }
  }

  // A recorded picture counts for its own camera and filter if it's in range, up to the number
  // wanted.
  claim every index, camera in setup.cameras {
    every position, filter in camera.filters {
      result.tallies[index][position].from_record == min(
        good_pictures(earlier.pictures, camera.name, filter.name, setup.brightness),
        filter.pictures,
      )
    }
  }

  recorded = earlier.count_good(setup.brightness)
  RunState {
    setup,
    twilight,
    tallies: setup.cameras.map(
      camera => camera.filters.map(
        filter => Tally(
          setup.brightness,
          filter.pictures,
          recorded.get((camera.name, filter.name)) else 0,
        )
      )
    ),
    forecast: Forecast(setup.cameras, twilight),
  }
}

// Counts a picture, and learns from it whether or not it's accepted.
pub fn RunState.judge(edit self, camera: Size, filter: Size, picture: Picture) -> Verdict {
  require camera < @tallies.size, filter < @tallies[camera].size

  claim @has_judged(old self, camera, filter, picture, result)

  @forecast.observe(camera, filter, picture)
  @tallies[camera][filter].judge(picture)
}

// Whether the picture counted exactly if it's in the setup's range, and then for its own camera and
// filter, and no other tally has changed since `before`.
pub spec fn RunState.has_judged(
  self,
  before: RunState,
  camera: Size,
  filter: Size,
  picture: Picture,
  verdict: Verdict,
) -> Bool {
  is_in_range = @setup.brightness.min <= picture.brightness <= @setup.brightness.max
  (was, now) = (before.tallies[camera][filter], @tallies[camera][filter])
  (verdict is :accepted) == is_in_range
    and now.from_record == was.from_record
    and now.accepted == (if is_in_range { was.accepted + [picture] } else { was.accepted })
    and now.rejected == (if is_in_range { was.rejected } else { was.rejected + 1 })
    and every other_camera, tallies in @tallies {
      every other_filter, tally in tallies {
        if other_camera != camera or other_filter != filter {
          tally == before.tallies[other_camera][other_filter]
        }
      }
    }
}
