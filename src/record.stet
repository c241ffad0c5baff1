// The accepted pictures of earlier runs.
import json { Json }
import time
import ./setup { BrightnessRange }
import ./twilight { Twilight }

// This leaves a run room to count on from the record's highest.
const max_pointing = 1_000_000_000_000_000_000

pub data Entry is Json {
  twilight: Twilight,
  camera: Text,
  filter: Text,
  start: time.Seconds,
  exposure: time.Seconds,
  brightness: Int,
  pointing: Int,
}

pub data Record { pictures: Entries }
pub Record is Json { is_saved = true }

pub type Entries = List<Entry>
  where it.all(entry => entry.pointing <= max_pointing), "has a pointing over 10^18"

pub const no_record = Record { pictures: [] }

pub fn parse(source: [u8]) -> Record { json.decode_saved<Record>(source) }

// Pictures that don't count have used their pointings too.
pub fn Record.highest_pointing(self) -> Int {
  claim every entry in @pictures { entry.pointing <= result }
  claim if @pictures.is_empty() {
    result == 0
  } else {
    any entry in @pictures { entry.pointing == result }
  }

  @pictures.max_by(entry => entry.pointing)?.pointing else 0
}

pub spec fn Record.good_pictures(self, camera: Str, filter: Str, allowed: BrightnessRange) -> Int {
  @pictures.count(
    entry => entry.camera == camera
      and entry.filter == filter
      and allowed.min <= entry.brightness <= allowed.max
  )
}

// Counts the pictures that are within the range, by the names of their camera and filter.
pub fn Record.count_good(self, allowed: BrightnessRange) -> Map<(Text, Text), Size> {
  claim every camera: Text, filter: Text {
    (result.get((camera, filter)) else 0) == @good_pictures(camera, filter, allowed)
  }

  var counts = Map<(Text, Text), Size>()
  for entry in @pictures {
    if allowed.min <= entry.brightness <= allowed.max {
      counts.get_or_insert((entry.camera, entry.filter), 0) += 1
    }
  }

  counts
}
