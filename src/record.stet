// The accepted pictures of earlier runs.
import json { Json }
import time
import ./setup { BrightnessRange }
import ./twilight { Twilight }

// This leaves a run room to count on from the record's highest.
const max_pointing = 1_000_000_000_000_000_000

pub data Entry is Json {
  twilight: Twilight,
  camera: Text,
  filter: Text,
  start: time.Seconds,
  exposure: time.Seconds,
  brightness: Int,
  pointing: Int,
}

pub data Record { pictures: Entries }
pub Record is Json { is_saved = true }

pub type Entries = List<Entry>
  where it.all(entry => entry.pointing <= max_pointing), "has a pointing over 10^18"

pub const no_record = Record { pictures: [] }

pub fn parse(source: [u8]) -> Record { json.decode_saved<Record>(source) }

// Pictures that don't count have used their pointings too.
pub fn Record.highest_pointing(self) -> Int {
  claim every entry in @pictures { entry.pointing <= result }
  claim if @pictures.is_empty() {
    result == 0
  } else {
    any entry in @pictures { entry.pointing == result }
  }

  @pictures.max_by(entry => entry.pointing)?.pointing else 0
}

pub spec fn good_pictures(
  pictures: [Entry],
  camera: Str,
  filter: Str,
  allowed: BrightnessRange,
) -> Int {
  pictures.count(
    entry => entry.camera == camera
      and entry.filter == filter
      and allowed.min <= entry.brightness <= allowed.max
  )
}

// Counts the pictures that are within the range, by the names of their camera and filter.
pub fn Record.count_good(self, allowed: BrightnessRange) -> Map<(Text, Text), Size> {
  claim every camera: Text, filter: Text {
    (result.get((camera, filter)) else 0) == good_pictures(@pictures, camera, filter, allowed)
  }

  var counts = Map<(Text, Text), Size>()
  for at, entry in @pictures {
    invariant every camera: Text, filter: Text {
      (counts.get((camera, filter)) else 0)
        == good_pictures(@pictures[..at], camera, filter, allowed)
    }

    if allowed.min <= entry.brightness <= allowed.max {
      counts.get_or_insert((entry.camera, entry.filter), 0) += 1
    }
  }

  counts
}

pub const empty_file = "\{\"pictures\":[\n]}\n"

// What a record's file should hold. New pictures go into the bytes that were read, so the old ones
// keep every digit, and needn't be encoded again at each save.
pub type Contents {
  pub readonly original: List<u8>,
  pub readonly record: Record,         // What the original holds.
  end: Size,                           // Where its last picture ends.
  added: List<(Duration, Text)> = [],  // Each new picture's start and its JSON, oldest first.
}
  claim @end <= @original.size
  claim every method { @original == old @original and @end == old @end }

pub fn Contents.new(source: [u8]) -> Contents {
  claim if succeeds {
    result.original == source and last parse(source) returned parsed and parsed == result.record
  }

  record = parse(source)
  bracket = source.find_last(']') else panic("a record's only field is a list")
  Contents { original: source, record, end: source[..bracket].trim_end().size }
}

// A picture with a long exposure or readout may be accepted after one that was taken later.
pub fn Contents.add(edit self, entry: Entry) {
  at = @added.partition_point(((start, _)) => start <= entry.start)
  @added.insert(at, (entry.start, json.encode(entry)))
}

pub fn Contents.bytes(self) -> List<u8> {
  // Every byte that was read is kept, and all that's new is in one place.
  claim result.size >= @original.size
    and result[..@end] == @original[..@end]
    and result[result.size - (@original.size - @end)..] == @original[@end..]

  var bytes = copy @original[..@end]
  for index, (_, encoded) in @added {
    bytes.extend(if index == 0 and @record.pictures.is_empty() { "\n" } else { ",\n" })
    bytes.extend(encoded)
  }

  bytes.extend(@original[@end..])
  bytes
}
