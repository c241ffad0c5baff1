// Saves the accepted pictures from a task of its own, so that no camera waits for the disk.
import io
import queue
import ./record { Entry }
import ./record_file { RecordFile }
import ./setup { Setup }
import ./tally { Picture }
import ./twilight { Twilight }

pub port Archive {
  keep(camera: Size, filter: Size, picture: Picture)
}

pub data NoArchive {}

pub NoArchive is Archive {
  fn keep(self, _camera: Size, _filter: Size, _picture: Picture) {}
}

default Archive = NoArchive {}

pub shared port Unsaved = queue.Queue<Entry> { handle }

fn unsaved(take request: queue.Request<Entry>) -> queue.Response<Entry> { Unsaved.handle(request) }

pub fn nothing_unsaved() -> queue.Queue<Entry> { queue.Queue<Entry>.new(Size.max_items()) }

// Queues each picture for the task that saves them.
pub data Clerk { setup: Setup, twilight: Twilight }

pub Clerk is Archive {
  fn keep(self, camera: Size, filter: Size, picture: Picture) {
    entry = Entry {
      twilight: @twilight,
      camera: @setup.cameras[camera].name,
      filter: @setup.cameras[camera].filters[filter].name,
      start: picture.start,
      exposure: picture.exposure,
      brightness: picture.brightness,
      pointing: picture.pointing,
    }

    if not queue.try_put(unsaved, entry) { panic("the queue has room until the run ends") }
  }
}

pub fn end_pictures() { queue.close(unsaved) }

// Saves the pictures until they end, and returns why a save failed, if one did. Those that arrive
// during a save share the next. After a signal, this goes on for up to 5 seconds.
pub fn keep_saving(edit file: RecordFile) -> io.Error? {
  as_cleanup(() => {
    var failure: io.Error? = none
    while queue.pop_many(unsaved, Size.max_items()) is :ok(entries) {
      for entry in entries { file.add(entry) }
      file.save() catch e { failure = e }
    }

    if failure is not none {
      file.save() catch e { failure = e }
    }

    failure
  })
}
