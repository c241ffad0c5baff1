import json
import system { FakeDisk, FileTime }
import ./samples { entry }

with Fs, Disk, FileInfo, FileControl = FakeDisk.new()

fn saved_filters() -> List<Text> {
  record.parse(io.read("night.json")).pictures.map(picture => picture.filter)
}

fn save_one(edit file: RecordFile, filter: Str) {
  file.add(entry("a", filter))
  file.save()
}

fn run_once(filter: Str) {
  var file = open("night.json")
  save_one(edit file, filter)
}

test "a missing record is created, and each run adds to it" {
  expect open("night.json").contents.record.pictures.is_empty() and saved_filters().is_empty()
  run_once("R")
  run_once("G")
  expect saved_filters() == ["R", "G"] and Fs.files.keys() == ["night.json"]
}

test "a record is in use until its run ends, even through a symbolic link, and however often it's saved" {
  file_details.make_symlink("night.json", "link")
  var file = open(each<Path>("night.json", "link"))
  for filter in ["R", "G"] {
    expect open("night.json") fails io.Error { reason: :busy, .. }
    expect open("link") fails io.Error { reason: :busy, .. }
    save_one(edit file, filter)
  }

  _ = open("another.json")
  _ = take file
  expect open("link").contents.record.pictures.size == 2 and saved_filters() == ["R", "G"]
}

test "a malformed record is left as it is" {
  damaged = each("", `{"pictures":[{"twil`)
  io.save("night.json", damaged)
  expect open("night.json") fails json.Error { .. }
  expect io.read_text("night.json") == damaged
}

test "a record that can't be read or written is left as it is" {
  run_once("R")
  before = io.read("night.json")
  match each(0..4) {
    0 => file_details.chmod("night.json", 0o444)
    1 => file_details.chmod("night.json", 0o200)
    2 => file_details.chmod(".", 0o555)
    else => Fs.free_bytes = 0
  }

  expect open("night.json") fails io.Error { .. }
  expect Fs.files["night.json"] == before
}

test "whichever step of a save fails, the run keeps the record, and its next save makes up for it" {
  var file = open("night.json")
  save_one(edit file, "R")
  Fs.failing_changes = [each(0..10)]
  save_one(edit file, "G") catch _ {}
  Fs.failing_changes = []
  expect saved_filters().first() == "R"
  expect open("night.json") fails io.Error { reason: :busy, .. }
  save_one(edit file, "B")
  expect saved_filters() == ["R", "G", "B"]
}

test "wherever the power fails, the earlier pictures are kept, and so is one that was saved" {
  run_once("R")
  Disk.power_loss_after = each(0..20)
  was_saved = {
    run_once("G")
    true
  } catch _ {
    false
  }

  Disk.restart(each(0..10))
  expect saved_filters() == ["R", "G"] or (saved_filters() == ["R"] and not was_saved)
}

test "a record that something else has replaced or edited isn't overwritten" {
  var file = open("night.json")
  theirs = json.encode(record.Record { pictures: [entry("a", "theirs")] })
  if each(true, false) {
    io.save("night.json", theirs)
  } else {
    io.open_to_write("night.json").write_at(0, theirs)
  }

  expect save_one(edit file, "R") fails io.Error { reason: :changed, .. }
  expect saved_filters() == ["theirs"]
}

fn set_time(time: FileTime) { file_details.set_times("night.json", time, time) }

test "saves go on after the record is touched" {
  var file = open("night.json")
  save_one(edit file, "R")
  set_time(FileTime.from_seconds(2_000_000_000))
  save_one(edit file, "G")
  expect saved_filters() == ["R", "G"]
}

// What another program may do to the record.
type Meddling =
  | touch(seconds: u8)
  | flip_bit(at: u8)  // Doing this twice restores the bytes.
  | rewrite
  | grow
  | shrink
  | replace_with_copy
  | remove

fn Meddling.apply(self) {
  bytes = io.read("night.json")
  file = io.open_to_write("night.json")
  match self {
    :touch(seconds) => set_time(FileTime.from_seconds(seconds))
    :flip_bit(at) => if bytes.get(at) is some(byte) { file.write_at(at, [byte ^ 1]) }
    :rewrite => file.write_at(0, bytes)
    :grow => file.add("\n")
    :shrink => file.resize(max(bytes.size - 1, 0))
    :replace_with_copy => io.save("night.json", bytes)
    :remove => io.remove("night.json")
  }
}

test "a save goes ahead exactly if it finds the same file, with the bytes that were last saved" (
  rounds: List<List<Meddling>>,
  restores_time: Bool,
) {
  var file = open("night.json")
  var saved = io.read("night.json"), is_same_file = true
  for earlier_rounds, meddlings in rounds {
    for meddling in meddlings {
      before = io.stat("night.json") else break
      meddling.apply()
      if meddling is :replace_with_copy | :remove { is_same_file = false }
      if restores_time and meddling is not :remove { set_time(before.modified) }
    }

    found = copy Fs.files.get("night.json")
    if is_same_file and found == saved {
      save_one(edit file, "R")
      expect saved_filters().size == earlier_rounds + 1
      saved = io.read("night.json")
    } else {
      expect save_one(edit file, "R") fails io.Error { reason: :changed, .. }
      expect Fs.files.get("night.json") == found
    }
  }
}

test "an edit that keeps the record's size and time isn't overwritten" {
  var file = open("night.json")
  save_one(edit file, "R")
  before = io.stat("night.json") else panic("the record was saved")
  io.open_to_write("night.json").write_at(0, io.read("night.json").replace(`"R"`, `"V"`))
  set_time(before.modified)
  expect save_one(edit file, "G") fails io.Error { reason: :changed, .. }
  expect saved_filters() == ["V"]
}

test "a save waits for a run that's still trying to create the record" {
  var file = open("night.json")
  for _ in 0..3 { Disk.draft.answer_next(:failed(:busy)) }
  save_one(edit file, "R")
  expect saved_filters() == ["R"]
}
