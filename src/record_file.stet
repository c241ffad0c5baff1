// Keeps a record's file for one run at a time, and replaces it whole or not at all.
//
// The lock is on the file itself, so it holds through a symbolic link, and the program needs no
// access to any other. A second hard link keeps the old file after a save, and so isn't locked.
//
// A run keeps a shared lock, and can only start by getting an exclusive one. That lets a save lock
// the new file before it has the name, and keep it locked while going from one handle to another.
import cores
import file_changes { PendingFile, SaveOptions }
import file_details
import io
import system
import tasks
import ./record { Contents, Entry }

// A record that's touched without pause still has to be saved.
const max_comparisons = 3

// The locked file, and the bytes that this run last read from it or saved in it.
type Hold { file: io.File, bytes: List<u8> }

pub type RecordFile { path: Path, hold: Hold, pub readonly contents: Contents }
  claim every method { @contents.original == (old @contents).original }

// Creates the file if it's missing. Fails with `busy` or `changed` if another run has it.
pub fn open(named: Path) -> RecordFile {
  // The file is read under the lock, and what's saved later goes by just what was read.
  claim before io.File.read_all {
    any lock(_, _, mode) returned _ { mode is :exclusive }
  }

  claim if succeeds {
    last io.File.read_all returned read and result.contents.original == read
  }

  path = file_details.resolve_link(named)
  if not io.exists(path) {
    io.save_new(path, record.empty_file) catch io.Error { reason: :exists, .. } {}
  }

  file = io.open_to_write(path, create: false)
  lock(path, file.handle, :exclusive)
  lock(path, file.handle, :shared)
  if file_details.metadata_of(file).kind is not :file { fail io.error(path, :not_file) }
  bytes = file.read_all()
  contents = Contents(bytes)
  var opened = RecordFile { path, hold: Hold { file, bytes }, contents }

  // Only a save shows that saves will work. This one writes the bytes that were there.
  opened.save()
  opened
}

fn lock(path: Path, handle: system.OpenFile, mode: system.Lock) {
  if Disk.lock(handle, 0, 1, mode) is :failed(reason) { fail io.error(path, reason) }
}

pub fn RecordFile.add(edit self, entry: Entry) { @contents.add(entry) }

// Other tasks run while this waits for the disk, even if that has stopped answering.
pub fn RecordFile.save(edit self) {
  claim before replace_file(_, _, saved) {
    last Contents.bytes(from) returned made
      and saved == made
      and from.original == (old @contents).original
  }

  (path, bytes) = (copy @path, @contents.bytes())
  {
    file = cores.without_blocking(() => replace_file(path, @hold, bytes))
    @hold = Hold { file, bytes }

    // This comes last, so that the run has its hold on the new file even if it fails.
    cores.without_blocking(() => io.sync_parent(path))
  } catch cores.Interrupted(_) {
    fail io.error(path, :canceled)
  }
}

fn replace_file(path: Path, held: Hold, bytes: [u8]) -> io.File {
  // The new file only takes the name once it's whole and on the disk, and the old one is as it was.
  claim before PendingFile.commit_unsynced {
    last write(_, _, written) returned _ and written == bytes and last is_unchanged returned true
  }

  with_new_file(path, pending => {
    lock(path, pending.file, :shared)
    write(path, pending.file, bytes)

    // Whatever else has been put there may have pictures that this run doesn't know of.
    if not is_unchanged(path, held) { fail io.error(path, :changed) }

    pending.commit_unsynced()
    file = io.open_to_write(path, create: false)
    lock(path, file.handle, :shared)
    file
  })
}

// A run that started at the same time may still be trying to create the record. Until it finds that
// there is one, a save can't begin, so this waits.
fn with_new_file(path: Path, fill: fn(PendingFile) -> io.File fails io.Error) -> io.File {
  var has_begun = false
  loop {
    return file_details.with_parent(path, (folder, name) => {
      file_changes.with_uncommitted_file_in(folder, name, SaveOptions {}, pending => {
        has_begun = true
        fill(pending)
      })
    }) catch e {
      if has_begun or e.reason is not :busy or tasks.sleep(10ms) is not :woke { fail e }
      continue
    }
  }
}

fn write(path: Path, handle: system.OpenFile, bytes: [u8]) {
  claim if succeeds { last system.OpenFile.sync returned _ }
  claim before system.OpenFile.sync {
    last system.OpenFile.write_at(_, 0, written) returned _ and written == bytes
  }

  {
    handle.write_at(0, bytes)
    handle.sync()
  } catch reason {
    fail io.error(path, reason)
  }
}

// Whether the path still names the held file, and that has just the held bytes. Timestamps don't
// decide it. But if they move meanwhile, a part that was already compared may have been edited.
fn is_unchanged(path: Path, held: Hold) -> Bool {
  claim if succeeds and result {
    last io.File.read_exact(_, 0, _) returned some(found) and found == held.bytes
  }

  var comparisons = 0
  loop {
    before = file_details.metadata_of(held.file)
    if held.file.read_exact(0, held.bytes.size) != held.bytes { return false }
    after = file_details.metadata(path, follow: false) else return false
    if not after.is_same_file(before) or after.size != held.bytes.size { return false }
    comparisons += 1
    if after.changed == before.changed or comparisons == max_comparisons { return true }
  }
}
