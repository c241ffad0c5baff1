// Keeps a record's file for one run at a time, and replaces it whole or not at all.
//
// The lock is on the file itself, so it holds by whatever name the file is reached, and the program
// needs no access to any other. A run keeps a shared lock, and can only start by getting an
// exclusive one. That lets a save lock the new file before it has the name, and keep it locked
// while going from one handle to another.
import file_changes { PendingFile, SaveOptions }
import file_details
import io
import system
import unix { Metadata }
import ./record { Contents, Entry }

pub type RecordFile {
  path: Path,
  held: io.File,
  as_left: Metadata,  // The file's details when this run read it or last saved it.
  pub readonly contents: Contents,
}

// Creates the file if it's missing. Fails with `busy` or `changed` if another run has it.
pub fn open(named: Path) -> RecordFile {
  path = file_details.resolve_link(named)
  if not io.exists(path) {
    io.save_new(path, record.empty_file) catch io.Error { reason: :exists, .. } {}
  }

  held = io.open_to_write(path, create: false)
  lock(path, held.handle, :exclusive)
  lock(path, held.handle, :shared)
  as_left = file_details.metadata_of(held)
  contents = Contents(held.read_all())
  var file = RecordFile { path, held, as_left, contents }

  // Only a save shows that saves will work. This one writes the bytes that were there.
  file.save()
  file
}

fn lock(path: Path, handle: system.OpenFile, mode: system.Lock) {
  if Disk.lock(handle, 0, 1, mode) is :failed(reason) { fail io.error(path, reason) }
}

pub fn RecordFile.add(edit self, entry: Entry) { @contents.add(entry) }

pub fn RecordFile.save(edit self) {
  file_details.with_parent(copy @path, (folder, name) => {
    file_changes.with_uncommitted_file_in(
      folder,
      name,
      SaveOptions {},
      pending => @replace(pending),
    )
  })
}

fn RecordFile.replace(edit self, pending: PendingFile) {
  lock(@path, pending.file, :shared)
  write(@path, pending.file, @contents.bytes())

  // Whatever else has been put there may have pictures that this run doesn't know of.
  if not @is_as_left() { fail io.error(@path, :changed) }

  // The new name is synced last, so that this run keeps its lock even if that fails.
  pending.commit_unsynced()
  reopened = io.open_to_write(@path, create: false)
  lock(@path, reopened.handle, :shared)
  @as_left = file_details.metadata_of(reopened)
  @held = reopened
  pending.commit()
}

// Other tasks run while this waits for the disk.
fn write(path: Path, handle: system.OpenFile, bytes: [u8]) {
  claim if succeeds { last Disk.sync_yielding returned :done }

  handle.write_at_yielding(0, bytes) catch reason { fail io.error(path, reason) }
  match Disk.sync_yielding(handle, true) {
    :done => {}
    :failed(reason) => fail io.error(path, reason)
    :timed_out | :canceled | :malformed => fail io.error(path, :canceled)
  }
}

fn RecordFile.is_as_left(self) -> Bool {
  file_details.metadata(@path, follow: false) is some(found)
    and found.is_same_file(@as_left)
    and found.size == @as_left.size
    and found.modified == @as_left.modified
}
