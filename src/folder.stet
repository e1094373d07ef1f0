// The server's folder, locked for the length of a run.
import error
import file_changes { Snapshot }
import io
import ./index { File, Index }
import ./ledger { Ledger, Withdrawal }
import ./survey { Survey }

// `index_seen` is the index as it was when the lock was taken.
pub type Folder { path: Path, files: io.Folder, lock: io.Lock, index_seen: List<u8> }

// Waits for the publisher, or another run, to let go of the folder. Dry runs can share it.
pub fn Folder.open(path: Path, is_dry_run: Bool) -> Folder {
  files = if is_dry_run { io.Folder.open_to_read(path) } else { io.Folder.open_to_edit(path) }
  lock = files.lock(shared: is_dry_run)
  index_seen = files.read(index.file_name)
  Folder { path, files, lock, index_seen }
}

pub fn Folder.survey(self) -> Survey {
  listed = index.parse(@index_seen) catch cause { fail @invalid(index.file_name, cause) }
  Survey.of(@files, listed, @read_ledger())
}

fn Folder.read_ledger(self) -> Ledger {
  source = @files.read(ledger.file_name) catch io.Error { reason: :missing, .. } {
    return Ledger { entries: [] }
  }

  ledger.parse(source) catch cause { fail @invalid(ledger.file_name, cause) }
}

fn Folder.invalid(self, name: Str, cause: index.Invalid) -> error.Error {
  error.other("{@files.name_of(name)}: {cause}")
}

pub fn Folder.sync_contents(self, synced: [File]) {
  @files.sync_all(synced.map(file => Text(file.name)))
}

pub fn Folder.save_ledger(self, saved: Ledger) { @files.save(ledger.file_name, saved.encode()) }

// Fails if a publisher that ignores the lock has changed the index, rather than lose its change.
pub fn Folder.save_index(self, saved: Index) {
  Snapshot { bytes: @index_seen }.replace_if_unchanged("{@path}/{index.file_name}", saved.encode())
}

// Makes sure that the index is still the one that was read, and that a power cut can't bring back
// an older one.
pub fn Folder.confirm_index(self) {
  @files.sync(index.file_name)
  @sync_names()
  if @files.read(index.file_name) != @index_seen { fail @files.error(index.file_name, :changed) }
}

// The deletion isn't durable until `sync_names`.
pub fn Folder.delete(self, entry: Withdrawal) {
  claim before io.Folder.remove(_, name, _) { name == entry.file.name }

  if entry.is_replaced(@files.stat(entry.file.name)?.modified) {
    fail @files.error(entry.file.name, :changed)
  }

  @files.remove(entry.file.name, durable: false)
}

pub fn Folder.sync_names(self) { @files.sync() }
