// The server's folder, locked for the length of a run.
import error
import file_changes { PendingFile, SaveOptions }
import io
import system { OpenFile }
import ./index { File, Index }
import ./ledger { Ledger, Withdrawal }
import ./survey { Survey }
import ./watch { IndexWatch, leads_to }

const quiet_wait = 10s  // how long a run waits for the lock before it says so

pub type Folder { path: Path, files: io.Folder, lock: io.Lock, pub readonly watch: IndexWatch }

// Waits for the publisher, or another run, to let go of the folder. Dry runs can share it.
pub fn Folder.open(path: Path, is_dry_run: Bool) -> Folder {
  claim never uses files except [files.read, io.Folder.open_to_edit, io.Folder.lock]
  claim if is_dry_run { io.Folder.open_to_edit never called }

  // A wait with no end would have the library advise ending whoever has the lock.
  claim before io.Folder.lock(_, wait, _) { wait <= 1m }
  claim before io.Folder.read(_, _, _) {
    io.Folder.lock(shared: is_dry_run) returned _ and last leads_to(path) returned true
  }

  claim if succeeds {
    any io.Folder.read(_, name, _) returned bytes {
      name == index.file_name and bytes == result.watch.bytes and result.watch.details is not none
    }
  }

  var notice_at: MonotonicTime? = Clock.monotonic() + quiet_wait
  loop {
    files = if is_dry_run { io.Folder.open_to_read(path) } else { io.Folder.open_to_edit(path) }
    lock = wait_for_lock(path, files, is_dry_run, edit notice_at)

    // Whoever had the lock may have put a new folder in this one's place.
    if leads_to(path, files) {
      watch = IndexWatch.read(files)
      return Folder { path, files, lock, watch }
    }
  }
}

// Waits for as long as it takes. If that's past `notice_at`, it says so, and sets that to none.
fn wait_for_lock(
  path: Path,
  files: io.Folder,
  is_shared: Bool,
  edit notice_at: MonotonicTime?,
) -> io.Lock {
  loop {
    wait = if notice_at is some(at) { (at - Clock.monotonic()).clamp(0s, quiet_wait) } else { 1m }
    return files.lock(wait, shared: is_shared) catch io.Error { reason: :busy, .. } {
      if notice_at.take() is not none {
        Log.line("prune-updates: waiting for the lock on {system.unquoted_line(path.display())}")
      }

      continue
    }
  }
}

pub fn Folder.survey(self) -> Survey {
  claim if succeeds {
    any index.parse(source) returned listed { source == @watch.bytes and listed == result.index }
      and any Folder.read_ledger returned withdrawn { withdrawn == result.ledger }
  }

  listed = index.parse(@watch.bytes) catch cause { fail @invalid(index.file_name, cause) }
  Survey.of(@files, listed, @read_ledger())
}

fn Folder.read_ledger(self) -> Ledger {
  claim if succeeds {
    (io.Folder.read(_, ledger.file_name) failed io.Error { reason: :missing, .. }
        and result.entries.is_empty())
      or any io.Folder.read(_, name, _) returned source {
        name == ledger.file_name and ledger.parse(source) returned result
      }
  }

  source = @files.read(ledger.file_name) catch io.Error { reason: :missing, .. } {
    return Ledger { entries: [] }
  }

  ledger.parse(source) catch cause { fail @invalid(ledger.file_name, cause) }
}

fn Folder.invalid(self, name: Str, cause: index.Invalid) -> error.Error {
  error.other("{@files.name_of(name)}: {cause}")
}

pub fn Folder.sync_contents(self, synced: [File]) {
  claim never uses files except [io.Folder.sync_all]
  claim if succeeds {
    any io.Folder.sync_all(_, names) returned _ {
      every file in synced { names.has(file.name) }
    }
  }

  @files.sync_all(synced.map(file => Text(file.name)))
}

pub fn Folder.save_ledger(self, saved: Ledger) {
  claim never uses files except [io.Folder.save]
  claim before io.Folder.save(_, name, bytes, _, durable) {
    name == ledger.file_name and bytes == saved.encode().bytes and durable
  }

  claim if succeeds { io.Folder.save returned _ }

  @files.save(ledger.file_name, saved.encode())
}

// Fails if a publisher that ignores the lock has changed the index, rather than lose its change.
pub fn Folder.save_index(edit self, saved: Index) {
  claim never uses files except [
    files.read,
    file_changes.with_uncommitted_file_in,
    OpenFile.write_at,
    OpenFile.sync,
    PendingFile.commit,
  ]

  claim before file_changes.with_uncommitted_file_in(_, name, _, _) { name == index.file_name }
  claim before OpenFile.write_at(_, at, bytes) { at == 0 and bytes == saved.encode().bytes }
  claim before PendingFile.commit(_) {
    OpenFile.write_at returned _ and IndexWatch.check(is_between_deletions: false) returned _
  }

  claim if succeeds {
    PendingFile.commit returned _ and @watch.bytes == saved.encode().bytes
  }

  bytes = saved.encode().into_bytes()
  file_changes.with_uncommitted_file_in(@files, index.file_name, SaveOptions {}, draft => {
    // The slow part comes first, so that little can happen between the check and the rename.
    {
      OpenFile.write_at(draft.file, 0, bytes)
      OpenFile.sync(draft.file)
    } catch reason {
      fail @files.error(index.file_name, reason)
    }

    @watch.check(@path, @files, is_between_deletions: false)
    draft.commit()
  })

  @watch = IndexWatch.of_saved(bytes)
}

// Makes sure that the index is still the one that was read, and that a power cut can't bring back
// an older one.
pub fn Folder.confirm_index(edit self) {
  claim never uses files except [files.read, io.Folder.sync]
  claim if succeeds {
    io.Folder.sync(_, index.file_name) returned _
      and io.Folder.sync(_, "") returned _
      and IndexWatch.check(is_between_deletions: false) returned _
  }

  @files.sync(index.file_name)
  @sync_names()
  @check_index()
}

// Fails unless the index is still the one that this run read, or has saved since.
pub fn Folder.check_index(edit self, is_between_deletions: Bool = false) {
  claim if succeeds { IndexWatch.check returned _ }

  @watch.check(@path, @files, is_between_deletions)
}

// The deletion isn't durable until `sync_names`.
pub fn Folder.delete(self, entry: Withdrawal) {
  claim never uses files except [files.read, io.Folder.remove]
  claim before io.Folder.remove(_, name, _) { name == entry.file.name }
  claim if succeeds { io.Folder.remove returned _ }

  // Nobody has written the file since it was inspected.
  claim before io.Folder.remove(_, name, _) {
    any io.Folder.stat(_, seen) returned stat {
      seen == name and (stat is none or stat?.modified == entry.modified)
    }
  }

  if entry.is_replaced(@files.stat(entry.file.name)?.modified) {
    fail @files.error(entry.file.name, :changed)
  }

  @files.remove(entry.file.name, durable: false)
}

pub fn Folder.sync_names(self) {
  claim never uses files except [io.Folder.sync]
  claim if succeeds { io.Folder.sync(_, "") returned _ }

  @files.sync()
}
