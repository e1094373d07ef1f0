// Notices when a publisher that skips the lock changes the index under a run.
import file_details
import io
import system { FileTime }
import unix { Metadata }
import ./index

// The index that the run expects to find: the one that it read, until it has saved its own.
// - `details`: those of the file that it read. Of one that it saved, only the bytes are known.
// - `compared_at`: the file's change time when its bytes were last compared.
pub type IndexWatch {
  pub readonly bytes: List<u8>,
  pub readonly details: Metadata?,
  compared_at: FileTime? = none,
}

pub spec fn IndexWatch.expects_same_as(self, other: IndexWatch) -> Bool {
  @bytes == other.bytes and @details == other.details
}

pub fn IndexWatch.read(files: io.Folder) -> IndexWatch {
  details = file_details.metadata_in(files, index.file_name)
    else fail files.error(index.file_name, :missing)
  IndexWatch { bytes: files.read(index.file_name), details }
}

pub fn IndexWatch.of_saved(take bytes: List<u8>) -> IndexWatch {
  IndexWatch { bytes, details: none }
}

// Fails if the index has been rewritten or replaced, or the whole folder has.
//
// Between deletions, reading it every time would take minutes, so it's only read if its change time
// has moved. That moves with any write, even if the writer puts the modification time back. It also
// moves with a chmod or a new hard link, so then the bytes decide.
pub fn IndexWatch.check(edit self, path: Path, files: io.Folder, is_between_deletions: Bool) {
  claim never uses files except [files.read]
  claim @expects_same_as(old self)
  claim if succeeds { leads_to returned true }
  claim if succeeds and @details is some(was) {
    any file_details.metadata_in(_, name) returned some(found) {
      name == index.file_name
        and found.is_same_file(was)
        and (found.size, found.modified) == (was.size, was.modified)
        and found.changed == @compared_at
    }
  }

  claim if succeeds {
    (is_between_deletions and @compared_at is not none and @compared_at == old @compared_at)
      or any io.Folder.read(_, name, _) returned bytes {
        name == index.file_name and bytes == @bytes
      }
  }

  if not leads_to(path, files) { fail files.error(index.file_name, :changed) }

  var changed_at: FileTime? = none
  if @details is some(was) {
    found = file_details.metadata_in(files, index.file_name)
      else fail files.error(index.file_name, :changed)
    if not found.is_same_file(was) or (found.size, found.modified) != (was.size, was.modified) {
      fail files.error(index.file_name, :changed)
    }

    if is_between_deletions and found.changed == @compared_at { return }
    changed_at = found.changed
  }

  if files.read(index.file_name) != @bytes { fail files.error(index.file_name, :changed) }
  @compared_at = changed_at
}

pub fn leads_to(path: Path, files: io.Folder) -> Bool {
  io.stat(path) is some(named) and files.stat() is some(opened) and named.is_same_file(opened)
}
