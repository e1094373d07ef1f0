// The record of the files that have been withdrawn and not yet deleted.
//
// It's saved before the index loses a file, so it may still have an entry for a file that's listed.
// The index then has the last word.
import json { Json }
import system { FileTime }
import ./index { File, Index }

pub const file_name = ".withdrawn.json"

// - `since`: none until the file is known to be out of the index on the disk, and while it's held.
// - `modified`: the file's time when it was last seen, to notice if another takes its name.
pub data Withdrawal { file: File, since: Moment?, modified: FileTime? }

pub data Ledger { entries: List<Withdrawal> }

pub Ledger is Json { is_saved = true }

pub fn Withdrawal.is_due(self, now: Moment, grace: Duration) -> Bool {
  @since is some(since) and now - since >= grace
}

// Whether someone has written the file since it was last seen, and may be about to list it. One
// that has gone, as after a crash while it was being deleted, doesn't count.
pub fn Withdrawal.is_replaced(self, modified: FileTime?) -> Bool {
  modified is not none and modified != @modified
}

pub spec fn Ledger.has(self, file: File) -> Bool {
  any entry in @entries { entry.file == file }
}

pub spec fn Ledger.names_differ(self) -> Bool {
  every i, one in @entries {
    every j, other in @entries { i == j or one.file.name != other.file.name }
  }
}

pub fn parse(source: [u8]) -> Ledger {
  claim if succeeds { result.names_differ() }

  ledger = json.decode_saved<Ledger>(source) catch e { fail index.Invalid.malformed(e) }
  index.check_names_differ(ledger.files())
  ledger
}

pub fn Ledger.encode(self) -> Text { json.pretty(json.encode(self)) + "\n" }

pub fn Ledger.files(self) -> List<File> { @entries.map(entry => entry.file) }

// The entries for the files that this index doesn't list.
pub fn Ledger.outside(self, listed: Index) -> Ledger {
  claim every entry in result.entries { @entries.has(entry) and not listed.lists(entry.file.name) }
  claim every entry in @entries { listed.lists(entry.file.name) or result.entries.has(entry) }
  claim if @names_differ() { result.names_differ() }

  names = listed.names()
  Ledger { entries: @entries.filter(entry => not names.has(entry.file.name)) }
}

pub fn Ledger.without(self, deleted: [File]) -> Ledger {
  claim every entry in result.entries { @entries.has(entry) and not deleted.has(entry.file) }
  claim every entry in @entries { deleted.has(entry.file) or result.entries.has(entry) }

  gone = Set.of(deleted)
  Ledger { entries: @entries.filter(entry => not gone.has(entry.file)) }
}

// Whether `dated` has a grace period to start.
pub fn Ledger.has_undated(self, held: Set<File>) -> Bool {
  @entries.any(entry => entry.since is none and not held.has(entry.file))
}

pub fn Ledger.dates_any(self, files: Set<File>) -> Bool {
  @entries.any(entry => entry.since is not none and files.has(entry.file))
}

// Starts the grace period of each file whose own hasn't started, unless it's held.
pub fn Ledger.dated(self, now: Moment, held: Set<File>) -> Ledger {
  claim every entry in @entries {
    if held.has(entry.file) {
      result.entries.has(entry)
    } else {
      result.entries.has(Withdrawal { ..entry, since: entry.since else now })
    }
  }

  entries = @entries.map(entry => {
    if held.has(entry.file) { return entry }
    Withdrawal { ..entry, since: entry.since else now }
  })

  Ledger { entries }
}
