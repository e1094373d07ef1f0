// What a run finds: the index, the ledger, and the state of each file that either names.
import io
import ./holdings
import ./index { File, Index, no_edition }
import ./inspection { Inspected }
import ./ledger { Ledger, Withdrawal }
import ./needs { has_route }
import ./routes { has_chain }
import ./tablets { Tablet }

pub type Survey {
  pub readonly index: Index,
  pub readonly ledger: Ledger,
  pub readonly inspected: List<Inspected>,
}
  // Every listed or waiting file was inspected, and no other.
  claim every file in @index.files {
    any found in @inspected { found.file == file }
  }
  claim every entry in @ledger.entries {
    @index.lists(entry.file.name) or any found in @inspected { found.file == entry.file }
  }

  claim every found in @inspected {
    @index.files.has(found.file) or (not @index.lists(found.file.name) and @ledger.has(found.file))
  }

  // Each was inspected once, so none can be both sound and damaged.
  claim inspection.names_differ(@inspected)
  claim @ledger.names_differ()

pub data UnknownName { name: Text }

pub UnknownName is Shown {
  fn text(self) -> LogLine {
    "{@name} is neither listed nor waiting, so nothing was changed"
  }
}

// The listed and waiting files, damaged or not.
pub spec fn Survey.all_files(self) -> [File] { @inspected.map(found => found.file) }

// The listed and waiting files that aren't damaged.
pub fn Survey.sound_files(self) -> List<File> {
  claim every file in result {
    any found in @inspected { found.file == file and found.damage is none }
  }

  claim every found in @inspected {
    if found.damage is none { result.has(found.file) }
  }

  claim index.names_differ(result)
  claim if @inspected.all(found => found.damage is none) { result == @all_files() }

  @inspected.filter(found => found.damage is none).map(found => found.file)
}

// The files that would be sound if a good copy of each were put in place.
pub fn Survey.repairable_files(self) -> List<File> {
  claim every file: File {
    result.has(file) == (@all_files().has(file) and (file.kind is :update or file.size > 0))
  }

  @inspected.map(found => found.file).filter(file => not file.is_empty_catalog())
}

pub spec fn Survey.may_hold(self, tablet: Tablet, edition: Int) -> Bool {
  holdings.may_hold(tablet, edition, @all_files(), @index.newest)
}

// From each edition that a tablet may hold, the cheapest route through `files` costs no more
// through `kept`.
pub spec fn Survey.keeps_cheapest(self, files: [File], kept: [File], tablets: [Tablet]) -> Bool {
  opaque

  every tablet in tablets {
    every edition: Int {
      every budget: i128 {
        if @may_hold(tablet, edition) and has_route(files, edition, @index.newest, budget) {
          has_route(kept, edition, @index.newest, budget)
        }
      }
    }
  }
}

pub spec fn Survey.knows(self, name: Str) -> Bool {
  @index.lists(name) or any entry in @ledger.entries { entry.file.name == name }
}

// Whether the index may have this file.
pub spec fn Survey.can_list(self, file: File) -> Bool {
  @sound_files().has(file) and file.to <= @index.newest
}

pub spec fn Survey.is_damaged(self, name: Str) -> Bool {
  any found in @inspected { found.file.name == name and found.damage is not none }
}

// What tablets could download before the run.
pub spec fn Survey.usable_files(self) -> [File] {
  @index.files.filter(file => not @is_damaged(file.name))
}

// Whether a full catalog leads to the newest edition, through sound files that are listed or
// waiting.
pub spec fn Survey.has_fresh_start(self) -> Bool {
  any budget: i128 { has_chain(@sound_files(), no_edition, @index.newest, budget) }
}

// Whether this entry's file is still out of the index, and nobody has written it since the last
// run.
pub spec fn Survey.is_undisturbed(self, entry: Withdrawal) -> Bool {
  not @index.lists(entry.file.name) and every found in @inspected {
    if found.file == entry.file { found.modified is none or found.modified == entry.modified }
  }
}

// Fails with the first of these that isn't the name of a listed or waiting file.
pub fn Survey.check_known(self, names: [Text]) {
  claim succeeds == every name in names { @knows(name) }

  if names.is_empty() { return }

  known = Set.of(@inspected.map(found => Text(found.file.name)))
  if names.first_where(name => not known.has(name)) is some(name) { fail UnknownName { name } }
}

// The listed files that are damaged, in the index's order.
pub fn Survey.listed_damage(self) -> List<Inspected> {
  names = @index.names()
  @inspected.filter(found => found.damage is not none and names.has(found.file.name))
}

// The bytes that these files were found to take up, whatever sizes the index gave them.
pub fn Survey.bytes_on_disk(self, files: [File]) -> i128 {
  names = Set.of(files.map(file => Text(file.name)))
  @inspected.sum(found => if names.has(found.file.name) { i128(found.size_on_disk) } else { 0 })
}

pub fn Survey.of(folder: io.Folder, listed: Index, withdrawn: Ledger) -> Survey {
  proved require index.names_differ(listed.files), withdrawn.names_differ()
  claim if succeeds { result.index == listed and result.ledger == withdrawn }

  inspected = inspection.inspect_all(folder, listed.files + withdrawn.outside(listed).files())
  Survey { index: listed, ledger: withdrawn, inspected }
}
