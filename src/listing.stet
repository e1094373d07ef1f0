// Chooses the files that the new index lists.
import ./holdings { Holding }
import ./index { File, Index, no_edition }
import ./needs
import ./routes { has_chain }
import ./survey { Survey }
import ./tablets { Tablet }

// `has_fresh_start` says whether a full catalog leads to the newest edition.
pub data Listing { index: Index, has_fresh_start: Bool }

// Whether these files are whole chains, with at most one from each edition. Without a fresh start,
// there may also be files that are listed anyway.
pub spec fn are_whole_routes(files: [File], survey: Survey) -> Bool {
  opaque

  (if survey.has_fresh_start() { routes.are_single_chains(files, survey.index.newest) })
    and every file in files {
      file.to == survey.index.newest
        or files.any(next => next.start() == file.to)
        or survey.index.lists(file.name)
    }
}

// Whether only a tablet at this update's first edition could be the reason that `files` has it.
pub spec fn begins_chain(file: File, files: [File], survey: Survey) -> Bool {
  file.start() != no_edition
    and not files.any(earlier => earlier.to == file.start())
    and (survey.has_fresh_start() or not survey.index.lists(file.name))
}

// Whether `kept` has the files of `anyway`, the named files that can be listed, and no others.
pub spec fn adds_just_named(
  survey: Survey,
  anyway: [File],
  named: Set<Text>,
  kept: [File],
) -> Bool {
  opaque

  every file: File {
    kept.has(file) == (anyway.has(file) or (named.has(file.name) and survey.can_list(file)))
  }
}

// The index that new tablets and these holdings call for, if no file is named.
pub fn choose(survey: Survey, possible: [Holding]) -> Listing {
  spec sound = survey.sound_files()
  claim result.index.newest == survey.index.newest and index.names_differ(result.index.files)
  claim every file in result.index.files { sound.has(file) }

  // It has the cheapest routes.
  claim needs.keeps_cheapest(sound, result.index.files, survey.index.newest, possible)
  claim every budget: i128 {
    if has_chain(sound, no_edition, survey.index.newest, budget) {
      has_chain(result.index.files, no_edition, survey.index.newest, budget)
    }
  }

  // It has nothing else, unless there's no fresh start.
  claim are_whole_routes(result.index.files, survey)
  claim every file in result.index.files {
    if begins_chain(file, result.index.files, survey) {
      any one in possible { one.edition == file.start() }
    }
  }

  claim result.has_fresh_start == survey.has_fresh_start()
  claim result.has_fresh_start
    or every file in survey.usable_files() { result.index.files.has(file) }

  newest = survey.index.newest
  needed = needs.needed(survey.sound_files(), newest, possible)
  has_fresh_start = needed.any(file => file.start() == no_edition)
  prove has_fresh_start == survey.has_fresh_start()
  if has_fresh_start {
    return Listing { index: Index { newest, files: needed }, has_fresh_start }
  }

  files = with_listed(survey, needed)
  proof needs.more_files_keep_cheapest(sound, needed, files, newest, possible)

  Listing { index: Index { newest, files }, has_fresh_start }
}

// Adds every sound file that's listed. Without a fresh start, a file may only look unneeded because
// an update after it is missing.
fn with_listed(survey: Survey, needed: [File]) -> List<File> {
  proved require every file in needed { survey.sound_files().has(file) }

  claim index.names_differ(result)
  claim every file in needed { result.has(file) }
  claim every file in survey.usable_files() { result.has(file) }
  claim every file in result {
    survey.sound_files().has(file) and (needed.has(file) or survey.index.lists(file.name))
  }

  sound = survey.sound_files()
  prove every file in survey.usable_files() { sound.has(file) }

  (on_route, old_names) = (Set.of(needed), survey.index.names())
  files = sound.filter(file => on_route.has(file) or old_names.has(file.name))
  prove every file in sound {
    if survey.index.lists(file.name) { files.has(file) }
  }

  files
}

// Adds the named files that can be listed. No route may have a damaged file, and the next run would
// refuse an index with a file that leads past the newest edition.
pub fn with_named(survey: Survey, for_tablets: Index, named: Set<Text>) -> Index {
  proved require for_tablets.newest == survey.index.newest and index.names_differ(for_tablets.files)
  proved require every file in for_tablets.files { survey.sound_files().has(file) }

  claim result.newest == survey.index.newest and index.names_differ(result.files)
  claim if named.is_empty() { result == for_tablets }
  claim adds_just_named(survey, for_tablets.files, named, result.files)
  claim every file in for_tablets.files { result.files.has(file) }
  claim every file in result.files { survey.sound_files().has(file) }

  if named.is_empty() { return for_tablets }

  (newest, anyway) = (survey.index.newest, Set.of(for_tablets.files))
  files = survey.sound_files()
    .filter(file => anyway.has(file) or (named.has(file.name) and file.to <= newest))
  Index { newest, files }
}

// The files that wouldn't be listed if each tablet held just its reported edition.
pub fn reserve(
  survey: Survey,
  tablets: [Tablet],
  for_tablets: Index,
  named: Set<Text>,
) -> List<File> {
  claim if for_tablets == choose(survey, holdings.reported(tablets)).index { result.is_empty() }
  claim every file in result { not named.has(file.name) }

  anyway = choose(survey, holdings.reported(tablets)).index.names()
  for_tablets.files.filter(file => not anyway.has(file.name) and not named.has(file.name))
}
