// Chooses the files to hold. They're out of the index, but mustn't be deleted.
import ./holdings { Holding }
import ./index { File, Index, no_edition }
import ./needs { has_route }
import ./routes { has_chain }
import ./survey { Survey }
import ./tablets { Tablet }

// The files that are safe from deletion.
pub spec fn protected(survey: Survey, kept: Index, held: [File]) -> [File] {
  survey.all_files().filter(file => kept.files.has(file) or held.has(file))
}

// Whether repairs to these files would give each tablet an affordable route or its cheapest, from
// every edition that it may hold.
pub spec fn allow_repairs(files: [File], survey: Survey, tablets: [Tablet]) -> Bool {
  opaque

  every tablet in tablets {
    every edition: Int {
      every budget: i128 {
        if survey.may_hold(tablet, edition)
            and budget >= tablet.limit
            and has_route(survey.repairable_files(), edition, survey.index.newest, budget) {
          has_route(files, edition, survey.index.newest, budget)
        }
      }
    }
  }
}

// Whether some tablet can't afford a route through `kept` from an edition that it may hold.
pub spec fn may_strand(kept: Index, survey: Survey, tablets: [Tablet]) -> Bool {
  opaque

  any tablet in tablets {
    any edition: Int {
      survey.may_hold(tablet, edition)
        and not has_route(kept.files, edition, survey.index.newest, tablet.limit)
    }
  }
}

// The files out of the new index that are named, or that repairs would make useful. One damaged
// file mustn't cost a tablet the rest of its chain, or a repair would come too late.
pub fn choose(
  survey: Survey,
  tablets: [Tablet],
  possible: [Holding],
  kept: Index,
  named: Set<Text>,
  has_fresh_start: Bool,
) -> List<File> {
  proved require holdings.stand_for(possible, tablets, survey.all_files(), survey.index.newest)
  proved require every file in kept.files { survey.sound_files().has(file) }
  proved require needs.keeps_cheapest(
    survey.sound_files(),
    kept.files,
    survey.index.newest,
    possible,
  )
  proved require has_fresh_start == survey.has_fresh_start()

  claim allow_repairs(protected(survey, kept, result), survey, tablets)
  claim every budget: i128 {
    if not has_fresh_start
        and has_chain(survey.repairable_files(), no_edition, survey.index.newest, budget) {
      has_chain(protected(survey, kept, result), no_edition, survey.index.newest, budget)
    }
  }

  claim every file in survey.all_files() {
    if named.has(file.name) { kept.files.has(file) or result.has(file) }
  }

  claim every file in result { named.has(file.name) or not file.is_empty_catalog() }
  claim if result.any(file => not named.has(file.name)) {
    (not has_fresh_start or may_strand(kept, survey, tablets))
      and any found in survey.inspected { found.damage is not none }
  }

  newest = survey.index.newest
  sound = survey.sound_files()
  all_files = survey.inspected.map(found => found.file)
  repairable = survey.repairable_files()
  prove if survey.inspected.all(found => found.damage is none) { sound == repairable }
  stuck = needs.unaffordable(sound, newest, possible)
  on_route = needs.awaiting_repair(repairable, newest, stuck, has_fresh_start)
  listed = Set.of(kept.files)
  held =
    all_files.filter(file => (on_route.has(file) or named.has(file.name)) and not listed.has(file))

  spec safe = protected(survey, kept, held)
  spec repaired = repairable.filter(file => on_route.has(file))
  prove every file in kept.files { safe.has(file) }
  prove every file in repaired { safe.has(file) }
  prove every one in possible {
    every budget: i128 {
      if budget >= one.limit and has_route(repairable, one.edition, newest, budget) {
        has_route(safe, one.edition, newest, budget)
      }
    }
  } by {
    needs.more_budget_keeps_route(sound, one.edition, newest, one.limit, budget)
    needs.more_files_keep_route(kept.files, safe, one.edition, newest, budget)
    needs.more_files_keep_route(repaired, safe, one.edition, newest, budget)
  }

  prove every budget: i128 {
    if not has_fresh_start and has_chain(repairable, no_edition, newest, budget) {
      has_chain(safe, no_edition, newest, budget)
    }
  } by {
    routes.more_files_keep_chain(repaired, safe, no_edition, newest, budget)
  }

  prove every one in possible {
    if has_route(kept.files, one.edition, newest, one.limit) {
      has_route(sound, one.edition, newest, one.limit)
    }
  } by {
    needs.more_files_keep_route(kept.files, sound, one.edition, newest, one.limit)
  }

  held
}
