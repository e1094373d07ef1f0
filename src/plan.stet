// Works out all that a run will do, before it does any of it.
import ./dates { is_carried_over, was_withdrawn_for }
import ./holdings
import ./holds { allow_repairs, may_strand, protected }
import ./index { File, Index, no_edition }
import ./inspection { Inspected }
import ./ledger { Ledger, Withdrawal }
import ./listing { Listing }
import ./needs { Stranded, has_route }
import ./routes { has_chain }
import ./survey { Survey }
import ./tablets { Tablet }

pub data Plan {
  index: Index,
  ledger: Ledger,  // safe to save beside either the old index or the new
  to_withdraw: List<File>,
  to_restore: List<File>,  // withdrawn earlier, and needed again
  to_delete: List<Withdrawal>,
  reserve: List<File>,  // in the new index only because a tablet may have moved on
  // out of the index, but not to be deleted while they're named or a repair would make them useful
  held: List<File>,
  damaged: List<Inspected>,
  ahead: List<Tablet>,  // the reports from past the newest edition, as with the wrong tablets' file
  stranded: List<Stranded>,
  at_risk: List<Stranded>,  // each at the earliest later edition where it would be stranded
  has_fresh_start: Bool,
}

// With a mistyped edition, or an upload that failed, no file would seem to be needed. `damaged` has
// the listed files that are damaged, since one of them may be the cause.
pub data NewestIsUnreachable { newest: Int, damaged: List<Inspected> }

pub NewestIsUnreachable is Shown {
  fn text(self) -> LogLine {
    "no sound file leads to edition {@newest}, so nothing was changed"
  }
}

// Whether `risks` has just the tablets that are at risk, each at the earliest such edition.
spec fn are_all_risks(risks: [Stranded], survey: Survey, tablets: [Tablet]) -> Bool {
  opaque

  (sound, newest) = (survey.sound_files(), survey.index.newest)
  (every one in risks {
    any tablet in tablets {
      one.is_about(tablet)
        and survey.may_hold(tablet, one.tablet.edition)
        and needs.is_at_risk(tablet, one.tablet.edition, sound, newest)
    }
  })
    and every tablet in tablets {
      every edition: Int {
        if survey.may_hold(tablet, edition) and needs.is_at_risk(tablet, edition, sound, newest) {
          any one in risks { one.is_about(tablet) and one.tablet.edition <= edition }
        }
      }
    }
}

pub fn make(
  survey: Survey,
  tablets: [Tablet],
  named: Set<Text>,
  grace: Duration,
  now: Moment,
) -> Plan {
  spec reports = holdings.possible_reports(
    tablets,
    survey.inspected.map(found => found.file),
    survey.index.newest,
  )
  spec if_none_named = listing.choose(survey, reports).index.files

  claim fails == not survey.sound_files().any(file => file.to == survey.index.newest)
  claim if succeeds { result.index.newest == survey.index.newest }

  // Rule 1: no tablet loses a route that the old index gave it.
  claim if succeeds {
    every tablet in tablets {
      if has_route(survey.usable_files(), tablet.edition, survey.index.newest, tablet.limit) {
        has_route(result.index.files, tablet.edition, survey.index.newest, tablet.limit)
      }
    }
  }

  // Nor does it go without one that withdrawn files could give it.
  claim if succeeds {
    every tablet in tablets {
      if has_route(survey.sound_files(), tablet.edition, survey.index.newest, tablet.limit) {
        has_route(result.index.files, tablet.edition, survey.index.newest, tablet.limit)
      }
    }
  }

  // Rule 7: from no edition that a tablet may hold does the cheapest route cost more than it did,
  // or than withdrawn files could make it.
  claim if succeeds {
    survey.keeps_cheapest(survey.usable_files(), result.index.files, tablets)
  }

  claim if succeeds {
    survey.keeps_cheapest(survey.sound_files(), result.index.files, tablets)
  }

  // A new or wiped tablet can start as cheaply as before.
  claim if succeeds {
    every budget: i128 {
      if has_chain(survey.sound_files(), no_edition, survey.index.newest, budget) {
        has_chain(result.index.files, no_edition, survey.index.newest, budget)
      }
    }
  }

  // Rule 2: the new index has no damaged file, so no route can have one.
  claim if succeeds {
    every file in result.index.files {
      not survey.is_damaged(file.name)
        and any found in survey.inspected { found.file == file and found.damage is none }
    }
  }

  // Rule 2: an empty catalog is never listed, and is only held if it's named.
  claim if succeeds {
    every file in result.index.files { file.kind is :update or file.size > 0 }
  }

  claim if succeeds {
    every file in result.held {
      file.kind is :update or file.size > 0 or named.has(file.name)
    }
  }

  // Rule 3: neither the old index nor the new names a file that's to be deleted.
  claim if succeeds {
    every entry in result.to_delete {
      not survey.index.lists(entry.file.name) and not result.index.lists(entry.file.name)
    }
  }

  // Rules 4 and 5: the ledger says that each was withdrawn at least a grace period ago.
  claim if succeeds {
    every entry in result.to_delete {
      was_withdrawn_for(survey.ledger, entry.file.name, grace, now)
    }
  }

  // Rule 4: the plan makes up no date, and a file that's in either index or was rewritten has none.
  claim if succeeds {
    every entry in result.ledger.entries {
      if entry.since is not none {
        not result.index.lists(entry.file.name) and is_carried_over(survey, entry)
      }
    }
  }

  claim if succeeds {
    every entry in result.to_delete {
      result.ledger.entries.has(entry) and not result.held.has(entry.file)
    }
  }

  // Rule 9: a named file is listed or held, and has no date. It isn't deleted, or in the reserve.
  claim if succeeds {
    every entry in result.ledger.entries {
      if named.has(entry.file.name) {
        result.index.lists(entry.file.name) or result.held.has(entry.file)
      }
    }
  }

  claim if succeeds {
    every file in survey.all_files() {
      if named.has(file.name) { result.index.files.has(file) or result.held.has(file) }
    }
  }

  claim if succeeds {
    every entry in result.ledger.entries { entry.since is none or not named.has(entry.file.name) }
  }

  claim if succeeds {
    every entry in result.to_delete { not named.has(entry.file.name) }
  }

  claim if succeeds {
    every file in result.reserve { not named.has(file.name) }
  }

  // Rule 9: names add just their own files to the new index, and take none from it.
  claim if succeeds and named.is_empty() { result.index.files == if_none_named }
  claim if succeeds {
    listing.adds_just_named(survey, if_none_named, named, result.index.files)
  }

  // Rule 4: a held file has no date.
  claim if succeeds {
    every entry in result.ledger.entries { entry.since is none or not result.held.has(entry.file) }
  }

  // Rule 6: a file that isn't needed or held keeps its date, and is deleted when it's due.
  claim if succeeds {
    every was in survey.ledger.entries {
      if survey.is_undisturbed(was)
          and not result.index.lists(was.file.name)
          and not result.held.has(was.file) {
        any entry in result.ledger.entries { entry.file == was.file and entry.since == was.since }
      }
    }
  }

  claim if succeeds and result.has_fresh_start {
    every entry in result.ledger.entries {
      if entry.since is some(since) and now - since >= grace { result.to_delete.has(entry) }
    }
  }

  // Rule 6: besides named files, the new index has only what the tablets call for.
  claim if succeeds { listing.are_whole_routes(if_none_named, survey) }
  claim if succeeds {
    every file in if_none_named {
      if listing.begins_chain(file, if_none_named, survey) {
        any tablet in tablets { survey.may_hold(tablet, file.start()) }
      }
    }
  }

  // Rule 8: without a fresh start, nothing is deleted, and every sound file stays listed.
  claim if succeeds { result.has_fresh_start == survey.has_fresh_start() }
  claim if succeeds and not result.has_fresh_start {
    result.to_delete.is_empty()
      and every file in survey.usable_files() { result.index.files.has(file) }
  }

  // `carry_out` syncs these, so that a power cut can't spoil a file that it has just listed.
  claim if succeeds {
    every file in result.index.files {
      survey.index.lists(file.name) or result.to_restore.has(file)
    }
  }

  // No listed or waiting file is forgotten, and only those get into the ledger.
  claim if succeeds {
    every file in survey.index.files { result.index.files.has(file) or result.ledger.has(file) }
  }

  claim if succeeds {
    every entry in survey.ledger.entries {
      survey.index.lists(entry.file.name) or result.ledger.has(entry.file)
    }
  }

  claim if succeeds {
    every entry in result.ledger.entries {
      survey.index.files.has(entry.file) or survey.ledger.has(entry.file)
    }
  }

  // A repair never comes too late.
  claim if succeeds {
    allow_repairs(protected(survey, result.index, result.held), survey, tablets)
  }

  claim if succeeds and not result.has_fresh_start {
    every budget: i128 {
      if has_chain(survey.repairable_files(), no_edition, survey.index.newest, budget) {
        has_chain(
          protected(survey, result.index, result.held),
          no_edition,
          survey.index.newest,
          budget,
        )
      }
    }
  }

  // Nothing but a named file is held unless a file is damaged, and there's no catalog or a tablet
  // can't afford a route from an edition that it may hold.
  claim if succeeds and result.held.any(file => not named.has(file.name)) {
    (not result.has_fresh_start or may_strand(result.index, survey, tablets))
      and any found in survey.inspected { found.damage is not none }
  }

  claim if succeeds {
    every tablet in tablets {
      result.ahead.has(tablet) == (tablet.edition > survey.index.newest)
    }
  }

  // A tablet is called stranded just if the new index has no route that it can afford.
  claim if succeeds {
    every tablet in tablets {
      has_route(result.index.files, tablet.edition, survey.index.newest, tablet.limit)
        != any one in result.stranded { one.tablet == tablet }
    }
  }

  claim if succeeds { are_all_risks(result.at_risk, survey, tablets) }

  // If no tablet can have moved on, the claims above speak only of the reported editions.
  claim if succeeds and holdings.are_all_exact(tablets) {
    result.at_risk.is_empty() and result.reserve.is_empty()
  }

  // The next run would refuse an index or a ledger that had a name twice.
  claim if succeeds {
    index.names_differ(result.index.files) and result.ledger.names_differ()
  }

  newest = survey.index.newest
  sound = survey.sound_files()
  if not sound.any(file => file.to == newest) {
    fail NewestIsUnreachable { newest, damaged: survey.listed_damage() }
  }

  all_files = survey.inspected.map(found => found.file)
  possible = holdings.possible_reports(tablets, all_files, newest)
  Listing { index: for_tablets, has_fresh_start } = listing.choose(survey, possible)
  kept = listing.with_named(survey, for_tablets, named)

  proof keeps_every_edition(survey, tablets, possible, for_tablets.files, kept.files)

  (old_names, new_names) = (survey.index.names(), kept.names())
  stranded = needs.stranded(sound, newest, tablets)
  held = holds.choose(survey, tablets, possible, kept, named, has_fresh_start)
  is_held = Set.of(held)
  next = dates.next_ledger(survey, kept, is_held)
  prove every file in survey.index.files { kept.files.has(file) or next.has(file) }

  plan = Plan {
    index: kept,
    ledger: next,
    to_withdraw: survey.index.files.filter(file => not new_names.has(file.name)),
    to_restore: kept.files.filter(file => not old_names.has(file.name)),
    to_delete: next.entries.filter(entry => has_fresh_start and entry.is_due(now, grace)),
    reserve: listing.reserve(survey, tablets, for_tablets, named),
    held,
    damaged: survey.inspected.filter(found => {
      found.damage is not none and (old_names.has(found.file.name) or is_held.has(found.file))
    }),
    ahead: tablets.filter(tablet => tablet.edition > newest),
    stranded,
    at_risk: at_risk(survey, tablets),
    has_fresh_start,
  }

  prove every tablet in tablets {
    if has_route(plan.index.files, tablet.edition, newest, tablet.limit) {
      has_route(sound, tablet.edition, newest, tablet.limit)
    }
  }

  prove every budget: i128 {
    if has_chain(for_tablets.files, no_edition, newest, budget) {
      has_chain(plan.index.files, no_edition, newest, budget)
    }
  } by {
    routes.more_files_keep_chain(for_tablets.files, plan.index.files, no_edition, newest, budget)
  }

  plan
}

fn at_risk(survey: Survey, tablets: [Tablet]) -> List<Stranded> {
  claim are_all_risks(result, survey, tablets)
  claim if holdings.are_all_exact(tablets) { result.is_empty() }

  newest = survey.index.newest
  known = holdings.editions(survey.inspected.map(found => found.file), newest)
  needs.at_risk(survey.sound_files(), newest, tablets, known)
}

pub fn Plan.needs_attention(self) -> Bool {
  not @damaged.is_empty()
    or not @ahead.is_empty()
    or not @stranded.is_empty()
    or not @has_fresh_start
}

// Files that keep the cheapest route for each possible report keep it from every edition that a
// tablet may hold, and so does any list that has them all.
proof fn keeps_every_edition(
  survey: Survey,
  tablets: [Tablet],
  possible: [Tablet],
  needed: [File],
  kept: [File],
) {
  require holdings.stand_for(possible, tablets, survey.all_files(), survey.index.newest)
  require needs.keeps_cheapest(survey.sound_files(), needed, survey.index.newest, possible)
  require every file in needed { kept.has(file) }
  claim needs.keeps_cheapest(survey.sound_files(), kept, survey.index.newest, possible)
  claim needs.keeps_cheapest(survey.usable_files(), kept, survey.index.newest, possible)
  claim survey.keeps_cheapest(survey.sound_files(), kept, tablets)
  claim survey.keeps_cheapest(survey.usable_files(), kept, tablets)

  (sound, usable, newest) = (survey.sound_files(), survey.usable_files(), survey.index.newest)
  needs.more_files_keep_cheapest(sound, needed, kept, newest, possible)
  prove every one in possible {
    every budget: i128 {
      if has_route(usable, one.edition, newest, budget) {
        has_route(kept, one.edition, newest, budget)
      }
    }
  } by {
    needs.more_files_keep_route(usable, sound, one.edition, newest, budget)
  }
}
