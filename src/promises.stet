// What `plan.make` promises of a plan, in the order of its claims. The rules are NOTES.md's.
import ./dates
import ./holds
import ./index { File, no_edition }
import ./listing
import ./needs { Shortfall, has_route }
import ./plan { Plan }
import ./routes { has_chain }
import ./survey { Survey }
import ./tablets { Tablet }

// Rules 1 and 7: from no edition that a tablet may hold does the cheapest route cost more than it
// did, or than waiting files could make it. So a route that fitted a tablet's limit still does. A
// new or wiped tablet can start as cheaply as before, too.
pub spec fn keeps_cheapest_routes(plan: Plan, survey: Survey, tablets: [Tablet]) -> Bool {
  survey.keeps_cheapest(survey.usable_files(), plan.index.files, tablets)
    and survey.keeps_cheapest(survey.sound_files(), plan.index.files, tablets)
    and every budget: i128 {
      if has_chain(survey.sound_files(), no_edition, survey.index.newest, budget) {
        has_chain(plan.index.files, no_edition, survey.index.newest, budget)
      }
    }
}

// Rule 2: the new index has no damaged file, so no route can have one. An empty catalog is never
// listed, and is only held if it's named.
pub spec fn uses_no_damaged_file(plan: Plan, survey: Survey, named: Set<Text>) -> Bool {
  (every file in plan.index.files {
    not survey.is_damaged(file.name)
      and (any found in survey.inspected { found.file == file and found.damage is none })
      and (file.kind is :update or file.size > 0)
  })
    and every file in plan.held {
      file.kind is :update or file.size > 0 or named.has(file.name)
    }
}

// Rules 3 to 5: a file that's to be deleted is in neither index and isn't held, and the ledger says
// that it was withdrawn at least a grace period ago.
pub spec fn deletes_only_due_files(
  plan: Plan,
  survey: Survey,
  grace: Duration,
  now: Moment,
) -> Bool {
  every entry in plan.to_delete {
    not survey.index.lists(entry.file.name)
      and not plan.index.lists(entry.file.name)
      and not plan.held.has(entry.file)
      and plan.ledger.entries.has(entry)
      and dates.was_withdrawn_for(survey.ledger, entry.file.name, grace, now)
  }
}

// Rule 4: the plan makes up no date. A file has none if it's held, is in either index, or was
// rewritten.
pub spec fn shortens_no_grace_period(plan: Plan, survey: Survey) -> Bool {
  every entry in plan.ledger.entries {
    if entry.since is not none {
      not plan.held.has(entry.file)
        and not plan.index.lists(entry.file.name)
        and dates.is_carried_over(survey, entry)
    }
  }
}

// Rule 5: no listed or waiting file is forgotten, and only those get into the ledger.
pub spec fn records_just_known_files(plan: Plan, survey: Survey) -> Bool {
  (every file in survey.index.files { plan.index.files.has(file) or plan.ledger.has(file) })
    and (every entry in survey.ledger.entries {
      survey.index.lists(entry.file.name) or plan.ledger.has(entry.file)
    })
    and every entry in plan.ledger.entries {
      survey.index.files.has(entry.file) or survey.ledger.has(entry.file)
    }
}

// Rule 6: these files are just one chain from each edition that needs one.
pub spec fn are_all_needed(files: [File], survey: Survey, tablets: [Tablet]) -> Bool {
  listing.are_whole_routes(files, survey) and every file in files {
    if listing.begins_chain(file, files, survey) {
      any tablet in tablets { survey.may_hold(tablet, file.start()) }
    }
  }
}

// Rule 6: a file that isn't needed or held keeps its date, and is deleted when it's due.
pub spec fn deletes_every_due_file(
  plan: Plan,
  survey: Survey,
  grace: Duration,
  now: Moment,
) -> Bool {
  (every was in survey.ledger.entries {
    if survey.is_undisturbed(was)
        and not plan.index.lists(was.file.name)
        and not plan.held.has(was.file) {
      any entry in plan.ledger.entries { entry.file == was.file and entry.since == was.since }
    }
  })
    and every entry in plan.ledger.entries {
      if plan.has_fresh_start and entry.since is some(since) and now - since >= grace {
        plan.to_delete.has(entry)
      }
    }
}

// Rule 8: without a fresh start, nothing is deleted, and every sound file stays listed.
pub spec fn waits_for_fresh_start(plan: Plan, survey: Survey) -> Bool {
  plan.has_fresh_start == survey.has_fresh_start()
    and if not plan.has_fresh_start {
      plan.to_delete.is_empty()
        and every file in survey.usable_files() { plan.index.files.has(file) }
    }
}

// Rule 9: a named file is listed or held, so it has no date. It isn't deleted, or in the reserve.
pub spec fn keeps_named_files(plan: Plan, survey: Survey, named: Set<Text>) -> Bool {
  (every file in survey.all_files() {
    if named.has(file.name) { plan.index.files.has(file) or plan.held.has(file) }
  })
    and (every entry in plan.ledger.entries {
      if named.has(entry.file.name) {
        plan.index.lists(entry.file.name) or plan.held.has(entry.file)
      }
    })
    and (every entry in plan.to_delete { not named.has(entry.file.name) })
    and every file in plan.reserve { not named.has(file.name) }
}

// Rule 9: names add just their own files to the new index, and take none from it.
pub spec fn names_change_nothing_else(
  plan: Plan,
  survey: Survey,
  named: Set<Text>,
  if_none_named: [File],
) -> Bool {
  listing.adds_just_named(survey, if_none_named, named, plan.index.files)
    and if named.is_empty() { plan.index.files == if_none_named }
}

// A repair never comes too late, for a tablet in use or for a new one that has no catalog.
pub spec fn leaves_room_for_repairs(plan: Plan, survey: Survey, tablets: [Tablet]) -> Bool {
  safe = holds.protected(survey, plan.index, plan.held)
  holds.allow_repairs(safe, survey, tablets) and every budget: i128 {
    if not plan.has_fresh_start
        and has_chain(survey.repairable_files(), no_edition, survey.index.newest, budget) {
      has_chain(safe, no_edition, survey.index.newest, budget)
    }
  }
}

// Nothing but a named file is held unless a file is damaged, and there's no catalog or a tablet
// can't afford a route from an edition that it may hold.
pub spec fn holds_only_with_cause(
  plan: Plan,
  survey: Survey,
  tablets: [Tablet],
  named: Set<Text>,
) -> Bool {
  if plan.held.any(file => not named.has(file.name)) {
    (not plan.has_fresh_start or holds.may_strand(plan.index, survey, tablets))
      and any found in survey.inspected { found.damage is not none }
  }
}

// A tablet is called stranded just if the new index has no route that it can afford, and ahead just
// if it reports an edition after the newest.
pub spec fn finds_stranded_and_ahead(plan: Plan, survey: Survey, tablets: [Tablet]) -> Bool {
  (every one in plan.stranded { one.price.edition == one.tablet.edition })
    and every tablet in tablets {
      plan.ahead.has(tablet) == (tablet.edition > survey.index.newest)
        and has_route(plan.index.files, tablet.edition, survey.index.newest, tablet.limit)
          != any one in plan.stranded { one.tablet == tablet }
    }
}

// Whether `risks` has just the tablets that are at risk, each at the earliest such edition.
pub spec fn are_all_risks(risks: [Shortfall], survey: Survey, tablets: [Tablet]) -> Bool {
  opaque

  (sound, newest) = (survey.sound_files(), survey.index.newest)
  (every one in risks {
    any tablet in tablets {
      one.tablet == tablet
        and survey.may_hold(tablet, one.price.edition)
        and needs.is_at_risk(tablet, one.price.edition, sound, newest)
    }
  })
    and every tablet in tablets {
      every edition: Int {
        if survey.may_hold(tablet, edition) and needs.is_at_risk(tablet, edition, sound, newest) {
          any one in risks { one.tablet == tablet and one.price.edition <= edition }
        }
      }
    }
}

// The next run would refuse an index or a ledger that had a name twice. And `carry_out` syncs
// `to_restore`, so that a power cut can't spoil a file that it has just listed.
pub spec fn is_safe_to_save(plan: Plan, survey: Survey) -> Bool {
  plan.index.newest == survey.index.newest
    and index.names_differ(plan.index.files)
    and plan.ledger.names_differ()
    and every file in plan.index.files {
      survey.index.lists(file.name) or plan.to_restore.has(file)
    }
}
