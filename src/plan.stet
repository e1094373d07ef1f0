// Works out all that a run will do, before it does any of it.
import ./dates
import ./holdings { Holding }
import ./holds
import ./index { File, Index, no_edition }
import ./inspection { Inspected }
import ./ledger { Ledger, Withdrawal }
import ./listing { Listing }
import ./needs { Shortfall, has_route }
import ./promises
import ./routes { has_chain }
import ./survey { Survey }
import ./tablets { Tablet }

pub data Plan {
  index: Index,
  ledger: Ledger,  // safe to save beside either the old index or the new
  to_withdraw: List<File>,
  to_restore: List<File>,  // withdrawn earlier, and needed again
  to_delete: List<Withdrawal>,
  reserve: List<File>,  // in the new index only because a tablet may have moved on
  // out of the index, but not to be deleted while they're named or a repair would make them useful
  held: List<File>,
  damaged: List<Inspected>,
  ahead: List<Tablet>,  // the reports from past the newest edition, as with the wrong tablets' file
  stranded: List<Shortfall>,  // each at its reported edition
  at_risk: List<Shortfall>,  // each at the earliest later edition where it would be stranded
  has_fresh_start: Bool,
}

// With a mistyped edition, or an upload that failed, no file would seem to be needed. `damaged` has
// the listed files that are damaged, since one of them may be the cause.
pub data NewestIsUnreachable { newest: Int, damaged: List<Inspected> }

pub NewestIsUnreachable is Shown {
  fn text(self) -> LogLine {
    "no sound file leads to edition {@newest}, so nothing was changed"
  }
}

pub fn make(
  survey: Survey,
  tablets: [Tablet],
  named: Set<Text>,
  grace: Duration,
  now: Moment,
) -> Plan {
  spec if_none_named = listing.choose(
    survey,
    holdings.all_possible(tablets, survey.inspected.map(found => found.file), survey.index.newest),
  ).index.files

  claim fails == not survey.sound_files().any(file => file.to == survey.index.newest)

  // NOTES.md's rules, in order. promises.stet says what each of these means.
  claim if succeeds {
    promises.keeps_cheapest_routes(result, survey, tablets)
      and promises.uses_no_damaged_file(result, survey, named)
      and promises.deletes_only_due_files(result, survey, grace, now)
      and promises.shortens_no_grace_period(result, survey)
      and promises.records_just_known_files(result, survey)
      and promises.are_all_needed(if_none_named, survey, tablets)
      and promises.deletes_every_due_file(result, survey, grace, now)
      and promises.waits_for_fresh_start(result, survey)
      and promises.keeps_named_files(result, survey, named)
      and promises.names_change_nothing_else(result, survey, named, if_none_named)
  }

  // What's held, and what's reported.
  claim if succeeds {
    promises.leaves_room_for_repairs(result, survey, tablets)
      and promises.holds_only_with_cause(result, survey, tablets, named)
      and promises.finds_stranded_and_ahead(result, survey, tablets)
      and promises.are_all_risks(result.at_risk, survey, tablets)
  }

  claim if succeeds and holdings.are_all_exact(tablets) {
    result.at_risk.is_empty() and result.reserve.is_empty()
  }

  claim if succeeds { promises.is_safe_to_save(result, survey) }

  newest = survey.index.newest
  sound = survey.sound_files()
  if not sound.any(file => file.to == newest) {
    fail NewestIsUnreachable { newest, damaged: survey.listed_damage() }
  }

  all_files = survey.inspected.map(found => found.file)
  possible = holdings.all_possible(tablets, all_files, newest)
  Listing { index: for_tablets, has_fresh_start } = listing.choose(survey, possible)
  kept = listing.with_named(survey, for_tablets, named)

  proof keeps_every_edition(survey, tablets, possible, for_tablets.files, kept.files)

  (old_names, new_names) = (survey.index.names(), kept.names())
  stranded = needs.stranded(sound, newest, tablets)
  held = holds.choose(survey, tablets, possible, kept, named, has_fresh_start)
  is_held = Set.of(held)
  next = dates.next_ledger(survey, kept, is_held)

  // No two files have one name, so a file whose name is kept is itself kept.
  prove every found in survey.inspected {
    if kept.lists(found.file.name) { kept.files.has(found.file) }
  }

  plan = Plan {
    index: kept,
    ledger: next,
    to_withdraw: survey.index.files.filter(file => not new_names.has(file.name)),
    to_restore: kept.files.filter(file => not old_names.has(file.name)),
    to_delete: next.entries.filter(entry => has_fresh_start and entry.is_due(now, grace)),
    reserve: listing.reserve(survey, tablets, for_tablets, named),
    held,
    damaged: survey.inspected.filter(found => {
      found.damage is not none and (old_names.has(found.file.name) or is_held.has(found.file))
    }),
    ahead: tablets.filter(tablet => tablet.edition > newest),
    stranded,
    at_risk: at_risk(survey, tablets),
    has_fresh_start,
  }

  prove every tablet in tablets {
    if has_route(plan.index.files, tablet.edition, newest, tablet.limit) {
      has_route(sound, tablet.edition, newest, tablet.limit)
    }
  }

  prove every budget: i128 {
    if has_chain(for_tablets.files, no_edition, newest, budget) {
      has_chain(plan.index.files, no_edition, newest, budget)
    }
  } by {
    routes.more_files_keep_chain(for_tablets.files, plan.index.files, no_edition, newest, budget)
  }

  plan
}

fn at_risk(survey: Survey, tablets: [Tablet]) -> List<Shortfall> {
  claim promises.are_all_risks(result, survey, tablets)
  claim if holdings.are_all_exact(tablets) { result.is_empty() }

  newest = survey.index.newest
  known = holdings.editions(survey.inspected.map(found => found.file), newest)
  needs.at_risk(survey.sound_files(), newest, tablets, known)
}

pub fn Plan.needs_attention(self) -> Bool {
  not @damaged.is_empty()
    or not @ahead.is_empty()
    or not @stranded.is_empty()
    or not @has_fresh_start
}

// Files that keep the cheapest route for each possible holding keep it from every edition that a
// tablet may hold, and so does any list that has them all.
proof fn keeps_every_edition(
  survey: Survey,
  tablets: [Tablet],
  possible: [Holding],
  needed: [File],
  kept: [File],
) {
  require holdings.stand_for(possible, tablets, survey.all_files(), survey.index.newest)
  require needs.keeps_cheapest(survey.sound_files(), needed, survey.index.newest, possible)
  require every file in needed { kept.has(file) }
  claim needs.keeps_cheapest(survey.sound_files(), kept, survey.index.newest, possible)
  claim needs.keeps_cheapest(survey.usable_files(), kept, survey.index.newest, possible)
  claim survey.keeps_cheapest(survey.sound_files(), kept, tablets)
  claim survey.keeps_cheapest(survey.usable_files(), kept, tablets)

  (sound, usable, newest) = (survey.sound_files(), survey.usable_files(), survey.index.newest)

  // The cheapest routes are among the needed files, and those are all kept.
  needs.more_files_keep_cheapest(sound, needed, kept, newest, possible)
  prove every one in possible {
    every budget: i128 {
      if has_route(usable, one.edition, newest, budget) {
        has_route(kept, one.edition, newest, budget)
      }
    }
  } by {
    needs.more_files_keep_route(usable, sound, one.edition, newest, budget)
  }
}
