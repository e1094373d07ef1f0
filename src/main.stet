// prune-updates FOLDER TABLETS
import cli
import error
import file_changes
import io
import json
import system { OpenFile }
import ./dates
import ./folder { Folder }
import ./needs { has_route }
import ./plan
import ./prune
import ./report { Report }
import ./tablets { Tablet }

// Apart from taking the lock, every change is made by `carry_out`, so its claims cover them all.
claim never uses files except [files.read, Folder.open, prune.carry_out]
claim never uses io.Folder.remove except [Folder.delete]

// Nothing is changed by its path, which may have come to lead to a folder that wasn't checked.
claim never uses files except [
  files.read,
  Folder.open,
  io.Folder.save,
  io.Folder.remove,
  io.Folder.sync,
  io.Folder.sync_all,
  file_changes.with_uncommitted_file_in,
  file_changes.PendingFile.commit,
  OpenFile.write_at,
  OpenFile.sync,
]

// All output goes through `write_stdout`, whose failure has to be handled. Any other print that's
// lost would end the program with the runtime's exit code.
claim never uses Console except [io.write_stdout, cli.read]
claim before cli.read<Options>(_, _, _, _, prints_help) { not prints_help }

// Rules 1 to 3: a saved index costs no tablet its route, and names no damaged or deleted file.
claim before Folder.save_index(_, saved) {
  any Folder.survey returned found {
    any read_tablets(_) returned fleet {
      saved.newest == found.index.newest and every tablet in fleet {
        if has_route(found.usable_files(), tablet.edition, saved.newest, tablet.limit) {
          has_route(saved.files, tablet.edition, saved.newest, tablet.limit)
        }
      }
    } and every file in saved.files { not found.is_damaged(file.name) }
  }
}

claim before Folder.save_index(_, saved) {
  every Folder.delete(_, entry) returned _ { not saved.lists(entry.file.name) }
}

// Rule 2: no tablet is ever offered a catalog with nothing in it.
claim before Folder.save_index(_, saved) {
  every file in saved.files { file.kind is :update or file.size > 0 }
}

// Rule 7: a saved index makes the cheapest route cost no more from any edition that a tablet may
// hold, whatever its limit.
claim before Folder.save_index(_, saved) {
  any Folder.survey returned found {
    any read_tablets(_) returned fleet {
      saved.newest == found.index.newest
        and found.keeps_cheapest(found.usable_files(), saved.files, fleet)
    }
  }
}

// Rule 8: while no full catalog leads to the newest edition, no file is deleted, and no sound file
// leaves the index.
claim before Folder.delete(_, _) {
  any Folder.survey returned found { found.has_fresh_start() }
}

claim before Folder.save_index(_, saved) {
  any Folder.survey returned found {
    found.has_fresh_start() or every file in found.usable_files() { saved.files.has(file) }
  }
}

// Rules 3 to 5: a deleted file is unlisted, and was withdrawn at least `--grace-days` ago.
claim before Folder.delete(_, entry) {
  Folder.save_index never called and any cli.read<Options>(_, _, _, _, _) returned options {
    any Folder.survey returned found {
      not found.index.lists(entry.file.name)
        and any Clock.now returned now {
          dates.was_withdrawn_for(found.ledger, entry.file.name, 24h * options.grace_days, now)
        }
    }
  }
}

// Rule 4: a date is one that the ledger had, or was read after an index without the file was saved.
claim before Folder.save_ledger(_, saved) {
  any Folder.survey returned found {
    every entry in saved.entries {
      if entry.since is some(since) {
        dates.is_carried_over(found, entry)
          or (last Clock.now returned since
            and any Folder.save_index(_, listed) returned _ { not listed.lists(entry.file.name) })
      }
    }
  }
}

// Rule 9: a named file is never deleted. It's in a saved index if it can be, and has no date in a
// saved ledger, so its grace period starts afresh.
claim before Folder.delete(_, entry) {
  any cli.read<Options>(_, _, _, _, _) returned options { not options.names(entry.file.name) }
}

claim before Folder.save_index(_, saved) {
  any cli.read<Options>(_, _, _, _, _) returned options {
    any Folder.survey returned found {
      every file in found.all_files() {
        if options.names(file.name) and found.can_list(file) { saved.files.has(file) }
      }
    }
  }
}

claim before Folder.save_ledger(_, saved) {
  any cli.read<Options>(_, _, _, _, _) returned options {
    every entry in saved.entries { entry.since is none or not options.names(entry.file.name) }
  }
}

// Rule 4: a held file isn't deleted, and has no date in a saved ledger, so its grace period starts
// afresh.
claim before Folder.delete(_, entry) {
  any plan.make returned planned { not planned.held.has(entry.file) }
}

claim before Folder.save_ledger(_, saved) {
  any plan.make returned planned {
    every entry in saved.entries { entry.since is none or not planned.held.has(entry.file) }
  }
}

// Withdraws the catalogs and updates that no tablet needs, and deletes those whose grace period is
// over.
data Options {
  folder: cli.File,         // the folder that has index.json and the files that it lists
  tablets: cli.File,        // a JSON file with each tablet's edition and download limit
  grace_days: u16 = 30,     // delete a file once it has been out of the index for N days
  keep: List<cli.AnyText>,  // keep the listed or waiting file of this name, for this run only
  dry_run: Bool,            // print what would be done, and change nothing
  cheapest: Bool,           // changes nothing, since each tablet's cheapest route is always kept
}

Options is cli.Cli {
  folder as "FOLDER", tablets as "TABLETS", keep as "--keep NAME", dry_run as "-n --dry-run"
}

spec fn Options.names(self, name: Str) -> Bool {
  any given in @keep { given.text() == name }
}

table Outcome     | exit_code: u8 {
  done            | 0
  needs_attention | 1
  failed          | 2
}

fn read_tablets(path: Path) -> List<Tablet> {
  claim if succeeds {
    any io.read(from, _) returned source { from == path and tablets.parse(source) returned result }
  }

  tablets.parse(io.read(path)) catch json.Error(cause) { fail error.other("{path}: {cause}") }
}

fn run(options: Options) -> Outcome {
  claim if options.dry_run {
    Folder.delete never called
      and Folder.save_index never called
      and Folder.save_ledger never called
  }

  claim before Folder.open(path, is_dry_run) {
    path == options.folder.path() and is_dry_run == options.dry_run
  }

  // The plan is given what was asked for and what was found, and it's that plan that's carried out.
  claim before plan.make(survey, fleet, named, grace, now) {
    Folder.survey returned survey
      and (every name: Text { named.has(name) == options.names(name) })
      and read_tablets(options.tablets.path()) returned fleet
      and grace.seconds() == options.grace_days * 86_400
      and last Clock.now returned now
  }

  claim before prune.carry_out(folder, survey, planned, _) {
    Folder.open returned folder and plan.make(survey) returned planned
  }

  // With a name that's neither listed nor waiting, there's no plan, and nothing is printed.
  claim before plan.make(survey, _, _, _, _) {
    every name in options.keep { survey.knows(name.text()) }
  }

  claim before io.write_stdout(_) { plan.make called }
  claim if succeeds { plan.make returned _ }

  claim Folder.survey.calls.size <= 1, prune.carry_out.calls.size <= 1
  claim if succeeds and not options.dry_run { prune.carry_out returned _ }

  // A run never says that all is well if a tablet is ahead of the folder.
  claim if succeeds and result is :done {
    any plan.make(survey, fleet, _, _, _) returned _ {
      every tablet in fleet { tablet.edition <= survey.index.newest }
    }
  }

  // The reports are read after the wait for the lock, however long that was.
  claim before read_tablets(_) { Folder.open returned _ }

  var folder = Folder.open(options.folder.path(), options.dry_run)
  fleet = read_tablets(options.tablets.path())
  survey = folder.survey()
  named = options.keep.map(name => name.text())
  survey.check_known(named)  // A mistyped name mustn't cost the file that was meant.

  var report = Report.new()
  grace = 24h * options.grace_days
  planned = plan.make(survey, fleet, Set.of(named), grace, Clock.now()) catch refusal {
    report.damage(refusal.damaged)
    fail refusal
  }

  report.findings(planned)
  if options.dry_run {
    prune.preview(survey, planned, edit report)
  } else {
    prune.carry_out(edit folder, survey, planned, edit report)
  }

  report.finish()
  if planned.needs_attention() { :needs_attention } else { :done }
}

fn print_help(lines: [LogLine]) -> u8 {
  io.write_stdout(lines.map(line => line.unquoted() + "\n").join("")) catch cause {
    return io.report(Outcome.failed.exit_code, "prune-updates: its output was lost: {cause}")
  }

  Outcome.done.exit_code
}

fn main() -> u8 {
  claim before run(options) {
    any cli.read<Options>(_, _, _, _, _) returned given { given == options }
  }

  claim result == 2
    or run returned _
    or (cli.read<Options>(_, _, _, _, _) failed cli.Error { reason: :help, .. }
      and io.write_stdout returned _)

  options = cli.read<Options>("prune-updates", prints_help: false) catch e {
    if e.reason is :help { return print_help(e.help) }
    return io.report(Outcome.failed.exit_code, "prune-updates: {e} (see --help)")
  }

  outcome = run(options) catch e {
    return io.report(Outcome.failed.exit_code, "prune-updates: {e}")
  }

  outcome.exit_code
}
