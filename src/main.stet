// prune-updates FOLDER TABLETS
import cli
import error
import io
import json
import ./folder { Folder }
import ./needs { Preference }
import ./plan
import ./report
import ./tablets { Tablet }

// Lists the catalogs and updates that no tablet needs.
data Options {
  folder: cli.File,   // the folder that has index.json and the files that it lists
  tablets: cli.File,  // a JSON file with each tablet's edition and download limit
  cheapest: Bool,     // keep each tablet's cheapest route, even if it can afford a full catalog
}

Options is cli.Cli { folder as "FOLDER", tablets as "TABLETS" }

table Outcome     | exit_code: u8 {
  done            | 0
  needs_attention | 1
  failed          | 2
}

fn read_tablets(path: Path) -> List<Tablet> {
  tablets.parse(io.read(path)) catch json.Error(cause) { fail error.other("{path}: {cause}") }
}

fn run(options: Options) -> Outcome {
  folder = Folder.open(options.folder.path())
  fleet = read_tablets(options.tablets.path())
  preference: Preference = if options.cheapest { :cheapest_routes } else { :fewest_files }
  planned = plan.make(folder.survey(), fleet, preference)

  report.findings(planned)
  report.actions(:withdraw, planned.to_withdraw)
  report.summary(planned.index.files, planned.to_withdraw)
  if planned.needs_attention() { :needs_attention } else { :done }
}

fn main() -> u8 {
  options = cli.read<Options>("prune-updates") catch e { return cli.report(e) }
  outcome = run(options) catch e {
    return io.report(Outcome.failed.exit_code, "prune-updates: {e}")
  }

  outcome.exit_code
}
