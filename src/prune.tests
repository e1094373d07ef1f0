import io
import system { FakeDisk, FakeStdout }
import ./index { Index }
import ./samples { catalog, contents }
import ./tablets { Tablet }

with Fs, Disk, FileInfo, FileControl = FakeDisk.new(), Stdout, Console = FakeStdout.new()

type StoppedClock {}

StoppedClock is Clock {
  fn now(self) -> Moment { Moment.epoch() }
  forward monotonic, monotonic_micros
}

fn list_and_prune(files: [File]) {
  io.save("srv/index.json", Index { newest: 2, files }.encode())
  var opened = Folder.open("srv", false)
  found = opened.survey()
  fleet = [Tablet { id: "recife", edition: 2, limit: 0 }]
  planned = plan.make(found, fleet, Set(), 24h, Clock.now())
  var printed = Report.new()
  carry_out(edit opened, found, planned, edit printed)
}

test "a file that's withdrawn again is dated, even if the clock shows its old date"
    with Clock = StoppedClock {} {
  files: List<File> = [catalog(1, 9), catalog(2, 9)]
  for file in files { Fs.write_file("srv/{file.name}", contents(file.size)) }
  for _ in 0..2 {
    list_and_prune(files)
    expect ledger.parse(io.read("srv/.withdrawn.json")).entries.map(entry => entry.since)
      == [some(Clock.now())]
  }
}
