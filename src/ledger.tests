import ./samples { catalog }

// In microseconds, from 1970 to the end of the year 9999.
type ClockReading = Int where 0 <= it < 253_402_300_800_000_000

// A date that lost its fraction would be too early, and a file's time would seem to have changed.
test "times are read back exactly" (
  micros: ClockReading?,
  seconds: Int,
  nanos: u32,
  is_missing: Bool,
) {
  since = if micros is some(reading) { Moment.checked_from_micros(reading) } else { none }
  modified: FileTime? = if is_missing {
    none
  } else {
    FileTime.from_seconds(seconds, nanos % 1_000_000_000)
  }

  saved = Ledger { entries: [Withdrawal { file: catalog(1, 9), since, modified }] }
  expect parse(saved.encode()) == saved
}

test "a ledger can't name a file twice, or lead a deletion to the index or out of the folder" {
  entry = Withdrawal { file: catalog(1, 9), since: Moment.epoch(), modified: none }
  expect parse(Ledger { entries: [entry, entry] }.encode()) fails index.Invalid.repeated("full-1")

  name = each("index.json", ".withdrawn.json", "../full-1", "old/full-1")
  expect parse(
    Ledger { entries: [entry] }.encode().replace("full-1", name)
  ) fails index.Invalid.malformed(_)
}
