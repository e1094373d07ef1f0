import system { FakeDisk }
import ./samples { catalog, contents, update }

with Fs, Disk, FileInfo, FileControl = FakeDisk.new()

fn damage_of(file: File, stored: [u8]) -> Damage? {
  Fs.write_file("srv/{file.name}", stored)
  inspect_all(io.Folder.open_to_read("srv"), [file])[0].damage
}

test "one wrong bit is found, wherever it is in a file that takes many reads" {
  size = 1_100_000
  file = catalog(1, size)
  var stored = copy contents(size).bytes
  expect damage_of(file, stored) is none
  stored[each(0, 65_535, 65_536, 1 << 20, size - 1)] ^= 1
  expect damage_of(file, stored) == :wrong_checksum
}

test "a file is damaged if its size is wrong, even if its checksum is right" {
  file = File { ..catalog(1, 10), size: each(0, 9, 11) }
  expect damage_of(file, contents(10)) == :wrong_size
}

test "every digit of the checksum counts" {
  file = catalog(1, 10)
  at = each(0..64)
  digit = if file.sha256[at] == '0' { "1" } else { "0" }
  wrong = File { ..file, sha256: "{file.sha256[..at]}{digit}{file.sha256[at + 1..]}" }
  expect damage_of(wrong, contents(10)) == :wrong_checksum
}

test "a checksum may be in capitals, and an update may be empty" {
  file = each(catalog(1, 1), catalog(1, 10), update(1, 2, 0))
  expect damage_of(File { ..file, sha256: file.sha256.upper_ascii() }, contents(file.size)) is none
}

test "an empty catalog is damaged, and any other reason comes first" {
  file = catalog(1, 0)
  expect damage_of(file, "") == :empty
  expect damage_of(file, "x") == :wrong_size
  expect damage_of(File { ..file, sha256: catalog(1, 1).sha256 }, "") == :wrong_checksum
}
