// Files for tests. Each is named for its editions and size, and holds that many x's.
import codec
import sha256
import ./index { Edition, File }

pub fn catalog(to: Edition, size: Size) -> File {
  File { name: "full-{to}", kind: :catalog, from: none, to, size, sha256: checksum(size) }
}

pub fn update(from: Edition, to: Edition, size: Size) -> File {
  File { name: "{from}-{to}", kind: :update, from, to, size, sha256: checksum(size) }
}

// A tablet that's known to be at edition 1 needs 1-2 and 2-4, and new tablets need full-4.
pub fn four_editions() -> List<File> {
  [
    catalog(1, 90),
    catalog(4, 100),
    update(1, 2, 5),
    update(2, 3, 5),
    update(3, 4, 9),
    update(2, 4, 10),
  ]
}

pub fn contents(size: Size) -> Text { "x".repeat(size) }

fn checksum(size: Size) -> Text { codec.hex(sha256.sha256(contents(size))) }

// What can happen to any file after it's published.
pub table Mishap | reason: Str {
  missing        | "it's missing"
  wrong_size     | "its size is wrong"
  wrong_checksum | "its checksum is wrong"
}

pub fn names(files: [File]) -> List<Text> { files.map(file => Text(file.name)).sorted() }

// One tablet's entry in the tablets' file.
pub fn tablet_entry(id: Str, edition: Int, limit: Int, at_most: Int? = none) -> Text {
  bound = if at_most is some(latest) { ",\"at_most\":{latest}" } else { "" }
  "\{\"id\":\"{id}\",\"edition\":{edition},\"limit\":{limit}{bound}}"
}

pub fn tablets_file(reports: [Text]) -> Text { "\{\"tablets\":[{reports.join(",")}]}" }
