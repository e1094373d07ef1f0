fn entry(name: Str, fields: Str) -> Text {
  "\{\"name\":{json.quote(name)},{fields},\"size\":5,\"sha256\":\"{"0a".repeat(32)}\"}"
}

fn listing(entries: [Text]) -> Text { "\{\"newest\":3,\"files\":[{entries.join(",")}]}" }

const catalog = `"kind":"catalog","to":2`

test "an index is read, and written back with the same fields" {
  source = listing([entry("preços-2", catalog), entry("u", `"kind":"update","from":1,"to":3`)])
  index = parse(source)
  expect index.files.map(file => (file.start(), Int(file.to))) == [(no_edition, 2), (1, 3)]
  expect index.encode() == json.pretty(source) + "\n"
}

test "a name can't leave the folder, or be one of the program's own files" {
  name = each("", "..", "../x", "/etc/passwd", "a/b", ".withdrawn.json", "index.json", "a\nb")
  expect parse(listing([entry(name, catalog)])) fails Invalid.malformed(_)
}

test "an entry that makes no sense is refused" {
  fields = each(
    `"kind":"update","to":2`,
    `"kind":"catalog","from":1,"to":2`,
    `"kind":"update","from":2,"to":2`,
    `"kind":"update","from":3,"to":2`,
    `"kind":"update","from":0,"to":2`,
    `"kind":"catalog","to":2,"region":"sul"`,
  )

  expect parse(listing([entry("a", fields)])) fails Invalid.malformed(_)
}

test "an index that contradicts itself is refused" {
  expect parse(listing([entry("a", catalog), entry("a", catalog)])) fails Invalid.repeated("a")
  expect parse(listing([entry("a", `"kind":"catalog","to":4`)])) fails Invalid.past_newest("a")
}

test "an index that's cut short is refused" {
  source = listing([entry("a", catalog)])
  for size in 0..source.size {
    expect parse(source.bytes[..size]) fails Invalid.malformed(_)
  }
}

type Digit = Int where 0 <= it < 16

data Sample { name: Text, from: Edition?, to: Edition, size: Size, digit: Digit }

// What's proved of the new index only reaches the tablets through this.
test "any index is read back as it was saved" (samples: List<Sample>, newest: Edition) {
  var saved = Index { newest, files: [] }
  for number, sample in samples {
    name = Name.of("{number}{sample.name}") else continue
    if (sample.from else no_edition) >= sample.to or saved.names().has(name) { continue }
    kind: Kind = if sample.from is none { :catalog } else { :update }
    sha256 = sample.digit.hex(1).repeat(64)
    saved.files.push(File {
      name,
      kind,
      from: sample.from,
      to: sample.to,
      size: sample.size,
      sha256,
    })

    saved.newest = max(saved.newest, sample.to)
  }

  expect parse(saved.encode()) == saved
}
