// The index, which tells tablets what they can download. The publisher adds to it.
import json { Json }

pub const file_name = "index.json"

pub type Edition = Int where it >= 1, "must be 1 or more"

// Where a tablet stands if it holds no catalog. Every full catalog leads on from here.
pub const no_edition = 0

pub type Kind = catalog | update

// Hidden names are left for this program's own files.
pub type Name = Text
  where is_plain_name(it), "must be a file directly in the folder, and not hidden or the index"

pub type Checksum = Text
  where it.size == 64 and it.bytes.all(byte => byte.to_digit(16) is not none),
    "must be 64 hex digits"

// `kind` repeats what `from` says, so that an update whose `from` was forgotten can't pass for a
// very small catalog.
pub data File { name: Name, kind: Kind, from: Edition?, to: Edition, size: Size, sha256: Checksum }
  where (kind is :update) == (from is not none), "an update needs a `from`, and a catalog has none",
    (from else no_edition) < to, "an update has to lead to a later edition"

pub data Index { newest: Edition, files: List<File> }

pub Index is Json { is_saved = true }

pub type Invalid = malformed(json.Error) | repeated(Text) | past_newest(Text)

pub Invalid is Shown {
  fn text(self) -> LogLine {
    match self {
      :malformed(cause) => "{cause}"
      :repeated(name) => "{name} is listed twice"
      :past_newest(name) => "{name} leads past the newest edition"
    }
  }
}

fn is_plain_name(name: Str) -> Bool {
  not name.is_empty()
    and not name.starts_with(".")
    and name != file_name
    and name.chars.all(char => char != '/' and not char.is_unsafe_to_print())
}

// The edition that this file leads on from.
pub fn File.start(self) -> Int { @from else no_edition }

// A failed export leaves one. An empty update is fine, since a day may have no price changes.
pub fn File.is_empty_catalog(self) -> Bool { @kind is :catalog and @size == 0 }

pub spec fn Index.lists(self, name: Str) -> Bool {
  any file in @files { file.name == name }
}

pub fn Index.names(self) -> Set<Text> {
  claim every name: Text { result.has(name) == @lists(name) }

  Set.of(@files.map(file => Text(file.name)))
}

// Refuses a field that it doesn't know, because saving the index would drop it.
pub fn parse(source: [u8]) -> Index {
  claim if succeeds { names_differ(result.files) }

  index = json.decode_strict<Index>(source) catch e { fail Invalid.malformed(e) }
  check_names_differ(index.files)
  for file in index.files {
    if file.to > index.newest { fail Invalid.past_newest(file.name) }
  }

  index
}

pub spec fn names_differ(files: [File]) -> Bool {
  every i, one in files {
    every j, other in files { i == j or one.name != other.name }
  }
}

pub fn check_names_differ(files: [File]) {
  claim succeeds == names_differ(files)

  var names = Set<Text>()
  for done, file in files {
    invariant every name in names {
      any i in 0..done { files[i].name == name }
    }

    invariant every i in 0..done { names.has(files[i].name) }

    if names.has(file.name) { fail Invalid.repeated(file.name) }
    names.add(file.name)
  }
}

pub fn Index.encode(self) -> Text { json.pretty(json.encode(self)) + "\n" }
