// Compares the files on the disk with what the index says of them.
import codec
import cores
import io
import sha256
import system { FileTime }
import ./index { File }

pub table Damage | reason: Str {
  missing        | "it's missing"
  wrong_size     | "its size is wrong"
  wrong_checksum | "its checksum is wrong"
  empty          | "it's empty"
}

// If the file is missing, `size_on_disk` is 0 and `modified` is none.
pub data Inspected { file: File, damage: Damage?, size_on_disk: Int, modified: FileTime? }
  where damage is not none or not file.is_empty_catalog()

// Fails if a file can't be read, or is a link or anything else but a regular file. Tablets may
// still be able to download that, so it can't be called either sound or damaged.
pub fn inspect_all(folder: io.Folder, files: [File]) -> List<Inspected> {
  claim if succeeds {
    result.size == files.size and every i, file in files { result[i].file == file }
  }

  cores.map(files, file => inspect(folder, file))
}

fn inspect(folder: io.Folder, file: File) -> Inspected {
  claim if succeeds { result.file == file }

  opened = folder.open(file.name) catch io.Error { reason: :missing, .. } {
    return Inspected { file, damage: :missing, size_on_disk: 0, modified: none }
  }

  opened.fail_if_changed(() => {
    stat = opened.stat()
    damage: Damage? = if stat.size != file.size {
      :wrong_size
    } else if not checksum(opened).equals_no_case_ascii(file.sha256) {
      :wrong_checksum
    } else if file.is_empty_catalog() {
      :empty
    } else {
      none
    }

    Inspected { file, damage, size_on_disk: stat.size, modified: stat.modified }
  })
}

fn checksum(opened: io.File) -> Text {
  var hash = sha256.Sha256.new()
  opened.read_with(chunk => hash.add(chunk))
  codec.hex(hash.digest())
}

pub spec fn names_differ(inspected: [Inspected]) -> Bool {
  every i, one in inspected {
    every j, other in inspected { i == j or one.file.name != other.file.name }
  }
}
