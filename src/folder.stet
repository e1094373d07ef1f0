// The server's folder, locked for the length of a run.
import error
import io
import ./index
import ./inspection
import ./plan { Survey }

pub type Folder { files: io.Folder, lock: io.Lock }

// Waits for the publisher, or another run, to let go of the folder. Dry runs can share it.
pub fn Folder.open(path: Path) -> Folder {
  files = io.Folder.open_to_read(path)
  lock = files.lock(shared: true)
  Folder { files, lock }
}

pub fn Folder.survey(self) -> Survey {
  listed = index.parse(@files.read(index.file_name)) catch index.Invalid(cause) {
    fail error.other("{@files.name_of(index.file_name)}: {cause}")
  }

  Survey { index: listed, inspected: inspection.inspect_all(@files, listed.files) }
}
