// Looks at the hub's folder, which is never changed.
import io
import ./names { Naming, Number }

pub data Spool { path: Path, naming: Naming }

// A file whose name is a batch's, and the number in that name.
pub data BatchFile { number: Number, name: Text }

// The oldest files come first, since they're the next to be rotated away.
pub data Listing { files: List<BatchFile>, names: Set<Text>, numbers: Set<Number> }

// Why a file couldn't be dealt with. Only an `obstacle` is worth another try.
pub type Mishap = not_a_file | rotated_to(name: Text) | gone | obstacle

pub fn Spool.open(self) -> io.Folder { io.Folder.open_to_read(@path) }

pub fn Spool.list(self, folder: io.Folder) -> Listing {
  claim if succeeds {
    every file in result.files { @naming.number_of(file.name) == file.number }
  }

  // A listing may have neither name of a file that's renamed meanwhile. A batch gets its ending
  // only once, so one of two listings has it.
  var listed = Set.of(folder.list_names())
  if @naming.rotated is not none { listed.extend(folder.list_names()) }

  var files = listed.filter_map(name => BatchFile { number: try @naming.number_of(name), name })
  files.sort_by(file => (file.number, file.name[..]))
  numbers = Set.of(files.map(file => file.number))
  Listing { files, names: listed, numbers }
}

pub fn Spool.is_gone(self, name: Str) -> Bool {
  not (io.exists("{@path}/{name}") catch _ { true })
}

// The state folder can give the same errors as a file in the spool, so this looks for itself.
pub fn Spool.explain(self, name: Str, failure: io.Error) -> Mishap {
  if failure.reason is :is_folder | :not_file | :link and not @is_regular_file(name) {
    return :not_a_file
  }

  if failure.reason is not :missing or not @is_gone(name) { return :obstacle }
  rotated = @naming.rotation_of(name) else return :gone
  if @is_gone(rotated) { :gone } else { :rotated_to(rotated) }
}

fn Spool.is_regular_file(self, name: Str) -> Bool {
  (@open().stat(name) catch _ { none })?.kind == :file
}
