// The file that the curve was read from, and that a confirmed edit is saved to.
import file_changes { Snapshot }
import io

// `known` is what this program last read from the file or saved there.
pub type CurveFile { path: Path, pub readonly known: Text }

pub fn CurveFile.read(path: Path) -> CurveFile { CurveFile { path, known: io.read_text(path) } }

// Returns what the file holds now. If it can't be read, a save will find that too and report it.
pub fn CurveFile.look(self) -> Snapshot {
  // Nothing is read that was found to be a pipe, a device or a folder.
  claim never uses files except [io.stat, file_changes.snapshot]
  claim before file_changes.snapshot(source, _) {
    last io.stat(source) returned found and if found is some(stat) { stat.kind is :file }
  }

  reread(@path) catch _ { Snapshot { bytes: copy @known.bytes } }
}

// Reading a pipe or a terminal again could wait forever, and wouldn't give the curve.
fn reread(path: Path) -> Snapshot {
  if io.stat(path) is some(stat) and stat.kind is not :file { fail io.error(path, :not_file) }
  file_changes.snapshot(path)
}

// True if saving over these contents would undo a change that was made elsewhere.
pub fn CurveFile.has_other_changes(self, seen: Snapshot) -> Bool {
  seen.bytes is some(bytes) and bytes != @known.bytes
}

// Fails, and writes nothing, if the file has changed again since it was seen.
pub fn CurveFile.save(edit self, seen: Snapshot, text: Str) {
  claim before Snapshot.replace_if_unchanged(expected, path, bytes, _) {
    expected == seen and path == old @path and bytes == text.bytes
  }

  claim never uses files except [Snapshot.replace_if_unchanged]
  claim if succeeds { Snapshot.replace_if_unchanged returned _ and @known == text }
  claim if fails { @known == old @known }

  // The mode is only for a file that's made again, and the umask is taken from it. Without one,
  // that file would be private.
  seen.replace_if_unchanged(@path, text, mode: 0o666)
  @known = text
}
