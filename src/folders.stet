// Reads the save folders.
import io
import system
import ./saves { Save }

// A file that can't be used, and why not.
pub data BadFile { path: Text, reason: Text }

pub BadFile is Shown {
  fn text(self) -> LogLine { "{@path}: {system.unquoted_line(@reason)}" }
}

fn save_path(folder: Path) -> Path { "{folder}/save.json" }

pub fn read_save(folder: Path) -> Save {
  path = save_path(folder)
  contents = io.read(path)
  saves.decode(contents) catch e { fail BadFile { path: path.display(), reason: "{e}" } }
}
