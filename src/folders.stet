// Reads the save folders and the rules file.
import io
import system
import ./rules { Rules }
import ./saves { Account, Guest, Save }

// A file that can't be used, and why not.
pub data BadFile { path: Text, reason: Text }

pub BadFile is Shown {
  fn text(self) -> LogLine { "{@path}: {system.unquoted_line(@reason)}" }
}

fn save_path(folder: Path) -> Path { "{folder}/save.json" }

pub fn read_save(folder: Path) -> Save {
  path = save_path(folder)
  contents = io.read(path)
  saves.decode(contents) catch e { fail BadFile { path: path.display(), reason: "{e}" } }
}

pub fn read_guest(folder: Path) -> Guest {
  :guest(guest) = read_save(folder)
    else fail BadFile { path: folder.display(), reason: "this is an account's save, not a guest's" }

  guest
}

pub fn read_account(folder: Path) -> Account {
  :account(account) = read_save(folder)
    else fail BadFile { path: folder.display(), reason: "this is a guest's save, not an account's" }

  account
}

pub fn read_rules(path: Path) -> Rules {
  contents = io.read(path)
  rules.decode(contents) catch e { fail BadFile { path: path.display(), reason: "{e}" } }
}
