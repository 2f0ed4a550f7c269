// Reads and writes the save folders, and reads the rules file.
import file_changes { SaveOptions }
import file_details
import io
import system { Disk }
import ./rules { Rules }
import ./safety
import ./saves { Account, Guest, Save }

// Long enough for another merge to end. A game that's running holds its lock for longer.
const lock_wait = 5s

// A file that can't be used, and why not.
pub data BadFile { path: Text, reason: Text }

// Another program has a save folder's lock, or may have: the folder was replaced, or its save's
// link was pointed elsewhere, while this run waited for a lock.
pub data InUse { folder: Text }

// The new save may or may not be in place, so the command has to stop.
pub data WriteFailed { cause: io.Error }

pub BadFile is Shown {
  fn text(self) -> LogLine { "{@path}: {system.unquoted_line(@reason)}" }
}

pub InUse is Shown {
  fn text(self) -> LogLine { "{@folder} is in use by the game or by another merge" }
}

pub WriteFailed is Shown {
  fn text(self) -> LogLine { "{@cause}; run `savemerge recover` on the same folders" }
}

// A save.json, the name in its folder of the file that it leads to, and its contents when this run
// last read or wrote it.
type SaveFile { path: Path, name: Text, seen: List<u8> }

// A folder whose lock this run holds. Its path may come to lead to another folder, which the game
// may have locked, so a save is only ever written through `opened`.
type LockedFolder { path: Path, opened: io.Folder, lock: io.Lock }

// A save that was read under its folder's lock, and so may be replaced.
type LockedSave { folder: LockedFolder, file: SaveFile }

// Returns the name in `folder` of the file that `path` is, or that its links end at. One that's
// anywhere else is refused, since the folder's lock wouldn't keep the game away from it.
fn real_name(folder: Path, path: Path) -> Text {
  if file_details.metadata(path, follow: false)?.kind != :link { return "save.json" }

  // This compares full paths. Comparing the files would take a hard link for the one that's meant.
  for entry in io.list(folder) {
    if entry.stat.kind is :file and io.is_within(path, "{folder}/{entry.name}") {
      return entry.name
    }
  }

  fail BadFile {
    path: path.display(),
    reason: "it's a link to a file that isn't directly in this folder",
  }
}

fn load(folder: Path) -> (Save, SaveFile) {
  // The save is what the file held, and it's that file which a write will replace.
  claim if succeeds {
    any io.read(path, _) returned contents {
      path == result.1.path
        and result.1.seen == contents
        and saves.decode(contents) returns save
        and identical(save, result.0)
    }
  }

  path: Path = "{folder}/save.json"

  // Reading a pipe could wait for ever, with the folders locked.
  if io.stat(path) is some(stat) and stat.kind is not :file {
    fail BadFile { path: path.display(), reason: "it isn't a regular file" }
  }

  contents = io.read(path)
  name = real_name(folder, path)
  save = saves.decode(contents) catch e { fail BadFile { path: path.display(), reason: "{e}" } }
  (save, SaveFile { path, name, seen: contents })
}

// This and the next three functions are all the checks for a folder or a link that was replaced.
// They're made after each wait for a lock, and just before each rename.
fn LockedFolder.is_in_place(self) -> Bool {
  io.stat(@path) is some(found) and @opened.stat() is some(own) and found.is_same_file(own)
}

// Refuses a folder that has been replaced, since this run doesn't have the new one's lock.
fn LockedFolder.check_in_place(self) {
  if not @is_in_place() { fail InUse { folder: @path.display() } }
}

// Also refuses a save whose link has been pointed elsewhere since it was read.
fn LockedSave.check_in_place(self) {
  @folder.check_in_place()
  if real_name(@folder.path, @file.path) != @file.name {
    fail InUse { folder: @folder.path.display() }
  }
}

// Whether the paths still lead to this folder and this file, and it holds what this run last saw.
fn LockedSave.is_unchanged(self) -> Bool {
  @folder.is_in_place()
    and io.stat(@file.path) is some(found)
    and @folder.opened.stat(@file.name) is some(own)
    and found.is_same_file(own)
    and @folder.opened.read(@file.name) == @file.seen
}

// Replaces the file in one rename, and syncs it and its folder. It fails if a program that ignores
// the lock has written the file meanwhile, or has put another file or folder in its place.
//
// The write is made by hand, since std's `replace_if_unchanged` takes a path, which may by now lead
// to a folder that the game has locked. `io.Folder.save` does write through an open folder, but it
// allows for no check between the sync and the rename.
fn LockedSave.replace_if_unchanged(self, contents: [u8]) {
  claim before file_changes.with_uncommitted_file_in(folder, name, _, _) {
    identical(folder, @folder.opened) and name == @file.name
  }

  claim never uses files except [
    files.read,
    file_changes.with_uncommitted_file_in,
    Disk.write_at,
    Disk.sync,
    file_changes.PendingFile.commit_unsynced,
    io.Folder.sync,
  ]

  file_changes.with_uncommitted_file_in(@folder.opened, @file.name, SaveOptions {}, draft => {
    if Disk.write_at(draft.file, 0, contents) is :failed(reason) {
      fail io.error(@file.path, reason)
    }

    if Disk.sync(draft.file, whole: true) is :failed(reason) { fail io.error(@file.path, reason) }

    // This comes after the sync, which may be slow, so that a change is unlikely to follow it.
    if not @is_unchanged() { fail io.error(@file.path, :changed) }
    draft.commit_unsynced()
  })

  @folder.opened.sync()
}

pub spec fn has_write_failed() -> Bool { LockedSave.replace_if_unchanged failed _ }

fn LockedSave.replace(edit self, save: Save) {
  claim never uses files except [LockedSave.replace_if_unchanged]
  claim before LockedSave.replace_if_unchanged(locked, contents) {
    identical(locked, old self) and contents == saves.encode(save).bytes
  }

  claim fails == has_write_failed()
  claim if succeeds { LockedSave.replace_if_unchanged returned _ }
  claim identical(@folder, old @folder)
  claim @file.path == old @file.path and @file.name == old @file.name

  contents = saves.encode(save).into_bytes()
  @replace_if_unchanged(contents) catch cause { fail WriteFailed { cause } }
  @file.seen = contents
}

// The folder is locked, and not save.json, since each write puts a new file at that name. The
// kernel releases the lock if the program is killed.
fn lock(path: Path) -> LockedFolder {
  claim if succeeds {
    result.path == path and any io.Folder.lock(locked) returned held {
      identical(locked, result.opened) and identical(held, result.lock)
    }
  }

  opened = io.Folder.open_to_edit(path)
  held = opened.lock(lock_wait) catch io.Error { reason: :busy, .. } {
    fail InUse { folder: path.display() }
  }

  folder = LockedFolder { path, opened, lock: held }
  folder.check_in_place()
  folder
}

// A guest's save and an account's, with both folders locked until this is dropped.
pub type Pair {
  pub readonly guest: Guest,
  pub readonly account: Account,
  guest_save: LockedSave,
  account_save: LockedSave,
}

pub fn Pair.open(guest_folder: Path, account_folder: Path) -> Pair {
  // A save that was read before its folder was locked might be out of date.
  claim before load(folder) { lock(folder) returned _ }
  claim if succeeds {
    any load(folder) returned loaded {
      folder == guest_folder
        and identical(loaded, (Save.guest(result.guest), result.guest_save.file))
    }
  }

  claim if succeeds {
    any load(folder) returned loaded {
      folder == account_folder
        and identical(loaded, (Save.account(result.account), result.account_save.file))
    }
  }

  // Each is written through the folder that was locked for it.
  claim if succeeds {
    any lock(folder) returned held {
      folder == guest_folder and identical(held, result.guest_save.folder)
    }
      and any lock(folder) returned held {
        folder == account_folder and identical(held, result.account_save.folder)
      }
  }

  if io.is_same_file(guest_folder, account_folder) {
    fail BadFile { path: guest_folder.display(), reason: "a save can't be merged into itself" }
  }

  // Every run locks a guest before an account, so two merges never wait for each other.
  locked_guest = lock(guest_folder)
  (:guest(guest), guest_file) = load(guest_folder) else fail BadFile {
    path: guest_folder.display(),
    reason: "this is an account's save, not a guest's",
  }

  guest_save = LockedSave { folder: locked_guest, file: guest_file }
  locked_account = lock(account_folder)
  guest_save.check_in_place()  // It may have been replaced during that wait too.
  (:account(account), account_file) = load(account_folder) else fail BadFile {
    path: account_folder.display(),
    reason: "this is a guest's save, not an account's",
  }

  account_save = LockedSave { folder: locked_account, file: account_file }
  Pair { guest, account, guest_save, account_save }
}

pub fn Pair.save_guest(edit self, take guest: Guest) {
  proved require safety.may_save_guest(@guest, guest, @account)
  claim before LockedSave.replace(locked, save) {
    identical(locked, old @guest_save) and save is :guest(saved) and identical(saved, guest)
  }

  claim if succeeds { LockedSave.replace returned _ and identical(@guest, guest) }

  @guest_save.replace(:guest(guest))
  @guest = guest
}

pub fn Pair.save_account(edit self, take account: Account) {
  proved require safety.may_save_account(@account, account, @guest)
  claim before LockedSave.replace(locked, save) {
    identical(locked, old @account_save) and save is :account(saved) and identical(saved, account)
  }

  claim if succeeds {
    LockedSave.replace returned _ and identical(@account, account)
  }

  @account_save.replace(:account(account))
  @account = account
}

// One save needs no lock, since it's always replaced whole.
pub fn read_save(folder: Path) -> Save { load(folder).0 }

pub fn read_rules(path: Path) -> Rules {
  contents = io.read(path)
  rules.decode(contents) catch e { fail BadFile { path: path.display(), reason: "{e}" } }
}
