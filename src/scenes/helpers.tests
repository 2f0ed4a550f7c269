// What the scenes share: the usual commands and answers, and ways to read and write the saves.
import server/scenarios { CommandResult, main_host, read_file_bytes, write_file }
import ../saves { Account, Guest }

pub const preview_command = "preview guest account --rules rules.json"
pub const merge_command = "merge guest account --rules rules.json"
pub const rival_command = "merge guest eero --rules rules.json"
pub const recover_command = "recover guest account"

pub fn catching_up(folder: Str, account: Str = "account") -> Text {
  "catch-up {folder} {account} --rules rules.json"
}

pub const held_reason = "this guest is reserved for account aino, or absorbed by it"
pub const copy_reason = "the account has already absorbed another copy of this guest; this one isn't caught up, so run `savemerge catch-up`"
pub const changed_reason = "the guest has changed since the account absorbed it; both are left as they are until you run `savemerge catch-up`"
pub const backup_reason = "this copy of the account doesn't know of the guest, so it can't release it; use the current copy, or merge into this one"

pub fn refused_as(reason: Str) -> CommandResult {
  CommandResult { exit_code: 1, stderr: "savemerge: {reason}\n" }
}

pub const caught_up = "Guest g1 has caught up with account aino.\n"
pub const nothing_new = "Guest g1 has nothing new for account aino.\n"
pub const not_caught_up = "The catch-up wasn't made. Guest g1 is as it was, and free to play.\n"

pub fn save_in(folder: Str) -> List<u8> {
  read_file_bytes("{folder}/save.json") else panic("the save is missing")
}

pub fn guest_in(folder: Str) -> Guest {
  :guest(guest) = saves.decode(save_in(folder)) else panic("it isn't a guest's save")
  guest
}

pub fn account_in(folder: Str) -> Account {
  :account(account) = saves.decode(save_in(folder)) else panic("it isn't an account's save")
  account
}

pub fn paid_gems(account: Str = "account") -> Int {
  account_in(account).progress.balances["gems"].paid
}

// By its path, each save.json on the machine.
pub fn all_saves() -> Map<Text, List<u8>> {
  main_host().edit_disk(disk => disk.files.filter((path, _) => path.ends_with("/save.json")))
}

pub fn copy_save(from: Str, to: Str) { write_file("{to}/save.json", save_in(from)) }

pub fn write_guest(folder: Str, guest: Guest) {
  write_file("{folder}/save.json", saves.encode(:guest(guest)))
}

pub fn edit_guest(folder: Str, change: fn(edit Guest)) {
  var guest = guest_in(folder)
  change(edit guest)
  write_guest(folder, guest)
}

pub fn edit_account(change: fn(edit Account)) {
  var account = account_in("account")
  change(edit account)
  write_file("account/save.json", saves.encode(:account(account)))
}
