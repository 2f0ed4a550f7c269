// Ways to cut a run short, and checks of what it leaves behind.
import server/scenarios { CommandResult, run_command, set_disk_fault }
import ../saves { Guest, Owner, Reservation }
import ./helpers {
  account_in, changed_reason, copy_reason, edit_account, guest_in, not_caught_up, refused_as,
  write_guest,
}

// The last write that a merge made before it was killed.
pub type LastWrite = nothing | expected | reserved | committed

pub fn write_killed_merge(folder: Str, last_write: LastWrite) {
  var guest = guest_in(folder)
  token = "token of {guest.id}"
  match last_write {
    :nothing => return
    :expected | :reserved => edit_account(account => { account.expecting[guest.id] = token })
    :committed => expect run_command("merge {folder} account --rules rules.json").exit_code == 0
  }

  if last_write is :expected { return }
  guest.status = :reserved(Reservation { account: "aino", token })
  write_guest(folder, guest)
}

// Each write syncs the file and then its folder.
pub const syncs_per_write = 2

// Returns the exit code, which is 3 unless the command ends without needing more syncs than that.
pub fn run_until_disk_fails(command: Str, good_syncs: Int) -> Int {
  set_disk_fault(:error_after(good_syncs), optional: true)
  ran = run_command(command)
  set_disk_fault(:ok)
  ran.exit_code
}

// Whether the account has the guest's gem pouch. This goes by what it owns, and not by its records.
pub fn has_guest(folder: Str) -> Bool { account_in(folder).progress.purchases.has("GPA.2002") }

pub fn owners() -> List<Text> {
  folders: List<Text> = ["account", "eero"]
  folders.filter(folder => has_guest(folder))
}

// What has to hold at any moment, even before recovery.
pub fn expect_guest_in_one_place() {
  expect owners().size <= 1
  match guest_in("guest").status {
    :free => expect owners().is_empty()
    :reserved(_) => {}
    :absorbed(_) => expect owners().size == 1
  }
}

// Recovers the guest, which was `before` until its merge. Returns whether the account has it.
pub fn recover_and_check(folder: Str, before: Guest) -> Bool {
  expect run_command("recover {folder} account").exit_code == 0
  account = account_in("account")
  is_in = account.absorbed.has(before.id)
  status: saves.Status = if is_in { :absorbed(Owner { account: "aino" }) } else { :free }
  expect guest_in(folder) == Guest { ..before, status }
  expect not account.expecting.has(before.id)
  for receipt, _ in before.progress.purchases {
    expect account.progress.purchases.has(receipt) == is_in
  }

  is_in
}

// Whether the account has all that the folder paid for. This doesn't go by its records.
pub fn is_credited(folder: Str, account: Str = "account") -> Bool {
  purchases = account_in(account).progress.purchases
  guest_in(folder).progress.purchases.all((receipt, _) => purchases.has(receipt))
}

// Recovers a copy, which was `before` until its catch-up, and checks that it's told the truth.
pub fn recover_copy(folder: Str, before: Guest) {
  // This is read first, since a power cut after the recovery may undo a token that wasn't synced.
  has_token = not account_in("account").absorbed["g1"].expecting.is_empty()
  recovery = run_command("recover {folder} account")
  if is_credited(folder) {
    expect recovery.stdout.starts_with("Guest g1 had already joined account aino.\n")
    expect guest_in(folder) == Guest { ..before, status: :absorbed(Owner { account: "aino" }) }
  } else {
    expect guest_in(folder) == before
    expect recovery
      == if before.status is not :free {
        refused_as(changed_reason)
      } else if not has_token {
        refused_as(copy_reason)  // Nothing was written.
      } else {
        CommandResult { stdout: not_caught_up }
      }
  }
}
