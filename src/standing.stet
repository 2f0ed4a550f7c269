// Tells from the two saves alone how far a merge or a catch-up between them has got.
import ./saves { Absorption, Account, Guest }

// An account takes in a guest id by a merge, and any later folder with that id by a catch-up.
pub type Kind = merge | catch_up

// Until the account has the folder's progress, each case says which kind of transfer it needs.
pub type Standing =
  | free(Kind)         // The guest belongs to nobody.
  | uncommitted(Kind)  // The account's save shows that one was begun, and wasn't committed.
  | committed          // The account has the folder's progress.
  // The guest is this account's, but the account's save neither has this progress nor expects it.
  // Either the folder has been played on since it was taken, or the save is an older copy, such as
  // a backup, and a newer one may have it.
  | unrecorded(Kind)

pub type Refusal =
  | held_by(account: Text)
  | copy_of_absorbed
  | played_since
  | older_account
  | not_absorbed

pub Refusal is Shown {
  fn text(self) -> LogLine {
    match self {
      :held_by(account) => "this guest is reserved for account {account}, or absorbed by it"
      :copy_of_absorbed => "the account has already absorbed another copy of this guest; this one isn't caught up, so run `savemerge catch-up`"
      :played_since => "the guest has changed since the account absorbed it; both are left as they are until you run `savemerge catch-up`"
      :older_account => "this copy of the account doesn't know of the guest, so it can't release it; use the current copy, or merge into this one"
      :not_absorbed => "the account hasn't absorbed this guest; run `savemerge merge`"
    }
  }
}

// Refuses a guest that's another account's.
pub fn check_holder(guest: Guest, account: Account) {
  if guest.holder() is some(holder) and holder != account.id { fail Refusal.held_by(holder) }
}

fn of_merge(guest: Guest, expected_token: Text?) -> Standing {
  match guest.status {
    :free => if expected_token is none { :free(:merge) } else { :uncommitted(:merge) }
    :reserved(reservation) if expected_token == reservation.token => :uncommitted(:merge)
    else => :unrecorded(:merge)
  }
}

fn of_catch_up(guest: Guest, absorption: Absorption) -> Standing {
  match guest.status {
    :free => if absorption.expecting.is_empty() {
      :free(:catch_up)
    } else {
      :uncommitted(:catch_up)
    }
    :reserved(reservation) if absorption.expecting.has(reservation.token) => :uncommitted(:catch_up)
    else => if absorption.has_taken(guest.progress) { :committed } else { :unrecorded(:catch_up) }
  }
}

pub fn of(guest: Guest, account: Account) -> Standing {
  check_holder(guest, account)
  if account.absorbed.get(guest.id) is some(absorption) {
    of_catch_up(guest, absorption)
  } else {
    of_merge(guest, account.expecting.get(guest.id))
  }
}
