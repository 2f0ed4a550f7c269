// Tells from the two saves alone how far a merge or a catch-up between them has got.
import ./saves { Account, Guest }

pub type Standing =
  | free         // The guest belongs to nobody.
  | uncommitted  // The account's save shows that one was begun, and wasn't committed.
  | committed    // The account has the guest's progress.
  // The guest is this account's, but the account's save knows nothing of its progress. That may be
  // an older copy, such as a backup, and a newer one may have it.
  | unrecorded

pub type Refusal =
  | held_by(account: Text)
  | copy_of_absorbed
  | played_since
  | older_account
  | not_absorbed

pub Refusal is Shown {
  fn text(self) -> LogLine {
    match self {
      :held_by(account) => "this guest is reserved for account {account}, or absorbed by it"
      :copy_of_absorbed => "the account has already absorbed another copy of this guest; this one isn't caught up, so run `savemerge catch-up`"
      :played_since => "the guest has changed since the account absorbed it; both are left as they are until you run `savemerge catch-up`"
      :older_account => "this copy of the account doesn't know of the guest, so it can't release it; use the current copy, or merge into this one"
      :not_absorbed => "the account hasn't absorbed this guest; run `savemerge merge`"
    }
  }
}

fn check_holder(guest: Guest, account: Account) {
  if guest.holder() is some(holder) and holder != account.id { fail Refusal.held_by(holder) }
}

// How far a catch-up has got, for a folder whose guest id the account has absorbed.
pub fn of_catch_up(guest: Guest, account: Account) -> Standing {
  check_holder(guest, account)
  absorption = account.absorbed.get(guest.id) else fail Refusal.not_absorbed
  match guest.status {
    :free => if absorption.expecting.is_empty() { :free } else { :uncommitted }
    :reserved(reservation) if absorption.expecting.has(reservation.token) => :uncommitted
    else => if absorption.has_taken(guest.progress) { :committed } else { :unrecorded }
  }
}

// The standing for `merge` and `recover`, which refuse a folder that needs a catch-up.
pub fn of(guest: Guest, account: Account) -> Standing {
  if account.absorbed.has(guest.id) {
    return match of_catch_up(guest, account) {
      :free => fail Refusal.copy_of_absorbed
      :uncommitted => :uncommitted
      :committed => :committed
      // To call this finished would lose whatever the guest has bought or completed since.
      :unrecorded => fail Refusal.played_since
    }
  }

  check_holder(guest, account)
  match guest.status {
    :free => if account.expecting.has(guest.id) { :uncommitted } else { :free }
    :reserved(reservation) if account.expecting.get(guest.id) == reservation.token => :uncommitted
    else => :unrecorded
  }
}
