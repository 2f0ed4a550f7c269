// Tells from the two saves alone how far a merge between them has got.
import ./saves { Account, Guest }

pub type Standing =
  | free         // The guest belongs to nobody.
  | uncommitted  // The account's save shows that a merge was begun, and wasn't committed.
  | committed    // The account has the guest's progress.
  // The guest is this account's, but the account's save knows nothing of its progress. That may be
  // an older copy, such as a backup, and a newer one may have it.
  | unrecorded

pub type Refusal =
  | taken(account: Text)
  | copy_of_absorbed
  | played_since
  | older_account
  | not_absorbed

pub Refusal is Shown {
  fn text(self) -> LogLine {
    match self {
      :taken(account) => "this guest is reserved for account {account}, or absorbed by it"
      :copy_of_absorbed => "the account has already absorbed another copy of this guest"
      :played_since =>
        "the guest has changed since the account absorbed it; both are left as they are"
      :older_account => "this copy of the account doesn't know of the guest, so it can't release it; use the current copy, or merge into this one"
      :not_absorbed => "the account hasn't absorbed this guest; run `savemerge merge`"
    }
  }
}

pub fn of(guest: Guest, account: Account) -> Standing {
  absorption = account.absorbed.get(guest.id)
  holder = guest.holder() else {
    if absorption is not none { fail Refusal.copy_of_absorbed }
    return if account.expecting.has(guest.id) { :uncommitted } else { :free }
  }

  if holder != account.id { fail Refusal.taken(holder) }
  if absorption is some(taken) {
    // To call this finished would lose whatever the guest has bought or completed since.
    if taken.guest_progress != guest.progress { fail Refusal.played_since }
    return :committed
  }

  if guest.status is :reserved(reservation)
      and account.expecting.get(guest.id) == reservation.token {
    :uncommitted
  } else {
    :unrecorded
  }
}

// How far a catch-up has got, for a folder whose guest id the account has absorbed.
pub fn of_catch_up(guest: Guest, account: Account) -> Standing {
  if guest.holder() is some(holder) and holder != account.id { fail Refusal.taken(holder) }
  absorption = account.absorbed.get(guest.id) else fail Refusal.not_absorbed
  if guest.status is :free { return :free }
  if absorption.has_taken(guest.progress) { :committed } else { :unrecorded }
}
