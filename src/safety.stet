// Says which writes of a save are safe, and proves that no series of them puts a guest in two
// accounts, or leaves one that can't be recovered. src/folders.stet requires this of every write. A
// kill only cuts such a series short, so the rules hold wherever the program is killed. The last
// four proofs are about catch-ups and refunds, and allow for any number of copies of a guest.
import ./catch_up
import ./merge { loses_nothing }
import ./reports { Report }
import ./saves { Absorption, Account, Guest, was_brought_receipt, was_brought_reward }

pub spec fn belongs_to(guest: Guest, account_id: Str) -> Bool {
  match guest.status {
    :free => false
    :reserved(reservation) => reservation.account == account_id
    :absorbed(owner) => owner.account == account_id
  }
}

pub spec fn has_absorbed(account: Account, guest: Guest) -> Bool { account.absorbed.has(guest.id) }

// The account has taken this folder: its record of the merge, or of a catch-up, has all that the
// guest's own save does. It's written apart from `Absorption.has_taken`, which it checks.
pub spec fn has_taken(account: Account, guest: Guest) -> Bool {
  account.absorbed.get(guest.id) is some(absorption)
    and (absorption.guest_progress == guest.progress
      or any later in absorption.catch_ups { later.guest_progress == guest.progress })
}

pub spec fn has_token(guest: Guest, token: Str) -> Bool {
  guest.status is :reserved(reservation) and reservation.token == token
}

// The guest is reserved under a token that this copy of the account is waiting for.
pub spec fn expects(account: Account, guest: Guest) -> Bool {
  guest.status is :reserved(reservation)
    and if account.absorbed.get(guest.id) is some(absorption) {
      absorption.expecting.has(reservation.token)
    } else {
      account.expecting.get(guest.id) == reservation.token
    }
}

// The account has absorbed the guest's id, and can't release this folder.
pub spec fn is_bound(guest: Guest, account: Account) -> Bool {
  has_absorbed(account, guest) and belongs_to(guest, account.id) and not expects(account, guest)
}

// A catch-up that may be this folder's was begun, and wasn't committed.
pub spec fn is_catching_up(guest: Guest, account: Account) -> Bool {
  account.absorbed.get(guest.id) is some(absorption)
    and if guest.status is :free {
      not absorption.expecting.is_empty()
    } else {
      expects(account, guest)
    }
}

// A guest's progress never changes. It's only reserved for an account that expects it. Only that
// account may release it, if it hasn't committed, or mark it as absorbed, if it has its progress.
// Its token is only replaced by a copy of the account that couldn't have released it anyway.
pub spec fn may_save_guest(was: Guest, now: Guest, account: Account) -> Bool {
  spec is_allowed = match now.status {
    :free => (was.status is :free or expects(account, was))
      and (not has_absorbed(account, was) or is_catching_up(was, account))
    :reserved(_) => belongs_to(now, account.id)
      and if was.status is :free {
        expects(account, now)
      } else {
        was.status is :reserved(_)
          and not expects(account, was)
          and not is_catching_up(now, account)
      }
    :absorbed(_) =>
      belongs_to(now, account.id) and (has_taken(account, was) or was.status is :absorbed(_))
  }

  now.id == was.id
    and identical(now.progress, was.progress)
    and (was.status is :free or belongs_to(was, account.id))
    and is_allowed
}

// Each refund is for one of the folder's receipts that no guest has brought to the account before.
pub spec fn refunds_only_new(report: Report, was: Account, guest: Guest) -> Bool {
  every product, _ in report.refunds {
    any receipt, bought in guest.progress.purchases {
      bought == product and not was_brought_receipt(was, receipt)
    }
  }
}

// The account takes in a guest that's reserved for it and that it doesn't have yet, loses nothing
// of either save, and repeats no refund.
pub spec fn absorbs(was: Account, now: Account, guest: Guest) -> Bool {
  belongs_to(guest, was.id)
    and not has_absorbed(was, guest)
    and has_taken(now, guest)
    and is_bound(guest, now)
    and loses_nothing(now.progress, was.progress, guest.progress)
    and now.absorbed.get(guest.id) is some(absorption)
    and refunds_only_new(absorption.report, was, guest)
}

// The merge's record and each earlier catch-up's are just as they were.
pub spec fn keeps_history(was: Absorption, now: Absorption) -> Bool {
  identical(now.guest_progress, was.guest_progress)
    and identical(now.report, was.report)
    and now.catch_ups.size >= was.catch_ups.size
    and every at, earlier in was.catch_ups { identical(now.catch_ups[at], earlier) }
}

// The account notes that it expects a catch-up, and keeps every other copy's token.
pub spec fn adds_token(was: Account, now: Account, guest: Guest) -> Bool {
  identical(now.progress, was.progress)
    and was.absorbed.get(guest.id) is some(before)
    and now.absorbed.get(guest.id) is some(after)
    and keeps_history(before, after)
    and after.catch_ups.size == before.catch_ups.size
    and every token in before.expecting { after.expecting.has(token) }
}

// The account gains no receipt or reward that a guest has brought it before.
pub spec fn repeats_nothing(was: Account, now: Account) -> Bool {
  every receipt, _ in now.progress.purchases {
    was.progress.purchases.has(receipt) or not was_brought_receipt(was, receipt)
  }
    and every reward in now.progress.rewards {
      was.progress.rewards.has(reward) or not was_brought_reward(was, reward)
    }
}

// The account catches up with a folder that's its own, records all of it, repeats no refund, and
// ends just that folder's token. One that it has taken already changes none of its progress.
pub spec fn catches_up(was: Account, now: Account, guest: Guest) -> Bool {
  is_bound(guest, now)
    and has_taken(now, guest)
    and catch_up.loses_nothing(now.progress, was.progress)
    and repeats_nothing(was, now)
    and (not has_taken(was, guest) or identical(now.progress, was.progress))
    and was.absorbed.get(guest.id) is some(before)
    and now.absorbed.get(guest.id) is some(after)
    and keeps_history(before, after)
    and after.catch_ups.size <= before.catch_ups.size + 1
    and if after.catch_ups.get(before.catch_ups.size)?.report is some(report) {
      refunds_only_new(report, was, guest)
    }
    and every token: Text {
      after.expecting.has(token) == (before.expecting.has(token) and not has_token(guest, token))
    }
}

pub spec fn is_unchanged(was: Account, now: Account) -> Bool {
  identical(now.progress, was.progress) and identical(now.absorbed, was.absorbed)
}

// Every other guest's unfinished merge, record and explanation is just as it was.
pub spec fn leaves_others_alone(was: Account, now: Account, guest: Guest) -> Bool {
  every id: Text {
    if id != guest.id {
      now.expecting.get(id) == was.expecting.get(id)
        and identical(now.absorbed.get(id), was.absorbed.get(id))
    }
  }
}

// Short of a commit, the guest's tokens may only change while the guest is free.
pub spec fn may_save_account(was: Account, now: Account, guest: Guest) -> Bool {
  spec keeps_token = now.expecting.get(guest.id) == was.expecting.get(guest.id)

  now.id == was.id
    and leaves_others_alone(was, now, guest)
    and (absorbs(was, now, guest)
      or catches_up(was, now, guest)
      or (adds_token(was, now, guest) and guest.status is :free)
      or (is_unchanged(was, now) and (guest.status is :free or keeps_token)))
}

// An account that has a guest's progress has the guest too, and a guest that's marked as absorbed
// is really in its account.
pub spec fn agree(guest: Guest, account: Account) -> Bool {
  (not has_absorbed(account, guest) or is_bound(guest, account))
    and if guest.status is :absorbed(owner) and owner.account == account.id {
      has_absorbed(account, guest)
    }
}

// If the guest is this account's, then the account either has all of it or is still expecting it,
// which is what `transfer.recover` needs.
pub spec fn is_recoverable(guest: Guest, account: Account) -> Bool {
  if has_absorbed(account, guest) {
    is_bound(guest, account) and has_taken(account, guest)
  } else {
    not belongs_to(guest, account.id) or expects(account, guest)
  }
}

pub proof fn a_new_guest_is_safe(guest: Guest, any_account: Account) {
  require guest.status is :free and not has_absorbed(any_account, guest)

  claim agree(guest, any_account) and is_recoverable(guest, any_account)
}

// `any_account` is the one in the merge, or one with another id.
pub proof fn saving_a_guest_is_safe(
  was: Guest,
  now: Guest,
  account: Account,
  any_account: Account,
) {
  require may_save_guest(was, now, account)
  require any_account.id != account.id or identical(any_account, account)

  claim if agree(was, any_account) { agree(now, any_account) }
  claim if is_recoverable(was, any_account) { is_recoverable(now, any_account) }
  claim if is_bound(was, any_account) { is_bound(now, any_account) }
}

// `any_guest` is the one in the merge, or one with another id.
pub proof fn saving_an_account_is_safe(was: Account, now: Account, guest: Guest, any_guest: Guest) {
  require may_save_account(was, now, guest)
  require any_guest.id != guest.id or identical(any_guest, guest)

  claim if agree(any_guest, was) { agree(any_guest, now) }
  claim if is_recoverable(any_guest, was) { is_recoverable(any_guest, now) }
}

pub proof fn at_most_one_account(guest: Guest, first: Account, second: Account) {
  require agree(guest, first) and has_absorbed(first, guest)
  require agree(guest, second) and has_absorbed(second, guest)

  claim first.id == second.id
}

// `any_copy` is any folder of a guest that the account has absorbed, even one with the same id as
// the guest in this write.
pub proof fn no_copy_is_spoiled(was: Account, now: Account, guest: Guest, any_copy: Guest) {
  require may_save_account(was, now, guest), has_absorbed(was, any_copy)

  claim has_absorbed(now, any_copy)
  claim if has_taken(was, any_copy) { has_taken(now, any_copy) }

  // Its token only ends with a commit under that token.
  claim if expects(was, any_copy) and not expects(now, any_copy) {
    any_copy.status is :reserved(reservation) and has_token(guest, reservation.token)
  }

  // It could only be released again if its old token were drawn a second time.
  claim if is_bound(any_copy, was) and not is_bound(any_copy, now) { adds_token(was, now, guest) }
}

pub proof fn a_bound_copy_joins_no_other(guest: Guest, own: Account, was: Account, now: Account) {
  require is_bound(guest, own), was.id != own.id, may_save_account(was, now, guest)

  claim is_unchanged(was, now)
}

// With `no_copy_is_spoiled`, this makes a folder's receipts and rewards count as brought for good.
pub proof fn all_that_was_taken_was_brought(account: Account, guest: Guest) {
  require has_taken(account, guest)

  claim every receipt, _ in guest.progress.purchases { was_brought_receipt(account, receipt) }
  claim every reward in guest.progress.rewards { was_brought_reward(account, reward) }
}

// So a receipt that has earned a refund never passes `refunds_only_new` again, whatever the game
// revokes, since that only changes the account's progress.
pub proof fn a_receipt_stays_brought(was: Account, now: Account, guest: Guest, receipt: Str) {
  require may_save_account(was, now, guest), was_brought_receipt(was, receipt)

  claim was_brought_receipt(now, receipt)
}
