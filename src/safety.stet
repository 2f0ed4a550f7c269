// Says which writes of a save are safe, and proves that no series of them puts a guest in two
// accounts. src/folders.stet requires this of every write. A kill only cuts such a series short, so
// the rule holds wherever the program is killed.
import ./merge { loses_nothing }
import ./saves { Account, Guest }

pub spec fn belongs_to(guest: Guest, account_id: Str) -> Bool {
  match guest.status {
    :free => false
    :reserved(reservation) => reservation.account == account_id
    :absorbed(owner) => owner.account == account_id
  }
}

pub spec fn has_absorbed(account: Account, guest: Guest) -> Bool { account.absorbed.has(guest.id) }

// A guest's progress never changes. Only its own account may release it, if that doesn't have its
// progress, or mark it as absorbed, if it does.
pub spec fn may_save_guest(was: Guest, now: Guest, account: Account) -> Bool {
  spec is_allowed = match now.status {
    :free => was.status is not :absorbed(_) and not has_absorbed(account, was)
    :reserved(_) => was.status is not :absorbed(_) and belongs_to(now, account.id)
    :absorbed(_) =>
      belongs_to(now, account.id) and (has_absorbed(account, was) or was.status is :absorbed(_))
  }

  now.id == was.id
    and identical(now.progress, was.progress)
    and (was.status is :free or belongs_to(was, account.id))
    and is_allowed
}

// The account takes in a guest that's reserved for it and that it doesn't have yet, and loses
// nothing of either save.
pub spec fn absorbs(was: Account, now: Account, guest: Guest) -> Bool {
  belongs_to(guest, was.id)
    and not has_absorbed(was, guest)
    and loses_nothing(now.progress, was.progress, guest.progress)
    and every id: Text {
      now.absorbed.has(id) == (was.absorbed.has(id) or id == guest.id)
    }
}

pub spec fn is_unchanged(was: Account, now: Account) -> Bool {
  identical(now.progress, was.progress) and identical(now.absorbed, was.absorbed)
}

pub spec fn may_save_account(was: Account, now: Account, guest: Guest) -> Bool {
  now.id == was.id and (is_unchanged(was, now) or absorbs(was, now, guest))
}

// An account that has a guest's progress has the guest too, and a guest that's marked as absorbed
// is really in its account. That's true of a new guest and any account, and each write keeps it so.
pub spec fn agree(guest: Guest, account: Account) -> Bool {
  (not has_absorbed(account, guest) or belongs_to(guest, account.id))
    and if guest.status is :absorbed(owner) and owner.account == account.id {
      has_absorbed(account, guest)
    }
}

// `any_account` is the one in the merge, or one with another id.
pub proof fn saving_a_guest_is_safe(
  was: Guest,
  now: Guest,
  account: Account,
  any_account: Account,
) {
  require may_save_guest(was, now, account)
  require any_account.id != account.id or identical(any_account, account)
  require agree(was, any_account)

  claim agree(now, any_account)
}

// `any_guest` is the one in the merge, or one with another id.
pub proof fn saving_an_account_is_safe(was: Account, now: Account, guest: Guest, any_guest: Guest) {
  require may_save_account(was, now, guest)
  require any_guest.id != guest.id or identical(any_guest, guest)
  require agree(any_guest, was)

  claim agree(any_guest, now)
}

pub proof fn at_most_one_account(guest: Guest, first: Account, second: Account) {
  require agree(guest, first) and has_absorbed(first, guest)
  require agree(guest, second) and has_absorbed(second, guest)

  claim first.id == second.id
}
