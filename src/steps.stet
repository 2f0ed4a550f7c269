// The writes that move a guest into an account. The folders may be on different disks, so no one
// write can change both. A merge or a catch-up makes four, each of which is atomic, and durable
// before the next begins:
//
//   1. The account expects the guest, under a new token.
//   2. The guest is reserved for the account, under that token.
//   3. The account takes the combined progress, and records the guest. This is the commit.
//   4. The guest is marked as absorbed.
//
// Recovery finishes a transfer that got as far as step 3, and otherwise releases the guest. A
// folder that's the account's already is just written again, in place of steps 1 and 2.
//
// The two kinds differ only in where the token is kept. A merge has one for the guest id, which a
// release removes. A catch-up's is one of a set, so that one copy doesn't spoil another's.
//
// A killed run may have renamed a save and not synced it, so a power cut could still undo what it
// shows. A step that an earlier run made is therefore written again before it's built on.
import uuid
import ./folders { Pair, WriteFailed, has_write_failed }
import ./safety { belongs_to, expects, has_absorbed, has_taken, is_catching_up, may_save_account }
import ./saves { Account, Guest, Owner, Reservation }
import ./standing { Kind }

// Returns a token that the account isn't already using for the guest.
pub fn new_token(pair: Pair) -> Text {
  claim if pair.account.absorbed.get(pair.guest.id) is some(absorption) {
    not absorption.expecting.has(result)
  }

  loop {
    token = "{uuid.v4(Random.bytes(16))}"
    if not pair.account.uses_token(pair.guest.id, token) { return token }
  }
}

spec fn needs(pair: Pair, kind: Kind) -> Bool {
  (kind is :catch_up) == has_absorbed(pair.account, pair.guest)
}

fn reserve(edit pair: Pair, kind: Kind) {
  proved require needs(pair, kind), pair.guest.status is :free
  claim fails == has_write_failed()

  token = new_token(pair)
  var account = pair.account
  match kind {
    :merge => account.expecting[pair.guest.id] = token
    :catch_up => account.absorbed[pair.guest.id].expecting.add(token)
  }

  pair.save_account(account)
  pair.save_guest(Guest {
    ..pair.guest,
    status: :reserved(Reservation { account: pair.account.id, token }),
  })
}

// Readies a guest that's the account's already, and that this save doesn't expect. The folder may
// have been played on since it was taken, or the save may be a backup. Either way, another copy of
// the account may have committed, or may still expect the guest. So a reservation gets a token that
// no copy expects, this one included, and from then on it can only be finished.
fn forbid_release(edit pair: Pair) {
  proved require belongs_to(pair.guest, pair.account.id), not expects(pair.account, pair.guest)
  claim fails == has_write_failed()

  var guest = pair.guest
  if edit guest.status is :reserved(reservation) { reservation.token = new_token(pair) }
  pair.save_guest(guest)
}

pub fn release(edit pair: Pair, kind: Kind) {
  proved require needs(pair, kind)
  proved require pair.guest.status is :free
    or (belongs_to(pair.guest, pair.account.id) and expects(pair.account, pair.guest))
  proved require not has_absorbed(pair.account, pair.guest)
    or is_catching_up(pair.guest, pair.account)
  claim fails == has_write_failed()

  pair.save_guest(Guest { ..pair.guest, status: :free })

  // A catch-up's token stays, since another copy may be reserved under it.
  if kind is :catch_up { return }
  var account = pair.account
  account.expecting.retain((id, _) => id != pair.guest.id)
  pair.save_account(account)
}

// Does all that comes before a commit. The guest is then the account's, under a token that this run
// drew if it's reserved.
pub fn prepare(edit pair: Pair) {
  proved require pair.guest.status is :free or belongs_to(pair.guest, pair.account.id)
  claim fails == has_write_failed()
  claim if fails { fails WriteFailed }
  claim if succeeds {
    belongs_to(pair.guest, pair.account.id)
      and pair.account.id == (old pair.account).id
      and pair.guest.id == (old pair.guest).id
      and identical(pair.guest.progress, old pair.guest.progress)
  }

  // The account gains nothing but the guest's token, which in a catch-up it didn't have before.
  claim if succeeds {
    safety.leaves_others_alone(old pair.account, pair.account, pair.guest)
      and if needs(old pair, :merge) {
        safety.is_unchanged(old pair.account, pair.account)
      } else {
        safety.adds_token(old pair.account, pair.account, pair.guest)
          and not expects(old pair.account, pair.guest)
          and every token in pair.account.absorbed[pair.guest.id].expecting {
            (old pair.account).absorbed[pair.guest.id].expecting.has(token)
              or safety.has_token(pair.guest, token)
          }
      }
  }

  match standing.of(pair.guest, pair.account) {
    :free(kind) => reserve(edit pair, kind)
    // With a new token, a copy of the account from the earlier attempt can't release the guest.
    :uncommitted(kind) => {
      release(edit pair, kind)
      reserve(edit pair, kind)
    }
    :committed | :unrecorded(_) => forbid_release(edit pair)
  }
}

pub fn commit(edit pair: Pair, combined: Account) {
  proved require belongs_to(pair.guest, pair.account.id), has_taken(combined, pair.guest)
  proved require may_save_account(pair.account, combined, pair.guest)
  claim fails == has_write_failed()
  claim if succeeds {
    identical(pair.account, combined)
      and pair.guest.id == (old pair.guest).id
      and identical(pair.guest.progress, old pair.guest.progress)
      and pair.guest.status is :absorbed(owner)
      and owner.account == combined.id
  }

  pair.save_account(combined)
  pair.save_guest(Guest { ..pair.guest, status: :absorbed(Owner { account: pair.account.id }) })
}
