// Moves a guest into an account. The folders may be on different disks, so no one write can change
// both. A merge makes four, each of which is atomic, and durable before the next begins:
//
//   1. The account expects the guest, under a new token.
//   2. The guest is reserved for the account, under that token.
//   3. The account takes the combined progress, and records the guest. This is the commit.
//   4. The guest is marked as absorbed.
import uuid
import ./folders { Pair }
import ./merge { Report }
import ./rules { Rules }
import ./saves { Absorption, Account, Guest, Owner, Reservation }
import ./standing

// Returns the account's save as the commit writes it.
fn absorbing(rules: Rules, guest: Guest, account: Account) -> Account {
  merged = merge.combine(rules, account.progress, guest.progress)
  var combined = Account { ..account, progress: merged.progress }
  combined.expecting.retain((id, _) => id != guest.id)
  combined.absorbed[guest.id] = Absorption { guest_progress: guest.progress, report: merged.report }
  combined
}

fn reserve(edit pair: Pair) {
  token = "{uuid.v4(Random.bytes(16))}"
  var account = pair.account
  account.expecting[pair.guest.id] = token
  pair.save_account(account)
  pair.save_guest(Guest {
    ..pair.guest,
    status: :reserved(Reservation { account: pair.account.id, token }),
  })
}

fn mark_absorbed(edit pair: Pair) {
  pair.save_guest(Guest { ..pair.guest, status: :absorbed(Owner { account: pair.account.id }) })
}

// The account's save with the guest in it. `is_new` is false if an earlier run committed that.
pub data Outcome { guest_id: Text, account: Account, is_new: Bool }

pub fn Outcome.report(self) -> read Report { @account.absorbed[@guest_id].report }

// Works out what `join` would do, and refuses what it would refuse.
pub fn preview(rules: Rules, guest: Guest, account: Account) -> Outcome {
  if standing.of(guest, account) is :committed {
    Outcome { guest_id: guest.id, account, is_new: false }
  } else {
    Outcome { guest_id: guest.id, account: absorbing(rules, guest, account), is_new: true }
  }
}

pub fn join(rules: Rules, edit pair: Pair) -> Outcome {
  outcome = preview(rules, pair.guest, pair.account)  // Any refusal comes before the first write.

  // A killed run may have renamed a save and not synced it, so a power cut could still undo what it
  // shows. A step that an earlier run made is therefore written again before it's built on.
  if pair.guest.status is :free { reserve(edit pair) } else { pair.save_guest(pair.guest) }
  pair.save_account(outcome.account)
  mark_absorbed(edit pair)
  outcome
}
