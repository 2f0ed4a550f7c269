import ./merge
import ./progress { Brought, Progress }
import ./rules { Rules }
import ./saves { Owner, Reservation, Status }
import ./transfer

const reserved: Status = :reserved(Reservation { account: "aino", token: "t1" })
const absorbed: Status = :absorbed(Owner { account: "aino" })

fn guest(status: Status) -> Guest { Guest { id: "g", status, progress: Progress {} } }
fn plain() -> Account { Account { id: "aino", progress: Progress {} } }

fn expecting(token: Str) -> Account {
  var account = plain()
  account.expecting["g"] = token
  account
}

fn committed() -> Account {
  var account = plain()
  report = merge.combine(Rules {}, Progress {}, Brought {}, Progress {}).report
  account.absorbed["g"] = Absorption { guest_progress: Progress {}, report }
  account
}

test "each state that a merge passes through" {
  expect of(guest(:free), plain()) == :free(:merge)
  expect of(guest(:free), expecting("t1")) == :uncommitted(:merge)
  expect of(guest(reserved), expecting("t1")) == :uncommitted(:merge)
  expect of(guest(reserved), committed()) == :committed
  expect of(guest(absorbed), committed()) == :committed
}

test "an older copy of the account doesn't pass for one that never committed" {
  expect of(guest(reserved), each(plain(), expecting("t0"))) == :unrecorded(:merge)
  expect of(guest(absorbed), each(plain(), expecting("t1"))) == :unrecorded(:merge)
}

test "another account can't have the guest" {
  other = Account { ..expecting("t1"), id: "eero" }
  expect of(guest(each(reserved, absorbed)), other) fails Refusal.held_by("aino")
}

test "a guest that isn't the one that was absorbed needs a catch-up, and a merge refuses it" {
  expect of(guest(:free), committed()) == :free(:catch_up)
  expect transfer.preview(Rules {}, guest(:free), committed()) fails Refusal.copy_of_absorbed

  var played = guest(each(reserved, absorbed))
  played.progress.purchases["r9"] = "no_ads"
  expect of(played, committed()) == :unrecorded(:catch_up)
  expect transfer.preview(Rules {}, played, committed()) fails Refusal.played_since
}
