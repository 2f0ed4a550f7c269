// Carries out a merge, a catch-up or a recovery. Each works out its whole result first, and then
// makes the writes in src/steps.stet.
import json
import ./catch_up
import ./folders { Pair, WriteFailed, has_write_failed }
import ./merge
import ./reports { Report }
import ./rules { Conflict, Rules }
import ./safety {
  belongs_to, catches_up, has_absorbed, has_taken, is_bound, is_catching_up, is_recoverable,
  is_unchanged, leaves_others_alone,
}
import ./saves { Absorption, Account, CatchUp, Guest }
import ./standing { Refusal }
import ./steps

spec fn is_complete(pair: Pair) -> Bool {
  pair.guest.status is :absorbed(owner)
    and owner.account == pair.account.id
    and has_absorbed(pair.account, pair.guest)
}

spec fn belongs_to_another(guest: Guest, account: Account) -> Bool {
  guest.status is not :free and not belongs_to(guest, account.id)
}

spec fn is_fair(rules: Rules, now: Account, was: Account, guest: Guest) -> Bool {
  now.absorbed.get(guest.id) is some(absorption)
    and merge.is_fair(
      rules,
      now.progress,
      absorption.report,
      was.progress,
      was.brought(),
      guest.progress,
    )
}

fn with_guest(rules: Rules, guest: Guest, account: Account) -> Account {
  claim succeeds == merge.can_combine(rules, account.progress, account.brought(), guest.progress)
  claim if succeeds { is_fair(rules, result, account, guest) }
  claim if succeeds {
    has_taken(result, guest)
      and leaves_others_alone(account, result, guest)
      and result.absorbed[guest.id].expecting.is_empty()
  }

  claim if succeeds {
    safety.refunds_only_new(result.absorbed[guest.id].report, account, guest)
  }

  merged = merge.combine(rules, account.progress, account.brought(), guest.progress)
  var combined = Account { ..account, progress: merged.progress }
  combined.expecting.retain((id, _) => id != guest.id)
  combined.absorbed[guest.id] = Absorption { guest_progress: guest.progress, report: merged.report }
  combined
}

// The two saves can be combined, and the result is short enough to read back.
spec fn can_absorb(rules: Rules, guest: Guest, account: Account) -> Bool {
  with_guest(rules, guest, account) returns combined
    and saves.encode(:account(combined)).size <= json.max_size
}

// A save that's too long to read back would be as good as lost.
fn check_size(account: Account, max_bytes: Int) {
  if saves.encode(:account(account)).size > max_bytes { fail Conflict.too_large("account") }
}

// Returns the account's save as the commit writes it.
fn absorbing(
  rules: Rules,
  guest: Guest,
  account: Account,
  max_bytes: Int = json.max_size,
) -> Account {
  combined = with_guest(rules, guest, account)
  check_size(combined, max_bytes)
  combined
}

// The account's save with the guest in it. `is_new` is false if an earlier run committed that.
pub data Outcome { guest_id: Text, account: Account, is_new: Bool }
  where account.absorbed.has(guest_id)

pub fn Outcome.report(self) -> read Report {
  claim @account.absorbed.get(@guest_id) is some(absorption)
    and identical(result, absorption.report)

  @account.absorbed[@guest_id].report
}

// The outcome is about this guest. The account takes it in fairly, unless it has it already.
spec fn is_outcome(rules: Rules, outcome: Outcome, guest: Guest, account: Account) -> Bool {
  outcome.guest_id == guest.id
    and outcome.is_new == not has_absorbed(account, guest)
    and if outcome.is_new {
      is_fair(rules, outcome.account, account, guest)
    } else {
      identical(outcome.account, account)
    }
}

// Works out what `join` would do, and refuses what it would refuse.
pub fn preview(rules: Rules, guest: Guest, account: Account) -> Outcome {
  claim succeeds
    == if has_absorbed(account, guest) {
      is_bound(guest, account) and has_taken(account, guest)
    } else {
      not belongs_to_another(guest, account) and can_absorb(rules, guest, account)
    }

  claim if succeeds { is_outcome(rules, result, guest, account) }

  match standing.of(guest, account) {
    :committed => Outcome { guest_id: guest.id, account, is_new: false }
    :free(:merge) | :uncommitted(:merge) | :unrecorded(:merge) => Outcome {
      guest_id: guest.id,
      account: absorbing(rules, guest, account),
      is_new: true,
    }
    :free(:catch_up) | :uncommitted(:catch_up) => fail Refusal.copy_of_absorbed
    // To call this finished would lose whatever the guest has bought or completed since.
    :unrecorded(:catch_up) => fail Refusal.played_since
  }
}

pub fn join(rules: Rules, edit pair: Pair) -> Outcome {
  // What's reported is what was saved.
  claim if succeeds {
    identical(result.account, pair.account) and is_complete(pair)
  }

  claim if succeeds and not has_absorbed(old pair.account, old pair.guest) {
    is_fair(rules, pair.account, old pair.account, old pair.guest)
  }

  // It does just what the preview says, unless a write fails, and refuses what the preview does.
  claim if preview(rules, old pair.guest, old pair.account) returns previewed {
    if succeeds { identical(result, previewed) } else { fails WriteFailed }
  }

  claim if preview(rules, old pair.guest, old pair.account) fails {
    fails and Pair.save_guest never called and Pair.save_account never called
  }

  // A write that fails is always reported, and any other failure comes before the first write.
  claim (fails WriteFailed) == has_write_failed()
  claim succeeds or fails WriteFailed or folders.LockedSave.replace never called

  // Even in a merge that's cut short, the only progress that's committed is what was previewed.
  claim before Pair.save_account(_, now) {
    is_unchanged(old pair.account, now)
      or (preview(rules, old pair.guest, old pair.account) returns previewed
        and identical(now, previewed.account))
  }

  // Any copy of the account that expects the guest's token can release it. So a commit is only made
  // under a token that this run drew, which no earlier copy can have.
  claim before Pair.save_account(saved, now) {
    if not is_unchanged(saved.account, now) and saved.guest.status is :reserved(reservation) {
      any steps.new_token returned token { token == reservation.token }
    }
  }

  outcome = preview(rules, pair.guest, pair.account)  // Any refusal comes before the first write.

  // A merge that an earlier run committed needs no new attempt. It's only finished here.
  if outcome.is_new { steps.prepare(edit pair) }

  prove belongs_to(pair.guest, pair.account.id) and pair.guest.id == (old pair.guest).id
  prove identical(pair.guest.progress, old pair.guest.progress)
  prove leaves_others_alone(pair.account, outcome.account, pair.guest)
  prove if outcome.is_new { safety.absorbs(pair.account, outcome.account, pair.guest) }
  steps.commit(edit pair, outcome.account)
  outcome
}

// The account's save after a catch-up. There's no report if it gained nothing.
pub data CaughtUp { guest_id: Text, account: Account, report: Report? }

// The account has the progress that `catch_up.combine` works out, and its newest record has the
// report. With nothing new, it gains no progress and no report.
spec fn is_caught_up(rules: Rules, outcome: CaughtUp, guest: Guest, account: Account) -> Bool {
  outcome.guest_id == guest.id
    and catch_up.combine(rules, account.progress, account.brought(), guest.progress) returns merged
    and if catch_up.has_gains(merged.report) {
      identical(outcome.account.progress, merged.progress)
        and identical(outcome.report, merged.report)
    } else {
      identical(outcome.account.progress, account.progress) and outcome.report is none
    }
}

// The guest's record gains this folder and its report.
spec fn is_recorded(outcome: CaughtUp, guest: Guest, account: Account) -> Bool {
  account.absorbed.get(guest.id) is some(before)
    and outcome.account.absorbed.get(guest.id) is some(after)
    and safety.keeps_history(before, after)
    and identical(after.expecting, before.expecting)
    and after.catch_ups.size == before.catch_ups.size + 1
    and identical(after.catch_ups[before.catch_ups.size].report, outcome.report)
}

fn with_catch_up(rules: Rules, guest: Guest, account: Account) -> CaughtUp {
  claim succeeds
    == (has_absorbed(account, guest)
      and not belongs_to_another(guest, account)
      and (has_taken(account, guest)
        or catch_up.can_combine(rules, account.progress, account.brought(), guest.progress)))

  // A folder that the account has taken has nothing new, and any other is worked out and recorded.
  claim if succeeds and has_taken(account, guest) {
    result.guest_id == guest.id and identical(result.account, account) and result.report is none
  }

  claim if succeeds and not has_taken(account, guest) {
    is_caught_up(rules, result, guest, account) and is_recorded(result, guest, account)
  }

  claim if succeeds {
    result.account.id == account.id
      and has_taken(result.account, guest)
      and leaves_others_alone(account, result.account, guest)
      and catch_up.loses_nothing(result.account.progress, account.progress)
      and safety.repeats_nothing(account, result.account)
  }

  claim if succeeds and result.report is some(report) {
    safety.refunds_only_new(report, account, guest)
  }

  standing.check_holder(guest, account)
  absorption = account.absorbed.get(guest.id) else fail Refusal.not_absorbed
  var outcome = CaughtUp { guest_id: guest.id, account, report: none }

  // Working it out again would undo any correction that has been made to the account since.
  if absorption.has_taken(guest.progress) { return outcome }

  merged = catch_up.combine(rules, account.progress, account.brought(), guest.progress)
  if catch_up.has_gains(merged.report) {
    outcome.account.progress = merged.progress
    outcome.report = merged.report
  }

  // A folder with nothing new is recorded too, so that `merge` can tell if it changes again.
  record = CatchUp { guest_progress: guest.progress, report: outcome.report }
  outcome.account.absorbed[guest.id].catch_ups.push(record)
  outcome
}

// Works out what `make_catch_up` would do, and refuses what it would refuse.
pub fn preview_catch_up(
  rules: Rules,
  guest: Guest,
  account: Account,
  max_bytes: Int = json.max_size,
) -> CaughtUp {
  claim succeeds
    == (with_catch_up(rules, guest, account) returns outcome
      and saves.encode(:account(outcome.account)).size <= max_bytes)

  claim if succeeds {
    with_catch_up(rules, guest, account) returns outcome and identical(result, outcome)
  }

  outcome = with_catch_up(rules, guest, account)
  check_size(outcome.account, max_bytes)
  outcome
}

pub fn make_catch_up(rules: Rules, edit pair: Pair) -> CaughtUp {
  // What's reported is what was saved.
  claim if succeeds {
    identical(result.account, pair.account)
      and is_complete(pair)
      and has_taken(pair.account, pair.guest)
  }

  // It does just what the preview says, unless a write fails, and refuses what the preview does.
  claim if preview_catch_up(rules, old pair.guest, old pair.account) returns previewed {
    if succeeds { identical(result, previewed) } else { fails WriteFailed }
  }

  claim if preview_catch_up(rules, old pair.guest, old pair.account) fails {
    fails and Pair.save_guest never called and Pair.save_account never called
  }

  claim (fails WriteFailed) == has_write_failed()
  claim succeeds or fails WriteFailed or folders.LockedSave.replace never called

  // Even if it's cut short, each write of the account either adds a token, or commits what was
  // previewed for a folder that can't be released afterward.
  claim before Pair.save_account(saved, now) {
    safety.adds_token(old pair.account, now, saved.guest)
      or (preview_catch_up(rules, old pair.guest, old pair.account) returns previewed
        and identical(now, previewed.account)
        and is_bound(saved.guest, now))
  }

  // A reserved folder only gets a token that this run drew, as in `join`.
  claim before Pair.save_account(saved, _) {
    if saved.guest.status is :reserved(reservation) {
      any steps.new_token returned token { token == reservation.token }
    }
  }

  // Any refusal comes before the first write.
  outcome = preview_catch_up(rules, pair.guest, pair.account)

  // Unlike a merge, a catch-up never just finishes an earlier run. Each is an attempt of its own,
  // even with nothing new, so the claim about tokens has no exception for a folder that was taken.
  steps.prepare(edit pair)

  // A token changes nothing of what the account has taken, or of what guests have brought.
  prove has_taken(pair.account, pair.guest) == has_taken(old pair.account, old pair.guest)
  prove every receipt: Text {
    if saves.was_brought_receipt(pair.account, receipt) {
      saves.was_brought_receipt(old pair.account, receipt)
    }
  }

  prove every reward: Text {
    if saves.was_brought_reward(pair.account, reward) {
      saves.was_brought_reward(old pair.account, reward)
    }
  }

  prove if outcome.report is some(report) {
    safety.refunds_only_new(report, pair.account, pair.guest)
  }

  prove safety.repeats_nothing(pair.account, outcome.account)
  prove is_bound(pair.guest, outcome.account) and has_taken(outcome.account, pair.guest)
  prove catches_up(pair.account, outcome.account, pair.guest)

  // The outcome is from before the token was added, so the commit ends that token and no other.
  steps.commit(edit pair, outcome.account)
  outcome
}

pub type Recovery =
  | nothing_to_do(guest_id: Text)
  | released(guest_id: Text)
  | not_caught_up(guest_id: Text)
  | finished(Outcome)

spec fn describes(recovery: Recovery, was: Pair) -> Bool {
  spec is_in = is_bound(was.guest, was.account)
  spec is_copy = has_absorbed(was.account, was.guest) and not is_in
  spec was_begun = was.guest.status is not :free or was.account.expecting.has(was.guest.id)

  match recovery {
    :nothing_to_do(id) => id == was.guest.id and not is_in and not is_copy and not was_begun
    :released(id) => id == was.guest.id and not is_in and not is_copy and was_begun
    :not_caught_up(id) => id == was.guest.id and is_copy
    :finished(outcome) => outcome.guest_id == was.guest.id
      and is_in
      and not outcome.is_new
      and identical(outcome.account, was.account)
  }
}

// Needs no rules, since a merge or catch-up that's finished here has been worked out and committed
// already.
pub fn recover(edit pair: Pair) -> Recovery {
  // No reservation is left, and recovery never changes what an account has.
  claim if succeeds {
    if is_catching_up(old pair.guest, old pair.account) {
      pair.guest.status is :free
    } else if has_absorbed(old pair.account, old pair.guest) {
      is_complete(pair)
    } else {
      pair.guest.status is :free and not pair.account.expecting.has(pair.guest.id)
    }
  }

  claim is_unchanged(old pair.account, pair.account)
  claim before Pair.save_account(_, now) { is_unchanged(old pair.account, now) }

  // What's reported is what happened.
  claim if succeeds { describes(result, old pair) }

  // It accepts whatever a kill can leave of this account's guest, and refuses all else unwritten.
  claim if (is_recoverable(old pair.guest, old pair.account)
        or is_catching_up(old pair.guest, old pair.account))
      and not belongs_to_another(old pair.guest, old pair.account) {
    succeeds or fails WriteFailed
  } else {
    fails Refusal and Pair.save_guest never called and Pair.save_account never called
  }

  claim (fails WriteFailed) == has_write_failed()
  claim succeeds or fails WriteFailed or folders.LockedSave.replace never called

  match standing.of(pair.guest, pair.account) {
    :free(:merge) => :nothing_to_do(pair.guest.id)
    :uncommitted(kind) => {
      steps.release(edit pair, kind)
      match kind {
        :merge => :released(pair.guest.id)
        :catch_up => :not_caught_up(pair.guest.id)
      }
    }
    :committed => {
      steps.commit(edit pair, pair.account)
      :finished(Outcome { guest_id: pair.guest.id, account: pair.account, is_new: false })
    }
    :free(:catch_up) => fail Refusal.copy_of_absorbed
    :unrecorded(:merge) => fail Refusal.older_account
    :unrecorded(:catch_up) => fail Refusal.played_since
  }
}
