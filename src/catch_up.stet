// Works out what an account gains from a guest that it has absorbed before, and a report of it.
// The guest's balances are ignored, since the saves can't show how much of them was counted.
import ./balances { Credits, held }
import ./levels { is_completed }
import ./products
import ./progress { Brought, Level, Progress, new_receipts, new_rewards }
import ./purchases
import ./reports { Combined, LevelChange, Report, reports_added_rewards }
import ./rewards
import ./rules { Rules }

// No balance is lower, and no completed level, receipt or reward of the account is missing.
pub spec fn loses_nothing(now: Progress, account: Progress) -> Bool {
  purchases.has_all(now.purchases, account.purchases)
    and every reward in account.rewards { now.rewards.has(reward) }
    and every name: Text {
      held(now.balances, name).earned >= held(account.balances, name).earned
        and held(now.balances, name).paid >= held(account.balances, name).paid
    }
    and every name: Text {
      if is_completed(account.levels, name) { is_completed(now.levels, name) }
    }
}

// The account gains just the guest's receipts that it doesn't hold and that weren't brought before,
// and the report has those.
pub spec fn adds_new_receipts(
  now: Progress,
  report: Report,
  account: Progress,
  brought: Brought,
  guest: Progress,
) -> Bool {
  report.shared_purchases.is_empty() and every receipt: Text {
    if account.purchases.has(receipt) or brought.receipts.has(receipt) {
      not report.added_purchases.has(receipt)
        and now.purchases.get(receipt) == account.purchases.get(receipt)
    } else {
      report.added_purchases.get(receipt) == guest.purchases.get(receipt)
        and now.purchases.get(receipt) == guest.purchases.get(receipt)
    }
  }
}

// The same for rewards.
pub spec fn adds_new_rewards(
  now: Progress,
  report: Report,
  account: Progress,
  brought: Brought,
  guest: Progress,
) -> Bool {
  report.duplicate_rewards.is_empty()
    and reports_added_rewards(now, report, account)
    and every reward: Text {
      now.rewards.has(reward)
        == (account.rewards.has(reward)
          or (guest.rewards.has(reward) and not brought.rewards.has(reward)))
    }
}

// The report has just the levels that changed, as the account had them and has them now.
pub spec fn reports_changes(
  changes: Map<Text, LevelChange>,
  now: Map<Text, Level>,
  account: Map<Text, Level>,
) -> Bool {
  every name: Text {
    if changes.get(name) is some(change) {
      identical(change.before, account.get(name))
        and now.get(name) is some(level)
        and identical(change.after, level)
        and account.get(name) != level
    } else {
      account.get(name) == now.get(name)
    }
  }
}

// Each balance is as it was, or is credited and reported.
pub spec fn settles_credits(
  rules: Rules,
  now: Progress,
  report: Report,
  account: Progress,
  credits: Credits,
) -> Bool {
  every name: Text {
    if report.balances.get(name) is some(line) {
      balances.is_credited(credits, name)
        and balances.is_credit(rules, line, held(account.balances, name), credits, name)
        and now.balances.get(name) == line.combined
    } else {
      not balances.is_credited(credits, name)
        and now.balances.get(name) == account.balances.get(name)
    }
  }
}

// The account's progress follows the rules for a catch-up, and each part of the report is true of
// it. The claims of `credits_for` say what's credited.
pub spec fn is_fair(
  rules: Rules,
  now: Progress,
  report: Report,
  account: Progress,
  brought: Brought,
  guest: Progress,
) -> Bool {
  loses_nothing(now, account)
    and levels.are_caught_up(rules, now.levels, account.levels, guest.levels)
    and levels.keeps_wins(rules, now.levels, account.levels, guest.levels)
    and reports_changes(report.levels, now.levels, account.levels)
    and adds_new_receipts(now, report, account, brought, guest)
    and adds_new_rewards(now, report, account, brought, guest)
    and credits_for(rules, account, brought, guest) returns credits
    and identical(report.refunds, credits.refunds)
    and settles_credits(rules, now, report, account, credits)
}

// No rule that's needed is missing, no receipt is for two products, and every total fits.
pub spec fn can_combine(
  rules: Rules,
  account: Progress,
  brought: Brought,
  guest: Progress,
) -> Bool {
  levels.can_catch_up(rules, account.levels, guest.levels)
    and purchases.receipts_agree(account.purchases, guest.purchases)
    and credits_for(rules, account, brought, guest) returns credits
    and balances.can_credit(rules, account.balances, credits)
}

// Returns what the new receipts and rewards give, and the refunds that those receipts earn.
pub fn credits_for(rules: Rules, account: Progress, brought: Brought, guest: Progress) -> Credits {
  claim succeeds
    == (products.can_buy(rules, new_receipts(account, brought, guest))
      and rewards.can_look_up(rules, new_rewards(account, brought, guest)))

  claim if succeeds {
    spec receipts = new_receipts(account, brought, guest)
    products.is_bought(rules, result.bought, receipts)
      and rewards.are_looked_up(rules, result.rewards, new_rewards(account, brought, guest))
      and purchases.are_refunds_due(rules, account.purchases, receipts, result.refunds)
  }

  receipts = new_receipts(account, brought, guest)
  Credits {
    bought: products.bought(rules, receipts),
    rewards: rewards.look_up(rules, new_rewards(account, brought, guest)),
    refunds: purchases.refunds(rules, account.purchases, receipts),
  }
}

// The changes are in the guest's order, as in a merge.
fn changed_levels(
  now: Map<Text, Level>,
  account: Map<Text, Level>,
  guest: Map<Text, Level>,
) -> Map<Text, LevelChange> {
  proved require every name: Text {
    if guest.has(name) { now.has(name) } else { identical(now.get(name), account.get(name)) }
  }

  claim reports_changes(result, now, account)

  var changes = Map<Text, LevelChange>()
  for name, _ in guest {
    // A level that has had its turn is either reported or unchanged.
    invariant every done, _ in guest {
      _rest.has(done) or changes.has(done) or account.get(done) == now.get(done)
    }

    before: read Level? = account.get(name)
    if before != now.get(name) { changes[name] = LevelChange { before, after: now[name] } }
  }

  changes
}

pub fn combine(rules: Rules, account: Progress, brought: Brought, guest: Progress) -> Combined {
  claim succeeds == can_combine(rules, account, brought, guest)
  claim if succeeds {
    is_fair(rules, result.progress, result.report, account, brought, guest)
  }

  claim if succeeds and not has_gains(result.report) { account == result.progress }

  purchases.check_receipts(account.purchases, guest.purchases)
  receipts = new_receipts(account, brought, guest)
  collected = new_rewards(account, brought, guest)
  credits = credits_for(rules, account, brought, guest)
  settlements = balances.credit(rules, account.balances, credits)
  progress = Progress {
    levels: levels.catch_up(rules, account.levels, guest.levels),
    purchases: purchases.combine(account.purchases, receipts),
    balances: balances.settled(account.balances, settlements),
    rewards: account.rewards.union(collected),
  }

  report = Report {
    levels: changed_levels(progress.levels, account.levels, guest.levels),
    added_purchases: receipts,
    shared_purchases: Map(),
    refunds: credits.refunds,
    added_rewards: collected.keys(),
    duplicate_rewards: Map(),
    balances: settlements,
  }

  Combined { progress, report }
}

// Only a new receipt or reward can earn a refund or credit a balance.
pub fn has_gains(report: Report) -> Bool {
  not (report.levels.is_empty()
    and report.added_purchases.is_empty()
    and report.added_rewards.is_empty())
}
