// Works out the combined progress of an account and a guest, and a report of how it came about.
import ./balances { counts_once, follows_cap, held }
import ./bundles { worth }
import ./levels { is_completed }
import ./progress { Brought, Progress, new_receipts }
import ./purchases
import ./reports { Combined, LevelChange, Report, reports_added_rewards }
import ./rewards
import ./rules { Rules }

// Nothing that was completed or paid for in either save is missing from `combined`.
pub spec fn loses_nothing(combined: Progress, account: Progress, guest: Progress) -> Bool {
  purchases.has_all(combined.purchases, account.purchases)
    and purchases.has_all(combined.purchases, guest.purchases)
    and every name: Text {
      held(combined.balances, name).paid
        >= held(account.balances, name).paid + held(guest.balances, name).paid
    }
    and every name: Text {
      if is_completed(account.levels, name) or is_completed(guest.levels, name) {
        is_completed(combined.levels, name)
      }
    }
}

// A reward that either save has collected can't be collected again. It's a duplicate, worth what
// the rules say, if both have.
pub spec fn finds_duplicates(
  rules: Rules,
  combined: Progress,
  report: Report,
  account: Progress,
  guest: Progress,
) -> Bool {
  every reward: Text {
    combined.rewards.has(reward) == (account.rewards.has(reward) or guest.rewards.has(reward))
      and if account.rewards.has(reward) and guest.rewards.has(reward) {
        report.duplicate_rewards.has(reward)
          and report.duplicate_rewards.get(reward) == rules.rewards.get(reward)
      } else {
        not report.duplicate_rewards.has(reward)
      }
  }
}

// The report has each balance as it was in both saves and as it is now, with duplicates counted
// once and any cap applied, and none is below zero.
pub spec fn settles_balances(
  rules: Rules,
  combined: Progress,
  report: Report,
  account: Progress,
  guest: Progress,
) -> Bool {
  every name: Text {
    if report.balances.get(name) is some(line) {
      rules.currencies.get(name) == line.rule
        and line.account == held(account.balances, name)
        and line.guest == held(guest.balances, name)
        and line.combined == held(combined.balances, name)
        and counts_once(line, worth(report.duplicate_rewards, name))
        and follows_cap(line, rules.caps.get(name), 0)
        and line.refunded == worth(report.refunds, name)
        and line.combined.paid == line.account.paid + line.guest.paid + line.refunded
        and line.combined.earned >= 0
        and line.combined.paid >= 0
    } else {
      not account.balances.has(name)
        and not guest.balances.has(name)
        and not combined.balances.has(name)
        and worth(report.duplicate_rewards, name) == 0
        and worth(report.refunds, name) == 0
    }
  }
}

// The refunds are the ones that are due, and each paid balance is what both saves had paid for,
// plus those. So no paid currency is made up, and none that's owed is left out.
pub spec fn pays_refunds(
  rules: Rules,
  combined: Progress,
  report: Report,
  account: Progress,
  brought: Brought,
  guest: Progress,
) -> Bool {
  spec receipts = new_receipts(account, brought, guest)

  purchases.are_refunds_due(rules, account.purchases, receipts, report.refunds)
    and every name: Text {
      held(combined.balances, name).paid
        == held(account.balances, name).paid
          + held(guest.balances, name).paid
          + worth(report.refunds, name)
    }
}

// The report has each of the guest's levels, as the account had it and has it now.
pub spec fn reports_levels(
  combined: Progress,
  report: Report,
  account: Progress,
  guest: Progress,
) -> Bool {
  every name: Text {
    if report.levels.get(name) is some(change) {
      guest.levels.has(name)
        and identical(change.before, account.levels.get(name))
        and combined.levels.get(name) is some(level)
        and identical(change.after, level)
    } else {
      not guest.levels.has(name)
    }
  }
}

// The report has each of the guest's receipts, as either added or shared, and the account gains
// just the added ones.
pub spec fn reports_purchases(
  combined: Progress,
  report: Report,
  account: Progress,
  guest: Progress,
) -> Bool {
  every receipt: Text {
    if account.purchases.has(receipt) {
      report.shared_purchases.get(receipt) == guest.purchases.get(receipt)
        and not report.added_purchases.has(receipt)
    } else {
      report.added_purchases.get(receipt) == guest.purchases.get(receipt)
        and report.added_purchases.get(receipt) == combined.purchases.get(receipt)
        and not report.shared_purchases.has(receipt)
    }
  }
}

// The combined progress follows the rules, and each part of the report is true of it.
pub spec fn is_fair(
  rules: Rules,
  combined: Progress,
  report: Report,
  account: Progress,
  brought: Brought,
  guest: Progress,
) -> Bool {
  loses_nothing(combined, account, guest)
    and levels.are_combined(rules, combined.levels, account.levels, guest.levels)
    and levels.keeps_wins(rules, combined.levels, account.levels, guest.levels)
    and finds_duplicates(rules, combined, report, account, guest)
    and settles_balances(rules, combined, report, account, guest)
    and pays_refunds(rules, combined, report, account, brought, guest)
    and reports_levels(combined, report, account, guest)
    and reports_purchases(combined, report, account, guest)
    and reports_added_rewards(combined, report, account)
}

// No rule that's needed is missing, no receipt is for two products, and every total fits. The two
// calls have claims of their own, which say just when they fail and what they return.
pub spec fn can_combine(
  rules: Rules,
  account: Progress,
  brought: Brought,
  guest: Progress,
) -> Bool {
  levels.can_combine(rules, account.levels, guest.levels)
    and purchases.receipts_agree(account.purchases, guest.purchases)
    and purchases.refunds(
      rules,
      account.purchases,
      new_receipts(account, brought, guest),
    ) returns refunds
    and rewards.duplicates(rules, account.rewards, guest.rewards) returns duplicates
    and balances.can_combine(rules, account.balances, guest.balances, duplicates, refunds)
}

pub fn combine(rules: Rules, account: Progress, brought: Brought, guest: Progress) -> Combined {
  claim succeeds == can_combine(rules, account, brought, guest)
  claim if succeeds {
    is_fair(rules, result.progress, result.report, account, brought, guest)
  }

  refunds = purchases.refunds(rules, account.purchases, new_receipts(account, brought, guest))
  duplicates = rewards.duplicates(rules, account.rewards, guest.rewards)
  settlements = balances.combine(rules, account.balances, guest.balances, duplicates, refunds)
  progress = Progress {
    levels: levels.combine(rules, account.levels, guest.levels),
    purchases: purchases.combine(account.purchases, guest.purchases),
    balances: balances.settled(account.balances, settlements),
    rewards: account.rewards.union(guest.rewards),
  }

  report = Report {
    levels: Map.of(guest.levels.keys(), name => {
      (name, LevelChange { before: account.levels.get(name), after: progress.levels[name] })
    }),
    added_purchases: purchases.added(account.purchases, guest.purchases),
    shared_purchases: purchases.shared(account.purchases, guest.purchases),
    refunds,
    added_rewards: rewards.added(account.rewards, guest.rewards),
    duplicate_rewards: duplicates,
    balances: settlements,
  }

  Combined { progress, report }
}
