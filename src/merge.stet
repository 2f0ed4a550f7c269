// Works out the combined progress of an account and a guest, and a report of how it came about.
import ./balances { Settlement, counts_once, held, worth }
import ./levels { is_completed }
import ./progress { Balance, Bundle, Level, Progress }
import ./purchases
import ./rules { Rules }

// `before` is none if the account had never played the level.
pub data LevelChange { before: Level?, after: Level }

// What became of each thing in the guest's save.
pub data Report {
  levels: Map<Text, LevelChange>,
  new_purchases: Map<Text, Text>,
  shared_purchases: Map<Text, Text>,
  refunds: Map<Text, Bundle>,
  new_rewards: List<Text>,
  duplicate_rewards: Map<Text, Bundle>,
  balances: Map<Text, Settlement>,
}

pub data Merged { progress: Progress, report: Report }

// Nothing that was completed or paid for in either save is missing from `combined`.
pub spec fn loses_nothing(combined: Progress, account: Progress, guest: Progress) -> Bool {
  purchases.has_all(combined.purchases, account.purchases)
    and purchases.has_all(combined.purchases, guest.purchases)
    and every name: Text {
      held(combined.balances, name).paid
        >= held(account.balances, name).paid + held(guest.balances, name).paid
    }
    and every name: Text {
      if is_completed(account.levels, name) or is_completed(guest.levels, name) {
        is_completed(combined.levels, name)
      }
    }
}

// A reward that either save has collected can't be collected again. It's a duplicate, worth what
// the rules say, if both have.
pub spec fn finds_duplicates(
  rules: Rules,
  combined: Progress,
  report: Report,
  account: Progress,
  guest: Progress,
) -> Bool {
  every reward: Text {
    combined.rewards.has(reward) == (account.rewards.has(reward) or guest.rewards.has(reward))
      and if account.rewards.has(reward) and guest.rewards.has(reward) {
        report.duplicate_rewards.has(reward)
          and report.duplicate_rewards.get(reward) == rules.rewards.get(reward)
      } else {
        not report.duplicate_rewards.has(reward)
      }
  }
}

// The report has each balance as it was in both saves and as it is now, with duplicates counted
// once, and none is below zero.
pub spec fn settles_balances(
  rules: Rules,
  combined: Progress,
  report: Report,
  account: Progress,
  guest: Progress,
) -> Bool {
  every name: Text {
    if report.balances.get(name) is some(line) {
      rules.currencies.get(name) == line.rule
        and line.account == held(account.balances, name)
        and line.guest == held(guest.balances, name)
        and line.combined == held(combined.balances, name)
        and counts_once(line, worth(report.duplicate_rewards, name))
        and line.refunded == worth(report.refunds, name)
        and line.combined.paid == line.account.paid + line.guest.paid + line.refunded
        and line.combined.earned >= 0
        and line.combined.paid >= 0
    } else {
      not account.balances.has(name)
        and not guest.balances.has(name)
        and not combined.balances.has(name)
        and worth(report.duplicate_rewards, name) == 0
        and worth(report.refunds, name) == 0
    }
  }
}

// The refunds are the ones that are due, and each paid balance is what both saves had paid for,
// plus those. So no paid currency is made up, and none that's owed is left out.
pub spec fn pays_refunds(
  rules: Rules,
  combined: Progress,
  report: Report,
  account: Progress,
  guest: Progress,
) -> Bool {
  purchases.are_refunds_due(rules, account.purchases, guest.purchases, report.refunds)
    and every name: Text {
      held(combined.balances, name).paid
        == held(account.balances, name).paid
          + held(guest.balances, name).paid
          + worth(report.refunds, name)
    }
}

fn combined_balances(settlements: Map<Text, Settlement>) -> Map<Text, Balance> {
  claim every name: Text { result.get(name) == settlements.get(name)?.combined }

  var combined = Map<Text, Balance>()
  for name, line in settlements { combined[name] = line.combined }
  combined
}

pub fn combine(rules: Rules, account: Progress, guest: Progress) -> Merged {
  claim if succeeds { loses_nothing(result.progress, account, guest) }
  claim if succeeds {
    finds_duplicates(rules, result.progress, result.report, account, guest)
  }

  claim if succeeds {
    settles_balances(rules, result.progress, result.report, account, guest)
  }

  claim if succeeds {
    pays_refunds(rules, result.progress, result.report, account, guest)
  }

  refunds = purchases.refunds(rules, account.purchases, guest.purchases)
  duplicates = balances.duplicates(rules, account.rewards, guest.rewards)
  settlements = balances.combine(rules, account.balances, guest.balances, duplicates, refunds)
  progress = Progress {
    levels: levels.combine(rules, account.levels, guest.levels),
    purchases: purchases.combine(account.purchases, guest.purchases),
    balances: combined_balances(settlements),
    rewards: account.rewards.union(guest.rewards),
  }

  report = Report {
    levels: Map.of(guest.levels.keys(), name => {
      (name, LevelChange { before: account.levels.get(name), after: progress.levels[name] })
    }),
    new_purchases: guest.purchases.filter((receipt, _) => not account.purchases.has(receipt)),
    shared_purchases: guest.purchases.filter((receipt, _) => account.purchases.has(receipt)),
    refunds,
    new_rewards: guest.rewards.difference(account.rewards).keys(),
    duplicate_rewards: duplicates,
    balances: settlements,
  }

  Merged { progress, report }
}
