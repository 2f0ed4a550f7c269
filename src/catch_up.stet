// Works out what an account gains from a guest that it has absorbed before, and a report of it.
// The guest's balances are ignored, since the saves can't show how much of them was counted.
import ./balances { Credits, Settlement }
import ./levels
import ./merge { LevelChange, Merged, Report }
import ./progress { Balance, Level, Progress }
import ./purchases
import ./rules { Rules }

// All that guests have brought to an account, including what the game has revoked since.
pub data Brought { receipts: Set<Text> = Set(), rewards: Set<Text> = Set() }

fn new_receipts(account: Progress, brought: Brought, guest: Progress) -> Map<Text, Text> {
  claim every receipt: Text {
    result.get(receipt)
      == if account.purchases.has(receipt) or brought.receipts.has(receipt) {
        none
      } else {
        guest.purchases.get(receipt)
      }
  }

  guest.purchases.filter((receipt, _) => {
    not account.purchases.has(receipt) and not brought.receipts.has(receipt)
  })
}

fn new_rewards(account: Progress, brought: Brought, guest: Progress) -> Set<Text> {
  claim every reward: Text {
    result.has(reward)
      == (guest.rewards.has(reward)
        and not account.rewards.has(reward)
        and not brought.rewards.has(reward))
  }

  guest.rewards.difference(account.rewards).difference(brought.rewards)
}

// The changes are in the guest's order, as in a merge.
fn changed_levels(
  now: Map<Text, Level>,
  account: Map<Text, Level>,
  guest: Map<Text, Level>,
) -> Map<Text, LevelChange> {
  require every name, _ in guest { now.has(name) }

  var changes = Map<Text, LevelChange>()
  for name, _ in guest {
    change = LevelChange { before: account.get(name), after: now[name] }
    if change.before != change.after { changes[name] = change }
  }

  changes
}

fn settled(account: Map<Text, Balance>, lines: Map<Text, Settlement>) -> Map<Text, Balance> {
  claim every name: Text {
    result.get(name) == (lines.get(name)?.combined else account.get(name))
  }

  var combined = account
  for name, line in lines { combined[name] = line.combined }
  combined
}

pub fn combine(rules: Rules, account: Progress, brought: Brought, guest: Progress) -> Merged {
  purchases.check_receipts(account.purchases, guest.purchases)
  receipts = new_receipts(account, brought, guest)
  rewards = new_rewards(account, brought, guest)
  credits = Credits {
    bought: balances.bought(rules, receipts),
    rewards: balances.rewarded(rules, rewards),
    refunds: purchases.refunds(rules, account.purchases, receipts),
  }

  settlements = balances.credit(rules, account.balances, credits)
  progress = Progress {
    levels: levels.catch_up(rules, account.levels, guest.levels),
    purchases: purchases.combine(account.purchases, receipts),
    balances: settled(account.balances, settlements),
    rewards: account.rewards.union(rewards),
  }

  report = Report {
    levels: changed_levels(progress.levels, account.levels, guest.levels),
    new_purchases: receipts,
    shared_purchases: Map(),
    refunds: credits.refunds,
    new_rewards: rewards.keys(),
    duplicate_rewards: Map(),
    balances: settlements,
  }

  Merged { progress, report }
}

// Only a new receipt or reward can earn a refund or credit a balance.
pub fn has_gains(report: Report) -> Bool {
  not (report.levels.is_empty()
    and report.new_purchases.is_empty()
    and report.new_rewards.is_empty())
}
