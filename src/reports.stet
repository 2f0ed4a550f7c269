// What a merge or a catch-up works out. The report is saved with the account, and src/explain.stet
// puts it into words.
import json { Json }
import ./balances { Settlement }
import ./progress { Bundle, Level, Progress }

// `before` is none if the account had never played the level.
pub data LevelChange { before: Level?, after: Level }

// What became of each thing in the guest's save. What's *added* is what the account gained. In a
// catch-up that's just what was new, but a merge also adds what was brought before and revoked.
pub data Report {
  levels: Map<Text, LevelChange>,
  added_purchases: Map<Text, Text>,
  shared_purchases: Map<Text, Text>,
  refunds: Map<Text, Bundle>,
  added_rewards: List<Text>,
  duplicate_rewards: Map<Text, Bundle>,
  balances: Map<Text, Settlement>,
}

pub Report is Json {
  added_purchases as "new_purchases", added_rewards as "new_rewards"
}

// The account's progress after a merge or a catch-up.
pub data Combined { progress: Progress, report: Report }

// The report has each reward that the account gains, once, and no other.
pub spec fn reports_added_rewards(combined: Progress, report: Report, account: Progress) -> Bool {
  report.added_rewards.all_distinct(reward => reward) and every reward: Text {
    report.added_rewards.has(reward)
      == (combined.rewards.has(reward) and not account.rewards.has(reward))
  }
}
