// Combines the levels of two saves.
import ./progress { Level }
import ./rules { Conflict, Rules, StatRule, add, fits }

pub spec fn is_completed(levels: Map<Text, Level>, name: Str) -> Bool {
  levels.get(name) is some(level) and level.completed
}

pub spec fn is_kept_by(rule: StatRule, kept: Int, in_account: Int, in_guest: Int) -> Bool {
  match rule {
    :highest => (kept == in_account or kept == in_guest) and kept >= in_account and kept >= in_guest
    :lowest => (kept == in_account or kept == in_guest) and kept <= in_account and kept <= in_guest
    :sum => kept == in_account + in_guest
  }
}

// A statistic that only one save has is kept. One that both have follows its rule, except that a
// win beats a failed try under `highest` and `lowest`.
pub spec fn is_stat_combined(
  rules: Rules,
  combined: Int?,
  account: Level,
  guest: Level,
  stat: Str,
) -> Bool {
  if account.stats.get(stat) is some(in_account) and guest.stats.get(stat) is some(in_guest) {
    rules.levels.get(stat) is some(rule)
      and combined is some(kept)
      and if rule is :sum or account.completed == guest.completed {
        is_kept_by(rule, kept, in_account, in_guest)
      } else {
        kept == if account.completed { in_account } else { in_guest }
      }
  } else {
    combined == (account.stats.get(stat) else guest.stats.get(stat))
  }
}

pub spec fn is_combined(rules: Rules, combined: Level, account: Level, guest: Level) -> Bool {
  combined.completed == (account.completed or guest.completed) and every stat: Text {
    is_stat_combined(rules, combined.stats.get(stat), account, guest, stat)
  }
}

// A level that both saves have is combined, one that only one has is kept, and none is made up.
pub spec fn are_combined(
  rules: Rules,
  combined: Map<Text, Level>,
  account: Map<Text, Level>,
  guest: Map<Text, Level>,
) -> Bool {
  every name: Text {
    if account.get(name) is some(in_account) and guest.get(name) is some(in_guest) {
      combined.get(name) is some(level) and is_combined(rules, level, in_account, in_guest)
    } else {
      identical(combined.get(name), account.get(name) else guest.get(name))
    }
  }
}

// The value that a save has for a statistic, if it has completed the level.
pub spec fn winning_result(levels: Map<Text, Level>, name: Str, stat: Str) -> Int? {
  if levels.get(name) is some(level) and level.completed { level.stats.get(stat) } else { none }
}

// A result from a completed level is kept, or gives way to the other save's winning result. Only a
// total can take anything from a failed try.
pub spec fn keeps_wins(
  rules: Rules,
  combined: Map<Text, Level>,
  account: Map<Text, Level>,
  guest: Map<Text, Level>,
) -> Bool {
  every name: Text, stat: Text {
    spec in_account = winning_result(account, name, stat)
    spec in_guest = winning_result(guest, name, stat)
    spec kept = winning_result(combined, name, stat)
    if (in_account is not none or in_guest is not none)
        and rules.levels.get(stat) is not some(:sum) {
      kept is not none and (kept == in_account or kept == in_guest)
    }
  }
}

// Each statistic that both saves have has a rule, and fits if it's a sum.
pub spec fn can_combine_level(rules: Rules, account: Level, guest: Level) -> Bool {
  every stat, in_guest in guest.stats {
    if account.stats.get(stat) is some(in_account) {
      rules.levels.get(stat) is some(rule) and (rule is not :sum or fits(in_account + in_guest))
    }
  }
}

pub spec fn can_combine(rules: Rules, account: Map<Text, Level>, guest: Map<Text, Level>) -> Bool {
  every name, in_guest in guest {
    if account.get(name) is some(in_account) { can_combine_level(rules, in_account, in_guest) }
  }
}

fn combine_stat(rules: Rules, stat: Str, account: Level, guest: Level) -> Int {
  require account.stats.has(stat), guest.stats.has(stat)

  (in_account, in_guest) = (account.stats[stat], guest.stats[stat])
  match rules.levels.get(stat) else fail Conflict.no_rule("levels", stat) {
    :sum => add(stat, in_account, in_guest)
    :highest | :lowest if account.completed and not guest.completed => in_account
    :highest | :lowest if guest.completed and not account.completed => in_guest
    :highest => max(in_account, in_guest)
    :lowest => min(in_account, in_guest)
  }
}

fn combine_level(rules: Rules, account: Level, guest: Level) -> Level {
  claim succeeds == can_combine_level(rules, account, guest)
  claim if succeeds { is_combined(rules, result, account, guest) }

  var stats = account.stats
  for stat, in_guest in guest.stats {
    // A statistic is as the account had it until its turn comes, and is then combined.
    invariant every name: Text {
      if guest.stats.has(name) and not _rest.has(name) {
        is_stat_combined(rules, stats.get(name), account, guest, name)
      } else {
        stats.get(name) == account.stats.get(name)
      }
    }

    stats[stat] = if account.stats.has(stat) {
      combine_stat(rules, stat, account, guest)
    } else {
      in_guest
    }
  }

  Level { completed: account.completed or guest.completed, stats }
}

pub fn combine(
  rules: Rules,
  account: Map<Text, Level>,
  guest: Map<Text, Level>,
) -> Map<Text, Level> {
  claim succeeds == can_combine(rules, account, guest)

  // A level is completed if, and only if, either save had completed it.
  claim if succeeds {
    every name: Text {
      is_completed(result, name) == (is_completed(account, name) or is_completed(guest, name))
    }
  }

  claim if succeeds { are_combined(rules, result, account, guest) }
  claim if succeeds { keeps_wins(rules, result, account, guest) }

  var combined = account
  for name, in_guest in guest {
    combined[name] = if account.get(name) is some(in_account) {
      combine_level(rules, in_account, in_guest)
    } else {
      in_guest
    }
  }

  combined
}

// As in a merge, except that the account keeps a `sum` that it has, and a value that both agree on.
pub spec fn is_caught_up(rules: Rules, now: Level, account: Level, guest: Level) -> Bool {
  now.completed == (account.completed or guest.completed) and every stat: Text {
    if account.stats.get(stat) is some(in_account)
        and (rules.levels.get(stat) is some(:sum) or guest.stats.get(stat) == in_account) {
      now.stats.get(stat) == in_account
    } else {
      is_stat_combined(rules, now.stats.get(stat), account, guest, stat)
    }
  }
}

pub spec fn are_caught_up(
  rules: Rules,
  now: Map<Text, Level>,
  account: Map<Text, Level>,
  guest: Map<Text, Level>,
) -> Bool {
  every name: Text {
    if account.get(name) is some(in_account) and guest.get(name) is some(in_guest) {
      now.get(name) is some(level) and is_caught_up(rules, level, in_account, in_guest)
    } else {
      identical(now.get(name), account.get(name) else guest.get(name))
    }
  }
}

// Each statistic whose two values differ has a rule.
pub spec fn can_catch_up_level(rules: Rules, account: Level, guest: Level) -> Bool {
  every stat, in_guest in guest.stats {
    if account.stats.get(stat) is some(in_account) {
      in_account == in_guest or rules.levels.has(stat)
    }
  }
}

pub spec fn can_catch_up(rules: Rules, account: Map<Text, Level>, guest: Map<Text, Level>) -> Bool {
  every name, in_guest in guest {
    if account.get(name) is some(in_account) { can_catch_up_level(rules, in_account, in_guest) }
  }
}

fn catch_up_level(rules: Rules, account: Level, guest: Level) -> Level {
  claim succeeds == can_catch_up_level(rules, account, guest)
  claim if succeeds { is_caught_up(rules, result, account, guest) }

  // The saves can't show how much of the guest's total is in the account's already.
  stats = guest.stats.filter((stat, in_guest) => {
    in_account = account.stats.get(stat) else return true
    in_account != in_guest and rules.levels.get(stat) is not some(:sum)
  })

  combine_level(rules, account, Level { ..guest, stats })
}

// Combines the levels of an account and of a guest that it has absorbed before.
pub fn catch_up(
  rules: Rules,
  account: Map<Text, Level>,
  guest: Map<Text, Level>,
) -> Map<Text, Level> {
  claim succeeds == can_catch_up(rules, account, guest)
  claim if succeeds { are_caught_up(rules, result, account, guest) }
  claim if succeeds { keeps_wins(rules, result, account, guest) }

  var combined = account
  for name, in_guest in guest {
    combined[name] = if account.get(name) is some(in_account) {
      catch_up_level(rules, in_account, in_guest)
    } else {
      in_guest
    }
  }

  combined
}
