// Combines the levels of two saves.
import ./progress { Level }
import ./rules { Conflict, Rules, add }

pub spec fn is_completed(levels: Map<Text, Level>, name: Str) -> Bool {
  levels.get(name) is some(level) and level.completed
}

fn combine_stat(rules: Rules, stat: Str, in_account: Int, in_guest: Int) -> Int {
  match rules.levels.get(stat) else fail Conflict.no_rule("levels", stat) {
    :highest => max(in_account, in_guest)
    :lowest => min(in_account, in_guest)
    :sum => add(stat, in_account, in_guest)
  }
}

fn combine_level(rules: Rules, account: Level, guest: Level) -> Level {
  var stats = account.stats
  for stat, in_guest in guest.stats {
    stats[stat] = if account.stats.get(stat) is some(in_account) {
      combine_stat(rules, stat, in_account, in_guest)
    } else {
      in_guest
    }
  }

  Level { completed: account.completed or guest.completed, stats }
}

pub fn combine(
  rules: Rules,
  account: Map<Text, Level>,
  guest: Map<Text, Level>,
) -> Map<Text, Level> {
  // A level is completed if, and only if, either save had completed it.
  claim if succeeds {
    every name: Text {
      is_completed(result, name) == (is_completed(account, name) or is_completed(guest, name))
    }
  }

  var combined = account
  for name, in_guest in guest {
    combined[name] = if account.get(name) is some(in_account) {
      combine_level(rules, in_account, in_guest)
    } else {
      in_guest
    }
  }

  combined
}
