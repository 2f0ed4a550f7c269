// Compares the one-time rewards of two saves, and looks up what they give.
import ./progress { Bundle }
import ./rules { Conflict, Rules }

pub spec fn can_look_up(rules: Rules, rewards: Set<Text>) -> Bool {
  every reward in rewards { rules.rewards.has(reward) }
}

pub spec fn are_looked_up(rules: Rules, bundles: Map<Text, Bundle>, rewards: Set<Text>) -> Bool {
  every reward: Text {
    bundles.has(reward) == rewards.has(reward)
      and if rewards.has(reward) { bundles.get(reward) == rules.rewards.get(reward) }
  }
}

// Returns what each of the rewards gives.
pub fn look_up(rules: Rules, rewards: Set<Text>) -> Map<Text, Bundle> {
  claim succeeds == can_look_up(rules, rewards)
  claim if succeeds { are_looked_up(rules, result, rewards) }

  var found = Map<Text, Bundle>()
  for reward in rewards {
    found[reward] = rules.rewards.get(reward) else fail Conflict.no_rule("rewards", reward)
  }

  found
}

// Returns what each reward that's in both saves gave.
pub fn duplicates(rules: Rules, account: Set<Text>, guest: Set<Text>) -> Map<Text, Bundle> {
  claim succeeds == every reward in guest { not account.has(reward) or rules.rewards.has(reward) }
  claim if succeeds {
    every reward: Text {
      if account.has(reward) and guest.has(reward) {
        result.has(reward) and result.get(reward) == rules.rewards.get(reward)
      } else {
        not result.has(reward)
      }
    }
  }

  look_up(rules, guest.intersection(account))
}

// Returns the guest's rewards that the account doesn't hold. A merge adds all of those, even one
// that was brought before, and so isn't new.
pub fn added(account: Set<Text>, guest: Set<Text>) -> List<Text> {
  claim result.all_distinct(reward => reward)
  claim every reward: Text {
    result.has(reward) == (guest.has(reward) and not account.has(reward))
  }

  guest.difference(account).keys()
}
