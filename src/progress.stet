// What a player has achieved and owns. A guest's save and an account's hold it in the same form.

pub type Amount = Int where it >= 0, "can't be below zero"

// Amounts of currencies or items by name, as a reward or a refund gives them.
pub type Bundle = Map<Text, Amount>

// `stats` has whatever the game records about a level, such as its stars or the best time.
pub data Level { completed: Bool, stats: Map<Text, Int> = Map() }

// How much the player has of a currency or an item. What was paid for is counted apart, so that a
// merge can leave it alone.
pub data Balance { earned: Amount = 0, paid: Amount = 0 }

pub data Progress {
  levels: Map<Text, Level> = Map(),
  purchases: Map<Text, Text> = Map(),  // Each store receipt, and the product that it bought.
  balances: Map<Text, Balance> = Map(),
  rewards: Set<Text> = Set(),  // The one-time rewards that have been collected.
}

pub fn Progress.summary(self) -> Text {
  completed = @levels.count((_, level) => level.completed)
  counts = [
    completed.with_noun("completed level"),
    @purchases.size.with_noun("purchase"),
    @rewards.size.with_noun("one-time reward"),
  ]

  counts.join(", ")
}

// All that guests have brought to an account, including what the game has revoked since.
pub data Brought { receipts: Set<Text> = Set(), rewards: Set<Text> = Set() }

pub fn Brought.of(guest: Progress) -> Brought {
  claim every receipt: Text { result.receipts.has(receipt) == guest.purchases.has(receipt) }

  Brought { receipts: Set.of(guest.purchases.keys()), rewards: guest.rewards }
}

pub fn Brought.add(edit self, more: Brought) {
  claim every name: Text {
    @receipts.has(name) == ((old @receipts).has(name) or more.receipts.has(name))
      and @rewards.has(name) == ((old @rewards).has(name) or more.rewards.has(name))
  }

  @receipts.add_all(more.receipts)
  @rewards.add_all(more.rewards)
}

// A guest's receipt or reward is *new* if the account doesn't hold it, and no guest has brought it
// there before. Only a new receipt can earn a refund, and a catch-up adds only what's new.
pub fn new_receipts(account: Progress, brought: Brought, guest: Progress) -> Map<Text, Text> {
  claim every receipt: Text {
    result.get(receipt)
      == if account.purchases.has(receipt) or brought.receipts.has(receipt) {
        none
      } else {
        guest.purchases.get(receipt)
      }
  }

  guest.purchases.filter((receipt, _) => {
    not account.purchases.has(receipt) and not brought.receipts.has(receipt)
  })
}

pub fn new_rewards(account: Progress, brought: Brought, guest: Progress) -> Set<Text> {
  claim every reward: Text {
    result.has(reward)
      == (guest.rewards.has(reward)
        and not account.rewards.has(reward)
        and not brought.rewards.has(reward))
  }

  guest.rewards.difference(account.rewards).difference(brought.rewards)
}
