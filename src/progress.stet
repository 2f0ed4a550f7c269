// What a player has achieved and owns. A guest's save and an account's hold it in the same form.

pub type Amount = Int where it >= 0, "can't be below zero"

// Amounts of currencies or items by name, as a reward or a refund gives them.
pub type Bundle = Map<Text, Amount>

// `stats` has whatever the game records about a level, such as its stars or the best time.
pub data Level { completed: Bool, stats: Map<Text, Int> = Map() }

// How much the player has of a currency or an item. What was paid for is counted apart, so that a
// merge can leave it alone.
pub data Balance { earned: Amount = 0, paid: Amount = 0 }

pub data Progress {
  levels: Map<Text, Level> = Map(),
  purchases: Map<Text, Text> = Map(),  // Each store receipt, and the product that it bought.
  balances: Map<Text, Balance> = Map(),
  rewards: Set<Text> = Set(),  // The one-time rewards that have been collected.
}

pub fn Progress.summary(self) -> Text {
  completed = @levels.count((_, level) => level.completed)
  counts = [
    completed.with_noun("completed level"),
    @purchases.size.with_noun("purchase"),
    @rewards.size.with_noun("one-time reward"),
  ]

  counts.join(", ")
}
