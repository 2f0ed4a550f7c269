// Plays two games by generated steps, and compares their merge with one ledger of both.
import ./progress { Balance, Level }
import ./rules { Consumable, Permanent }

table Reward | coins: Int {
  welcome    | 500
  first_win  | 100
  kaamos     | 30
}

type Stage = forest | lake

type Step =
  | win(Stage, stars: u8)
  | lose(Stage, stars: u8)
  | collect(Reward)
  | earn(u8)
  | spend(u16)
  | buy_coins(u8)
  | buy_no_ads

const refund = 75

fn game() -> Rules {
  Rules {
    levels: Map.of_pairs([("stars", :highest)]),
    purchases: Map.of_pairs([
      ("coin_pouch", :consumable(Consumable {})),
      ("no_ads", :permanent(Permanent { refund: Map.of_pairs([("coins", refund)]) })),
    ]),
    currencies: Map.of_pairs([("coins", :sum)]),
    rewards: Map.of(Reward.all, reward => (reward.name, Map.of_pairs([("coins", reward.coins)]))),
  }
}

// What one person did across both games. The Set is what makes a reward count once.
data Ledger {
  best_win: Map<Text, Int> = Map(),
  best_failed_try: Map<Text, Int> = Map(),
  rewards: Set<Reward> = Set(),
  earned: Int = 0,
  spent: Int = 0,
  paid: Int = 0,
  receipts: Int = 0,
}

fn keep_best(edit best: Map<Text, Int>, name: Str, stars: Int) {
  best[name] = max(best.get(name) else 0, stars)
}

// A save has the stars of a level's best win, and until there is one, of its best failed try.
fn play(steps: [Step], edit ledger: Ledger) -> Progress {
  var played = Progress {}, coins = Balance {}
  for step in steps {
    match step {
      :win(stage, stars) => {
        edit level = played.levels.get_or_insert(stage.name, Level { completed: true })
        if not level.completed { level = Level { completed: true } }
        keep_best(edit level.stats, "stars", stars)
        keep_best(edit ledger.best_win, stage.name, stars)
      }
      :lose(stage, stars) => {
        edit level = played.levels.get_or_insert(stage.name, Level { completed: false })
        if not level.completed { keep_best(edit level.stats, "stars", stars) }
        keep_best(edit ledger.best_failed_try, stage.name, stars)
      }
      :collect(reward) => if not played.rewards.has(reward.name) {
        played.rewards.add(reward.name)
        coins.earned += reward.coins
        ledger.rewards.add(reward)
      }
      :earn(amount) => {
        coins.earned += amount
        ledger.earned += amount
      }
      :spend(wanted) => {
        amount = min(Int(wanted), coins.earned)
        coins.earned -= amount
        ledger.spent += amount
      }
      :buy_coins(amount) => {
        ledger.receipts += 1
        played.purchases["receipt {ledger.receipts}"] = "coin_pouch"
        coins.paid += amount
        ledger.paid += amount
      }
      :buy_no_ads => {
        ledger.receipts += 1
        played.purchases["receipt {ledger.receipts}"] = "no_ads"
      }
    }
  }

  played.balances["coins"] = coins
  played
}

// The store restores a permanent product's receipts, and the game credits nothing for them.
fn restore(from: Progress, edit into: Progress) {
  for receipt, product in from.purchases {
    if product == "no_ads" { into.purchases[receipt] = product }
  }
}

test "a merge gives what one person would have had" (
  as_account: List<Step>,
  as_guest: List<Step>,
  restores_into_guest: Bool,
  restores_into_account: Bool,
  cap: u8?,
) {
  var ledger = Ledger {}
  var account = play(as_account, edit ledger)
  var guest = play(as_guest, edit ledger)
  if restores_into_guest { restore(account, edit guest) }
  if restores_into_account { restore(guest, edit account) }
  var capped = game()
  if cap is some(most) { capped.caps["coins"] = most }
  merged = combine(capped, account, Brought {}, guest)

  fair_share = ledger.earned + ledger.rewards.keys().sum(reward => reward.coins) - ledger.spent
  paid_twice = as_account.has(:buy_no_ads) and as_guest.has(:buy_no_ads)

  // A receipt that the account already holds earns no refund.
  paid = ledger.paid + if paid_twice and not restores_into_account { refund } else { 0 }

  // Earned coins go one at a time, until the rest fit or were all paid for.
  var earned = max(fair_share, 0), dropped = 0
  while cap is some(most) and earned + paid > most and earned > 0 {
    earned -= 1
    dropped += 1
  }

  expect merged.progress.balances["coins"] == Balance { earned, paid }
  expect (merged.report.balances["coins"].dropped?.amount else 0) == dropped
  expect merged.report.balances["coins"].forgiven == max(-fair_share, 0)
  expect merged.progress.purchases.size == ledger.receipts
  expect merged.progress.rewards == Set.of(ledger.rewards.keys().map(reward => "{reward.name}"))

  for name, level in merged.progress.levels {
    expect level.completed == ledger.best_win.has(name)
    expect level.stats.get("stars")
      == (ledger.best_win.get(name) else ledger.best_failed_try.get(name))
  }

  for name, _ in ledger.best_win { expect merged.progress.levels.has(name) }
}
