import ./progress { Amount, Balance, Level, Progress }
import ./saves { Owner }

test "a combined save that couldn't be read back is refused" {
  guest = Guest { id: "g", progress: Progress {} }
  account = Account { id: "a", progress: Progress {} }
  size = saves.encode(:account(absorbing(Rules {}, guest, account))).size
  expect absorbing(Rules {}, guest, account, max_bytes: size).absorbed.has("g")
  expect absorbing(Rules {}, guest, account, max_bytes: size - 1) fails Conflict.too_large(
    "account"
  )
}

test "so is a catch-up's" {
  guest = Guest { id: "g", progress: Progress {} }
  account = absorbing(Rules {}, guest, Account { id: "a", progress: Progress {} })
  size = saves.encode(:account(preview_catch_up(Rules {}, guest, account).account)).size
  expect preview_catch_up(Rules {}, guest, account, max_bytes: size).report is none
  expect preview_catch_up(Rules {}, guest, account, max_bytes: size - 1) fails Conflict.too_large(
    "account"
  )
}

// The rest plays two copies of a guest, and a second guest, by generated steps. It compares their
// catch-ups with a ledger that takes one receipt or reward at a time.
table Folder | guest_id: Str {
  phone      | "g1"
  tablet     | "g1"
  laptop     | "g2"
}

table Receipt | product: Str | gems: Int {
  r1          | "pouch"      | 80
  r2          | "pouch"      | 80
  r3          | "no_ads"     | 5
  r4          | "no_ads"     | 5
  r5          | "no_ads"     | 5
}

table Reward | coins: Int | energy: Int {
  kaamos     | 40         | 2
  sauna      | 0          | 5
  juhannus   | 25         | 4
}

const model_rules = `
  {
    "levels": {"seconds": "lowest", "attempts": "sum"},
    "purchases": {
      "pouch": {"kind": "consumable", "gives": {"gems": 80}},
      "no_ads": {"kind": "permanent", "gives": {"gems": 5}, "refund": {"gems": 100}}
    },
    "currencies": {"coins": "sum", "gems": "sum", "energy": "highest"},
    "rewards": {
      "kaamos": {"coins": 40, "energy": 2},
      "sauna": {"energy": 5},
      "juhannus": {"coins": 25, "energy": 4}
    }
  }
  `

type Currency = coins | gems | energy
type Play = buy(Receipt) | collect(Reward) | earn(u8) | attempt(won: Bool, seconds: u8)

type Step =
  | play(Folder, Play)
  | play_account(Play)
  | revoke_receipt(Receipt)
  | revoke_reward(Reward)
  | correct_level(won: Bool, seconds: u8)
  | remove_level
  | set_cap(Currency, u8?)
  | catch_up(Folder)

fn record_attempt(edit progress: Progress, won: Bool, seconds: Int, attempts: Int) {
  edit lake = progress.levels.get_or_insert("lake", Level { completed: false })
  best = lake.stats.get("seconds") else seconds
  if won == lake.completed { lake.stats["seconds"] = min(best, seconds) }
  if won and not lake.completed { lake.stats["seconds"] = seconds }
  lake.completed = lake.completed or won
  lake.stats.get_or_insert("attempts", 0) += attempts
}

fn play(edit progress: Progress, action: Play) {
  match action {
    :buy(receipt) => progress.purchases[receipt.name] = receipt.product
    :collect(reward) => progress.rewards.add(reward.name)
    :earn(coins) => progress.balances.get_or_insert("coins", Balance {}).earned += coins
    :attempt(won, seconds) => record_attempt(edit progress, won, seconds, 1)
  }
}

// What the account should hold, and each folder, receipt and reward that a guest has shown it.
data Ledger {
  progress: Progress = Progress {},
  taken: List<(Text, Progress)> = [],  // With each folder's guest id.
  seen: Set<Text> = Set(),
  dropped: Map<Text, Int> = Map(),  // By the latest catch-up.
}

fn Ledger.balance(edit self, name: Str) -> edit Balance {
  @progress.balances.get_or_insert(name, Balance {})
}

fn Ledger.catch_up(edit self, id: Text, guest: Progress, caps: Map<Text, Amount>) {
  @dropped.clear()
  if @taken.has((id, guest)) { return }
  @taken.push((id, guest))

  before = @progress.balances
  var is_owed_refund = @progress.purchases.values().has("no_ads")
  for receipt in Receipt.all {
    if not guest.purchases.has(receipt.name) { continue }
    if not @seen.add(receipt.name) or @progress.purchases.has(receipt.name) { continue }
    @progress.purchases[receipt.name] = receipt.product
    @balance("gems").paid += receipt.gems
    if receipt.product == "no_ads" and is_owed_refund {
      @balance("gems").paid += 100
      is_owed_refund = false
    }
  }

  var energy = 0
  for reward in Reward.all {
    if not guest.rewards.has(reward.name) { continue }
    if not @seen.add(reward.name) or not @progress.rewards.add(reward.name) { continue }
    if reward.coins > 0 { @balance("coins").earned += reward.coins }
    energy += reward.energy
    edit held = @balance("energy")
    held.earned = max(held.earned, energy)
  }

  // What was just earned goes one at a time, until the rest fits.
  for name, cap in caps {
    had = before.get(name)?.earned else 0
    edit now = @progress.balances.get(name) else continue
    while now.earned + now.paid > cap and now.earned > had {
      now.earned -= 1
      @dropped.increment(name)
    }
  }

  if guest.levels.get("lake") is some(lake) {
    attempts = if @progress.levels.has("lake") { 0 } else { lake.stats["attempts"] }
    record_attempt(edit @progress, lake.completed, lake.stats["seconds"], attempts)
  }
}

test "any series of catch-ups gives what a ledger does" (
  before_merge: List<Play>,
  steps: List<Step>,
) {
  var game = rules.decode(model_rules)
  var first = Progress {}
  for action in before_merge { play(edit first, action) }
  var guests = Folder.all.map(folder => Guest {
    id: folder.guest_id,
    progress: if folder is :laptop { Progress {} } else { first },
  })

  var account = Account { id: "a", progress: Progress {} }
  for folder in [Folder.phone, Folder.laptop] {
    account = absorbing(game, guests[Int(folder)], account)
    guests[Int(folder)].status = :absorbed(Owner { account: "a" })
  }

  seen = Set.of(first.purchases.keys()).union(first.rewards)
  var ledger = Ledger {
    progress: account.progress,
    seen,
    taken: guests.map(guest => (guest.id, guest.progress)),
  }

  for step in steps + Folder.all.map(folder => Step.catch_up(folder)) {
    match step {
      :play(folder, action) => play(edit guests[Int(folder)].progress, action)
      :play_account(action) => {
        play(edit account.progress, action)
        play(edit ledger.progress, action)
      }
      :revoke_receipt(receipt) => {
        account.progress.purchases.swap_remove(receipt.name)
        ledger.progress.purchases.swap_remove(receipt.name)
      }
      :revoke_reward(reward) => {
        account.progress.rewards.swap_remove(reward.name)
        ledger.progress.rewards.swap_remove(reward.name)
      }
      :correct_level(won, seconds) => {
        account.progress.levels.clear()
        record_attempt(edit account.progress, won, seconds, 1)
        ledger.progress.levels = account.progress.levels
      }
      :remove_level => {
        account.progress.levels.clear()
        ledger.progress.levels.clear()
      }
      :set_cap(currency, some(cap)) => game.caps[currency.name] = cap
      :set_cap(currency, none) => game.caps.retain((name, _) => name != currency.name)
      :catch_up(folder) => {
        edit guest = guests[Int(folder)]
        outcome = preview_catch_up(game, guest, account)
        ledger.catch_up(guest.id, guest.progress, game.caps)
        expect outcome.account.progress == ledger.progress
        expect (outcome.report is none) == (account.progress == ledger.progress)
        for currency in Currency.all {
          line = outcome.report?.balances.get(currency.name)
          expect line?.dropped?.amount == ledger.dropped.get(currency.name)
          if line?.dropped is some(dropped) { expect dropped.cap == game.caps[currency.name] }
        }

        account = outcome.account
        guest.status = :absorbed(Owner { account: "a" })
        expect preview_catch_up(game, guest, account)
          == CaughtUp { guest_id: guest.id, account, report: none }
      }
    }
  }
}

// The store restores any of the player's receipts into any folder, and the game revokes any.
type Holder = first | second | third | fourth
type NoAds = n1 | n2 | n3

type RefundStep =
  | bring(Holder, List<NoAds>)  // By a merge the first time, and after that by a catch-up.
  | restore(NoAds)
  | revoke(NoAds)

test "no receipt earns two refunds, in any series of merges, catch-ups and revocations" (
  steps: List<RefundStep>,
) {
  game = rules.decode(model_rules.replace(`"gives": {"gems": 5}`, `"gives": {}`))
  var account = Account { id: "a", progress: Progress {} }
  account.progress.purchases["own"] = "no_ads"
  var brought = Set<NoAds>(), refunds = 0
  for step in steps {
    match step {
      :restore(receipt) => account.progress.purchases[receipt.name] = "no_ads"
      :revoke(receipt) => account.progress.purchases.retain((held, _) => held != receipt.name)
      :bring(holder, receipts) => {
        if receipts.any(
          one => not brought.has(one) and not account.progress.purchases.has(one.name)
        ) {
          refunds += 1
        }

        brought.extend(receipts)
        var guest = Guest { id: holder.name, progress: Progress {} }
        for receipt in receipts { guest.progress.purchases[receipt.name] = "no_ads" }
        account = if account.absorbed.has(guest.id) {
          preview_catch_up(game, guest, account).account
        } else {
          preview(game, guest, account).account
        }
      }
    }

    gems = account.progress.balances.get("gems")?.paid else 0
    expect gems <= 100 * brought.size
    expect gems == 100 * refunds
  }
}
