import ./progress { Balance }
import ./rules { Conflict }

fn game() -> Rules {
  rules.decode(`
    {
      "levels": {"seconds": "lowest", "attempts": "sum"},
      "purchases": {
        "no_ads": {"kind": "permanent", "refund": {"gems": 100}, "gives": {"gems": 5}},
        "pouch": {"kind": "consumable", "gives": {"gems": 80}}
      },
      "currencies": {"coins": "sum", "gems": "sum"},
      "rewards": {"kaamos": {"coins": 40}}
    }
    `)
}

fn having(receipts: [(Text, Text)], rewards: [Text] = []) -> Progress {
  Progress { purchases: Map.of_pairs(receipts), rewards: Set.of(rewards) }
}

test "what's held or was brought before isn't new, and needs no rule" {
  account = having([("A1", "sled")], ["welcome"])
  guest = having([("A1", "sled"), ("G1", "sled")], ["welcome", "juhannus"])
  brought = Brought { receipts: Set.of(["G1"]), rewards: Set.of(["juhannus"]) }
  merged = combine(Rules {}, account, brought, guest)
  expect merged.progress == account and not has_gains(merged.report)
}

test "the guest's balances are ignored, and the account's others need no rule" {
  gold = Map<Text, Balance>.of_pairs([("gold", Balance { earned: 1, paid: 2 })])
  coins = Map<Text, Balance>.of_pairs([("coins", Balance { earned: 9000, paid: 15 })])
  guest = Progress { ..having([], ["kaamos"]), balances: coins }
  merged = combine(game(), Progress { balances: gold }, Brought {}, guest)
  expect merged.progress.balances
    == Map.of_pairs([("gold", gold["gold"]), ("coins", Balance { earned: 40 })])
  expect merged.report.balances.keys() == ["coins"]
}

fn gems_after(account: Progress, revoked: [Text], guest: Progress) -> Int {
  merged = combine(game(), account, Brought { receipts: Set.of(revoked) }, guest)
  merged.progress.balances.get("gems")?.paid else 0
}

test "only a new receipt for a product that the account has earns a refund" {
  owner = having([("A1", "no_ads")])
  guest = having([("G1", "no_ads"), ("G2", "no_ads")])
  expect gems_after(owner, [], guest) == 5 + 5 + 100
  expect gems_after(owner, ["G1"], guest) == 5 + 100
  expect gems_after(owner, ["G1", "G2"], guest) == 0
  expect gems_after(Progress {}, ["G1"], guest) == 5
}

test "a receipt that the account holds can't be for another product" {
  brought = Brought { receipts: each(Set(), Set.of(["G1"])) }
  (account, guest) = (having([("G1", "pouch")]), having([("G1", "no_ads")]))
  expect combine(game(), account, brought, guest) fails Conflict.receipt_differs("G1")
}

fn with_level(completed: Bool, stats: [(Text, Int)]) -> Progress {
  Progress { levels: Map.of_pairs([("lake", Level { completed, stats: Map.of_pairs(stats) })]) }
}

fn gains(account: Progress, guest: Progress) -> Bool {
  has_gains(combine(game(), account, Brought {}, guest).report)
}

test "a level is only a gain if it changes" {
  won = with_level(true, [("seconds", 70), ("attempts", 1)])
  expect not gains(won, with_level(true, [("attempts", 4), ("seconds", 75)]))
  expect not gains(won, with_level(false, [("seconds", 4)]))
  expect gains(won, with_level(true, [("seconds", 69)]))
  expect gains(won, with_level(true, [("hints", 1)]))
  expect gains(with_level(false, []), with_level(true, []))
  expect gains(Progress {}, with_level(false, []))
}

// A product, as the rules file has it and as the two saves hold it. The file is written out, so
// that no default in the types that it's read into can pass for something that it says.
type Gives = left_out | nothing | hats(u8)
type Bought = in_guest | in_both | brought_before
data Product { is_permanent: Bool, gives: Gives, bought: Bought }

fn rule_of(product: Product) -> Text {
  kind = if product.is_permanent { `"kind": "permanent"` } else { `"kind": "consumable"` }
  gives: Text = match product.gives {
    :left_out => ""
    :nothing => `, "gives": {}`
    :hats(count) => `, "gives": {"hats": ` + "{count}}"
  }

  "\{{kind}{gives}}"
}

test "a receipt is only taken if the rules file says what it gives" (products: List<Product>) {
  var account = Progress {}, brought = Brought {}, guest = Progress {}
  var lines = List<Text>(), unsaid = Set<Text>(), hats = 0
  for index, product in products {
    name = "p{index}"
    lines.push("\"{name}\": {rule_of(product)}")
    guest.purchases[name] = name
    match (product.bought, product.gives) {
      (:in_both, _) => account.purchases[name] = name
      (:brought_before, _) => brought.receipts.add(name)
      (:in_guest, :left_out) => unsaid.add(name)
      (:in_guest, :nothing) => {}
      (:in_guest, :hats(count)) => hats += count
    }
  }

  written = rules.decode(`{"currencies": {"hats": "sum"}, "purchases": {` + lines.join(",") + "}}")
  merged = combine(written, account, brought, guest) catch e {
    expect e is :no_gives(product) and unsaid.has(product)
    return
  }

  expect unsaid.is_empty()
  expect (merged.progress.balances.get("hats")?.paid else 0) == hats
}
