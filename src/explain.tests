import ./progress { Balance, Level }
import ./rules { Permanent, Rules }

test "a guest with nothing adds nothing" {
  expect page(itemized(merge.combine(Rules {}, Progress {}, Progress {}).report)) == """
    Levels: nothing to add
    Purchases: nothing to add
    One-time rewards: nothing to add
    Balances: nothing to add

    """
}

test "the cases that the example doesn't have" {
  game = Rules {
    purchases: Map.of_pairs([("skin", :permanent(Permanent {}))]),
    currencies: Map.of_pairs([("coins", :sum)]),
    rewards: Map.of_pairs([("badge", Map())]),
  }

  account = Progress {
    purchases: Map.of_pairs([("r1", "no_ads"), ("r2", "skin")]),
    balances: Map.of_pairs([("coins", Balance { earned: Int.max_value() })]),
    rewards: Set.of(["badge"]),
  }

  guest = Progress {
    levels: Map.of_pairs([("lake", Level { completed: false })]),
    purchases: Map.of_pairs([("r1", "no_ads"), ("r3", "skin")]),
    balances: Map.of_pairs([("coins", Balance { paid: 1 })]),
    rewards: Set.of(["badge"]),
  }

  expect page(itemized(merge.combine(game, account, guest).report)) == """
    Levels
      lake: not completed yet
    Purchases
      skin: added, with receipt r3
      no_ads: already in the account, with receipt r1
      skin: paid for in both saves, and has no refund
    One-time rewards
      badge: collected in both saves, and counted once (nothing)
    Balances
      coins: 9,223,372,036,854,775,808
        earned: 9,223,372,036,854,775,807 in the account + 0 as a guest = 9,223,372,036,854,775,807
        paid: 0 in the account + 1 as a guest = 1

    """
}
