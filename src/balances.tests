const game = Rules { currencies: Map.of_pairs([("coins", :sum), ("energy", :highest)]) }

fn giving(name: Str, amounts: [Amount]) -> Map<Text, Bundle> {
  var bundles = Map<Text, Bundle>()
  for index, amount in amounts { bundles["gift {index}"] = Map.of_pairs([(name, amount)]) }
  bundles
}

fn holding(balances: [(Text, Balance)]) -> Map<Text, Balance> { Map.of_pairs(balances) }

fn line_for(name: Str, account: Balance, guest: Balance, duplicated: [Amount]) -> Settlement {
  (in_account, in_guest) = (holding([(name, account)]), holding([(name, guest)]))
  combine(game, in_account, in_guest, giving(name, duplicated), Map())[name]
}

test "a duplicate that's still there is taken back" {
  line = line_for("coins", Balance { earned: 600 }, Balance { earned: 700 }, [500, 100])
  expect (line.combined.earned, line.taken_back, line.forgiven) == (700, 600, 0)
}

test "a duplicate that one save has spent comes out of the other's coins" {
  line = line_for("coins", Balance { earned: 500 }, Balance { earned: 0 }, [500])
  expect (line.combined.earned, line.taken_back, line.forgiven) == (0, 500, 0)
}

test "what's been spent is forgiven, and never taken from what was paid for" {
  line =
    line_for("coins", Balance { earned: 50, paid: 900 }, Balance { earned: 70, paid: 9 }, [500])
  expect line.combined == Balance { earned: 0, paid: 909 }
  expect (line.taken_back, line.forgiven) == (120, 380)
}

test "the higher balance has one copy of a reward already" {
  line = line_for("energy", Balance { earned: 3, paid: 1 }, Balance { earned: 5, paid: 2 }, [4])
  expect line.combined == Balance { earned: 5, paid: 3 }
}

test "a refund or a spent duplicate needs no balance in either save" {
  line = combine(game, Map(), Map(), giving("coins", [500]), giving("coins", [30]))["coins"]
  expect line.combined == Balance { earned: 0, paid: 30 } and line.forgiven == 500
  expect combine(game, Map(), Map(), Map(), giving("coins", [30]))["coins"].refunded == 30
}

test "a balance needs a rule, and has to fit" {
  expect line_for("gold", Balance {}, Balance {}, []) fails Conflict.no_rule("currencies", "gold")

  most = Int.max_value()
  full = each(Balance { earned: most }, Balance { paid: most })
  expect line_for("coins", full, Balance { earned: 1, paid: 1 }, []) fails Conflict.too_large(
    "coins"
  )
  expect line_for("coins", Balance {}, Balance {}, [most, 1]) fails Conflict.too_large("coins")
}

fn capped_at(cap: Amount) -> Rules {
  Rules { ..game, caps: Map.of_pairs([("coins", cap), ("gold", cap)]) }
}

test "a cap takes away no refusal" {
  gold = holding([("gold", Balance { earned: 9 })])
  expect combine(capped_at(5), gold, gold, Map(), Map()) fails Conflict.no_rule(
    "currencies",
    "gold",
  )

  full = holding([("coins", Balance { earned: Int.max_value() })])
  expect combine(capped_at(5), full, full, Map(), Map()) fails Conflict.too_large("coins")
}

test "a total that's too large for one amount is capped exactly" {
  (most, cap) = (Int.max_value(), each(0, Int.max_value()))
  full = holding([("coins", Balance { earned: most, paid: most })])
  line = combine(capped_at(cap), full, Map(), Map(), Map())["coins"]
  expect line.combined == Balance { paid: most } and line.dropped == Dropped { amount: most, cap }
}

fn earning(name: Str, amounts: [Amount]) -> Credits {
  Credits { bought: Map(), rewards: giving(name, amounts), refunds: Map() }
}

test "the rewards of a catch-up meet the earned balance together, by its rule" {
  account = holding([("coins", Balance { earned: 6 }), ("energy", Balance { earned: 6 })])
  expect credit(game, account, earning("coins", [4, 5]))["coins"].combined.earned == 15
  expect credit(game, account, earning("energy", [4, 5]))["energy"].combined.earned == 9
  expect credit(game, account, earning("energy", [4]))["energy"].combined.earned == 6
}

test "only the credited balances are settled, in the account's order with new names last" {
  names: List<Text> = ["gems", "coins", "energy"]
  all_sums = Rules { currencies: Map.of(names, name => (name, CurrencyRule.sum)) }
  account = holding([("gold", Balance {}), ("energy", Balance {}), ("coins", Balance { paid: 1 })])
  credits = Credits {
    bought: Map.of_pairs([("gems", 80)]),
    rewards: giving("coins", [5]),
    refunds: giving("energy", [7]),
  }

  expect credit(all_sums, account, credits).map((name, line) => ("{name}", line.combined)) == [
    ("energy", Balance { paid: 7 }),
    ("coins", Balance { earned: 5, paid: 1 }),
    ("gems", Balance { paid: 80 }),
  ]
}

test "a credited balance needs a rule, and its total has to fit" {
  expect credit(game, Map(), earning("gold", [1])) fails Conflict.no_rule("currencies", "gold")

  full = holding([("coins", Balance { earned: Int.max_value() })])
  expect credit(game, full, earning("coins", [1])) fails Conflict.too_large("coins")
}
