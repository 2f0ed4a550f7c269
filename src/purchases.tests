import ./rules { Consumable, Permanent }

const hundred_gems: Bundle = Map.of_pairs([("gems", 100)])

const game = Rules {
  purchases: Map.of_pairs([
    ("no_ads", :permanent(Permanent { refund: hundred_gems })),
    ("gem_pouch", :consumable(Consumable {})),
  ]),
}

fn bought(product: Str, receipts: [Text]) -> Map<Text, Text> {
  Map.of(receipts, receipt => (receipt, product))
}

test "receipts from both saves are kept, and a shared one is kept once" {
  combined = combine(bought("gem_pouch", ["a", "b"]), bought("gem_pouch", ["b", "c"]))
  expect combined == bought("gem_pouch", ["a", "b", "c"])
}

test "a receipt can't be for two products" {
  expect combine(
    bought("no_ads", ["a"]),
    bought("gem_pouch", ["a"]),
  ) fails Conflict.receipt_differs("a")
}

fn refunds_for(account: Map<Text, Text>, guest: Map<Text, Text>) -> Map<Text, Bundle> {
  new = new_receipts(Progress { purchases: account }, Brought {}, Progress { purchases: guest })
  refunds(game, account, new)
}

test "a permanent product that was bought in both saves is refunded once" {
  due = refunds_for(bought("no_ads", ["a", "b"]), bought("no_ads", ["c", "d"]))
  expect due == Map.of_pairs([("no_ads", hundred_gems)])
}

test "nothing else is refunded" {
  expect refunds_for(bought("no_ads", ["a"]), bought("no_ads", ["a"])).is_empty()
  expect refunds_for(bought("no_ads", ["a", "b"]), bought("no_ads", ["b"])).is_empty()
  expect refunds_for(bought("gem_pouch", ["a"]), bought("gem_pouch", ["b"])).is_empty()
  expect refunds_for(bought("retired", ["a"]), bought("no_ads", ["b"])).is_empty()
}

test "a product that was bought in both saves needs a rule" {
  expect refunds_for(bought("skin", ["a"]), bought("skin", ["b"])) fails Conflict.no_rule(
    "purchases",
    "skin",
  )
}
