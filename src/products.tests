import ./progress { Amount }
import ./rules { Consumable, Permanent }

fn gems(amount: Amount) -> Bundle { Map.of_pairs([("gems", amount)]) }

const shop = Rules {
  purchases: Map.of_pairs([
    ("pouch", :consumable(Consumable { gives: gems(80) })),
    ("vault", :consumable(Consumable { gives: gems(Int.max_value()) })),
    ("tip", :consumable(Consumable { gives: Map() })),
    ("mystery", :consumable(Consumable {})),
    ("sled", :permanent(Permanent { refund: gems(100), gives: gems(5) })),
    ("no_ads", :permanent(Permanent { refund: gems(100), gives: Map() })),
    ("hat", :permanent(Permanent {})),
  ]),
}

fn receipts_for(products: [Text]) -> Map<Text, Text> {
  var receipts = Map<Text, Text>()
  for index, product in products { receipts["receipt {index}"] = product }
  receipts
}

test "each receipt gives what its product does" {
  expect bought(shop, receipts_for(["pouch", "sled", "pouch", "sled", "no_ads"])) == gems(170)
  expect bought(shop, receipts_for(["tip", "no_ads"])).is_empty()
}

test "a receipt's product needs a rule, which has to say what it gives" {
  expect bought(shop, receipts_for(["skin"])) fails Conflict.no_rule("purchases", "skin")
  product = each("mystery", "hat")
  expect bought(shop, receipts_for([product])) fails Conflict.no_gives(product)
}

test "what the receipts give has to fit" {
  expect bought(shop, receipts_for(["vault"])) == gems(Int.max_value())
  expect bought(shop, receipts_for(["vault", each("vault", "sled")])) fails Conflict.too_large(
    "gems"
  )
}
