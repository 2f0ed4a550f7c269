// Combines the purchases of two saves. Each Map here has the product for each store receipt.
import ./progress { Bundle }
import ./rules { Conflict, Rules }

pub spec fn has_all(kept: Map<Text, Text>, bought: Map<Text, Text>) -> Bool {
  every receipt, product in bought { kept.get(receipt) == product }
}

pub fn combine(account: Map<Text, Text>, guest: Map<Text, Text>) -> Map<Text, Text> {
  // Every receipt is kept with its product, and none is made up.
  claim if succeeds { has_all(result, account) and has_all(result, guest) }
  claim if succeeds {
    every receipt, _ in result { account.has(receipt) or guest.has(receipt) }
  }

  var combined = account
  for receipt, product in guest {
    if account.get(receipt) is some(other) and other != product {
      fail Conflict.receipt_differs(receipt)
    }

    combined[receipt] = product
  }

  combined
}

// Returns the refund for each permanent product that was paid for separately in both saves. If the
// saves share a receipt for it, the store restored one purchase, and there's nothing to make up
// for.
pub fn refunds(
  rules: Rules,
  account: Map<Text, Text>,
  guest: Map<Text, Text>,
) -> Map<Text, Bundle> {
  owned = Set.of(account.values())
  var restored = Set<Text>()
  for receipt, product in guest {
    if account.has(receipt) { restored.add(product) }
  }

  var due = Map<Text, Bundle>()
  for _, product in guest {
    if not owned.has(product) or restored.has(product) { continue }
    match rules.purchases.get(product) else fail Conflict.no_rule("purchases", product) {
      :permanent(permanent) => due[product] = permanent.refund
      :consumable => {}
    }
  }

  due
}
