// Combines the purchases of two saves. Each Map here has the product for each store receipt.
import ./progress { Brought, Bundle, Progress, new_receipts }
import ./rules { Conflict, Rules }

pub spec fn has_all(kept: Map<Text, Text>, bought: Map<Text, Text>) -> Bool {
  every receipt, product in bought { kept.get(receipt) == product }
}

pub spec fn owns(purchases: Map<Text, Text>, product: Str) -> Bool {
  any _, bought in purchases { bought == product }
}

// The account has a receipt for the product, and there's a new one for it too. Wherever it appears
// here, `new` is what `new_receipts` returns, so it has none that's held or was brought before.
pub spec fn is_paid_twice(account: Map<Text, Text>, new: Map<Text, Text>, product: Str) -> Bool {
  owns(account, product) and owns(new, product)
}

// Each permanent product that was paid for twice has the refund in the rules, and nothing else has
// one.
pub spec fn are_refunds_due(
  rules: Rules,
  account: Map<Text, Text>,
  new: Map<Text, Text>,
  refunds: Map<Text, Bundle>,
) -> Bool {
  every product: Text {
    if is_paid_twice(account, new, product)
        and rules.purchases.get(product) is some(:permanent(permanent)) {
      refunds.get(product) == permanent.refund
    } else {
      not refunds.has(product)
    }
  }
}

pub spec fn receipts_agree(account: Map<Text, Text>, guest: Map<Text, Text>) -> Bool {
  every receipt, product in guest { not account.has(receipt) or account.get(receipt) == product }
}

// Each product that was paid for twice has a rule.
pub spec fn can_refund(rules: Rules, account: Map<Text, Text>, new: Map<Text, Text>) -> Bool {
  every _, product in new {
    if is_paid_twice(account, new, product) { rules.purchases.has(product) }
  }
}

// Refuses a receipt that's for a different product in each save.
pub fn check_receipts(account: Map<Text, Text>, guest: Map<Text, Text>) {
  claim succeeds == receipts_agree(account, guest)

  for receipt, product in guest {
    if account.get(receipt) is some(other) and other != product {
      fail Conflict.receipt_differs(receipt)
    }
  }
}

pub fn combine(account: Map<Text, Text>, guest: Map<Text, Text>) -> Map<Text, Text> {
  claim succeeds == receipts_agree(account, guest)

  // Every receipt is kept with its product, and none is made up.
  claim if succeeds { has_all(result, account) and has_all(result, guest) }
  claim if succeeds {
    every receipt, _ in result { account.has(receipt) or guest.has(receipt) }
  }

  check_receipts(account, guest)
  var combined = account
  for receipt, product in guest { combined[receipt] = product }
  combined
}

// Returns the guest's purchases that the account doesn't hold. A merge adds all of those, even one
// that was brought before, and so isn't new.
pub fn added(account: Map<Text, Text>, guest: Map<Text, Text>) -> Map<Text, Text> {
  claim every receipt: Text {
    result.get(receipt) == if account.has(receipt) { none } else { guest.get(receipt) }
  }

  guest.filter((receipt, _) => not account.has(receipt))
}

// Returns the guest's purchases that the account has already.
pub fn shared(account: Map<Text, Text>, guest: Map<Text, Text>) -> Map<Text, Text> {
  claim every receipt: Text {
    result.get(receipt) == if account.has(receipt) { guest.get(receipt) } else { none }
  }

  guest.filter((receipt, _) => account.has(receipt))
}

// Returns one refund for each permanent product that the account owns and a new receipt is for.
pub fn refunds(rules: Rules, account: Map<Text, Text>, new: Map<Text, Text>) -> Map<Text, Bundle> {
  claim succeeds == can_refund(rules, account, new)
  claim if succeeds { are_refunds_due(rules, account, new, result) }

  owned = Set.of(account.values())
  var due = Map<Text, Bundle>()
  for _, product in new {
    invariant every refunded, refund in due {
      is_paid_twice(account, new, refunded)
        and rules.purchases.get(refunded) is some(:permanent(permanent))
        and refund == permanent.refund
    }

    invariant every done, bought in new {
      if not _rest.has(done) and owns(account, bought) {
        due.has(bought) or rules.purchases.get(bought) is some(:consumable(_))
      }
    }

    if not owned.has(product) or due.has(product) { continue }
    match rules.purchases.get(product) else fail Conflict.no_rule("purchases", product) {
      :permanent(permanent) => due[product] = permanent.refund
      :consumable(_) => {}
    }
  }

  due
}

// Restoring a receipt into the guest game neither earns a refund nor costs one, if the account
// holds it or a guest has brought it before.
pub proof fn restoring_changes_no_refund(
  rules: Rules,
  account: Progress,
  brought: Brought,
  guest: Progress,
  restored: Progress,
) {
  require every receipt: Text {
    account.purchases.has(receipt)
      or brought.receipts.has(receipt)
      or restored.purchases.get(receipt) == guest.purchases.get(receipt)
  }

  claim if refunds(rules, account.purchases, new_receipts(account, brought, guest)) returns due {
    refunds(rules, account.purchases, new_receipts(account, brought, restored)) returns still_due
      and every product: Text { still_due.get(product) == due.get(product) }
  }
}
