// Works out what receipts are worth, by what the rules say that each product gives. Only a catch-up
// needs that, since a merge adds the guest's paid balances instead.
import ./bundles { add_bundle, amount_of, times }
import ./progress { Bundle }
import ./rules { Conflict, Rules, fits }

// What the rules say that one receipt for the product gives. This is written apart from
// `ProductRule.gives`, which the claims use it to check.
spec fn gives(rules: Rules, product: Str) -> Bundle? {
  rule = rules.purchases.get(product) else return none
  match rule {
    :consumable(consumable) => consumable.gives
    :permanent(permanent) => permanent.gives
  }
}

spec fn has_item(rules: Rules, product: Str, name: Str) -> Bool {
  gives(rules, product) is some(bundle) and bundle.has(name)
}

spec fn amount_in(rules: Rules, product: Str, name: Str) -> Int {
  claim result >= 0

  if gives(rules, product) is some(bundle) { amount_of(bundle, name) } else { 0 }
}

// What the receipts give of one currency or item, with each receipt counted once.
pub spec fn amount_bought(rules: Rules, receipts: Map<Text, Text>, name: Str) -> Int {
  receipts.values().sum(product => amount_in(rules, product, name))
}

pub spec fn is_bought(rules: Rules, bought: Bundle, receipts: Map<Text, Text>) -> Bool {
  every name: Text {
    bought.has(name) == receipts.values().any(product => has_item(rules, product, name))
      and amount_of(bought, name) == amount_bought(rules, receipts, name)
  }
}

// The rules say what each receipt gives, and the totals fit.
pub spec fn can_buy(rules: Rules, receipts: Map<Text, Text>) -> Bool {
  receipts.values().all(product => gives(rules, product) is not none)
    and every name: Text { fits(amount_bought(rules, receipts, name)) }
}

// Returns all that the receipts give together. It goes by product, since many receipts for a
// product of many items would otherwise take quadratic time.
pub fn bought(rules: Rules, receipts: Map<Text, Text>) -> Bundle {
  claim succeeds == can_buy(rules, receipts)
  claim if succeeds { is_bought(rules, result, receipts) }

  products = receipts.values()
  by_product = products.group_by(product => product)
  groups = by_product.entry_list()
  prove every name: Text {
    amount_bought(rules, receipts, name)
      == groups.sum(group => amount_in(rules, group.key, name) * group.value.size)
  } by {
    sum_by_groups(
      products,
      product => product,
      by_product,
      product => amount_in(rules, product, name),
    )
    prove every group in groups {
      group.value.sum(product => amount_in(rules, product, name))
        == amount_in(rules, group.key, name) * group.value.size
    }
  }

  prove every product in products { groups.any(group => group.key == product) }

  var sums: Bundle = Map()
  for at, group in groups {
    invariant groups[..at].all(done => gives(rules, done.key) is not none)
    invariant every name: Text {
      sums.has(name) == groups[..at].any(done => has_item(rules, done.key, name))
        and amount_of(sums, name)
          == groups[..at].sum(done => amount_in(rules, done.key, name) * done.value.size)
    }

    rule = rules.purchases.get(group.key) else fail Conflict.no_rule("purchases", group.key)
    bundle = rule.gives() else fail Conflict.no_gives(group.key)
    add_bundle(edit sums, times(bundle, group.value.size))
  }

  sums
}
